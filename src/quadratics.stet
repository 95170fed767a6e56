// The formula a·n² + b·n + c.
pub data Quadratic { a: Int, b: Int, c: Int } where a > 0

pub spec fn Quadratic.at(self, n: Int) -> Int { @a * n * n + @b * n + @c }

// Writes the formula as it would go on a blackboard, with no zero terms and no factors of 1.
pub fn Quadratic.text(self) -> Text { term(@a, "n²") + signed_term(@b, "n") + signed_term(@c, "") }

fn signed_term(coefficient: Int, power: Str) -> Text {
  if coefficient == 0 { return "" }
  sign = if coefficient < 0 { "-" } else { "+" }
  " {sign} {term(coefficient.abs(), power)}"
}

fn term(coefficient: Int, power: Str) -> Text {
  if coefficient == 1 and not power.is_empty() { power } else { "{coefficient}{power}" }
}

expect Quadratic { a: 1, b: 1, c: 41 }.text() == "n² + n + 41"
expect Quadratic { a: 4, b: -2, c: 1 }.text() == "4n² - 2n + 1"
expect Quadratic { a: 3, b: -1, c: 0 }.text() == "3n² - n"
expect Quadratic { a: 4, b: 0, c: 1234 }.text() == "4n² + 1234"
