// Slow and obvious arithmetic, for the tests to compare the program with.

pub fn is_prime(number: Int) -> Bool {
  if number < 2 { return false }
  for divisor in 2..=number.isqrt() {
    if number % divisor == 0 { return false }
  }

  true
}

// Works out a formula such as "4n² - 2n + 41", as a pupil would.
pub fn evaluate(formula: Str, n: Int) -> Int {
  var total = 0, sign = 1
  for word in formula.words() {
    if word == "+" or word == "-" {
      sign = if word == "+" { 1 } else { -1 }
      continue
    }

    (digits, after_n) = word.cut('n')
    coefficient = if digits.is_empty() { 1 } else { digits.to_int() else panic("not a number") }
    power = if after_n is none { 1 } else if after_n == "²" { n * n } else { n }
    total += sign * coefficient * power
  }

  total
}

pub fn count_divisors(number: Int) -> Int {
  var count = 0
  for divisor in 1..=number.isqrt() {
    if number % divisor == 0 {
      count += if divisor * divisor == number { 1 } else { 2 }
    }
  }

  count
}
