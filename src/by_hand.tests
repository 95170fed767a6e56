// Slow and obvious arithmetic, for the tests to compare the program with.

pub fn is_prime(number: Int) -> Bool {
  if number < 2 { return false }
  for divisor in 2..=number.isqrt() {
    if number % divisor == 0 { return false }
  }

  true
}
