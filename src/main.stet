// The command line. Only this module reads arguments or writes anything.
import cli
import ./sieve { Primes }

// Counts the primes in a range of whole numbers.
data Options {
  start: Size = 1,          // the first number
  count: Size = 1_000_000,  // how many numbers
}

Options is cli.Cli { start as "-s --start N", count as "-n --count N" }

fn main() -> u8 {
  options = cli.read<Options>("primewall") catch e { return cli.report(e) }
  end = options.start + options.count
  primes = Primes(options.start, end)
  var found = 0
  for number in options.start..end {
    if primes.has(number) { found += 1 }
  }

  Console.print(found.with_noun("prime", "primes"))
  0
}
