// Chooses each number's color.
import ./charts { Chart }
import ./divisors
import ./sieve { Primes, is_prime }

pub type Coloring = primes | twins | divisors

// A color, as 0xRRGGBB.
pub type Color = u32

// `lone_prime` is dim, so that the twins stand out when they're all that was asked for.
pub table Ink  | on_dark: Color | on_light: Color | means_prime: Bool | meaning: Str {
  twin         | 0x5cf2ff       | 0x1428c8        | true              | "twin prime"
  prime        | 0xffe9a8       | 0x14141e        | true              | "prime"
  lone_prime   | 0x46557a       | 0x6e737e        | true              | "prime with no twin"
  not_prime    | 0x141b33       | 0xdce6f5        | false             | "not prime"
  zero_or_one  | 0x6b7280       | 0xc4c4c4        | false             | "0 or 1"
  divisors_3   | 0x15143c       | 0xd2e8ff        | false             | "3-4 divisors"
  divisors_5   | 0x281a5e       | 0xc8f5d2        | false             | "5-8 divisors"
  divisors_9   | 0x451e78       | 0xfff5aa        | false             | "9-16 divisors"
  divisors_17  | 0x702380       | 0xffd296        | false             | "17-32 divisors"
  divisors_33  | 0xa02a72       | 0xffb4aa        | false             | "33-64 divisors"
  divisors_65  | 0xd03a55       | 0xf5afe6        | false             | "65-128 divisors"
  divisors_129 | 0xf56a2c       | 0xbeb4ff        | false             | "129+ divisors"
}

// The ink of a number that isn't prime.
fn divisor_ink(count: Int) -> Ink {
  match count {
    1 => :zero_or_one
    3..=4 => :divisors_3
    5..=8 => :divisors_5
    9..=16 => :divisors_9
    17..=32 => :divisors_17
    33..=64 => :divisors_33
    65..=128 => :divisors_65
    _ if count >= 129 => :divisors_129
    else => panic("a number that isn't prime has one divisor, or more than two")
  }
}

// Sieves the chart's numbers and two more at each end, since a prime's twin may be off the chart.
pub fn primes_around(chart: Chart) -> Primes { Primes(max(chart.first - 2, 0), chart.last + 3) }

// Returns the ink of each of the chart's numbers, in order.
pub fn choose(chart: Chart, primes: Primes, colorings: [Coloring]) -> List<Ink> {
  claim result.size == chart.count()
  claim every at, ink in result { is_truthful(ink, chart.first + at, colorings.has(:twins)) }
  claim colorings.has(:divisors) or every ink in result { ink.means_prime or ink == :not_prime }

  shows_twins = colorings.has(:twins)
  lone: Ink = if shows_twins and colorings.all(coloring => coloring == :twins) {
    :lone_prime
  } else {
    :prime
  }

  var inks =
    List.filled_by(chart.count(), at => prime_ink(chart.first + at, primes, shows_twins, lone))
  if colorings.has(:divisors) { shade_by_divisors(edit inks, chart) }
  inks
}

pub spec fn is_truthful(ink: Ink, number: Int, shows_twins: Bool) -> Bool {
  is_twin = is_prime(number) and (is_prime(number - 2) or is_prime(number + 2))
  ink.means_prime == is_prime(number)
    and (ink == :twin) == (shows_twins and is_twin)
    and not (ink == :lone_prime and is_twin)
}

fn prime_ink(number: Int, primes: Primes, shows_twins: Bool, lone: Ink) -> Ink {
  if not primes.has(number) { return :not_prime }
  if shows_twins and (primes.has(number - 2) or primes.has(number + 2)) { :twin } else { lone }
}

fn shade_by_divisors(edit inks: [Ink], chart: Chart) {
  proved require chart.first > 0 or inks.first() == :not_prime
  claim every at, ink in inks {
    if (old inks)[at].means_prime { ink == (old inks)[at] } else { not ink.means_prime }
  }

  // Every number divides 0, so it has no count.
  if chart.first == 0 { inks[0] = :zero_or_one }
  divisors.each_count(max(chart.first, 1), chart.last + 1, (number, count) => {
    shade(edit inks[number - chart.first], count)
  })
}

// Primes keep their own inks.
fn shade(edit ink: Ink, divisor_count: Int) {
  if not ink.means_prime { ink = divisor_ink(divisor_count) }
}
