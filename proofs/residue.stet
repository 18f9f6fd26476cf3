// Fermat's little theorem for this one prime. The powers of `generator` come back to 1 after
// prime - 1 steps and no sooner, so they reach every residue but zero.

part of residue

const generator = 37
const period = prime - 1

// The generator's powers come back to 1 after this many steps.
spec fn is_cycle(length: Int) -> Bool { power_mod(generator, length) == 1 }

// A factor of the period, such that no cycle is a proper fraction with it as the denominator.
type Factor { value: Int }
  claim @value > 0 and period % @value == 0 and is_cycle(period)
  claim every turns in 1..@value { not is_cycle(period / @value * turns) }

// The build works these out, and stops if one isn't a Factor. They multiply to the period.
const factors: List<Factor> =
  [2, 3, 3, 5, 5, 7, 11, 13, 31, 41, 61, 151, 331, 1321].map(value => checked_factor(value))

fn checked_factor(value: Int) -> Factor {
  require value > 0 and period % value == 0

  base = Residue { value: generator }
  if raise(base, period).value != 1 { panic("the period isn't a cycle") }
  for turns in 1..value {
    if raise(base, period / value * turns).value == 1 { panic("there's a shorter cycle") }
  }

  Factor { value }
}

proof fn period_is_a_cycle(_checked: Factor) { claim is_cycle(period) }

proof fn powers_multiply(base: Int, m: Int, n: Int) {
  require base >= 0, m >= 0, n >= 0
  claim power_mod(base, m + n) == power_mod(base, m) * power_mod(base, n) % prime

  power_of_sum(base, m, n)
}

proof fn powers_nest(base: Int, m: Int, n: Int) {
  require base >= 0, m >= 0, n >= 0
  claim power_mod(power_mod(base, m), n) == power_mod(base, m * n)

  power_of_power(base, m, n)
  power_of_remainder(base.power(m), n, prime)
}

proof fn powers_of_one(n: Int) { claim Int(1).power(n) == 1 }

proof fn cycles_repeat(length: Int, times: Int, more: Int) {
  require length >= 0, times >= 0, more >= 0, is_cycle(length)
  claim power_mod(generator, length * times + more) == power_mod(generator, more)

  powers_nest(generator, length, times)
  powers_of_one(times)
  powers_multiply(generator, length * times, more)
}

// If a cycle's length is a multiple of `known`, it's a multiple of one more factor.
proof fn has_factor(length: Int, known: Int, factor: Factor) {
  require length >= 0, is_cycle(length), known > 0
  require length % known == 0, period % (known * factor.value) == 0
  claim length % (known * factor.value) == 0

  q = factor.value
  turns = length / known
  rest = period / (known * q)
  division_is_unique(period, q, known * rest, 0)
  cycles_repeat(length, rest, 0)
  cycles_repeat(period, turns / q, period / q * (turns % q))
}

spec fn product_of_factors(count: Int) -> Int {
  require 0 <= count <= factors.size
  claim result > 0

  if count == 0 { 1 } else { product_of_factors(count - 1) * factors[count - 1].value }
}

proof fn has_factors(length: Int, count: Int) {
  require length >= 0, is_cycle(length), 0 <= count <= factors.size
  require period % product_of_factors(count) == 0
  claim length % product_of_factors(count) == 0

  if count > 0 {
    known = product_of_factors(count - 1)
    factor = factors[count - 1]
    division_is_unique(period, known, period / (known * factor.value) * factor.value, 0)
    has_factors(length, count - 1)
    has_factor(length, known, factor)
  }
}

proof fn powers_differ(low: Int, high: Int) {
  require 0 <= low < high < period
  claim power_mod(generator, low) != power_mod(generator, high)

  if power_mod(generator, low) == power_mod(generator, high) {
    period_is_a_cycle(factors[0])
    powers_multiply(generator, low, period - high)
    powers_multiply(generator, high, period - high)
    has_factors(period - high + low, 14)
  }
}

proof fn powers_are_not_zero(n: Int) {
  require 0 <= n < period
  claim power_mod(generator, n) != 0

  period_is_a_cycle(factors[0])
  powers_multiply(generator, n, period - n)
}

proof fn fermat(n: Int) {
  require 0 < n < prime
  claim power_mod(n, prime - 1) == 1

  exponents = range_list(0, period)
  prove every k in 0..period { power_mod(generator, k) != 0 } by { powers_are_not_zero(k) }
  prove every high in 0..period {
    every low in 0..high { power_mod(generator, low) != power_mod(generator, high) }
  } by {
    powers_differ(low, high)
  }

  pigeonhole_in_range(exponents, k => power_mod(generator, k), 1, prime)
  prove every k in 0..period { power_mod(power_mod(generator, k), period) == 1 } by {
    period_is_a_cycle(factors[0])
    powers_nest(generator, k, period)
    cycles_repeat(period, k, 0)
  }
}

// One step of raising to a power by repeated squaring.
proof fn squaring(power: Int, square: Int, left: Int) {
  require power >= 0, square >= 0, left > 0
  claim power * power_mod(square, left) % prime
    == (if left % 2 == 1 { power * square % prime } else { power })
      * power_mod(square * square % prime, left / 2) % prime

  prove power_mod(square, 2) == square * square % prime by { unfold square.power(2) 3 }

  powers_nest(square, 2, left / 2)
  if left % 2 == 1 { powers_multiply(square, 1, left - 1) }
}
