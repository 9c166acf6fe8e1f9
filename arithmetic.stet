// Number theory on big integers: remainders, common divisors and multiples, and the Chinese
// remainder theorem. It knows nothing about permutations.
import big

// Returns a remainder that's never negative.
pub fn remainder(number: big.Integer, divisor: Int) -> Int {
  require divisor > 0
  claim 0 <= result < divisor and (number.value() - result) % divisor == 0

  divide(number, divisor).remainder.to_int() else panic("a remainder is less than its divisor")
}

// Divides a number by one of its factors.
pub fn without_factor(number: big.Integer, factor: Int) -> big.Integer {
  require factor > 0
  proved require number.value() % factor == 0
  claim result.value() * factor == number.value()

  divide(number, factor).quotient
}

fn divide(number: big.Integer, divisor: Int) -> big.Division {
  require divisor > 0

  number.div_rem_floor(big.Integer.from_int(divisor)) else panic("the divisor isn't 0")
}

// The greatest common divisor of a number and a modulus, and what to multiply the number by to get
// it, under that modulus. If the divisor is 1, the multiplier is the number's inverse.
pub data Common { divisor: Int, multiplier: Int }

pub spec fn Common.is_of(self, number: Int, modulus: Int) -> Bool {
  0 < @divisor <= modulus
    and 0 <= @multiplier < modulus
    and modulus % @divisor == 0
    and number % @divisor == 0
    and (@multiplier * number - @divisor) % modulus == 0
}

// The extended Euclidean algorithm.
pub fn common(number: big.Integer, modulus: Int) -> Common {
  require modulus > 0
  claim result.is_of(number.value(), modulus)

  var a = modulus, b = remainder(number, modulus), a_multiplier = 0, b_multiplier = 1

  // `a` and `b` are always sums of multiples of the inputs, and the inputs are such sums of them.
  spec n = number.value()
  spec var laps = (1, (b - n) / modulus), modulus_parts = (1, 0), n_parts = ((n - b) / modulus, 1)
  while b > 0 {
    invariant 0 <= b < a <= modulus
    invariant a == a_multiplier * n + laps.0 * modulus and b == b_multiplier * n + laps.1 * modulus
    invariant modulus == modulus_parts.0 * a + modulus_parts.1 * b
    invariant n == n_parts.0 * a + n_parts.1 * b

    // The multipliers are those parts of the modulus with opposite signs, so they can't overflow.
    invariant 0 < modulus_parts.0 <= modulus and 0 <= modulus_parts.1 <= modulus
    invariant (b_multiplier == modulus_parts.0 and a_multiplier == -modulus_parts.1)
      or (b_multiplier == -modulus_parts.0 and a_multiplier == modulus_parts.1)
    decreases b

    quotient = a / b
    prove modulus_parts.0 * quotient + modulus_parts.1 <= modulus by {
      next_part = modulus_parts.0 * quotient + modulus_parts.1
      prove modulus == next_part * b + modulus_parts.0 * (a - quotient * b)
      mul_nonnegative(modulus_parts.0, a - quotient * b)
      mul_monotonic(1, b, next_part)
    }

    (a, b) = (b, a - quotient * b)
    (a_multiplier, b_multiplier) = (b_multiplier, a_multiplier - quotient * b_multiplier)
    spec laps = (laps.1, laps.0 - quotient * laps.1)
    spec modulus_parts = (modulus_parts.0 * quotient + modulus_parts.1, modulus_parts.0)
    spec n_parts = (n_parts.0 * quotient + n_parts.1, n_parts.0)
  }

  multiplier = a_multiplier.floor_mod(modulus)
  proof is_multiple(modulus, modulus_parts.0, a)
  proof is_multiple(n, n_parts.0, a)
  proof is_multiple(multiplier * n - a, -laps.0 - a_multiplier.floor_div(modulus) * n, modulus)
  Common { divisor: a, multiplier }
}

// Any whole number. In a claim, `every n: Int` would only cover those of 64 bits.
pub spec data Whole { value: Int }

// Returns the least number above 0 that both divide.
pub fn least_common_multiple(number: big.Integer, other: Int) -> big.Integer {
  require other > 0
  proved require number.value() > 0
  claim result.value() > 0 and result.value() % number.value() == 0 and result.value() % other == 0
  claim every multiple: Whole {
    if multiple.value % number.value() == 0 and multiple.value % other == 0 {
      multiple.value % result.value() == 0
    }
  }

  number.mul_int(other / common(number, other).divisor)
}

// The numbers that differ from `first` by a multiple of `period`.
pub data Progression { first: big.Integer, period: big.Integer }

// Whether `first` is the least of its numbers that's 0 or more.
pub spec fn Progression.is_reduced(self) -> Bool { 0 <= @first.value() < @period.value() }

pub spec fn Progression.has(self, number: Int) -> Bool {
  @period.value() > 0 and (number - @first.value()) % @period.value() == 0
}

// Returns those of the numbers that leave this remainder, or none if none does. This is the Chinese
// remainder theorem, for moduli that may share a factor.
pub fn Progression.with_remainder(self, wanted: Int, modulus: Int) -> Progression? {
  require 0 <= wanted < modulus
  proved require @is_reduced()
  claim if result is some(narrowed) {
    narrowed.is_reduced()
      and narrowed.period.value() % @period.value() == 0
      and narrowed.period.value() % modulus == 0
  }

  claim every number: Whole {
    if @has(number.value) and (number.value - wanted) % modulus == 0 {
      result is some(narrowed) and narrowed.has(number.value)
    }
  }

  // Whole periods can only close a gap that's a multiple of the common divisor.
  shared = common(@period, modulus)
  gap = wanted - remainder(@first, modulus)
  spec first = @first.value()
  spec period = @period.value()
  prove every number: Whole {
    if @has(number.value) and (number.value - wanted) % modulus == 0 {
      gap % shared.divisor == 0
        and ((number.value - first) / period - gap / shared.divisor * shared.multiplier)
            % (modulus / shared.divisor)
          == 0
    }
  } by {
    periods_close_gap((number.value - first) / period, period, gap, modulus, shared)
  }

  if gap % shared.divisor != 0 { return none }

  choices = modulus / shared.divisor
  periods =
    remainder(big.Integer.from_int(gap / shared.divisor).mul_int(shared.multiplier), choices)
  narrowed = Progression {
    first: @first.add(@period.mul_int(periods)),
    period: @period.mul_int(choices),
  }

  proof mul_monotonic(periods, choices - 1, period)
  narrowed
}

proof fn periods_close_gap(periods: Int, period: Int, gap: Int, modulus: Int, shared: Common) {
  require modulus > 0, shared.divisor > 0
  require modulus % shared.divisor == 0, period % shared.divisor == 0
  require (shared.multiplier * period - shared.divisor) % modulus == 0
  require (periods * period - gap) % modulus == 0
  claim gap % shared.divisor == 0
  claim (periods - gap / shared.divisor * shared.multiplier) % (modulus / shared.divisor) == 0

  choices = modulus / shared.divisor
  laps = (periods * period - gap) / modulus
  spare = (shared.multiplier * period - shared.divisor) / modulus
  is_multiple(gap, periods * (period / shared.divisor) - laps * choices, shared.divisor)
  prove shared.multiplier * (period / shared.divisor) - 1 == spare * choices
}

pub proof fn is_multiple(number: Int, quotient: Int, divisor: Int) {
  require divisor > 0, number == quotient * divisor
  claim number % divisor == 0 and number / divisor == quotient
}
