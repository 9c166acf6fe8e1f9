import big
import permutations { NoRoot, Permutation }
import ./helpers { all_of_size, repeated, with_cycle_lengths }
import ./samples { shuffled }

test "two swaps are woven into one cycle of four" {
  expect "{permutations.parse(5, "(0 1)(2 3)").root(2)}" == "(0 2 1 3)"
}

test "a cycle whose length shares no factor with the exponent needs no partner" {
  expect "{permutations.parse(5, "(0 1 2 3 4)").root(2)}" == "(0 3 1 4 2)"
}

test "of several roots, the same one is always chosen" {
  swaps = permutations.parse(8, "(0 1)(2 3)(4 5)(6 7)")
  expect "{swaps.root(2)}" == "(0 4 1 5)(2 6 3 7)"
  expect "{swaps.root(4)}" == "(0 2 4 6 1 3 5 7)"
  expect "{permutations.parse(5, "(0 1 2 3 4)").root(-2)}" == "(0 2 4 1 3)"
}

test "a refusal names the cycles that rule a root out" {
  expect with_cycle_lengths([3, 2]).root(2) fails NoRoot { length: 2, count: 1, multiple_of: 2 }

  // Pairing them up isn't enough here: the fourth power of a cycle of four moves nothing.
  expect with_cycle_lengths([2, 2]).root(4) fails NoRoot { length: 2, count: 2, multiple_of: 4 }
  expect "{NoRoot { length: 2, count: 3, multiple_of: 2 }}"
    == "there's no such root: the number of cycles of length 2 is 3, and would have to be a multiple of 2"
}

test "of several lengths that rule a root out, the one at the lowest position is named" {
  expect with_cycle_lengths([4, 2]).root(2) fails NoRoot { length: 4, count: 1, multiple_of: 2 }
  expect with_cycle_lengths([2, 4]).root(2) fails NoRoot { length: 2, count: 1, multiple_of: 2 }
}

test "a refusal is as exact for an exponent that's negative, zero or big" {
  p = with_cycle_lengths([1, 6, 6, 5])
  huge = big.Integer.from_int(3).pow(5_000)
  expect p.root(-4) fails NoRoot { length: 6, count: 2, multiple_of: 4 }
  expect p.root(-5) fails NoRoot { length: 5, count: 1, multiple_of: 5 }
  expect p.root(Int.min_value()) fails NoRoot { length: 6, count: 2, multiple_of: none }
  expect p.root(0) fails NoRoot { length: 6, count: 2, multiple_of: none }
  expect p.big_root(each(huge, huge.neg())) fails NoRoot { length: 6, count: 2, multiple_of: none }
}

fn refusal_of(p: Permutation, times: Int) -> NoRoot {
  root = p.root(times) catch refusal { return refusal }
  panic("expected no root, but found {root}")
}

test "a refusal names the same multiple however many cycles there are" {
  times = each(8, -8)
  count = each(1, 2, 4)
  swaps = with_cycle_lengths(List.filled(count, 2))
  refusal = refusal_of(swaps, times)
  expect refusal == NoRoot { length: 2, count, multiple_of: 8 }
  expect "{refusal}"
    == "there's no such root: the number of cycles of length 2 is {count}, and would have to be a multiple of 8"

  enough = with_cycle_lengths(List.filled(8, 2))
  expect enough.root(times).power(times) == enough
}

test "the multiple has just the exponent's factors that the length shares" {
  six = permutations.parse(6, "(0 1 2 3 4 5)")
  expect six.root(12) fails NoRoot { length: 6, count: 1, multiple_of: 12 }
  expect six.root(20) fails NoRoot { length: 6, count: 1, multiple_of: 4 }

  three = permutations.parse(3, "(0 1 2)")
  huge = big.Integer.from_int(10).pow(100).mul_int(3)
  expect three.root(18) fails NoRoot { length: 3, count: 1, multiple_of: 9 }
  expect three.big_root(huge) fails NoRoot { length: 3, count: 1, multiple_of: 3 }
  expect "{three.root(2)}" == "(0 2 1)"
}

test "no number of cycles would do for a 0th root" {
  refusal = refusal_of(permutations.parse(5, "(0 1)(2 3)"), 0)
  expect refusal == NoRoot { length: 2, count: 2, multiple_of: none }
  expect "{refusal}"
    == "there's no such root: the number of cycles of length 2 is 2, and would have to be 0"
  expect permutations.identity(5).root(0).power(0) == permutations.identity(5)
}

test "the multiple is none once it's too large for an Int" {
  p = permutations.parse(2, "(0 1)")
  too_large = big.Integer.from_int(2).pow(63)
  expect p.root(1 << 62) fails NoRoot { length: 2, count: 1, multiple_of: 4611686018427387904 }
  expect p.big_root(too_large) fails NoRoot { length: 2, count: 1, multiple_of: none }
  expect p.root(Int.min_value()) fails NoRoot { length: 2, count: 1, multiple_of: none }
}

// A slow model of `multiple_of`, which takes the length's primes out of the exponent one at a time.
fn whole_requirement(length: Int, times: big.Integer) -> Int? {
  if times.is_zero() { return none }
  var divisor = big.Integer.from_int(1)
  for prime in 2..=length {
    is_prime = List.filled_by(prime - 2, i => i + 2).all(n => prime % n != 0)
    if not is_prime or length % prime != 0 { continue }
    while times.div_rem_floor(divisor.mul_int(prime)) is some(split) and split.remainder.is_zero() {
      divisor = divisor.mul_int(prime)
    }
  }

  divisor.to_int()
}

test "cycles of one length have a root exactly when their count meets the whole requirement" {
  length = each(2..=12)
  times = each(-24..=72)
  multiple_of = whole_requirement(length, big.Integer.from_int(times))
  for count in 1..=72 {
    p = with_cycle_lengths(List.filled(count, length))
    if multiple_of is some(multiple) and count % multiple == 0 {
      expect p.root(times).power(times) == p
    } else {
      expect refusal_of(p, times) == NoRoot { length, count, multiple_of }
    }
  }
}

type Length = Int where 1 <= it <= 12
type Count = Int where 0 <= it <= 18

test "a refusal is true of the permutation" (counts: Map<Length, Count>, base: i8) {
  lengths = counts.entry_list().flat_map(entry => List.filled(entry.value, Int(entry.key)))
  p = with_cycle_lengths(lengths)
  times = big.Integer.from_int(base).pow(each(1, 2, 101))
  root = p.big_root(times) catch refusal {
    expect counts.get(Length(refusal.length)) == refusal.count
    expect refusal.multiple_of == whole_requirement(refusal.length, times)
    if refusal.multiple_of is some(multiple) { expect refusal.count % multiple != 0 }

    // Any cycle that splits into cycles of that length splits into a multiple of that many, so if
    // there's no multiple, none does.
    for strands in 1..=36 {
      split = with_cycle_lengths([strands * refusal.length]).big_power(times)
      if split.cycle_of(0).size == refusal.length {
        expect refusal.multiple_of is some(multiple) and strands % multiple == 0
      }
    }

    return
  }

  expect root.big_power(times) == p
}

test "a root is found exactly when trying every permutation finds one" {
  all = all_of_size(each(0..=6))
  times = each(-4..=12)
  powers = Set.of(all.map(p => repeated(p, times)))
  for p in all {
    if powers.has(p) {
      expect repeated(p.root(times), times) == p
    } else {
      expect p.root(times) fails NoRoot { .. }
    }
  }
}

test "every power has a root" (size: u8, seed: u32, times: Int) {
  power = shuffled(size, seed).power(times)
  expect power.root(times).power(times) == power
}

test "long cycles that split into many strands are woven back" {
  times = each(2, 8, 12, 35, 72, 360, -90)
  power = repeated(with_cycle_lengths([360, 144, 72, 72, 49, 16, 5]), times)
  expect repeated(power.root(times), times) == power
}

test "the exponent can be at the end of an Int, or beyond it" {
  odd = with_cycle_lengths([3, 5, 7])
  times = big.Integer.from_int(2).pow(200)
  expect odd.root(Int.min_value()).power(Int.min_value()) == odd
  expect odd.big_root(times).big_power(times) == odd
  expect with_cycle_lengths([2, 2]).root(Int.min_value()) fails NoRoot { .. }
  expect with_cycle_lengths([2, 2]).big_root(times) fails NoRoot { .. }
}
