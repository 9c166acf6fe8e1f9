import big
import permutations { NoRoot }
import ./helpers { all_of_size, repeated, shuffled, with_cycle_lengths }

test "two swaps are woven into one cycle of four" {
  expect "{permutations.parse(5, "(0 1)(2 3)").root(2)}" == "(0 2 1 3)"
}

test "a cycle whose length shares no factor with the exponent needs no partner" {
  expect "{permutations.parse(5, "(0 1 2 3 4)").root(2)}" == "(0 3 1 4 2)"
}

test "a refusal names the cycles that rule a root out" {
  expect with_cycle_lengths([3, 2]).root(2) fails NoRoot { length: 2, count: 1, multiple_of: 2 }

  // Pairing them up isn't enough here: the fourth power of a cycle of four moves nothing.
  expect with_cycle_lengths([2, 2]).root(4) fails NoRoot { length: 2, count: 2, multiple_of: 4 }
  expect "{NoRoot { length: 2, count: 3, multiple_of: 2 }}"
    == "there's no such root: the number of cycles of length 2 is 3, and would have to be a multiple of 2"
}

test "a refusal is as exact for an exponent that's negative, zero or big" {
  p = with_cycle_lengths([1, 6, 6, 5])
  huge = big.Integer.from_int(3).pow(5_000)
  expect p.root(-4) fails NoRoot { length: 6, count: 2, multiple_of: 4 }
  expect p.root(-5) fails NoRoot { length: 5, count: 1, multiple_of: 5 }
  expect p.root(Int.min_value()) fails NoRoot { length: 6, count: 2, multiple_of: 4 }
  expect p.root(0) fails NoRoot { length: 6, count: 2, multiple_of: 6 }
  expect p.big_root(each(huge, huge.neg())) fails NoRoot { length: 6, count: 2, multiple_of: 3 }
}

type Length = Int where 1 <= it <= 12
type Count = Int where 0 <= it <= 18

test "a refusal is true of the permutation" (counts: Map<Length, Count>, base: i8) {
  lengths = counts.entry_list().flat_map(entry => List.filled(entry.value, Int(entry.key)))
  p = with_cycle_lengths(lengths)
  times = big.Integer.from_int(base).pow(each(1, 2, 101))
  root = p.big_root(times) catch refusal {
    expect counts.get(Length(refusal.length)) == refusal.count
    expect refusal.count % refusal.multiple_of != 0

    // Any cycle that splits into cycles of that length splits into a multiple of that many.
    for strands in 1..=36 {
      split = with_cycle_lengths([strands * refusal.length]).big_power(times)
      if split.cycle_of(0).size == refusal.length { expect strands % refusal.multiple_of == 0 }
    }

    return
  }

  expect root.big_power(times) == p
}

test "a root is found exactly when trying every permutation finds one" {
  all = all_of_size(each(0..=6))
  times = each(-4..=12)
  powers = Set.of(all.map(p => repeated(p, times)))
  for p in all {
    if powers.has(p) {
      expect repeated(p.root(times), times) == p
    } else {
      expect p.root(times) fails NoRoot { .. }
    }
  }
}

test "every power has a root" (size: u8, seed: u32, times: Int) {
  power = shuffled(size, seed).power(times)
  expect power.root(times).power(times) == power
}

test "long cycles that split into many strands are woven back" {
  times = each(2, 8, 12, 35, 72, 360, -90)
  power = repeated(with_cycle_lengths([360, 144, 72, 72, 49, 16, 5]), times)
  expect repeated(power.root(times), times) == power
}

test "the exponent can be at the end of an Int, or beyond it" {
  odd = with_cycle_lengths([3, 5, 7])
  times = big.Integer.from_int(2).pow(200)
  expect odd.root(Int.min_value()).power(Int.min_value()) == odd
  expect odd.big_root(times).big_power(times) == odd
  expect with_cycle_lengths([2, 2]).root(Int.min_value()) fails NoRoot { .. }
  expect with_cycle_lengths([2, 2]).big_root(times) fails NoRoot { .. }
}
