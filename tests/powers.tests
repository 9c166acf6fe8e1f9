import big
import permutations
import ./helpers { all_of_size, repeated, with_cycle_lengths }
import ./samples { of, shuffled }

test "a power is the same as repeating, forward or backward" {
  for p in all_of_size(each(0..=5)) {
    for times in -7..=7 { expect p.power(times) == repeated(p, times) }
  }
}

test "exponents add, even past the ends of an Int" (size: u8, seed: u32, a: Int, b: Int) {
  p = shuffled(size, seed)
  expect p.power(a).then(p.power(b)) == p.big_power(big.Integer.from_int(a).add_int(b))
}

test "huge powers turn a cycle by their remainder" {
  week = with_cycle_lengths([7])
  googol = big.Integer.from_int(10).pow(100)
  expect week.power(Int.max_value()) == permutations.identity(7)
  expect week.power(Int.min_value()) == week.inverse()
  expect week.big_power(googol) == of([4, 5, 6, 0, 1, 2, 3])
  expect week.big_power(googol.neg()) == of([3, 4, 5, 6, 0, 1, 2])
}

test "the order is the first power that's the identity" {
  size = each(0..=6)
  for p in all_of_size(size) {
    var times = 1
    while repeated(p, times) != permutations.identity(size) { times += 1 }
    expect p.order().to_int() == times
  }
}

// The powers that are the identity are the multiples of the order, and its prime factors are no
// larger than the size. So if a smaller power would do, then so would one of these.
test "no part of a larger shuffle's order is enough" (size: u8, seed: u32) {
  p = shuffled(size, seed)
  expect p.order().sign() == 1 and p.big_power(p.order()) == permutations.identity(size)
  for factor in 2..=Int(size) {
    part = p.order().div_rem_floor(big.Integer.from_int(factor)) else panic("it isn't 0")
    if part.remainder.is_zero() {
      expect p.big_power(part.quotient) != permutations.identity(size)
    }
  }
}

test "an order can be too large for an Int" {
  p = with_cycle_lengths([2, 3, 5, 7, 11, 13, 17, 19, 23, 29, 31, 37, 41, 43, 47, 53])
  expect "{p.order()}" == "32589158477190044730"
  expect p.big_power(p.order().add_int(1)) == p
}
