import big
import permutations { Permutation, SizeMismatch, identity, parse }
import ./helpers { all_of_size, with_cycle_lengths }
import ./samples { shuffled }

// A slow model, which repeats the shuffle until it meets the target or is back where it began.
fn slow_repeats(p: Permutation, target: Permutation) -> big.Integer? {
  var made = identity(p.size()), times = 0
  while made != target {
    made = made.then(p)
    times += 1
    if made == identity(p.size()) { return none }
  }

  big.Integer.from_int(times)
}

test "the repeats have to suit every cycle at once" {
  coprime = parse(5, "(0 1)(2 3 4)")
  expect coprime.repeats_to(identity(5)) == big.Integer.from_int(0)
  expect coprime.repeats_to(parse(5, "(2 4 3)")) == big.Integer.from_int(2)
  expect coprime.repeats_to(parse(5, "(0 1)")) == big.Integer.from_int(3)
  expect coprime.repeats_to(parse(5, "(2 3)")) is none

  even = parse(6, "(0 1)(2 3 4 5)")
  expect even.repeats_to(parse(6, "(0 1)(2 5 4 3)")) == big.Integer.from_int(3)
  expect even.repeats_to(parse(6, "(0 1)")) is none
}

test "the repeats can be too many for an Int" {
  var primes = List<Int>()
  for n in 2..100 {
    if primes.all(prime => n % prime != 0) { primes.push(n) }
  }

  p = with_cycle_lengths(primes)
  expect p.size() == 1060
  times = big.Integer.from_int(10).pow(30)
  expect p.repeats_to(p.big_power(times)) == times
  expect p.repeats_to(p.inverse())
    == big.Integer.parse_decimal("2305567963945518424753102147331756069")
}

test "the repeats match a slow model for every shuffle and target" {
  all = all_of_size(each(0..=5))
  for p in all {
    for target in all { expect p.repeats_to(target) == slow_repeats(p, target) }
  }
}

test "they match it however cycles whose lengths share factors are turned" {
  p = with_cycle_lengths([4, 6, 9])
  var target = identity(p.size())
  for cycle in p.cycles() {
    target = target.then(permutations.from_cycles(p.size(), [cycle]).power(each(0..cycle.size)))
  }

  expect p.repeats_to(target) == slow_repeats(p, target)
}

test "the repeats of a power are what the order leaves of it" (size: u8, seed: u32, times: Int) {
  p = shuffled(size, seed)
  expect p.repeats_to(p.power(times))
    == big.Integer.from_int(times).div_rem_floor(p.order())?.remainder
}

test "the repeats for a target of another size are refused" {
  expect identity(3).repeats_to(identity(4)) fails SizeMismatch { expected: 3, found: 4 }
}
