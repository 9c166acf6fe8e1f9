// At this size, work that grew with the square of the size would run out of time.
import permutations
import ./helpers { shuffled, with_cycle_lengths }

const size = 200_000

test "each call handles a large permutation, whether its cycles are long, short or varied" {
  set_time_limit(120s)
  p = match each(0..3) {
    0 => shuffled(size, 1)
    1 => with_cycle_lengths(List.filled(size / 2, 2))
    else => with_cycle_lengths(List.filled_by((2 * size).isqrt(), i => i + 1))
  }

  power = p.power(720_720)
  expect power.root(720_720).power(720_720) == power
  expect p.big_power(p.order()) == p.then(p.inverse())
  expect permutations.parse(p.size(), "{p}") == p
  expect permutations.from_swaps(p.size(), p.swaps()) == p
  expect p.swaps().size == p.size() - p.cycle_lengths().size
  expect permutations.between(power.destinations, p.apply(power.destinations)) == p
  expect p.relabeling_to(p.inverse()) is some(labels) and p.relabeled(labels) == p.inverse()
}
