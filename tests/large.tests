// At this size, work that grew with the square of the size would run out of time.
import big
import permutations { NoRoot, Permutation }
import ./helpers { with_cycle_lengths }
import ./samples { shuffled }

const size = 200_000

type Cycles = long | short | varied

fn large(cycles: Cycles) -> Permutation {
  match cycles {
    :long => shuffled(size, 1)
    :short => with_cycle_lengths(List.filled(size / 2, 2))
    :varied => with_cycle_lengths(List.filled_by((2 * size).isqrt(), i => i + 1))
  }
}

test "each call handles a large permutation, whether its cycles are long, short or varied" {
  set_time_limit(120s)
  p = large(each(Cycles.all))
  power = p.power(720_720)
  expect power.root(720_720).power(720_720) == power
  expect p.big_power(p.order()) == p.then(p.inverse())
  expect permutations.parse(p.size(), "{p}") == p
  expect permutations.from_swaps(p.size(), p.swaps()) == p
  expect p.swaps().size == p.size() - p.cycle_lengths().size
  expect (p.parity() == :even) == (p.cycle_lengths().count(length => length % 2 == 0) % 2 == 0)
  expect p.cycles().all(cycle => p.cycle_of(cycle[0]) == cycle)
  expect permutations.from_sources(p.sources()) == p
  expect permutations.from_cycles(p.size(), p.cycles()) == p
  expect p.power(0) == permutations.identity(p.size())
  expect permutations.between(power.destinations, p.apply(power.destinations)) == p
  expect p.relabeling_to(p.inverse()) is some(labels) and p.relabeled(labels) == p.inverse()
}

// The second exponent has over a million digits. Dividing it once for each item or each cycle, and
// not once for each length, would run out of time.
test "a large permutation has powers and roots with huge exponents" {
  set_time_limit(30s)
  p = large(each(Cycles.all))
  squarings = each(14, 22)
  times = big.Integer.from_int(3).shl(1 << squarings)
  power = p.big_power(times)

  // This works out the same remainders without big numbers.
  var expected = List.filled_by(p.size(), i => i)
  for cycle in p.cycles() {
    var turn = 2
    for _ in 0..squarings { turn = turn * turn % cycle.size }
    for i, position in cycle { expected[position] = cycle[(i + 3 * turn) % cycle.size] }
  }

  expect power.destinations == expected
  expect power.big_root(times).big_power(times) == power
  expect power.big_root(times.neg()).big_power(times) == power.inverse()

  // No cycle's length shares a factor with this exponent, so every cycle is woven on its own.
  coprime = times.mul(p.order()).add_int(1)
  expect p.big_root(coprime).big_power(coprime) == p
}

test "a root with a huge exponent is refused without dividing out all its factors" {
  set_time_limit(30s)
  times = big.Integer.from_int(1).shl(1 << 22)
  expect large(:short).big_root(times) fails NoRoot { length: 2, count: 100_000, multiple_of: none }
}
