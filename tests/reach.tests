import big
import permutations { MoveSet, SizeMismatch, identity, parse }
import ./helpers { all_of_size, best_ways, move_set, random_moves }
import ./samples { of, riffles, shuffled }

fn count_of(take set: MoveSet) -> Text { "{set.count()}" }

test "small sets of moves have the counts that are known for them" {
  expect count_of(move_set(3, ["(0 1)", "(1 2)"])) == "6"
  expect count_of(move_set(4, ["(0 1 2)", "(1 2 3)"])) == "12"
  expect count_of(move_set(6, ["()", "(0 1 2 3 4)", "(0 1 2 3 4)"])) == "5"

  // This is the Mathieu group M11.
  expect count_of(move_set(11, ["(0 1 2 3 4 5 6 7 8 9 10)", "(2 6 10 7)(3 9 4 5)"])) == "7920"
}

test "the riffles make only some orders of the deck" {
  expect count_of(riffles(24)) == "194641920"
  var deck = riffles(52)
  expect deck.can_reach(parse(52, "(0 51)")) and not deck.can_reach(parse(52, "(0 1)"))
  expect count_of(deck) == "27064431817106664380040216576000000"
}

test "no moves make only the identity" {
  size = each(0, 3)
  var set = move_set(size, [])
  expect count_of(set) == "1"
  for target in all_of_size(size) { expect set.can_reach(target) == (target == identity(size)) }
}

test "count and reach match a slow model" (seed: u32) {
  var set = random_moves(each(0..=5), each(0..=3), seed)
  ways = best_ways(set)
  for target in all_of_size(set.size) { expect set.can_reach(target) == ways.has(target) }

  expect set.count() == big.Integer.from_int(ways.size)
}

test "one move makes just its powers" (size: u8, seed: u32, other_seed: u32, times: Int) {
  p = shuffled(size, seed)
  other = shuffled(size, other_seed)
  var set = MoveSet(size, [p])
  expect set.count() == p.order() and set.can_reach(p.power(times))
  expect set.can_reach(other) == (p.repeats_to(other) is not none)
}

test "moves that keep pairs together make every order of the pairs" {
  pairs = each(2..=12)
  size = 2 * pairs
  turn = of(List.filled_by(size, i => (i + 2) % size))
  var set = MoveSet(size, [parse(size, "(0 1)"), parse(size, "(0 2)(1 3)"), turn])

  // The pairs can come in any order, each either way round, but can't be split.
  var expected = big.Integer.from_int(1)
  for n in 1..=pairs { expected = expected.mul_int(2 * n) }

  expect set.count() == expected
  expect set.can_reach(of(List.filled_by(size, i => size - 1 - i)))
  expect not set.can_reach(parse(size, "(1 2)"))
}

test "the reach of a target of another size is refused" {
  var set = move_set(3, [])
  expect set.can_reach(identity(4)) fails SizeMismatch { expected: 3, found: 4 }
}
