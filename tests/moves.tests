import permutations { BadMove, MoveSet, SizeMismatch, identity, parse }
import ./helpers { move_set }
import ./samples { riffles, shuffled }

test "moves are played from first to last" {
  swaps = move_set(3, ["(0 1)", "(1 2)"])
  expect swaps.play([0, 1]) == parse(3, "(0 2 1)")
  expect swaps.play([]) == identity(3)
  expect riffles(52).play(List.filled(8, 0)) == identity(52)
}

test "playing is the same as applying each move in turn" (
  size: u8,
  seeds: [u32; 3],
  way: List<u8>,
) {
  moves = seeds.map(seed => shuffled(size, seed))
  numbers = way.map(number => Int(number % 3))
  start = List.filled_by(size, i => i)
  var items = copy start
  for number in numbers { items = moves[number].apply(items) }

  expect MoveSet(size, moves).play(numbers).apply(start) == items
}

test "the identity and a repeated move keep their numbers" {
  moves = move_set(3, ["()", "(0 1)", "(0 1)", "(1 2)"])
  expect moves.play([0, 2]) == parse(3, "(0 1)")
  expect moves.play([3]) == parse(3, "(1 2)")
}

test "a move number that isn't in the set is refused by name" {
  expect move_set(3, []).play([0]) fails BadMove { number: 0 }
  expect move_set(3, []).play([-1]) fails BadMove { number: -1 }
  expect riffles(4).play([1, 2, 3]) fails BadMove { number: 2 }
  expect "{BadMove { number: -1 }}" == "there's no move -1"
}

test "a move of another size is refused" {
  expect MoveSet(3, [identity(4)]) fails SizeMismatch { expected: 3, found: 4 }
  expect MoveSet(3, [identity(3), identity(2), identity(4)]) fails SizeMismatch {
    expected: 3,
    found: 2,
  }
}
