import permutations { SizeMismatch, identity, parse }
import sim
import tasks
import ./helpers { all_of_size, best_ways, move_set, random_moves }
import ./samples { of, riffles }

test "the shortest way is the first in dictionary order, if it's within the limit" {
  var swaps = move_set(3, ["(0 1)", "(1 2)"])
  ends = parse(3, "(0 2)")
  expect swaps.shortest_way(ends, each(3, 1_000_000_000, Int.max_value())) == :found([0, 1, 0])
  expect swaps.shortest_way(ends, 2) == :too_far
  expect swaps.shortest_way(identity(3), 0) == :found([])
}

test "a way of odd length is the same before and after the count" {
  var wires = move_set(6, ["(0 1)", "(1 2)", "(2 3)", "(3 4)", "(4 5)"])
  if each(false, true) { expect "{wires.count()}" == "720" }
  to_ends: List<Int> = [0, 1, 2, 3, 4, 3, 2, 1, 0]
  to_reversed: List<Int> = [0, 1, 0, 2, 1, 0, 3, 2, 1, 0, 4, 3, 2, 1, 0]
  (target, way) = each(("(0 5)", to_ends), ("(0 5)(1 4)(2 3)", to_reversed))

  var other = copy wires
  expect wires.shortest_way(parse(6, target), way.size) == :found(way)
  expect other.shortest_way(parse(6, target), way.size - 1) == :too_far
}

test "a target that nothing makes is out of reach, whatever the limit" {
  var turns = move_set(4, ["(0 1 2)", "(1 2 3)"])
  expect turns.shortest_way(parse(4, "(0 1)"), each(0, 10, Int.max_value())) == :out_of_reach
  expect turns.shortest_way(parse(4, "(0 3)(1 2)"), 10) == :found([0, 1, 1, 0])
}

test "26 in-riffles reverse a deck, and no fewer riffles do" {
  var deck = riffles(52)
  reversed = of(List.filled_by(52, i => 51 - i))
  expect deck.shortest_way(reversed, 30) == :found(List.filled(26, 1))
  expect deck.shortest_way(reversed, 25) == :too_far
}

test "riffles can swap a deck's outer cards, but never its top two" {
  var deck = riffles(52)
  expect deck.shortest_way(parse(52, "(0 1)"), 1_000_000_000) == :out_of_reach
  expect deck.shortest_way(parse(52, "(0 51)"), 30) == :too_far
}

test "the shortest way matches a slow model, on both sides of the limit" (seed: u32) {
  set = random_moves(each(0..=5), each(0..=3), seed)
  ways = best_ways(set)

  // One copy is new for each question, and the other remembers what it has worked out.
  var used = copy set
  for target in all_of_size(set.size) {
    length = ways.get(target)?.size else 1
    for limit in [0, max(length - 1, 0), length, Int.max_value()] {
      expected: permutations.ShortestWay = match ways.get(target) {
        some(way) => if way.size <= limit { :found(way) } else { :too_far }
        none => :out_of_reach
      }

      var unused = copy set
      expect unused.shortest_way(target, limit) == expected
      expect used.shortest_way(target, limit) == expected
    }
  }
}

// Working out all that these riffles can make would run out of time and memory.
test "a short way is found on a deck that's too large to count" {
  var deck = riffles(2_000)
  way: List<Int> = [1, 0, 0, 1, 1, 0, 1, 0, 1, 1]
  expect deck.shortest_way(deck.play(way), each(10, Int.max_value())) == :found(way)
}

test "one move past an odd limit is too far, even on a deck that's too large to count" {
  var deck = riffles(2_000)
  way: List<Int> = [1, 0, 0, 1, 1, 0, 1, 0, 1, 1]
  length = each(2, 4, 10)
  expect deck.shortest_way(deck.play(way[..length]), length - 1) == :too_far
}

// These moves make millions of permutations, and searching them would run out of time and memory.
test "a target is soon out of reach when most of the items never move" {
  var set = move_set(2_000, ["(0 1)", "(0 1 2 3 4 5 6 7 8 9 10 11)"])
  expect set.shortest_way(parse(2_000, "(0 12)"), Int.max_value()) == :out_of_reach
}

test "a way to a target of another size is refused" {
  var set = move_set(3, [])
  expect set.shortest_way(identity(4), 0) fails SizeMismatch { expected: 3, found: 4 }
}

test "a negative limit panics" {
  sim.allow_panics(1)
  expect tasks.isolated(() => {
    var set = move_set(3, [])
    set.shortest_way(identity(3), -1)
  }) fails tasks.StopReport { reason: :panic, .. }
}
