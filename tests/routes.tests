import ./helpers { best_ways, move_set, random_moves }
import ./samples { riffles }

test "a route takes the first of two equal moves, and never undoes one" {
  moves = move_set(6, ["()", "(0 1 2 3 4)", "(0 1 2 3 4)"])
  expect moves.route(1, 0) == [1, 1, 1, 1]
  expect moves.route(5, 5) == []
  expect moves.route(0, 5) is none
}

test "riffles bring the top card to a position by its binary digits" {
  expect riffles(52).route(0, 13) == [1, 1, 0, 1]
  expect riffles(52).route(13, 0) == [0, 1]
}

test "a route is the best of the ways that bring the item there" (seed: u32) {
  set = random_moves(each(1..=5), each(0..=3), seed)
  ways = best_ways(set).into_list()
  for from in 0..set.size {
    for to in 0..set.size {
      fitting = ways.filter(((made, _)) => made.destinations[from] == to)
      expect set.route(from, to) == fitting.map(((_, way)) => (way.size, way)).min()?.1
    }
  }
}

test "a route's position that's out of range is refused" {
  moves = move_set(3, [])
  expect moves.route(0, 3) fails :out_of_range(3)
  expect moves.route(3, 3) fails :out_of_range(3)
  expect moves.route(-1, 3) fails :out_of_range(-1)
  expect moves.route(0, -1) fails :out_of_range(-1)
  expect move_set(0, []).route(0, 0) fails :out_of_range(0)
}
