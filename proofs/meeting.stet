// Shows that joining two of a search's ways misses no way of up to twice its depth. Cut any such
// way in two, and exchange each half for the one that the search kept.
part of permutations

// Whether the placing at one index, followed by that at another, is the target.
spec fn Search.are_halves(self, first: Int, second: Int, target: [Int]) -> Bool {
  require 0 <= first < @steps.size, 0 <= second < @steps.size

  sent(@steps.key_at(first), @steps.key_at(second)) == target
}

// Whether `best` is no worse than any two halves whose first is a newest one, before `end`.
spec fn Search.beats_halves_before(self, end: Int, best: List<Int>?, target: [Int]) -> Bool {
  every first in @newest..min(end, @steps.size) {
    every second in 0..@steps.size {
      if @are_halves(first, second, target) {
        best is some(way) and not is_better(@way(first) + @way(second), way)
      }
    }
  }
}

spec fn left_over(placing: [Int], target: [Int]) -> [Int] {
  opaque

  sent(undoing(placing), target)
}

proof fn left_over_is_all(placing: [Int], rest: [Int], target: [Int]) {
  require is_rearrangement(placing), rest.size == placing.size, target.size == placing.size
  claim (sent(placing, rest) == target) == (rest == left_over(placing, target))

  fills_every_position(placing)
}

proof fn way_rearranges(moves: [Permutation], size: Int, way: [Int]) {
  require have_size(moves, size), size >= 0, is_way(moves, way)
  decreases way.size
  claim is_rearrangement(made_by(moves, way, size))

  if way.last() is some(number) {
    shorter = way[..way.size - 1]
    way_rearranges(moves, size, shorter)
  }
}

proof fn halves_make(moves: [Permutation], size: Int, first: [Int], second: [Int], target: [Int]) {
  require have_size(moves, size), target.size == size, is_way(moves, first), is_way(moves, second)
  claim makes(moves, first + second, target)
    == (sent(made_by(moves, first, size), made_by(moves, second, size)) == target)

  prove every i, to in sent(made_by(moves, first, size), made_by(moves, second, size)) {
    to == after_moves(moves, first + second, i)
  } by {
    stays_in_range(moves, size, first, i)
  }
}

proof fn better_halves(first: [Int], second: [Int], other_first: [Int], other_second: [Int]) {
  require not is_better(other_first, first), not is_better(other_second, second)
  claim not is_better(other_first + other_second, first + second)
}

proof fn halves_are_found(
  search: Search,
  moves: [Permutation],
  target: Permutation,
  best: List<Int>?,
  way: [Int],
) {
  spec size = target.size()

  require have_size(moves, size), search.is_right(moves, range_list(0, size))
  require needs_at_least(moves, target.destinations, search.depth)
  require search.beats_halves_before(search.steps.size, best, target.destinations)
  require makes(moves, way, target.destinations), way.size <= 2 * search.depth
  decreases way.size

  claim best is some(found) and not is_better(way, found)

  (front, back) = (way[..search.depth], way[search.depth..])
  first = kept_for(search, moves, range_list(0, size), front)
  second = kept_for(search, moves, range_list(0, size), back)
  prove front + back == way
  halves_make(moves, size, front, back, target.destinations)
  halves_make(moves, size, search.way(first), search.way(second), target.destinations)
  better_halves(search.way(first), search.way(second), front, back)
  prove search.are_halves(first, second, target.destinations)
  if first < search.newest {
    halves_are_found(search, moves, target, best, search.way(first) + search.way(second))
  }
}

// A finished search would have found any target that can be made.
proof fn finished_leaves_out(search: Search, moves: [Permutation], target: Permutation) {
  spec size = target.size()

  require have_size(moves, size), search.is_right(moves, range_list(0, size))
  require needs_at_least(moves, target.destinations, search.depth)

  claim search.newest < search.steps.size or not can_make(moves, target.destinations)

  if search.newest == search.steps.size {
    prove every way: Way {
      if is_way(moves, way.numbers) { not makes(moves, way.numbers, target.destinations) }
    } by {
      finished_covers_all(search, moves, range_list(0, size), way.numbers)
      kept = Way { numbers: search.way(search.index_of(made_by(moves, way.numbers, size))) }
      prove not makes(moves, kept.numbers, target.destinations)
    }
  }
}
