// Shows that trying the lengths in turn finds the best way, whether its length is even or odd.
//
// Joining two of a search's ways misses no way of up to twice its depth. Cut any such way in two,
// and exchange each half for the one that the search kept. A way of odd length is a first move and
// then an even way to what's left, so the earliest move that leaves such a way begins the best.
part of permutations

// Whether the placing at one index, followed by that at another, is the target.
spec fn Search.are_halves(self, first: Int, second: Int, target: [Int]) -> Bool {
  require 0 <= first < @steps.size, 0 <= second < @steps.size

  sent(@steps.key_at(first), @steps.key_at(second)) == target
}

// Whether `best` is no worse than any two halves whose first is a newest one, before `end`.
spec fn Search.beats_halves_before(self, end: Int, best: List<Int>?, target: [Int]) -> Bool {
  every first in @newest..min(end, @steps.size) {
    every second in 0..@steps.size {
      if @are_halves(first, second, target) {
        best is some(way) and not is_better(@way(first) + @way(second), way)
      }
    }
  }
}

spec fn left_over(placing: [Int], target: [Int]) -> [Int] {
  opaque

  sent(undoing(placing), target)
}

proof fn left_over_is_all(placing: [Int], rest: [Int], target: [Int]) {
  require is_rearrangement(placing), rest.size == placing.size, target.size == placing.size
  claim (sent(placing, rest) == target) == (rest == left_over(placing, target))

  fills_every_position(placing)
}

proof fn way_rearranges(moves: [Permutation], size: Int, way: [Int]) {
  require have_size(moves, size), size >= 0, is_way(moves, way)
  decreases way.size
  claim is_rearrangement(made_by(moves, way, size))

  if way.last() is some(number) {
    shorter = way[..way.size - 1]
    way_rearranges(moves, size, shorter)
  }
}

proof fn halves_make(moves: [Permutation], size: Int, first: [Int], second: [Int], target: [Int]) {
  require have_size(moves, size), target.size == size, is_way(moves, first), is_way(moves, second)
  claim makes(moves, first + second, target)
    == (sent(made_by(moves, first, size), made_by(moves, second, size)) == target)

  prove every i, to in sent(made_by(moves, first, size), made_by(moves, second, size)) {
    to == after_moves(moves, first + second, i)
  } by {
    stays_in_range(moves, size, first, i)
  }
}

proof fn better_halves(first: [Int], second: [Int], other_first: [Int], other_second: [Int]) {
  require not is_better(other_first, first), not is_better(other_second, second)
  claim not is_better(other_first + other_second, first + second)
}

proof fn halves_are_found(
  search: Search,
  moves: [Permutation],
  target: Permutation,
  best: List<Int>?,
  way: [Int],
) {
  spec size = target.size()

  require have_size(moves, size), search.is_right(moves, range_list(0, size))
  require needs_at_least(moves, target.destinations, search.depth)
  require search.beats_halves_before(search.steps.size, best, target.destinations)
  require makes(moves, way, target.destinations), way.size <= 2 * search.depth
  decreases way.size

  claim best is some(found) and not is_better(way, found)

  (front, back) = (way[..search.depth], way[search.depth..])
  first = kept_for(search, moves, range_list(0, size), front)
  second = kept_for(search, moves, range_list(0, size), back)
  prove front + back == way
  halves_make(moves, size, front, back, target.destinations)
  halves_make(moves, size, search.way(first), search.way(second), target.destinations)
  better_halves(search.way(first), search.way(second), front, back)
  prove search.are_halves(first, second, target.destinations)
  if first < search.newest {
    halves_are_found(search, moves, target, best, search.way(first) + search.way(second))
  }
}

// Whether the search has ruled out every shorter way to the target, and gone no deeper than it had
// to.
spec fn Search.is_ready_for(self, length: Int, target: Permutation, moves: [Permutation]) -> Bool {
  have_size(moves, target.size())
    and @is_right(moves, range_list(0, target.size()))
    and @is_bounded(moves.size)
    and length >= 0
    and @depth == max(length - 1, 0) / 2
    and needs_at_least(moves, target.destinations, length)
}

// Whether every way of this length to the target begins with this move or a later one.
spec fn begins_from(moves: [Permutation], target: [Int], length: Int, number: Int) -> Bool {
  every way: Way {
    if way.numbers.size == length and length > 0 and makes(moves, way.numbers, target) {
      way.numbers[0] >= number
    }
  }
}

// Whether this move, followed by the rest, is the target.
spec fn leaves(moves: [Permutation], number: Int, rest: Permutation, target: Permutation) -> Bool {
  have_size(moves, target.size())
    and 0 <= number < moves.size
    and rest.size() == target.size()
    and sent(moves[number].destinations, rest.destinations) == target.destinations
}

proof fn after_first_move(
  moves: [Permutation],
  target: Permutation,
  number: Int,
  rest: Permutation,
  way: [Int],
) {
  require leaves(moves, number, rest, target)
  claim makes(moves, [number] + way, target.destinations) == makes(moves, way, rest.destinations)

  if is_way(moves, way) {
    (size, move) = (target.size(), moves[number].destinations)
    halves_make(moves, size, [number], way, target.destinations)
    prove made_by(moves, [number], size) == move
    left_over_is_all(move, rest.destinations, target.destinations)
    left_over_is_all(move, made_by(moves, way, size), target.destinations)
  }
}

proof fn rest_is_one_shorter(
  moves: [Permutation],
  target: Permutation,
  length: Int,
  number: Int,
  rest: Permutation,
) {
  require leaves(moves, number, rest, target), needs_at_least(moves, target.destinations, length)
  claim needs_at_least(moves, rest.destinations, length - 1)

  prove every way: Way {
    if makes(moves, way.numbers, rest.destinations) { way.numbers.size >= length - 1 }
  } by {
    after_first_move(moves, target, number, rest, way.numbers)
  }
}

proof fn first_move_is_ruled_out(
  moves: [Permutation],
  target: Permutation,
  length: Int,
  number: Int,
  rest: Permutation,
) {
  require leaves(moves, number, rest, target), needs_at_least(moves, rest.destinations, length)
  require begins_from(moves, target.destinations, length, number)
  claim begins_from(moves, target.destinations, length, number + 1)

  prove every way: Way {
    if way.numbers.size == length
        and length > 0
        and makes(moves, way.numbers, target.destinations) {
      way.numbers[0] != number
    }
  } by {
    tail = Way { numbers: way.numbers[1..] }
    after_first_move(moves, target, number, rest, tail.numbers)
  }
}

proof fn first_move_is_best(
  moves: [Permutation],
  target: Permutation,
  length: Int,
  number: Int,
  rest: Permutation,
  way: [Int],
) {
  require leaves(moves, number, rest, target), needs_at_least(moves, target.destinations, length)
  require begins_from(moves, target.destinations, length, number)
  require is_best_way(moves, way, rest.destinations), way.size == length - 1
  claim is_best_way(moves, [number] + way, target.destinations)

  prove every other: Way {
    if makes(moves, other.numbers, target.destinations) {
      not is_better(other.numbers, [number] + way)
    }
  } by {
    if other.numbers.size == length and other.numbers[0] == number {
      tail = Way { numbers: other.numbers[1..] }
      after_first_move(moves, target, number, rest, tail.numbers)
    }
  }
}

// A finished search would have found any target that can be made.
proof fn finished_leaves_out(search: Search, moves: [Permutation], target: Permutation) {
  spec size = target.size()

  require have_size(moves, size), search.is_right(moves, range_list(0, size))
  require needs_at_least(moves, target.destinations, search.depth)

  claim search.newest < search.steps.size or not can_make(moves, target.destinations)

  if search.newest == search.steps.size {
    prove every way: Way {
      if is_way(moves, way.numbers) { not makes(moves, way.numbers, target.destinations) }
    } by {
      finished_covers_all(search, moves, range_list(0, size), way.numbers)
      kept = Way { numbers: search.way(search.index_of(made_by(moves, way.numbers, size))) }
      prove not makes(moves, kept.numbers, target.destinations)
    }
  }
}
