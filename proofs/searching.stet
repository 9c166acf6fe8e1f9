// Shows that a search keeps the best way to each placing, and misses none.
//
// A way's first moves can always be exchanged for the best way to the same placing, and the whole
// is then no worse. So it's enough to add moves to the ways that were kept.
part of permutations

// Where the items that began at `start` are, once these moves have been made.
spec fn placed(moves: [Permutation], way: [Int], start: [Int]) -> [Int] {
  start.map(position => after_moves(moves, way, position))
}

// Whether the moves have one size, and these positions are within it.
spec fn can_move(moves: [Permutation], start: [Int]) -> Bool {
  every move in moves {
    have_size(moves, move.destinations.size)
      and every position in start { 0 <= position < move.destinations.size }
  }
}

spec fn Search.way(self, index: Int) -> [Int] {
  require 0 <= index < @steps.size

  @steps.value_at(index).way
}

// Whether following the steps back gives each one's way.
spec fn Search.is_linked(self) -> Bool {
  @steps.size > 0 and @way(0).size == 0 and every at in 1..@steps.size {
    step = @steps.value_at(at)
    0 <= step.previous < at and @way(at) == @way(step.previous) + [step.move]
  }
}

// Whether each way leads to its placing, and the ways are in order.
spec fn Search.is_sound(self, moves: [Permutation], start: [Int]) -> Bool {
  @is_linked()
    and (every at in 0..@steps.size {
      is_way(moves, @way(at)) and @steps.key_at(at) == placed(moves, @way(at), start)
    })
    and every at in 0..@steps.size {
      every earlier in 0..at { is_better(@way(earlier), @way(at)) }
    }
}

// Whether it has this placing, by a way that's no worse than this one.
spec fn Search.matches(self, placing: [Int], way: [Int]) -> Bool {
  any at in 0..@steps.size {
    @steps.key_at(at) == placing and not is_better(way, @way(at))
  }
}

spec fn Search.index_of(self, placing: [Int]) -> Int {
  claim -1 <= result < @steps.size and (result == -1 or @steps.key_at(result) == placing)
  claim every at in 0..@steps.size {
    if @steps.key_at(at) == placing { result == at }
  }

  @steps.entry_list().find_where(entry => entry.key == placing) else -1
}

spec fn Search.covers(self, moves: [Permutation], start: [Int], depth: Int) -> Bool {
  every way: Way {
    if is_way(moves, way.numbers) and way.numbers.size <= depth {
      @matches(placed(moves, way.numbers, start), way.numbers)
    }
  }
}

spec fn Search.is_right(self, moves: [Permutation], start: [Int]) -> Bool {
  @is_sound(moves, start)
    and @covers(moves, start, @depth)
    and 0 <= @depth <= @newest <= @steps.size
    and (every at in 0..@newest { @way(at).size < @depth })
    and every at in @newest..@steps.size { @way(at).size == @depth }
}

// Whether this is an earlier search with some ways added, which are one move longer.
spec fn Search.extends(self, earlier: Search, moves: [Permutation], start: [Int]) -> Bool {
  @is_sound(moves, start)
    and @newest == earlier.newest
    and @depth == earlier.depth
    and earlier.steps.size <= @steps.size
    and (every at in 0..earlier.steps.size {
      @way(at) == earlier.way(at) and @steps.key_at(at) == earlier.steps.key_at(at)
    })
    and every at in earlier.steps.size..@steps.size { @way(at).size == @depth + 1 }
}

// Whether each move has been tried after the earlier search's newest ways, up to this one, and
// nothing has been tried out of turn.
spec fn Search.has_tried(
  self,
  earlier: Search,
  moves: [Permutation],
  previous: Int,
  number: Int,
) -> Bool {
  (every at in 0..earlier.steps.size {
    every tried, move in moves {
      if earlier.newest <= at and (at < previous or (at == previous and tried < number)) {
        @matches(sent(earlier.steps.key_at(at), move.destinations), earlier.way(at) + [tried])
      }
    }
  })
    and every at in 0..@steps.size {
      if 0 <= previous < earlier.steps.size {
        is_better(@way(at), earlier.way(previous) + [number])
      }
    }
}

proof fn stays_in_range(moves: [Permutation], size: Int, way: [Int], position: Int) {
  require have_size(moves, size), 0 <= position < size
  claim 0 <= after_moves(moves, way, position) < size
}

proof fn one_more_move(moves: [Permutation], way: [Int], number: Int, start: [Int]) {
  require can_move(moves, start), 0 <= number < moves.size
  claim every position in placed(moves, way, start) {
    0 <= position < moves[number].destinations.size
  }

  claim placed(moves, way + [number], start)
    == sent(placed(moves, way, start), moves[number].destinations)
}

proof fn next_turn(
  earlier: Search,
  search: Search,
  moves: [Permutation],
  start: [Int],
  previous: Int,
) {
  require earlier.is_right(moves, start), earlier.newest <= previous < earlier.steps.size
  require search.has_tried(earlier, moves, previous, moves.size)
  claim search.has_tried(earlier, moves, previous + 1, 0)

  if previous + 1 < earlier.steps.size {
    prove is_better(earlier.way(previous), earlier.way(previous + 1))
  }
}

proof fn covers_one_more(earlier: Search, search: Search, moves: [Permutation], start: [Int]) {
  require can_move(moves, start),
    earlier.is_right(moves, start),
    search.extends(earlier, moves, start)
  require search.has_tried(earlier, moves, earlier.steps.size, 0)
  claim search.covers(moves, start, earlier.depth + 1)

  prove every way: Way {
    if is_way(moves, way.numbers) and way.numbers.size <= earlier.depth + 1 {
      search.matches(placed(moves, way.numbers, start), way.numbers)
    }
  } by {
    if way.numbers.size > earlier.depth {
      shorter = way.numbers[..way.numbers.size - 1]
      number = way.numbers[way.numbers.size - 1]
      at = kept_for(earlier, moves, start, shorter)
      kept = earlier.way(at) + [number]
      prove way.numbers == shorter + [number]
      one_more_move(moves, shorter, number, start)
      one_more_move(moves, earlier.way(at), number, start)
      if at < earlier.newest { _ = kept_for(earlier, moves, start, kept) }
      prove search.matches(placed(moves, way.numbers, start), kept)
      prove not is_better(way.numbers, kept)
    }
  }
}

// The index of the placing that this way leads to.
spec fn kept_for(search: Search, moves: [Permutation], start: [Int], way: [Int]) -> Int {
  require search.is_right(moves, start), is_way(moves, way), way.size <= search.depth
  claim 0 <= result < search.steps.size
  claim search.steps.key_at(result) == placed(moves, way, start)
  claim not is_better(way, search.way(result))

  prove search.matches(placed(moves, Way { numbers: way }.numbers, start), way)

  search.index_of(placed(moves, way, start))
}

// A finished search has every placing, however many moves it takes.
proof fn finished_covers_all(search: Search, moves: [Permutation], start: [Int], way: [Int]) {
  require search.is_right(moves, start), can_move(moves, start), is_way(moves, way)
  require search.newest == search.steps.size
  decreases way.size
  claim search.index_of(placed(moves, way, start)) >= 0

  if way.last() is some(number) {
    shorter = way[..way.size - 1]
    finished_covers_all(search, moves, start, shorter)
    at = search.index_of(placed(moves, shorter, start))
    one_more_move(moves, search.way(at), number, start)
    _ = kept_for(search, moves, start, search.way(at) + [number])
  } else {
    _ = kept_for(search, moves, start, way)
  }
}

proof fn one_item_has_few_placings(search: Search, moves: [Permutation], size: Int, from: Int) {
  require search.is_sound(moves, [from]), have_size(moves, size), 0 <= from < size
  claim search.steps.size <= size

  ends = search.steps.entry_list().map(entry => after_moves(moves, entry.value.way, from))
  pigeonhole_in_range(ends, end => end, 0, size)
}
