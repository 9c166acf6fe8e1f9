// Shows that a search has no more placings than there are ways of up to its depth. So it can't use
// up its head start before it has found a way that's short.
part of permutations

// Apart from the start, each placing is one of `count` moves after one that isn't among the newest.
spec fn Search.is_bounded(self, count: Int) -> Bool {
  @steps.size <= 1 + count * @newest and @steps.size <= ways_up_to(@depth, count)
}

proof fn longer_has_more_ways(length: Int, longer: Int, count: Int) {
  require length <= longer, count >= 0
  decreases longer
  claim 1 <= ways_up_to(length, count) <= ways_up_to(longer, count)

  if longer > 0 { longer_has_more_ways(length - 1, longer - 1, count) }
}

// Whether no way that's short, and within the limit, makes the target.
spec fn has_no_short_way(moves: [Permutation], target: Permutation, limit: Int) -> Bool {
  every way: Way {
    if makes(moves, way.numbers, target.destinations) and way.numbers.size <= limit {
      not is_short(way.numbers.size, moves.size, target.size())
    }
  }
}

proof fn longer_is_not_short(moves: [Permutation], target: Permutation, length: Int, limit: Int) {
  require needs_at_least(moves, target.destinations, length), length >= 0
  claim is_short(length, moves.size, target.size()) or has_no_short_way(moves, target, limit)

  prove every way: Way {
    if way.numbers.size >= length and is_short(way.numbers.size, moves.size, target.size()) {
      is_short(length, moves.size, target.size())
    }
  } by {
    longer_has_more_ways(length / 2, way.numbers.size / 2, moves.size)
    longer_has_more_ways((length + 1) / 2, (way.numbers.size + 1) / 2, moves.size)
  }
}
