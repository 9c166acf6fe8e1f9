// Shows that a search has no more placings than there are ways of up to its depth. So it can't use
// up its head start before it has found a way that's short.
part of permutations

// Apart from the start, each placing is one of `count` moves after one that isn't among the newest.
spec fn Search.is_bounded(self, count: Int) -> Bool {
  @steps.size <= 1 + count * @newest and @steps.size <= ways_up_to(@depth, count)
}

// Whether it has room for a way of two moves, and for the halves of every way that's short.
spec fn HeadStart.fits_short_ways(self, count: Int, size: Int) -> Bool {
  @max_kept > count and every length: arithmetic.Whole {
    if is_short(length.value, count, size) {
      ways_up_to(length.value / 2, count) <= @max_kept
        and ways_up_to((length.value + 1) / 2, count) <= @max_tried
    }
  }
}

proof fn longer_has_more_ways(length: Int, longer: Int, count: Int) {
  require length <= longer, count >= 0
  decreases longer
  claim 1 <= ways_up_to(length, count) <= ways_up_to(longer, count)

  if longer > 0 { longer_has_more_ways(length - 1, longer - 1, count) }
}

// Whether no way that's short, and within the limit, makes the target.
spec fn has_no_short_way(moves: [Permutation], target: Permutation, limit: Int) -> Bool {
  every way: Way {
    if makes(moves, way.numbers, target.destinations) and way.numbers.size <= limit {
      not is_short(way.numbers.size, moves.size, target.size())
    }
  }
}

proof fn longer_is_not_short(moves: [Permutation], target: Permutation, length: Int, limit: Int) {
  require needs_at_least(moves, target.destinations, length), length >= 0
  claim is_short(length, moves.size, target.size()) or has_no_short_way(moves, target, limit)

  prove every way: Way {
    if way.numbers.size >= length and is_short(way.numbers.size, moves.size, target.size()) {
      is_short(length, moves.size, target.size())
    }
  } by {
    longer_has_more_ways(length / 2, way.numbers.size / 2, moves.size)
    longer_has_more_ways((length + 1) / 2, (way.numbers.size + 1) / 2, moves.size)
  }
}
