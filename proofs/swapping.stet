// Shows that no swaps do better than filling the positions in order, and that all have one parity.
//
// Filling the positions in order takes no swaps for the identity, and any further swap changes the
// number that it takes by exactly one.
part of permutations

// The permutation that's this one followed by a swap.
spec fn exchanged(destinations: [Int], a: Int, b: Int) -> [Int] {
  destinations.map(to => if to == a { b } else if to == b { a } else { to })
}

// How many swaps it takes to fill the positions in order, from `at` on.
spec fn swaps_left(destinations: [Int], at: Int) -> Int {
  decreases destinations.size - at
  claim result >= 0

  to = destinations.get(at) else return 0
  if to == at { return swaps_left(destinations, at + 1) }
  1 + swaps_left(exchanged(destinations, at, to), at + 1)
}

proof fn no_swaps_do_better(swaps: [(Int, Int)], destinations: [Int]) {
  require is_rearrangement(destinations), swaps_make(swaps, destinations)
  decreases swaps.size
  claim swaps_left(destinations, 0) <= real_swaps(swaps)
  claim swaps_left(destinations, 0) % 2 == real_swaps(swaps) % 2

  if swaps.last() is some((a, b)) {
    before = exchanged(destinations, a, b)
    no_swaps_do_better(swaps[..swaps.size - 1], before)
    if a == b { prove before == destinations } else { one_swap_counts_once(destinations, 0, a, b) }
  }
}

proof fn one_swap_counts_once(destinations: [Int], at: Int, a: Int, b: Int) {
  require is_rearrangement(destinations), a != b
  require 0 <= at <= a < destinations.size, at <= b < destinations.size
  require every i in 0..at { destinations[i] == i }
  decreases destinations.size - at

  spec swapped = exchanged(destinations, a, b)
  spec change = swaps_left(swapped, at) - swaps_left(destinations, at)
  claim change == 1 or change == -1

  // Once position `at` is filled, the two are equal, or still differ by one swap.
  to = destinations[at]
  rest = exchanged(destinations, at, to)
  swapped_rest = exchanged(swapped, at, swapped[at])
  prove if to == at { rest == destinations }
  other = if a == at { b } else { a }
  if a != at and b != at {
    one_swap_counts_once(rest, at + 1, a, b)
  } else if to == at or to == other {
    // Just one of the two has that position filled already, and the swap fills it for the other.
    prove swapped_rest == rest
  } else {
    prove swapped_rest == exchanged(rest, to, other)
    one_swap_counts_once(rest, at + 1, to, other)
  }
}
