// A swap exchanges the items at two positions. Every permutation is some swaps, made in order.
part of permutations

pub type Parity = even | odd

// Returns the permutation that makes these swaps, from first to last. Swapping a position with
// itself does nothing.
pub fn from_swaps(size: Size, swaps: [(Int, Int)]) -> Permutation fails BadPosition {
  claim succeeds == every swap in swaps { 0 <= swap.0 < size and 0 <= swap.1 < size }
  claim if succeeds {
    result.size() == size and every i, to in result.destinations { to == after_swaps(swaps, i) }
  }

  claim if fails BadPosition(bad) {
    bad is :out_of_range(position)
      and not (0 <= position < size)
      and any swap in swaps { swap.0 == position or swap.1 == position }
  }

  var sources = List.filled_by(size, i => i)
  for at, (a, b) in swaps {
    invariant every i, from in sources { after_swaps(swaps[..at], from) == i }

    if not (0 <= a < size) { fail :out_of_range(a) }
    if not (0 <= b < size) { fail :out_of_range(b) }
    sources.swap(a, b)
  }

  Permutation { destinations: sources }.inverse()
}

// Returns the fewest swaps that, made from first to last, have the same effect as this permutation.
// Each has its lower position first.
pub fn Permutation.swaps(self) -> List<(Int, Int)> {
  claim every swap in result { 0 <= swap.0 < swap.1 < @size() }
  claim every i, to in @destinations { after_swaps(result, i) == to }
  claim every other: List<(Int, Int)> {
    if swaps_make(other, @destinations) {
      result.size <= real_swaps(other) and result.size % 2 == real_swaps(other) % 2
    }
  }

  // Fills the positions in order. These two lists describe the moves that are still to be made.
  var destinations = copy @destinations, sources = @sources(), swaps = List<(Int, Int)>()
  for at in 0..@size() {
    invariant every i, to in destinations { sources.get(to) == i }
    invariant every i in 0..at { destinations[i] == i }
    invariant every i, to in @destinations { destinations.get(after_swaps(swaps, i)) == to }
    invariant swaps.size + swaps_left(destinations, at) == swaps_left(@destinations, 0)

    from = sources[at]
    if from == at { continue }
    spec before = destinations
    sources.swap(at, destinations[at])
    destinations.swap(at, from)

    // This is the very swap that `swaps_left` counts next.
    prove destinations == exchanged(before, at, before[at])
    swaps.push((at, from))
  }

  prove every other: List<(Int, Int)> {
    if swaps_make(other, @destinations) {
      swaps.size <= real_swaps(other) and swaps.size % 2 == real_swaps(other) % 2
    }
  } by {
    no_swaps_do_better(other, @destinations)
  }

  swaps
}

// Says whether it takes an even or an odd number of swaps, which is the same whichever are chosen.
pub fn Permutation.parity(self) -> Parity {
  claim every swaps: List<(Int, Int)> {
    if swaps_make(swaps, @destinations) { (result == :even) == (real_swaps(swaps) % 2 == 0) }
  }

  if @swaps().size % 2 == 0 { :even } else { :odd }
}

// Where the item at a position ends up, once these swaps have been made.
pub spec fn after_swaps(swaps: [(Int, Int)], position: Int) -> Int {
  (a, b) = swaps.last() else return position
  before = after_swaps(swaps[..swaps.size - 1], position)
  if before == a { b } else if before == b { a } else { before }
}

// Whether these swaps are in range, and send each item to its destination.
pub spec fn swaps_make(swaps: [(Int, Int)], destinations: [Int]) -> Bool {
  (every swap in swaps {
    0 <= swap.0 < destinations.size and 0 <= swap.1 < destinations.size
  }) and every i, to in destinations { after_swaps(swaps, i) == to }
}

// How many of these swap two different positions.
pub spec fn real_swaps(swaps: [(Int, Int)]) -> Int { swaps.count(swap => swap.0 != swap.1) }
