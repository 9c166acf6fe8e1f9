// Rearrangements as values, such as column reorderings, card shuffles and wiring swaps.
//
// A permutation has a size, and sends each of the positions `0..size` to a different one of them.

pub module

must only panic explicitly

import big
import ./arithmetic

part arrangements, cycles, cycle_index, grammar, names, notation, powers, relabeling, roots, swaps
part groups, head_start, moves, search, shortest_way, ways
part proofs/cosets, proofs/counting, proofs/growing, proofs/listing, proofs/making
part proofs/matching, proofs/meeting, proofs/naming, proofs/reading, proofs/refusal
part proofs/repeats, proofs/searching, proofs/sifting, proofs/swapping, proofs/weaving

// The item at position i moves to `destinations[i]`.
pub type Permutation { pub readonly destinations: List<Int> }
  // No item is sent off the list, and no two land in one place.
  claim is_rearrangement(@destinations)

pub Permutation is Equal

// Why some positions don't describe a permutation.
pub type BadPosition = out_of_range(Int) | repeated(Int)

BadPosition is Shown {
  fn text(self) -> Text {
    match self {
      :out_of_range(position) => "position {position} is out of range"
      :repeated(position) => "position {position} is given twice"
    }
  }
}

// A list or a permutation didn't have the size of the one that it was used with.
pub data SizeMismatch { expected: Size, found: Size }

SizeMismatch is Shown {
  fn text(self) -> Text { "expected a size of {@expected}, but found {@found}" }
}

// Returns the permutation that leaves `size` items where they are.
pub fn identity(size: Size) -> Permutation {
  claim result.size() == size and every i, to in result.destinations { to == i }

  Permutation { destinations: List.filled_by(size, i => i) }
}

// Returns the permutation that moves the item at position i to `destinations[i]`.
pub fn from_destinations(take destinations: List<Int>) -> Permutation fails BadPosition {
  claim succeeds == is_rearrangement(old destinations)
  claim if succeeds { result.destinations == old destinations }
  claim if fails BadPosition(bad) { bad.is_true_of(old destinations, (old destinations).size) }

  check_positions(destinations, destinations.size)
  Permutation { destinations }
}

// Returns the permutation that fills position i with the item from `sources[i]`. This is how a new
// order of columns is usually written: `[2, 0, 1]` puts column 2 first.
pub fn from_sources(take sources: List<Int>) -> Permutation fails BadPosition {
  claim succeeds == is_rearrangement(old sources)
  claim if succeeds {
    result.size() == (old sources).size
      and every i, from in old sources { result.destinations[from] == i }
  }

  claim if fails BadPosition(bad) { bad.is_true_of(old sources, (old sources).size) }

  from_destinations(sources).inverse()
}

// Returns how many items it rearranges, counting those that it leaves in place.
pub fn Permutation.size(self) -> Size { @destinations.size }

// Returns, for each position, where its item comes from.
pub fn Permutation.sources(self) -> List<Int> {
  claim result.size == @size()
  claim every i, to in @destinations { result[to] == i }
  claim every i, from in result { 0 <= from < @size() and @destinations[from] == i }

  proof fills_every_position(@destinations)
  var sources = List.filled(@size(), 0)
  for from, to in @destinations { sources[to] = from }

  sources
}

// Returns the permutation that undoes this one.
pub fn Permutation.inverse(self) -> Permutation {
  claim result.size() == @size()
  claim every i, to in @destinations { result.destinations[to] == i }
  claim every i, from in result.destinations { @destinations[from] == i }

  Permutation { destinations: @sources() }
}

// Returns the permutation that applies this one, and then `next`.
pub fn Permutation.then(self, next: Permutation) -> Permutation fails SizeMismatch {
  claim succeeds == (next.size() == @size())
  claim if succeeds {
    result.size() == @size()
      and every i, to in @destinations { result.destinations[i] == next.destinations[to] }
  }

  claim if fails SizeMismatch { expected, found } { expected == @size() and found == next.size() }

  check_size(@size(), next.size())
  @followed_by(next)
}

// Returns a copy of the items, rearranged.
pub fn Permutation.apply<T: Copy>(self, items: [T]) -> List<T> fails SizeMismatch {
  claim succeeds == (items.size == @size())
  claim if succeeds { moves(@destinations, items, result) }
  claim if fails SizeMismatch { expected, found } { expected == @size() and found == items.size }

  check_size(@size(), items.size)
  @sources().map(from => items[from])
}

// The same as `then`, for permutations that are known to have the same size.
fn Permutation.followed_by(self, next: Permutation) -> Permutation {
  proved require next.size() == @size()
  claim result.destinations == sent(@destinations, next.destinations)

  Permutation { destinations: next.destinations_of(@destinations) }
}

// Returns where the items at these positions go.
fn Permutation.destinations_of(self, positions: [Int]) -> List<Int> {
  proved require every position in positions { 0 <= position < @size() }
  claim result == sent(positions, @destinations)

  positions.map(position => @destinations[position])
}

fn check_size(expected: Size, found: Size) fails SizeMismatch {
  if found != expected { fail SizeMismatch { expected, found } }
}

fn check_positions(positions: [Int], size: Size) fails BadPosition {
  claim succeeds == are_different_positions(positions, size)
  claim if fails BadPosition(bad) { bad.is_true_of(positions, size) }

  var is_taken = List.filled(size, false)
  for at, position in positions {
    invariant every other, taken in is_taken { taken == positions[..at].has(other) }

    if not (0 <= position < size) { fail :out_of_range(position) }
    if is_taken[position] { fail :repeated(position) }
    is_taken[position] = true
  }
}

// Whether the position that's named is one of these, and has the fault that's named.
pub spec fn BadPosition.is_true_of(self, positions: [Int], size: Int) -> Bool {
  match self {
    :out_of_range(position) => positions.has(position) and not (0 <= position < size)
    :repeated(position) => any at, given in positions {
      given == position and positions[..at].has(position)
    }
  }
}

// Whether these are all in `0..size`, and none is given twice.
pub spec fn are_different_positions(positions: [Int], size: Int) -> Bool {
  (every position in positions { 0 <= position < size })
    and positions.all_distinct(position => position)
}

// Whether a list of n positions has each of `0..n` once.
pub spec fn is_rearrangement(positions: [Int]) -> Bool {
  are_different_positions(positions, positions.size)
}

// Where the items at these positions go. If they're a permutation's destinations, then the result
// is that permutation followed by the other.
spec fn sent(positions: [Int], destinations: [Int]) -> [Int] {
  positions.map(position => destinations.get(position) else position)
}

// Whether `after` is `before` with each item moved to its destination.
pub spec fn moves<T: Exact>(destinations: [Int], before: [T], after: [T]) -> Bool {
  before.size == destinations.size
    and after.size == destinations.size
    and every i, to in destinations { 0 <= to < after.size and identical(after[to], before[i]) }
}

proof fn fills_every_position(destinations: [Int]) {
  require is_rearrangement(destinations)
  claim every position in 0..destinations.size { destinations.has(position) }

  pigeonhole_in_range(destinations, to => to, 0, destinations.size)
}
