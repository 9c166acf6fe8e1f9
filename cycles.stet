// A cycle lists some positions. The item at each moves to the next, and the last moves to the
// first.
part of permutations

// Returns the permutation that has these cycles, and leaves the other positions alone. No position
// may be in two cycles, since books disagree on which of the two would be applied first.
pub fn from_cycles(size: Size, cycles: [List<Int>]) -> Permutation fails BadPosition {
  claim succeeds == are_separate(cycles, size)
  claim if succeeds {
    result.size() == size and is_made_of(result.destinations, cycles)
  }

  claim if fails BadPosition(bad) { bad.is_true_of(cycles.flat_map(cycle => cycle), size) }

  proof separate_when_joined(cycles, size)
  check_positions(cycles.flat_map(cycle => cycle), size)
  var destinations = List.filled_by(size, i => i)
  for at, cycle in cycles {
    invariant is_rearrangement(destinations) and is_made_of(destinations, cycles[..at])

    // Each swap points one position at the next, and hands the cycle's start along to that one.
    spec before = destinations
    for i in 1..cycle.size {
      invariant cycle.is_empty() or is_cycle(destinations, cycle[..i])
      invariant every position, to in destinations {
        to == before[position] or cycle.first_items(i).has(position)
      }

      destinations.swap(cycle[i - 1], cycle[i])
    }
  }

  Permutation { destinations }
}

// Returns the cycle that a position is in, starting from that position.
pub fn Permutation.cycle_of(self, position: Int) -> List<Int> {
  require 0 <= position < @size()
  claim is_cycle(@destinations, result) and result[0] == position

  var cycle: List<Int> = [position], next = @destinations[position]
  while next != position {
    invariant is_path(@destinations, cycle) and cycle[0] == position
    invariant next == @destinations[cycle[cycle.size - 1]]
    decreases @size() - cycle.size

    cycle.push(next)
    proof pigeonhole_in_range(cycle, step => step, 0, @size())
    next = @destinations[next]
  }

  cycle
}

// Returns the cycles of the positions that move. Each starts at its lowest position, and they're in
// order of their starts.
pub fn Permutation.cycles(self) -> List<List<Int>> {
  claim is_made_of(@destinations, result) and are_separate(result, @size())
  claim are_in_standard_form(result)

  index = @cycle_index()
  cycles = index.places
    .filter(place => place.offset == 0 and place.length > 1)
    .map(place => index.by_length[place.length][place.rank])
  proof starts_list_cycles(@destinations, index, @size())
  prove index.places[..@size()] == index.places
  cycles
}

// Returns the length of each cycle, longest first. A position that doesn't move counts as a cycle
// of length 1, so the lengths add up to the size.
pub fn Permutation.cycle_lengths(self) -> List<Int> {
  claim every length in result { length > 0 }
  claim every at in 1..result.size { result[at - 1] >= result[at] }
  claim every length: Int { has_cycles(@destinations, length, result.count_of(length)) }

  index = @cycle_index()
  lengths = index.by_length.keys().sorted().reversed()
  prove every length, cycles in index.by_length { cycles[0].size == length and length > 0 }
  prove every length in lengths { index.by_length.has(length) and length > 0 }
  prove every length, _ in index.by_length { lengths.has(length) }
  proof repeats_each_length(index, lengths)
  prove every length: Int { has_cycles(@destinations, length, index.count(length)) } by {
    index_counts_cycles(@destinations, index, length)
  }

  lengths.flat_map(length => List.filled(index.count(length), length))
}

// Whether these are different positions, and the item at each moves to the next.
pub spec fn is_path(destinations: [Int], path: [Int]) -> Bool {
  path.size > 0
    and are_different_positions(path, destinations.size)
    and every i in 1..path.size { destinations[path[i - 1]] == path[i] }
}

// Whether this is a path that leads back to its start.
pub spec fn is_cycle(destinations: [Int], cycle: [Int]) -> Bool {
  is_path(destinations, cycle) and destinations[cycle[cycle.size - 1]] == cycle[0]
}

// Whether the cycles only have positions in `0..size`, and none is given twice.
pub spec fn are_separate(cycles: [List<Int>], size: Int) -> Bool {
  every at, cycle in cycles {
    are_different_positions(cycle, size) and every earlier in 0..at {
      every position in cycle { not cycles[earlier].has(position) }
    }
  }
}

// Whether a permutation moves its items round each of these cycles, and moves no others.
pub spec fn is_made_of(destinations: [Int], cycles: [List<Int>]) -> Bool {
  (every cycle in cycles { cycle.is_empty() or is_cycle(destinations, cycle) })
    and every position, to in destinations {
      to == position or any cycle in cycles { cycle.has(position) }
    }
}

// Whether each cycle moves something and starts at its lowest position, and they're in order of
// their starts.
pub spec fn are_in_standard_form(cycles: [List<Int>]) -> Bool {
  (every cycle in cycles {
    cycle.size > 1 and every position in cycle { cycle[0] <= position }
  }) and every at in 1..cycles.size { cycles[at - 1][0] < cycles[at][0] }
}

// Whether the item at a position first comes back after this many repeats.
pub spec fn has_cycle_length(destinations: [Int], position: Int, length: Int) -> Bool {
  length > 0
    and after_repeats(destinations, position, length) == position
    and every times in 1..length { after_repeats(destinations, position, times) != position }
}

// How many items are in cycles of this length.
pub spec fn items_in_cycles(destinations: [Int], length: Int) -> Int {
  range_list(0, destinations.size)
    .count(position => has_cycle_length(destinations, position, length))
}

// Whether a permutation has exactly `count` cycles of this length.
pub spec fn has_cycles(destinations: [Int], length: Int, count: Int) -> Bool {
  items_in_cycles(destinations, length) == count * length
}
