// Lemmas about a list of cycles.
part of permutations

// Checking all the positions as one list is enough to show that the cycles are separate.
proof fn separate_when_joined(cycles: [List<Int>], size: Int) {
  spec joined = cycles.flat_map(cycle => cycle)
  claim are_different_positions(joined, size) == are_separate(cycles, size)

  if cycles.last() is some(last) {
    earlier = cycles[..cycles.size - 1]
    separate_when_joined(earlier, size)
  }
}

// Taking each cycle at its start lists all those that start before `end`, in order.
proof fn starts_list_cycles(destinations: [Int], index: CycleIndex, end: Int) {
  require index.describes(destinations), index.starts_lowest(), 0 <= end <= destinations.size
  decreases end

  spec cycles = index.places[..end]
    .filter(place => place.offset == 0 and place.length > 1)
    .map(place => index.by_length[place.length][place.rank])
  claim are_separate(cycles, destinations.size) and are_in_standard_form(cycles)
  claim every cycle in cycles {
    is_cycle(destinations, cycle) and cycle[0] < end and every position in cycle {
      index.by_length[index.places[position].length][index.places[position].rank] == cycle
    }
  }

  claim every position, place in index.places {
    if place.length > 1 and index.by_length[place.length][place.rank][0] < end {
      any cycle in cycles { cycle.has(position) }
    }
  }

  if end > 0 { starts_list_cycles(destinations, index, end - 1) }
}
