// Shows that the index counts a permutation's cycles correctly.
part of permutations

proof fn index_counts_cycles(destinations: [Int], index: CycleIndex, length: Int) {
  require is_rearrangement(destinations), index.describes(destinations)
  claim has_cycles(destinations, length, index.count(length))

  prove every position, place in index.places {
    has_cycle_length(destinations, position, length) == (place.length == length)
  } by {
    place_has_cycle_length(destinations, index, position)
  }

  if index.count(length) > 0 { places_fill_cycles(destinations, index, length) }
}

spec fn CycleIndex.has_length(self, position: Int, length: Int) -> Bool {
  @places.get(position)?.length == length
}

proof fn place_has_cycle_length(destinations: [Int], index: CycleIndex, position: Int) {
  require is_rearrangement(destinations), index.describes(destinations)
  require 0 <= position < destinations.size

  spec length = index.places[position].length
  claim has_cycle_length(destinations, position, length)

  prove every times in 1..length + 1 {
    (after_repeats(destinations, position, times) == position) == (times == length)
  } by {
    returns_after_whole_laps(destinations, index, position, times)
  }
}

// The positions whose places have this length are those in its cycles, each once.
proof fn places_fill_cycles(destinations: [Int], index: CycleIndex, length: Int) {
  require index.describes(destinations), index.count(length) > 0

  spec all = range_list(0, destinations.size)
  claim all.count(position => index.has_length(position, length)) == index.count(length) * length

  cycles = index.by_length[length]
  members = all.filter(position => index.has_length(position, length))
  joined = cycles.flat_map(cycle => cycle)
  prove every rank, cycle in cycles {
    every offset, position in cycle { index.is_at(position, length, rank, offset) }
  }

  prove are_separate(cycles, destinations.size)
  separate_when_joined(cycles, destinations.size)
  joined_size(cycles, length)
  prove every position in joined { index.has_length(position, length) }
  prove every position in joined { all[position] == position and members.has(position) }
  prove every position in members { cycles[index.places[position].rank].has(position) }
  pigeonhole(members, position => position, joined)
  pigeonhole(joined, position => position, members)
}

proof fn joined_size(cycles: [List<Int>], length: Int) {
  require every cycle in cycles { cycle.size == length }
  claim cycles.flat_map(cycle => cycle).size == cycles.size * length
}

// Repeating each length once for each of its cycles keeps the order, and gives the right counts.
proof fn repeats_each_length(index: CycleIndex, lengths: [Int]) {
  require every at in 0..lengths.size {
    every earlier in 0..at { lengths[earlier] > lengths[at] }
  }

  decreases lengths.size

  spec all = lengths.flat_map(length => List.filled(index.count(length), length))
  claim every length in all { lengths.has(length) }
  claim every at in 1..all.size { all[at - 1] >= all[at] }
  claim every length: Int {
    all.count_of(length) == if lengths.has(length) { index.count(length) } else { 0 }
  }

  if lengths.size > 0 { repeats_each_length(index, lengths[..lengths.size - 1]) }
}
