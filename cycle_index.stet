// Sorts a permutation's cycles by length, and records where each position is among them. Each call
// that needs all of a permutation's cycles reads them from this index.
part of permutations

// A position is item `offset` of its cycle, and `rank` cycles of the same length come before that.
data Place { length: Size, rank: Size, offset: Size }

// A position that doesn't move has a cycle of length 1.
type CycleIndex { by_length: Map<Int, List<List<Int>>>, places: List<Place> }

// No real place has a length of 0.
const unvisited = Place { length: 0, rank: 0, offset: 0 }

// Each cycle starts at its lowest position, and those of one length are in order of their starts.
fn Permutation.cycle_index(self) -> CycleIndex {
  claim result.describes(@destinations) and result.starts_lowest()

  var index = CycleIndex { by_length: Map(), places: List.filled(@size(), unvisited) }
  for start in 0..@size() {
    // The index has only whole cycles.
    invariant index.is_right_so_far(@destinations) and index.starts_lowest()

    // They cover the positions before this one, so a new cycle starts at its lowest.
    invariant every position in 0..start { index.places[position] != unvisited }

    if index.places[start] == unvisited { index.add(@cycle_of(start), proof_only(@destinations)) }
  }

  index
}

fn CycleIndex.add(edit self, take cycle: List<Int>, destinations: ProofOnly<List<Int>>) {
  proved require @is_right_so_far(destinations) and is_cycle(destinations, cycle)
  proved require @places[cycle[0]] == unvisited
  proved require @starts_lowest()
    and every position in 0..cycle[0] { @places[position] != unvisited }
  claim @is_right_so_far(destinations) and @starts_lowest()
  claim every position, place in @places {
    if (old cycle).has(position) or (old @places)[position] != unvisited { place != unvisited }
  }

  proof cycle_is_unvisited(self, destinations, cycle, cycle.size - 1)
  length = cycle.size
  rank = @count(length)
  for offset, position in cycle {
    invariant every i in 0..offset { @places[cycle[i]] == Place { length, rank, offset: i } }
    invariant every other, place in @places {
      cycle[..offset].has(other) or place == (old @places)[other]
    }

    @places[position] = Place { length, rank, offset }
  }

  @by_length.get_or_insert(length, []).push(cycle)
}

// Returns how many cycles have this length.
inline fn CycleIndex.count(self, length: Int) -> Size { @by_length.get(length)?.size else 0 }

// Returns the position at this place. The offset may go on past the cycle's end, and round again.
inline fn CycleIndex.position_at(self, length: Int, rank: Int, offset: Int) -> Int {
  @by_length[length][rank][offset % length]
}

// Whether the index has all of a permutation's cycles, each once.
spec fn CycleIndex.describes(self, destinations: [Int]) -> Bool {
  @is_right_so_far(destinations) and every place in @places { place != unvisited }
}

// Whether each cycle is a real one, and the cycles and the places agree with each other.
spec fn CycleIndex.is_right_so_far(self, destinations: [Int]) -> Bool {
  @places.size == destinations.size
    and (every length, cycles in @by_length {
      cycles.size > 0 and every rank, cycle in cycles {
        cycle.size == length
          and is_cycle(destinations, cycle)
          and every offset, position in cycle { @is_at(position, length, rank, offset) }
      }
    })
    and every position, place in @places {
      place == unvisited
        or (place.rank < @count(place.length)
          and place.offset < place.length
          and @by_length[place.length][place.rank].get(place.offset) == position)
    }
}

spec fn CycleIndex.starts_lowest(self) -> Bool {
  every _, cycles in @by_length {
    every cycle in cycles {
      every position in cycle { cycle[0] <= position }
    }
  }
}

spec fn CycleIndex.is_at(self, position: Int, length: Int, rank: Int, offset: Int) -> Bool {
  0 <= position < @places.size
    and @places[position].length == length
    and @places[position].rank == rank
    and @places[position].offset == offset
}

// The index only has whole cycles, so if it lacks a cycle's start, it lacks the rest too.
proof fn cycle_is_unvisited(index: CycleIndex, destinations: [Int], cycle: [Int], last: Int) {
  require index.is_right_so_far(destinations), is_cycle(destinations, cycle)
  require index.places[cycle[0]] == unvisited, 0 <= last < cycle.size
  decreases last
  claim every i in cycle.size - last..cycle.size { index.places[cycle[i]] == unvisited }

  if last > 0 { cycle_is_unvisited(index, destinations, cycle, last - 1) }
}
