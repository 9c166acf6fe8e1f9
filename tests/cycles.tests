import permutations
import ./helpers { of, shuffled }

test "cycles start at their lowest position, and leave out what doesn't move" {
  p = of([5, 1, 4, 2, 3, 0, 6])
  expect p.cycles() == [[0, 5], [2, 4, 3]]
  expect p.cycle_lengths() == [3, 2, 1, 1]
  expect p.cycle_of(3) == [3, 2, 4] and p.cycle_of(1) == [1]
}

test "the identity has no cycles to list" {
  size = each(0, 1, 4)
  expect permutations.identity(size).cycles().is_empty()
  expect permutations.identity(size).cycle_lengths() == List.filled(size, 1)
}

test "the cycles have each position that moves, once" (size: u8, seed: u32) {
  p = shuffled(size, seed)
  cycles = p.cycles()
  moved = List.filled_by(size, i => i).filter(i => p.destinations[i] != i)
  expect cycles.flat_map(cycle => cycle).sorted() == moved
  expect cycles.all(cycle => cycle.min() == cycle[0]) and cycles.is_sorted()

  lengths = List.filled(size - moved.size, 1) + cycles.map(cycle => cycle.size)
  expect p.cycle_lengths() == lengths.sorted().reversed()
}
