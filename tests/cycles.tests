import permutations
import sim
import tasks
import ./helpers { all_of_size }
import ./samples { of, shuffled }

test "cycles start at their lowest position, and leave out what doesn't move" {
  p = of([5, 1, 4, 2, 3, 0, 6])
  expect p.cycles() == [[0, 5], [2, 4, 3]]
  expect p.cycle_lengths() == [3, 2, 1, 1]
  expect p.cycle_of(3) == [3, 2, 4] and p.cycle_of(1) == [1]
}

test "the identity has no cycles to list" {
  size = each(0, 1, 4)
  expect permutations.identity(size).cycles().is_empty()
  expect permutations.identity(size).cycle_lengths() == List.filled(size, 1)
}

test "the cycles have each position that moves, once" (size: u8, seed: u32) {
  p = shuffled(size, seed)
  cycles = p.cycles()
  moved = List.filled_by(size, i => i).filter(i => p.destinations[i] != i)
  expect cycles.flat_map(cycle => cycle).sorted() == moved
  expect cycles.all(cycle => cycle.min() == cycle[0]) and cycles.is_sorted()

  lengths = List.filled(size - moved.size, 1) + cycles.map(cycle => cycle.size)
  expect p.cycle_lengths() == lengths.sorted().reversed()
}

test "each item of a cycle moves to the next position in it" {
  p = permutations.from_cycles(5, [[3, 0, 1], [4], []])
  expect p.apply(['a', 'b', 'c', 'd', 'e']) == ['d', 'a', 'c', 'b', 'e']
}

test "cycles that overlap or leave the range are refused" {
  expect permutations.from_cycles(3, [[0, 1], [1, 2]]) fails :repeated(1)
  expect permutations.from_cycles(3, [[0, 1, 0]]) fails :repeated(0)
  expect permutations.from_cycles(3, [[0, 1], [3]]) fails :out_of_range(3)
  expect permutations.from_cycles(3, [[0, -1]]) fails :out_of_range(-1)
}

test "of several faults in the cycles, the first is named" {
  expect permutations.from_cycles(3, [[0, 0], [7]]) fails :repeated(0)
  expect permutations.from_cycles(3, [[7], [0, 0]]) fails :out_of_range(7)
}

test "the cycles rebuild the permutation" {
  size = each(0..=6)
  for p in all_of_size(size) { expect permutations.from_cycles(size, p.cycles()) == p }
}

test "asking for the cycle of a position that's out of range panics" {
  sim.allow_panics(1)
  p = of([1, 0])
  position = each(-1, 2, Int.min_value(), Int.max_value())
  expect tasks.isolated(() => p.cycle_of(position)) fails tasks.StopReport { reason: :panic, .. }
}
