// Lemmas about a list of cycles.
part of permutations

// Checking all the positions as one list is enough to show that the cycles are separate.
proof fn separate_when_joined(cycles: [List<Int>], size: Int) {
  spec joined = cycles.flat_map(cycle => cycle)
  claim are_different_positions(joined, size) == are_separate(cycles, size)

  if cycles.last() is some(last) {
    earlier = cycles[..cycles.size - 1]
    separate_when_joined(earlier, size)
    prove joined == earlier.flat_map(cycle => cycle) + last
    different_when_joined(earlier.flat_map(cycle => cycle), last, size)
  }
}

proof fn different_when_joined(first: [Int], second: [Int], size: Int) {
  claim are_different_positions(first + second, size)
    == (are_different_positions(first, size)
      and are_different_positions(second, size)
      and every position in second { not first.has(position) })

  prove every i, position in first { (first + second)[i] == position }
  prove every i, position in second { (first + second)[first.size + i] == position }
}
