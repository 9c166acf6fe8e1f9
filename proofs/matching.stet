// Shows that a relabeling matches up the cycles of each length, and that any such match is one.
part of permutations

proof fn same_places_relabel(
  labels: [Int],
  original: [Int],
  index: CycleIndex,
  target: [Int],
  target_index: CycleIndex,
) {
  require is_rearrangement(original), index.describes(original), target_index.describes(target)
  require labels.size == original.size, target.size == original.size
  require every position, place in index.places {
    target_index.is_at(labels[position], place.length, place.rank, place.offset)
  }

  claim relabels(labels, original, target)

  prove every from, to in original { labels[to] == target[labels[from]] } by {
    moves_to_next_place(original, index, from)
    moves_to_next_place(target, target_index, labels[from])
  }
}

proof fn moves_to_next_place(destinations: [Int], index: CycleIndex, position: Int) {
  require index.describes(destinations), 0 <= position < destinations.size

  spec place = index.places[position]
  spec next = if place.offset + 1 == place.length { 0 } else { place.offset + 1 }
  claim index.is_at(destinations[position], place.length, place.rank, next)
}

// Labels can be undone, so neither permutation has more cycles of any length than the other.
proof fn relabeling_keeps_all_counts(
  labels: [Int],
  original: [Int],
  index: CycleIndex,
  target: [Int],
  target_index: CycleIndex,
) {
  require is_rearrangement(original), index.describes(original), relabels(labels, original, target)
  require is_rearrangement(target), target_index.describes(target)
  claim have_same_cycle_lengths(original, target)

  fills_every_position(labels)
  back = range_list(0, labels.size).map(label => Int(labels.find(label) else 0))
  prove every label, position in back { labels.get(position) == label }

  // The inverse labels lead from the target to the original, so each count bounds the other.
  prove relabels(back, target, original)
  prove every length: Int {
    items_in_cycles(original, length) == items_in_cycles(target, length)
  } by {
    if index.count(length) > 0 {
      relabeling_keeps_count(labels, original, index, target, target_index, length)
    }

    if target_index.count(length) > 0 {
      relabeling_keeps_count(back, target, target_index, original, index, length)
    }

    index_counts_cycles(original, index, length)
    index_counts_cycles(target, target_index, length)
  }
}

proof fn relabeling_keeps_count(
  labels: [Int],
  original: [Int],
  index: CycleIndex,
  target: [Int],
  target_index: CycleIndex,
  length: Int,
) {
  require is_rearrangement(original), index.describes(original), relabels(labels, original, target)
  require is_rearrangement(target), target_index.describes(target), index.count(length) > 0
  claim index.count(length) <= target_index.count(length)

  ranks_are_matched(labels, original, index, target, target_index, length)
  pigeonhole_in_range(
    matched_ranks(labels, index, target_index, length),
    rank => rank,
    0,
    target_index.count(length),
  )
}

// For each cycle of this length, the rank of the target's cycle that the labels turn it into.
spec fn matched_ranks(
  labels: [Int],
  index: CycleIndex,
  target_index: CycleIndex,
  length: Int,
) -> [Int] {
  require index.count(length) > 0, labels.size == index.places.size
  require every cycle in index.by_length[length] { cycle.size > 0 and 0 <= cycle[0] < labels.size }
  require every label in labels { 0 <= label < target_index.places.size }

  index.by_length[length].map(cycle => Int(target_index.places[labels[cycle[0]]].rank))
}

proof fn ranks_are_matched(
  labels: [Int],
  original: [Int],
  index: CycleIndex,
  target: [Int],
  target_index: CycleIndex,
  length: Int,
) {
  require is_rearrangement(original), index.describes(original), relabels(labels, original, target)
  require is_rearrangement(target), target_index.describes(target), index.count(length) > 0

  spec ranks = matched_ranks(labels, index, target_index, length)
  claim are_different_positions(ranks, target_index.count(length))

  cycles = index.by_length[length]
  prove every rank, cycle in cycles {
    index.is_at(cycle[0], length, rank, 0)
      and target_index.places[labels[cycle[0]]].length == length
  } by {
    relabeling_keeps_length(labels, original, index, target, target_index, cycle[0])
  }

  prove every a in 0..cycles.size {
    every b in 0..a { ranks[a] != ranks[b] }
  } by {
    relabeling_keeps_cycles(
      labels,
      original,
      index,
      target,
      target_index,
      cycles[a][0],
      cycles[b][0],
    )
  }
}

// Two positions share a cycle exactly when their labels do.
proof fn relabeling_keeps_cycles(
  labels: [Int],
  original: [Int],
  index: CycleIndex,
  target: [Int],
  target_index: CycleIndex,
  a: Int,
  b: Int,
) {
  require is_rearrangement(original), index.describes(original), relabels(labels, original, target)
  require is_rearrangement(target), target_index.describes(target)
  require 0 <= a < original.size, 0 <= b < original.size
  claim index.shares_cycle(a, b) == target_index.shares_cycle(labels[a], labels[b])

  if index.shares_cycle(a, b) {
    times = index.places[b].offset - index.places[a].offset
    reaches_along_cycle(original, index, a, b)
    relabels_repeats(labels, original, target, a, times)
    stays_in_indexed_cycle(target, target_index, labels[a], times)
  } else if target_index.shares_cycle(labels[a], labels[b]) {
    // The same argument, from the target back to the original.
    times = target_index.places[labels[b]].offset - target_index.places[labels[a]].offset
    reaches_along_cycle(target, target_index, labels[a], labels[b])

    // The repeats that take one label to the other also take `a` to `b`.
    relabels_repeats(labels, original, target, a, times)

    // Repeats never take an item out of its cycle.
    stays_in_indexed_cycle(original, index, a, times)
  }
}

proof fn relabeling_keeps_length(
  labels: [Int],
  original: [Int],
  index: CycleIndex,
  target: [Int],
  target_index: CycleIndex,
  position: Int,
) {
  require is_rearrangement(original), index.describes(original), relabels(labels, original, target)
  require is_rearrangement(target), target_index.describes(target), 0 <= position < original.size
  claim target_index.places[labels[position]].length == index.places[position].length

  // After the shorter length, one of the two is back at its start, so both are.
  shorter = min(index.places[position].length, target_index.places[labels[position]].length)
  relabels_repeats(labels, original, target, position, shorter)
  returns_after_whole_laps(original, index, position, shorter)
}

proof fn relabels_repeats(
  labels: [Int],
  original: [Int],
  target: [Int],
  position: Int,
  times: Int,
) {
  require is_rearrangement(original), is_rearrangement(target), relabels(labels, original, target)
  require 0 <= position < original.size
  decreases max(times, -times)
  claim labels.get(after_repeats(original, position, times))
    == after_repeats(target, labels[position], times)

  if times != 0 {
    earlier = if times > 0 { times - 1 } else { times }
    relabels_repeats(
      labels,
      original,
      target,
      position,
      if times > 0 { times - 1 } else { times + 1 },
    )
    one_more_repeat(original, position, earlier)
  }
}
