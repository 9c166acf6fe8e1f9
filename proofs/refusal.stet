// Shows that a root is refused only if there isn't one.
//
// Suppose that there's a root. It relabels its own power as itself, so it moves whole cycles of
// that power onto others of the same length. It can only bring a cycle back to itself after a
// multiple of the strands that `plan_weave` asked for. So it shares the cycles out in rings whose
// sizes are multiples of that number, and their count has to be one too.
part of permutations

// Whether `strands` divides the exponent, and is a product of factors of the length.
spec fn are_strands_needed(strands: Int, length: Int, times: Int) -> Bool {
  decreases strands

  strands == 1
    or (strands > 1 and times % strands == 0 and any factor in 2..length + 1 {
      length % factor == 0
        and strands % factor == 0
        and are_strands_needed(strands / factor, length, times)
    })
}

proof fn more_strands_needed(strands: Int, factor: Int, length: Int, times: Int, stride: Int) {
  require are_strands_needed(strands, length, times), strands > 0, times % strands == 0
  require 2 <= factor <= length, length % factor == 0, times / strands % factor == 0, stride > 0
  claim are_strands_needed(strands * factor, length, times)
  claim if stride % factor != 0 { strands * stride % (strands * factor) != 0 }
}

proof fn uneven_count_has_no_root(
  power: [Int],
  index: CycleIndex,
  length: Int,
  times: Int,
  strands: Int,
) {
  require is_rearrangement(power),
    index.describes(power),
    are_strands_needed(strands, length, times)
  require index.count(length) % strands != 0
  claim has_no_root(power, times)

  prove every root: Permutation {
    if is_power(root.destinations, times, power) { false }
  } by {
    root_shares_out_cycles(root.destinations, times, power, index, length, strands)
  }
}

proof fn root_shares_out_cycles(
  root: [Int],
  times: Int,
  power: [Int],
  index: CycleIndex,
  length: Int,
  strands: Int,
) {
  require is_rearrangement(root), is_rearrangement(power), is_power(root, times, power)
  require index.describes(power),
    index.count(length) > 0,
    are_strands_needed(strands, length, times)
  claim index.count(length) % strands == 0

  root_relabels_its_power(root, times, power)
  ranks_are_matched(root, power, index, power, index, length)
  ranks = matched_ranks(root, index, index, length)
  prove every rank in 0..ranks.size {
    every steps in 1..ranks.size + 1 {
      if after_repeats(ranks, rank, steps) == rank { steps % strands == 0 }
    }
  } by {
    start = index.by_length[length][rank][0]
    ranks_follow_root(root, power, index, length, rank, steps)
    returns_after_all_strands(root, times, power, index, start, steps, strands)
  }

  rings_add_up(ranks, strands, range_list(0, ranks.size).map(_ => true))
}

proof fn root_relabels_its_power(root: [Int], times: Int, power: [Int]) {
  require is_rearrangement(root), is_rearrangement(power), is_power(root, times, power)
  claim relabels(root, power, power)

  prove every from, to in power { root[to] == power[root[from]] } by {
    one_more_repeat(root, from, times)
    repeats_add(root, from, 1, times)
  }
}

// The root moves whole cycles, so following their ranks says which cycle an item has got to.
proof fn ranks_follow_root(
  root: [Int],
  power: [Int],
  index: CycleIndex,
  length: Int,
  rank: Int,
  steps: Int,
) {
  require is_rearrangement(power), index.describes(power), relabels(root, power, power)
  require 0 <= rank < index.count(length), steps >= 0
  decreases steps

  spec ranks = matched_ranks(root, index, index, length)
  spec position = after_repeats(root, index.by_length[length][rank][0], steps)
  claim 0 <= position < power.size
    and index.places[position].length == length
    and index.places[position].rank == after_repeats(ranks, rank, steps)

  if steps > 0 {
    ranks_follow_root(root, power, index, length, rank, steps - 1)
    before = after_repeats(root, index.by_length[length][rank][0], steps - 1)
    start = index.by_length[length][index.places[before].rank][0]
    relabeling_keeps_cycles(root, power, index, power, index, before, start)
    relabeling_keeps_length(root, power, index, power, index, before)
  }
}

// If the root brings an item back to its own cycle, it has taken a multiple of the strands.
proof fn returns_after_all_strands(
  root: [Int],
  times: Int,
  power: [Int],
  index: CycleIndex,
  position: Int,
  steps: Int,
  strands: Int,
) {
  require is_rearrangement(root), is_rearrangement(power), is_power(root, times, power)
  require index.describes(power), index.shares_cycle(position, after_repeats(root, position, steps))

  spec length = index.places[position].length

  require are_strands_needed(strands, length, times)
  decreases strands

  claim steps % strands == 0

  if strands > 1 {
    prove every factor in 2..length + 1 {
      if length % factor == 0
          and strands % factor == 0
          and are_strands_needed(strands / factor, length, times) {
        steps % strands == 0
      }
    } by {
      fewer = strands / factor
      returns_after_all_strands(root, times, power, index, position, steps, fewer)
      takes_one_more_factor(root, times, power, index, position, steps, fewer, factor)
    }
  }
}

proof fn takes_one_more_factor(
  root: [Int],
  times: Int,
  power: [Int],
  index: CycleIndex,
  position: Int,
  steps: Int,
  strands: Int,
  factor: Int,
) {
  require is_rearrangement(root), is_rearrangement(power), is_power(root, times, power)
  require index.describes(power), index.shares_cycle(position, after_repeats(root, position, steps))

  spec length = index.places[position].length

  require strands > 0,
    factor > 0,
    steps % strands == 0,
    times % (strands * factor) == 0,
    length % factor == 0

  claim steps % (strands * factor) == 0

  // The steps do to this item what `turn` repeats of the power do, so the difference brings it
  // back.
  end = after_repeats(root, position, steps)
  turn = index.places[end].offset - index.places[position].offset
  reaches_along_cycle(power, index, position, end)
  power_of_power_repeats(root, times, power, position, turn)
  repeats_add(root, position, steps, -turn * times)
  repeats_add(root, position, turn * times, -turn * times)

  // So does `rounds` times that difference, which is a whole number of repeats of the power.
  rounds = times / (strands * factor) * factor
  whole = steps / strands - turn * rounds
  prove rounds * (steps - turn * times) == whole * times
  laps_return(root, position, steps - turn * times, rounds)

  // So `whole` repeats of the power bring it back too, and must be whole laps of its cycle.
  power_of_power_repeats(root, times, power, position, whole)
  returns_after_whole_laps(power, index, position, whole)

  // The factor divides both `whole` and `rounds`, so it divides `steps / strands`.
  prove whole % length == 0
}

proof fn power_of_power_repeats(
  root: [Int],
  times: Int,
  power: [Int],
  position: Int,
  repeats: Int,
) {
  require is_rearrangement(root), is_rearrangement(power), is_power(root, times, power)
  require 0 <= position < power.size
  decreases max(repeats, -repeats)
  claim after_repeats(power, position, repeats) == after_repeats(root, position, repeats * times)

  if repeats != 0 {
    earlier = if repeats > 0 { repeats - 1 } else { repeats }
    power_of_power_repeats(
      root,
      times,
      power,
      position,
      if repeats > 0 { repeats - 1 } else { repeats + 1 },
    )
    repeats_add(root, position, earlier * times, times)
  }
}

// Whether the size of each of a permutation's rings is a multiple of `strands`.
spec fn has_even_rings(next: [Int], strands: Int) -> Bool {
  every start in 0..next.size {
    every steps in 1..next.size + 1 {
      if after_repeats(next, start, steps) == start { steps % strands == 0 }
    }
  }
}

// Counts some whole rings, by taking out one ring at a time.
proof fn rings_add_up(next: [Int], strands: Int, is_left: [Bool]) {
  require is_rearrangement(next),
    strands > 0,
    has_even_rings(next, strands),
    is_left.size == next.size
  require every from, to in next { is_left[from] == is_left[to] }
  decreases (is_left.count(left => left), 1)
  claim is_left.count(left => left) % strands == 0

  if is_left.find(true) is some(start) {
    rest_of_ring_adds_up(next, strands, is_left.with_item_at(start, false), start, 1)
  }
}

// The same, partway round a ring, when `steps` of its members have been taken out.
proof fn rest_of_ring_adds_up(next: [Int], strands: Int, is_left: [Bool], start: Int, steps: Int) {
  require is_rearrangement(next),
    strands > 0,
    has_even_rings(next, strands),
    is_left.size == next.size
  require 0 <= start < next.size,
    not is_left[start],
    0 < steps <= next.size - is_left.count(left => left)

  spec current = after_repeats(next, start, steps)

  require 0 <= current < next.size
  require every from, to in next {
    if current == start {
      is_left[from] == is_left[to]
    } else if to == start {
      is_left[from]
    } else if to == current {
      is_left[to] and not is_left[from]
    } else {
      is_left[from] == is_left[to]
    }
  }

  decreases (is_left.count(left => left), 2)

  claim (is_left.count(left => left) + steps) % strands == 0

  if current == start {
    rings_add_up(next, strands, is_left)
  } else {
    rest_of_ring_adds_up(next, strands, is_left.with_item_at(current, false), start, steps + 1)
  }
}
