// Shows that a root is refused only if there isn't one, and that the refusal's reason is true.
//
// Take any permutation and its power. If an item's cycle in the power has some length, then its
// ring in the permutation has a multiple of that length times the strands that `plan_weave` asked
// for. The items in cycles of that length make up whole rings, so their number is such a multiple
// too.
part of permutations

// Whether `strands` divides the exponent, and is a product of factors of the length.
spec fn are_strands_needed(strands: Int, length: Int, times: Int) -> Bool {
  decreases strands

  strands == 1
    or (strands > 1 and times % strands == 0 and any factor in 2..length + 1 {
      length % factor == 0
        and strands % factor == 0
        and are_strands_needed(strands / factor, length, times)
    })
}

// Whether more strands are needed than an Int can count.
spec fn are_too_many_strands_needed(length: Int, times: Int) -> Bool {
  any strands: arithmetic.Whole {
    strands.value > Int.max_value() and are_strands_needed(strands.value, length, times)
  }
}

// Whether the cycles can't be shared out among the strands that are needed.
spec fn NoRoot.lacks_strands(self, times: Int) -> Bool {
  if @multiple_of is some(strands) {
    strands > 0 and are_strands_needed(strands, @length, times) and @count % strands != 0
  } else {
    @count > 0 and are_too_many_strands_needed(@length, times)
  }
}

proof fn more_strands_needed(strands: Int, factor: Int, length: Int, times: Int) {
  require are_strands_needed(strands, length, times), strands > 0, times % strands == 0
  require 2 <= factor <= length, length % factor == 0, times / strands % factor == 0
  claim are_strands_needed(strands * factor, length, times)
  claim if strands * factor > Int.max_value() { are_too_many_strands_needed(length, times) }
}

// Once the rest of the exponent has an inverse, none of the length's factors is left in it. So the
// strands have them all, and any other number that's needed divides them.
proof fn no_more_strands_needed(strands: Int, rounds: Int, turn: Int, length: Int, other: Int) {
  require strands > 0, length > 0, (turn * rounds - 1) % length == 0
  require are_strands_needed(other, length, rounds * strands)
  decreases other
  claim 0 < other <= strands and strands % other == 0

  if other > 1 {
    prove every factor in 2..length + 1 {
      if length % factor == 0
          and other % factor == 0
          and are_strands_needed(other / factor, length, rounds * strands) {
        strands % other == 0
      }
    } by {
      fewer = other / factor
      no_more_strands_needed(strands, rounds, turn, length, fewer)
    }
  }
}

// Either way, every power has a multiple of the strands that are needed, and this count isn't one.
proof fn refusal_is_right(power: [Int], times: Int, refusal: NoRoot) {
  require is_rearrangement(power), refusal.length > 0, refusal.lacks_strands(times)
  require has_cycles(power, refusal.length, refusal.count), power.size <= Int.max_value()
  claim has_no_root(power, times) and refusal.is_true_of(power, times)

  if refusal.multiple_of is some(strands) {
    // A root would share these cycles out evenly among its rings.
    uneven_count_has_no_root(power, refusal.length, refusal.count, times, strands)

    // The multiple is needed of every power, and not just of this one.
    powers_have_multiple(refusal.length, times, strands)
  } else {
    // The same argument holds for a number of strands that's too large for an Int.
    prove every strands: arithmetic.Whole {
      if strands.value > Int.max_value()
          and are_strands_needed(strands.value, refusal.length, times) {
        has_no_root(power, times) and is_length_ruled_out(refusal.length, times)
      }
    } by {
      // The count is above 0 and below the strands, so it isn't a multiple of them.
      uneven_count_has_no_root(power, refusal.length, refusal.count, times, strands.value)

      // Nor could any other count of these cycles be, apart from 0.
      powers_have_none(refusal.length, times, strands.value)
    }
  }
}

proof fn uneven_count_has_no_root(power: [Int], length: Int, count: Int, times: Int, strands: Int) {
  require is_rearrangement(power), length > 0, has_cycles(power, length, count)
  require are_strands_needed(strands, length, times), count % strands != 0
  claim has_no_root(power, times)

  prove every root: Permutation {
    if is_power(root.destinations, times, power) { false }
  } by {
    root_shares_out_items(root.destinations, times, power, length, strands)
  }
}

proof fn powers_have_multiple(length: Int, times: Int, strands: Int) {
  require length > 0, are_strands_needed(strands, length, times)
  claim is_multiple_needed(strands, length, times)

  prove every root: Permutation {
    every power: Permutation {
      if is_power(root.destinations, times, power.destinations) {
        items_in_cycles(power.destinations, length) % (strands * length) == 0
      }
    }
  } by {
    root_shares_out_items(root.destinations, times, power.destinations, length, strands)
  }
}

// No permutation has that many items, so the only multiple that it can have is 0.
proof fn powers_have_none(length: Int, times: Int, strands: Int) {
  require length > 0, are_strands_needed(strands, length, times), strands > Int.max_value()
  claim is_length_ruled_out(length, times)

  prove every root: Permutation {
    every power: Permutation {
      if is_power(root.destinations, times, power.destinations) {
        items_in_cycles(power.destinations, length) == 0
      }
    }
  } by {
    root_shares_out_items(root.destinations, times, power.destinations, length, strands)
  }
}

proof fn root_shares_out_items(root: [Int], times: Int, power: [Int], length: Int, strands: Int) {
  require is_rearrangement(root), is_rearrangement(power), is_power(root, times, power)
  require length > 0, are_strands_needed(strands, length, times)
  claim items_in_cycles(power, length) % (strands * length) == 0

  members = range_list(0, power.size).map(position => has_cycle_length(power, position, length))
  prove every from, to in root { members[from] == members[to] } by {
    root_keeps_cycle_length(root, times, power, from, length)
  }

  prove every start, is_member in members {
    every steps in 1..root.size + 1 {
      if is_member and after_repeats(root, start, steps) == start {
        steps % (strands * length) == 0
      }
    }
  } by {
    returns_after_all_strands(root, times, power, start, length, steps, strands)
  }

  rings_add_up(root, strands * length, members, members)
}

proof fn root_keeps_cycle_length(
  root: [Int],
  times: Int,
  power: [Int],
  position: Int,
  length: Int,
) {
  require is_rearrangement(root), is_rearrangement(power), is_power(root, times, power)
  require 0 <= position < root.size
  claim has_cycle_length(power, position, length) == has_cycle_length(power, root[position], length)

  root_relabels_its_power(root, times, power)
  prove every repeats in 1..length + 1 {
    (after_repeats(power, position, repeats) == position)
      == (after_repeats(power, root[position], repeats) == root[position])
  } by {
    relabels_repeats(root, power, power, position, repeats)
  }
}

proof fn root_relabels_its_power(root: [Int], times: Int, power: [Int]) {
  require is_rearrangement(root), is_rearrangement(power), is_power(root, times, power)
  claim relabels(root, power, power)

  prove every from, to in power { root[to] == power[root[from]] } by {
    one_more_repeat(root, from, times)
    repeats_add(root, from, 1, times)
  }
}

// If the root brings an item back, it has taken a multiple of the strands times the length.
proof fn returns_after_all_strands(
  root: [Int],
  times: Int,
  power: [Int],
  position: Int,
  length: Int,
  steps: Int,
  strands: Int,
) {
  require is_rearrangement(root), is_rearrangement(power), is_power(root, times, power)
  require 0 <= position < root.size, after_repeats(root, position, steps) == position
  require has_cycle_length(power, position, length), are_strands_needed(strands, length, times)
  decreases strands
  claim steps % (strands * length) == 0

  if strands == 1 {
    shares_are_whole_laps(root, times, power, position, length, steps, 1)
  } else {
    prove every factor in 2..length + 1 {
      if length % factor == 0
          and strands % factor == 0
          and are_strands_needed(strands / factor, length, times) {
        steps % (strands * length) == 0
      }
    } by {
      fewer = strands / factor
      returns_after_all_strands(root, times, power, position, length, steps, fewer)
      shares_are_whole_laps(root, times, power, position, length, steps, strands)
    }
  }
}

// Repeating the power `steps / strands` times takes a multiple of the steps, so that brings the
// item back too, and must be whole laps of its cycle.
proof fn shares_are_whole_laps(
  root: [Int],
  times: Int,
  power: [Int],
  position: Int,
  length: Int,
  steps: Int,
  strands: Int,
) {
  require is_rearrangement(root), is_rearrangement(power), is_power(root, times, power)
  require 0 <= position < root.size, after_repeats(root, position, steps) == position
  require has_cycle_length(power, position, length)
  require strands > 0, times % strands == 0, steps % strands == 0
  claim steps % (strands * length) == 0

  share = steps / strands
  laps_return(root, position, steps, times / strands)
  power_of_power_repeats(root, times, power, position, share)
  only_whole_laps_return(power, position, length, share)
}

proof fn only_whole_laps_return(destinations: [Int], position: Int, length: Int, times: Int) {
  require is_rearrangement(destinations), 0 <= position < destinations.size
  require has_cycle_length(destinations, position, length)
  require after_repeats(destinations, position, times) == position
  claim times % length == 0

  laps = if times % length < 0 { times / length - 1 } else { times / length }
  laps_return(destinations, position, length, laps)
  repeats_add(destinations, position, laps * length, times - laps * length)
}

proof fn power_of_power_repeats(
  root: [Int],
  times: Int,
  power: [Int],
  position: Int,
  repeats: Int,
) {
  require is_rearrangement(root), is_rearrangement(power), is_power(root, times, power)
  require 0 <= position < power.size
  decreases max(repeats, -repeats)
  claim after_repeats(power, position, repeats) == after_repeats(root, position, repeats * times)

  if repeats != 0 {
    earlier = if repeats > 0 { repeats - 1 } else { repeats }
    power_of_power_repeats(
      root,
      times,
      power,
      position,
      if repeats > 0 { repeats - 1 } else { repeats + 1 },
    )
    repeats_add(root, position, earlier * times, times)
  }
}

// Whether each of the members is in a ring whose size is a multiple of `unit`.
spec fn has_even_rings(next: [Int], unit: Int, members: [Bool]) -> Bool {
  unit > 0 and members.size == next.size and every start, is_member in members {
    every steps in 1..next.size + 1 {
      if is_member and after_repeats(next, start, steps) == start { steps % unit == 0 }
    }
  }
}

// Counts some whole rings, by taking out one ring at a time.
proof fn rings_add_up(next: [Int], unit: Int, members: [Bool], is_left: [Bool]) {
  require is_rearrangement(next), has_even_rings(next, unit, members), is_left.size == next.size
  require every at, left in is_left { members[at] or not left }
  require every from, to in next { is_left[from] == is_left[to] }
  decreases (is_left.count(left => left), 1)
  claim is_left.count(left => left) % unit == 0

  if is_left.find(true) is some(start) {
    rest_of_ring_adds_up(next, unit, members, is_left.with_item_at(start, false), start, 1)
  }
}

// The same, partway round a ring, when `steps` of its members have been taken out.
proof fn rest_of_ring_adds_up(
  next: [Int],
  unit: Int,
  members: [Bool],
  is_left: [Bool],
  start: Int,
  steps: Int,
) {
  require is_rearrangement(next), has_even_rings(next, unit, members), is_left.size == next.size
  require every at, left in is_left { members[at] or not left }
  require 0 <= start < next.size,
    members[start],
    not is_left[start],
    0 < steps <= next.size - is_left.count(left => left)

  spec current = after_repeats(next, start, steps)

  require 0 <= current < next.size
  require every from, to in next {
    if current == start {
      is_left[from] == is_left[to]
    } else if to == start {
      is_left[from]
    } else if to == current {
      is_left[to] and not is_left[from]
    } else {
      is_left[from] == is_left[to]
    }
  }

  decreases (is_left.count(left => left), 2)

  claim (is_left.count(left => left) + steps) % unit == 0

  if current == start {
    rings_add_up(next, unit, members, is_left)
  } else {
    rest_of_ring_adds_up(
      next,
      unit,
      members,
      is_left.with_item_at(current, false),
      start,
      steps + 1,
    )
  }
}
