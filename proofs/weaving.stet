// Shows that weaving the cycles together makes a root.
part of permutations

// Whether the position `to` is `ranks` cycles on from a place, for at most one round of the weave.
spec fn is_woven_to(index: CycleIndex, place: Place, weave: Weave, ranks: Int, to: Int) -> Bool {
  rank = place.rank + ranks
  turned = place.offset + weave.turn
  if rank < index.count(place.length) {
    index.is_at(to, place.length, rank, place.offset)
  } else {
    offset = if turned < place.length { turned } else { turned - place.length }
    index.is_at(to, place.length, rank - index.count(place.length), offset)
  }
}

spec fn is_woven(index: CycleIndex, weaves: Map<Int, Weave>, times: Int, root: [Int]) -> Bool {
  root.size == index.places.size and every position, place in index.places {
    weaves.get(place.length) is some(weave)
      and weave.fits(place.length, index.count(place.length), times)
      and is_woven_to(index, place, weave, weave.stride, root[position])
  }
}

proof fn weaving_makes_root(
  power: [Int],
  index: CycleIndex,
  weaves: Map<Int, Weave>,
  times: Int,
  root: [Int],
) {
  require is_rearrangement(power), index.describes(power), is_woven(index, weaves, times, root)
  claim is_rearrangement(root) and is_power(root, times, power)

  prove is_rearrangement(root)
  prove every position, place in index.places {
    power[position] == after_repeats(root, position, times)
  } by {
    weave = weaves[place.length]
    cycle = index.by_length[place.length][place.rank]
    prove every offset, member in cycle {
      after_repeats(root, member, weave.strands) == after_repeats(power, member, weave.turn)
    } by {
      one_round_turns(power, index, weaves, times, root, member)
    }

    all_rounds_move_once(root, power, cycle, place.offset, weave, index.count(place.length), times)
  }
}

proof fn one_round_turns(
  power: [Int],
  index: CycleIndex,
  weaves: Map<Int, Weave>,
  times: Int,
  root: [Int],
  position: Int,
) {
  require is_rearrangement(power), index.describes(power), is_woven(index, weaves, times, root)
  require 0 <= position < root.size

  spec place = index.places[position]
  spec weave = weaves[place.length]
  claim after_repeats(root, position, weave.strands) == after_repeats(power, position, weave.turn)

  cycle = index.by_length[place.length][place.rank]
  turned = place.offset + weave.turn
  offset = if turned < place.length { turned } else { turned - place.length }
  follows_weave(power, index, weaves, times, root, position, weave.strands)
  turns_cycle(power, cycle, place.offset, weave.turn, weave.turn)
  prove turned % cycle.size == offset
}

proof fn all_rounds_move_once(
  root: [Int],
  power: [Int],
  cycle: [Int],
  offset: Int,
  weave: Weave,
  count: Int,
  times: Int,
) {
  require is_rearrangement(root), is_rearrangement(power), root.size == power.size
  require is_cycle(power, cycle), 0 <= offset < cycle.size, weave.fits(cycle.size, count, times)
  require every member in cycle {
    after_repeats(root, member, weave.strands) == after_repeats(power, member, weave.turn)
  }

  claim after_repeats(root, cycle[offset], times) == power[cycle[offset]]

  rounds = times / weave.strands
  rounds_agree(root, weave.strands, power, weave.turn, cycle, offset, rounds)
  turns_cycle(power, cycle, offset, 1, rounds * weave.turn)
}

proof fn follows_weave(
  power: [Int],
  index: CycleIndex,
  weaves: Map<Int, Weave>,
  times: Int,
  root: [Int],
  position: Int,
  steps: Int,
) {
  require index.describes(power), is_woven(index, weaves, times, root), 0 <= position < root.size

  spec place = index.places[position]
  spec weave = weaves[place.length]

  require 0 <= steps <= weave.strands
  decreases steps

  claim is_woven_to(index, place, weave, steps * weave.stride, after_repeats(root, position, steps))

  if steps > 0 {
    follows_weave(power, index, weaves, times, root, position, steps - 1)
  }
}

// If some repeats of one permutation move a cycle as some repeats of its own do, then so does any
// multiple of them.
proof fn rounds_agree(
  root: [Int],
  root_times: Int,
  power: [Int],
  power_times: Int,
  cycle: [Int],
  offset: Int,
  rounds: Int,
) {
  require is_rearrangement(root), is_rearrangement(power), root.size == power.size
  require is_cycle(power, cycle), 0 <= offset < cycle.size
  require every member in cycle {
    after_repeats(root, member, root_times) == after_repeats(power, member, power_times)
  }

  decreases max(rounds, -rounds)
  claim after_repeats(root, cycle[offset], rounds * root_times)
    == after_repeats(power, cycle[offset], rounds * power_times)

  if rounds != 0 {
    earlier = if rounds > 0 { rounds - 1 } else { rounds }
    rounds_agree(
      root,
      root_times,
      power,
      power_times,
      cycle,
      offset,
      if rounds > 0 { rounds - 1 } else { rounds + 1 },
    )
    stays_in_cycle(power, cycle, offset, earlier * power_times)
    repeats_add(root, cycle[offset], earlier * root_times, root_times)
    repeats_add(power, cycle[offset], earlier * power_times, power_times)
    if rounds < 0 {
      repeats_add(root, cycle[offset], (rounds + 1) * root_times, -root_times)
      repeats_add(
        root,
        after_repeats(power, cycle[offset], rounds * power_times),
        root_times,
        -root_times,
      )
    }
  }
}
