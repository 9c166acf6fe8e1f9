// Lemmas about repeating a permutation: repeats add up, and turn each cycle by their remainder.
part of permutations

// One more repeat is one more move, even from a negative number.
proof fn one_more_repeat(destinations: [Int], position: Int, times: Int) {
  require is_rearrangement(destinations), 0 <= position < destinations.size
  decreases max(times, -times)
  claim 0 <= after_repeats(destinations, position, times) < destinations.size
  claim destinations[after_repeats(destinations, position, times)]
    == after_repeats(destinations, position, times + 1)

  fills_every_position(destinations)
  if times > 0 { one_more_repeat(destinations, position, times - 1) }
  if times < 0 { one_more_repeat(destinations, position, times + 1) }
}

proof fn repeats_add(destinations: [Int], position: Int, first: Int, second: Int) {
  require is_rearrangement(destinations), 0 <= position < destinations.size
  decreases max(second, -second)
  claim 0 <= after_repeats(destinations, position, first) < destinations.size
  claim after_repeats(destinations, after_repeats(destinations, position, first), second)
    == after_repeats(destinations, position, first + second)

  one_more_repeat(destinations, position, first)
  if second != 0 {
    repeats_add(destinations, position, first, if second > 0 { second - 1 } else { second + 1 })
  }
}

// An item that's back after `period` repeats is back after any multiple of that.
proof fn laps_return(destinations: [Int], position: Int, period: Int, laps: Int) {
  require is_rearrangement(destinations), 0 <= position < destinations.size
  require after_repeats(destinations, position, period) == position
  decreases max(laps, -laps)
  claim after_repeats(destinations, position, laps * period) == position

  if laps > 0 {
    laps_return(destinations, position, period, laps - 1)
    repeats_add(destinations, position, period, (laps - 1) * period)
  } else if laps < 0 {
    laps_return(destinations, position, period, laps + 1)
    repeats_add(destinations, position, period, laps * period)
  }
}

proof fn follows_cycle(destinations: [Int], cycle: [Int], times: Int) {
  require is_cycle(destinations, cycle), 0 <= times <= cycle.size
  decreases times
  claim after_repeats(destinations, cycle[0], times)
    == cycle[if times == cycle.size { 0 } else { times }]

  if times > 0 { follows_cycle(destinations, cycle, times - 1) }
}

// Repeats turn a cycle by their remainder.
proof fn turns_cycle(destinations: [Int], cycle: [Int], offset: Int, turn: Int, times: Int) {
  require is_rearrangement(destinations), is_cycle(destinations, cycle), 0 <= offset < cycle.size
  require turn >= 0, (times - turn) % cycle.size == 0
  claim after_repeats(destinations, cycle[offset], times) == cycle[(offset + turn) % cycle.size]

  end = (offset + turn) % cycle.size
  laps = (times - turn) / cycle.size + (offset + turn) / cycle.size
  follows_cycle(destinations, cycle, end)
  laps_return(destinations, cycle[0], cycle.size, laps)
  repeats_add(destinations, cycle[0], offset, times)
  repeats_add(destinations, cycle[0], laps * cycle.size, end)
}

proof fn power_is_rearrangement(base: [Int], times: Int, power: [Int]) {
  require is_rearrangement(base), is_power(base, times, power)
  claim is_rearrangement(power)

  prove every position, to in power {
    0 <= to < base.size and after_repeats(base, to, -times) == position
  } by {
    repeats_add(base, position, times, -times)
  }
}

proof fn stays_in_cycle(destinations: [Int], cycle: [Int], offset: Int, times: Int) {
  require is_rearrangement(destinations), is_cycle(destinations, cycle), 0 <= offset < cycle.size
  claim cycle.has(after_repeats(destinations, cycle[offset], times))

  turns_cycle(destinations, cycle, offset, times % cycle.size + cycle.size, times)
}

spec fn CycleIndex.shares_cycle(self, a: Int, b: Int) -> Bool {
  0 <= a < @places.size
    and 0 <= b < @places.size
    and @places[a].length == @places[b].length
    and @places[a].rank == @places[b].rank
}

proof fn stays_in_indexed_cycle(destinations: [Int], index: CycleIndex, position: Int, times: Int) {
  require is_rearrangement(destinations),
    index.describes(destinations),
    0 <= position < destinations.size
  claim index.shares_cycle(position, after_repeats(destinations, position, times))

  place = index.places[position]
  stays_in_cycle(destinations, index.by_length[place.length][place.rank], place.offset, times)
}

proof fn reaches_along_cycle(destinations: [Int], index: CycleIndex, from: Int, to: Int) {
  require is_rearrangement(destinations),
    index.describes(destinations),
    index.shares_cycle(from, to)
  claim after_repeats(destinations, from, index.places[to].offset - index.places[from].offset) == to

  place = index.places[from]
  cycle = index.by_length[place.length][place.rank]
  follows_cycle(destinations, cycle, place.offset)
  repeats_add(destinations, cycle[0], place.offset, index.places[to].offset - place.offset)
}

proof fn returns_after_whole_laps(
  destinations: [Int],
  index: CycleIndex,
  position: Int,
  times: Int,
) {
  require is_rearrangement(destinations),
    index.describes(destinations),
    0 <= position < destinations.size

  spec place = index.places[position]
  claim (after_repeats(destinations, position, times) == position) == (times % place.length == 0)

  cycle = index.by_length[place.length][place.rank]
  turn = if times % cycle.size < 0 { times % cycle.size + cycle.size } else { times % cycle.size }
  turns_cycle(destinations, cycle, place.offset, turn, times)
}

// Where some repeats take the start of a cycle tells their remainder.
proof fn turn_gives_remainder(destinations: [Int], cycle: [Int], times: Int) {
  require is_rearrangement(destinations), is_cycle(destinations, cycle)
  claim cycle.find(after_repeats(destinations, cycle[0], times)) is some(turn)
    and (times - turn) % cycle.size == 0

  turn = if times % cycle.size < 0 { times % cycle.size + cycle.size } else { times % cycle.size }
  turns_cycle(destinations, cycle, 0, turn, times)
}

proof fn periods_change_nothing(
  destinations: [Int],
  index: CycleIndex,
  times: arithmetic.Progression,
  other: Int,
) {
  require is_rearrangement(destinations), index.describes(destinations), times.has(other)
  require every length, _ in index.by_length { length > 0 and times.period.value() % length == 0 }
  claim every position in 0..destinations.size {
    after_repeats(destinations, position, times.first.value())
      == after_repeats(destinations, position, other)
  } by {
    length = index.places[position].length
    laps = (other - times.first.value()) / times.period.value() * (times.period.value() / length)
    arithmetic.is_multiple(other - times.first.value(), laps, length)
    returns_after_whole_laps(destinations, index, position, other - times.first.value())
    repeats_add(destinations, position, other - times.first.value(), times.first.value())
  }
}
