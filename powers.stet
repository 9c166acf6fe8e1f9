// A power turns each cycle by the exponent's remainder, so a huge one only costs a long division
// for each different cycle length.
part of permutations

// Returns the permutation that repeats this one `times` times. A negative number repeats its
// inverse.
pub fn Permutation.power(self, times: Int) -> Permutation {
  claim is_power(@destinations, times, result.destinations)

  @big_power(big.Integer.from_int(times))
}

// The same as `power`, for a number of any size.
pub fn Permutation.big_power(self, times: big.Integer) -> Permutation {
  claim is_power(@destinations, times.value(), result.destinations)

  index = @cycle_index()
  var turns = Map<Int, Int>()
  for length, _ in index.by_length {
    invariant every done, _ in index.by_length { _rest.has(done) or turns.has(done) }
    invariant every done, turn in turns { 0 <= turn < done and (times.value() - turn) % done == 0 }

    turns[length] = arithmetic.remainder(times, length)
  }

  destinations = index.places.map(place => {
    index.position_at(place.length, place.rank, place.offset + turns[place.length])
  })

  prove every position, to in destinations {
    to == after_repeats(@destinations, position, times.value())
  } by {
    place = index.places[position]
    turn = turns[place.length]
    turns_cycle(
      @destinations,
      index.by_length[place.length][place.rank],
      place.offset,
      turn,
      times.value(),
    )
  }

  proof power_is_rearrangement(@destinations, times.value(), destinations)
  Permutation { destinations }
}

// Returns the fewest repeats, above 0, that bring every item back. That can outgrow an Int with
// only a few hundred items.
pub fn Permutation.order(self) -> big.Integer {
  claim result.value() > 0 and brings_all_back(@destinations, result.value())
  claim every times in 1..result.value() { not brings_all_back(@destinations, times) }

  index = @cycle_index()
  var order = big.Integer.from_int(1)
  for length, _ in index.by_length {
    // It's the least common multiple of the lengths so far.
    invariant order.value() > 0
    invariant every done, _ in index.by_length { _rest.has(done) or order.value() % done == 0 }
    invariant every times: arithmetic.Whole {
      if brings_all_back(@destinations, times.value) { times.value % order.value() == 0 }
    }

    order = arithmetic.least_common_multiple(order, length)

    // To bring this length's cycles back, any number of repeats has to be whole laps of them.
    prove every times: arithmetic.Whole {
      if brings_all_back(@destinations, times.value) { times.value % length == 0 }
    } by {
      returns_after_whole_laps(@destinations, index, index.by_length[length][0][0], times.value)
    }
  }

  order
}

// Returns the fewest repeats, 0 or more, that make the target, or none if no number would.
pub fn Permutation.repeats_to(self, target: Permutation) -> big.Integer? fails SizeMismatch {
  claim succeeds == (target.size() == @size())
  claim if succeeds and result is some(times) {
    times.value() >= 0 and is_power(@destinations, times.value(), target.destinations)
  }

  // If any number would do, then the result is one that's no larger.
  claim if succeeds {
    every other: arithmetic.Whole {
      if other.value >= 0 and is_power(@destinations, other.value, target.destinations) {
        result is some(times) and times.value() <= other.value
      }
    }
  }

  claim if fails SizeMismatch { expected, found } { expected == @size() and found == target.size() }

  check_size(@size(), target.size())
  index = @cycle_index()

  // How far the target turns the first cycle of each length leaves one power that it could be.
  var times = arithmetic.Progression {
    first: big.Integer.from_int(0),
    period: big.Integer.from_int(1),
  }

  for length, cycles in index.by_length {
    // Any number of repeats that would do is among `times`, whose first is the least from 0 up.
    invariant times.is_reduced()
    invariant every done, _ in index.by_length {
      _rest.has(done) or times.period.value() % done == 0
    }

    invariant every other: arithmetic.Whole {
      if is_power(@destinations, other.value, target.destinations) { times.has(other.value) }
    }

    prove every other: arithmetic.Whole {
      if is_power(@destinations, other.value, target.destinations) {
        cycles[0].find(target.destinations[cycles[0][0]]) is some(turn)
          and (other.value - turn) % length == 0
      }
    } by {
      turn_gives_remainder(@destinations, cycles[0], other.value)
    }

    turn = try cycles[0].find(target.destinations[cycles[0][0]])
    times = try times.with_remainder(turn, length)
  }

  prove every other: arithmetic.Whole {
    if is_power(@destinations, other.value, target.destinations) {
      is_power(@destinations, times.first.value(), target.destinations)
    }
  } by {
    periods_change_nothing(@destinations, index, times, other.value)
  }

  if @big_power(times.first) == target { times.first } else { none }
}

// Where the item at a position ends up after some repeats, taken one at a time. A negative number
// of repeats goes backward.
pub spec fn after_repeats(destinations: [Int], position: Int, times: Int) -> Int {
  decreases max(times, -times)

  if times == 0 { return position }
  if times > 0 {
    before = after_repeats(destinations, position, times - 1)
    destinations.get(before) else before
  } else {
    after = after_repeats(destinations, position, times + 1)
    destinations.find(after) else after
  }
}

// Whether `power` sends each item where `times` repeats of `base` would.
pub spec fn is_power(base: [Int], times: Int, power: [Int]) -> Bool {
  power.size == base.size
    and every position, to in power { to == after_repeats(base, position, times) }
}

// Whether this many repeats leave every item where it started.
pub spec fn brings_all_back(destinations: [Int], times: Int) -> Bool {
  every position in 0..destinations.size {
    after_repeats(destinations, position, times) == position
  }
}
