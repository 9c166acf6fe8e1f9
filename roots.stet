// Repeating a long cycle splits it into shorter ones of equal length, which we call its strands. So
// a root is made by weaving cycles of equal length back together, and there's none if they can't be
// shared out evenly.
part of permutations

// There's no root, since the permutation has `count` cycles of this length. With the given
// exponent, such cycles rule a root out exactly when their count isn't a multiple of `multiple_of`,
// or if that's none, whenever there are any. Other lengths may be at fault too.
//
// `multiple_of` is the largest divisor of the exponent whose prime factors all divide the length.
// It's none if the exponent is 0, or if that divisor is too large for an Int.
pub data NoRoot { length: Int, count: Int, multiple_of: Int? }

NoRoot is Shown {
  fn text(self) -> Text {
    needed = if @multiple_of is some(multiple) { "a multiple of {multiple}" } else { "0" }
    "there's no such root: the number of cycles of length {@length} is {@count}, and would have to be {needed}"
  }
}

// Returns a permutation that, repeated `times` times, gives this one. There may be others. As with
// `power`, the number may be negative or 0.
pub fn Permutation.root(self, times: Int) -> Permutation fails NoRoot {
  claim if succeeds { is_power(result.destinations, times, @destinations) }
  claim if fails { has_no_root(@destinations, times) }
  claim if fails NoRoot(refusal) { refusal.is_true_of(@destinations, times) }
  claim if fails NoRoot(refusal) { refusal.has_whole_multiple(times) }

  @big_root(big.Integer.from_int(times))
}

// The same as `root`, for a number of any size.
pub fn Permutation.big_root(self, times: big.Integer) -> Permutation fails NoRoot {
  claim if succeeds { is_power(result.destinations, times.value(), @destinations) }
  claim if fails { has_no_root(@destinations, times.value()) }
  claim if fails NoRoot(refusal) { refusal.is_true_of(@destinations, times.value()) }
  claim if fails NoRoot(refusal) { refusal.has_whole_multiple(times.value()) }

  index = @cycle_index()
  var weaves = Map<Int, Weave>()
  for length, cycles in index.by_length {
    invariant every done, _ in index.by_length { _rest.has(done) or weaves.has(done) }
    invariant every done, weave in weaves { weave.fits(done, index.count(done), times.value()) }

    weaves[length] = plan_weave(length, cycles.size, times) catch refusal {
      proof index_counts_cycles(@destinations, index, length)
      proof refusal_is_right(@destinations, times.value(), refusal)
      fail refusal
    }
  }

  destinations = index.places.map(place => index.next_in_weave(place, weaves[place.length]))
  proof weaving_makes_root(@destinations, index, weaves, times.value(), destinations)
  Permutation { destinations }
}

// Whether no permutation at all gives this one when it's repeated `times` times.
pub spec fn has_no_root(destinations: [Int], times: Int) -> Bool {
  every root: Permutation { not is_power(root.destinations, times, destinations) }
}

// Whether a permutation has the cycles that this refusal says it has, and their count isn't what it
// would have to be.
pub spec fn NoRoot.is_true_of(self, destinations: [Int], times: Int) -> Bool {
  @length > 0
    and has_cycles(destinations, @length, @count)
    and if @multiple_of is some(multiple) {
      multiple > 0 and @count % multiple != 0 and is_multiple_needed(multiple, @length, times)
    } else {
      @count > 0 and is_length_ruled_out(@length, times)
    }
}

// Whether `multiple_of` is the largest divisor of the exponent that's a product of factors of the
// length, or is none when some such divisor is too large for an Int.
pub spec fn NoRoot.has_whole_multiple(self, times: Int) -> Bool {
  if @multiple_of is some(multiple) {
    are_strands_needed(multiple, @length, times) and every other: arithmetic.Whole {
      if are_strands_needed(other.value, @length, times) { other.value <= multiple }
    }
  } else {
    are_too_many_strands_needed(@length, times)
  }
}

// Whether any permutation of any size, repeated `times` times, has a multiple of this many cycles
// of this length.
pub spec fn is_multiple_needed(multiple_of: Int, length: Int, times: Int) -> Bool {
  require multiple_of > 0, length > 0

  every root: Permutation {
    every power: Permutation {
      if is_power(root.destinations, times, power.destinations) {
        items_in_cycles(power.destinations, length) % (multiple_of * length) == 0
      }
    }
  }
}

// Whether no permutation of any size, repeated `times` times, has a cycle of this length.
pub spec fn is_length_ruled_out(length: Int, times: Int) -> Bool {
  every root: Permutation {
    every power: Permutation {
      if is_power(root.destinations, times, power.destinations) {
        items_in_cycles(power.destinations, length) == 0
      }
    }
  }
}

// How to join the cycles of one length. The root moves an item to the same offset in the cycle
// whose rank is `stride` higher. Past the last rank it starts over, and moves the item `turn`
// further on. So `strands` repeats of the root turn each cycle by `turn`.
data Weave { strands: Int, stride: Int, turn: Int }

// Whether the weave uses all the cycles, and `times` repeats of it turn each one by exactly 1.
spec fn Weave.fits(self, length: Int, count: Int, times: Int) -> Bool {
  @strands > 0
    and @stride > 0
    and @strands * @stride == count
    and 0 <= @turn < length
    and times % @strands == 0
    and (@turn * (times / @strands) - 1) % length == 0
}

fn plan_weave(length: Int, count: Int, times: big.Integer) -> Weave fails NoRoot {
  require length > 0, count > 0
  claim if succeeds { result.fits(length, count, times.value()) }
  claim if fails NoRoot(refusal) {
    refusal.length == length and refusal.count == count and refusal.lacks_strands(times.value())
  }

  claim if fails NoRoot(refusal) { refusal.has_whole_multiple(times.value()) }

  // Each factor that the exponent shares with the length multiplies the strands. What's left of the
  // exponent then has an inverse, which is the turn. The strands at least double each time, so even
  // a huge exponent, or 0, takes at most 63 passes.
  var strands = 1, common = arithmetic.common(times, length)
  spec var rounds = times.value()
  while common.divisor != 1 {
    invariant strands > 0 and rounds * strands == times.value()
    invariant common.is_of(rounds, length)

    // No root could do with fewer strands, which is what makes a refusal right.
    invariant are_strands_needed(strands, length, times.value())
    decreases Int.max_value() - strands

    proof more_strands_needed(strands, common.divisor, length, times.value())
    strands = strands.checked_mul(common.divisor)
      else fail NoRoot { length, count, multiple_of: none }

    // Dividing the whole exponent each time saves keeping a copy of it, which may be huge.
    left = arithmetic.without_factor(times, strands)
    spec rounds = left.value()
    common = arithmetic.common(left, length)
  }

  prove every other: arithmetic.Whole {
    if are_strands_needed(other.value, length, times.value()) { other.value <= strands }
  } by {
    no_more_strands_needed(strands, rounds, common.multiplier, length, other.value)
  }

  if count % strands != 0 { fail NoRoot { length, count, multiple_of: strands } }
  Weave { strands, stride: count / strands, turn: common.multiplier }
}

inline fn CycleIndex.next_in_weave(self, place: Place, weave: Weave) -> Int {
  rank = place.rank + weave.stride
  count = @count(place.length)
  if rank < count { return @position_at(place.length, rank, place.offset) }
  @position_at(place.length, rank - count, place.offset + weave.turn)
}
