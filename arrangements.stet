// Finds the permutation that leads from one arrangement of some items to another.
part of permutations

// Why two lists aren't arrangements of the same distinct items. Each case has the item's position.
pub type BadArrangement = repeated_before(Int) | repeated_after(Int) | missing_after(Int)

BadArrangement is Shown {
  fn text(self) -> Text {
    match self {
      :repeated_before(at) => "item {at} of the first arrangement repeats an earlier one"
      :repeated_after(at) => "item {at} of the second arrangement repeats an earlier one"
      :missing_after(at) => "item {at} of the first arrangement isn't in the second"
    }
  }
}

// Returns the permutation that turns `before` into `after`. A repeated item is refused, since more
// than one permutation would then fit.
pub fn between<T: Key + Copy>(before: [T], after: [T]) -> Permutation
    fails SizeMismatch | BadArrangement {
  claim succeeds
    == (before.size == after.size
      and before.all_distinct(item => item)
      and after.all_distinct(item => item)
      and every item in before { after.has(item) })
  claim if succeeds { moves(result.destinations, before, after) }
  claim if fails SizeMismatch { expected, found } {
    expected == before.size and found == after.size and found != expected
  }

  claim if fails BadArrangement(bad) {
    match bad {
      :repeated_before(at) => 0 <= at < before.size and before[..at].has(before[at])
      :repeated_after(at) => 0 <= at < after.size and after[..at].has(after[at])
      :missing_after(at) => 0 <= at < before.size and not after.has(before[at])
    }
  }

  check_size(before.size, after.size)
  var positions = Map<T, Int>()
  for at, item in after {
    invariant every i in 0..at { positions.get(after[i]) == i }
    invariant every other, i in positions { 0 <= i < at and after[i] == other }

    if positions.put(item, at) is not none { fail BadArrangement.repeated_after(at) }
  }

  var destinations = List<Int>(), is_taken = List.filled(after.size, false)
  for at, item in before {
    invariant destinations.size == at and are_different_positions(destinations, after.size)
    invariant every i, to in destinations { after[to] == before[i] }
    invariant every i, taken in is_taken { taken == destinations.has(i) }

    to = positions.get(item) else fail BadArrangement.missing_after(at)
    if is_taken[to] { fail BadArrangement.repeated_before(at) }
    is_taken[to] = true
    destinations.push(to)
  }

  Permutation { destinations }
}
