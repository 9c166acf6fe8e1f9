import permutations { BadArrangement, SizeMismatch }
import ./samples { shuffled }

test "two headers give the reordering for every row" {
  reorder = permutations.between(["id", "name", "city"], ["city", "id", "name"])
  expect reorder.apply(["7", "Ada", "London"]) == ["London", "7", "Ada"]
}

test "lists that aren't arrangements of the same distinct items are refused" {
  expect permutations.between([1, 2], [1]) fails SizeMismatch { expected: 2, found: 1 }
  expect permutations.between([1, 2, 1], [1, 2, 3]) fails :repeated_before(2)
  expect permutations.between([1, 2, 3], [2, 2, 1]) fails :repeated_after(1)
  expect permutations.between([1, 1], [1, 1]) fails :repeated_after(1)
  expect permutations.between([1, 2, 3], [3, 4, 1]) fails :missing_after(1)
}

test "a repeat in the second arrangement is named first, and then the earliest fault in the first" {
  expect permutations.between([1, 1, 2], [3, 4, 4]) fails :repeated_after(2)
  expect permutations.between([9, 1, 1], [1, 2, 3]) fails :missing_after(0)
}

test "a refusal says which item is at fault" {
  expect "{BadArrangement.repeated_before(2)}"
    == "item 2 of the first arrangement repeats an earlier one"
  expect "{BadArrangement.repeated_after(1)}"
    == "item 1 of the second arrangement repeats an earlier one"
  expect "{BadArrangement.missing_after(0)}"
    == "item 0 of the first arrangement isn't in the second"
}

test "a permutation is recovered from what it did" (items: Set<Text>, seed: u32) {
  before = items.keys()
  p = shuffled(before.size, seed)
  expect permutations.between(before, p.apply(before)) == p
}

data Card { rank: u8, suit: Text }

test "records can be arranged too" (cards: Set<Card>, seed: u32) {
  before = cards.keys()
  p = shuffled(before.size, seed)
  expect permutations.between(before, p.apply(before)) == p
}
