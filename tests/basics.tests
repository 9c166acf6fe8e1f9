import permutations { SizeMismatch }
import ./helpers { all_of_size }
import ./samples { of, shuffled }

test "destinations say where each item goes, and sources say where it comes from" {
  expect permutations.from_destinations([2, 0, 1]).apply(['a', 'b', 'c']) == ['b', 'c', 'a']
  expect permutations.from_sources([2, 0, 1]).apply(['a', 'b', 'c']) == ['c', 'a', 'b']
  expect permutations.from_sources([2, 0, 1]).sources() == [2, 0, 1]
}

test "positions that would lose or repeat an item are refused" {
  expect permutations.from_destinations([0, 2]) fails :out_of_range(2)
  expect permutations.from_destinations([-1, 0]) fails :out_of_range(-1)
  expect permutations.from_destinations([1, 0, 1]) fails :repeated(1)
  expect permutations.from_sources([Int.max_value()]) fails :out_of_range(Int.max_value())
  expect permutations.from_sources([0, 0]) fails :repeated(0)
}

test "a list or a permutation of another size is refused" {
  expect of([1, 0]).apply([7]) fails SizeMismatch { expected: 2, found: 1 }
  expect of([1, 0]).apply([7, 8, 9]) fails SizeMismatch { expected: 2, found: 3 }
  expect of([1, 0]).then(of([0])) fails SizeMismatch { expected: 2, found: 1 }
}

test "failures say what was wrong" {
  expect "{permutations.BadPosition.out_of_range(9)}" == "position 9 is out of range"
  expect "{permutations.BadPosition.repeated(1)}" == "position 1 is given twice"
  expect "{SizeMismatch { expected: 2, found: 3 }}" == "expected a size of 2, but found 3"
}

test "a permutation and its inverse cancel, in either order" {
  size = each(0..=5)
  for p in all_of_size(size) {
    expect p.then(p.inverse()) == permutations.identity(size)
    expect p.inverse().then(p) == permutations.identity(size)
  }
}

test "the inverse restores any list" (items: List<Text>, seed: u32) {
  p = shuffled(items.size, seed)
  expect p.inverse().apply(p.apply(items)) == items
}

test "it restores floats to the bit, though == can't tell that" {
  items = [0.0, -0.0, 0.0 / 0.0, F64.infinity()]
  bits = items.map(item => item.bits())
  expect Set.of(bits).size == items.size
  for p in all_of_size(items.size) {
    expect p.inverse().apply(p.apply(items)).map(item => item.bits()) == bits
  }
}

test "composing applies the first and then the second" (size: u8, seed: u32, other_seed: u32) {
  first = shuffled(size, seed)
  second = shuffled(size, other_seed)
  items = List.filled_by(size, i => "item {i}")
  expect first.then(second).apply(items) == second.apply(first.apply(items))
}

test "equal permutations are one key" { expect Set.of(all_of_size(4) + all_of_size(4)).size == 24 }
