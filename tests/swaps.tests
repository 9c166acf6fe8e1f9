import permutations { Parity, Permutation }
import ./helpers { all_of_size }
import ./samples { of, shuffled }

test "swaps are made from first to last" {
  expect of([1, 2, 0, 3]).swaps() == [(0, 2), (1, 2)]
  expect permutations.from_swaps(3, [(0, 1), (2, 1)]).apply(['a', 'b', 'c']) == ['b', 'c', 'a']
  expect permutations.from_swaps(3, [(1, 1)]) == permutations.identity(3)
}

test "a swap outside the range is refused" {
  expect permutations.from_swaps(3, [(0, 1), (3, 0)]) fails :out_of_range(3)
  expect permutations.from_swaps(3, [(0, -1)]) fails :out_of_range(-1)
}

test "if both of a swap's positions are out of range, the first is named" {
  expect permutations.from_swaps(3, [(5, -1)]) fails :out_of_range(5)
}

test "making the swaps on a list applies the permutation" (items: List<Text>, seed: u32) {
  p = shuffled(items.size, seed)
  var swapped = copy items
  for (a, b) in p.swaps() { swapped.swap(a, b) }
  expect swapped == p.apply(items)
  expect permutations.from_swaps(items.size, p.swaps()) == p
}

// The identity takes no swaps, and one more swap never adds more than one to the count. So no
// shorter list can reach any permutation.
test "no fewer swaps would do" {
  size = each(0..=5)
  expect permutations.identity(size).swaps().is_empty()
  for p in all_of_size(size) {
    for a in 0..size {
      for b in 0..a {
        next = p.then(permutations.from_swaps(size, [(a, b)]))
        expect next.swaps().size <= p.swaps().size + 1
      }
    }
  }
}

fn parity_of_inversions(p: Permutation) -> Parity {
  var inversions = 0
  for i, to in p.destinations {
    inversions += p.destinations[..i].count(earlier => earlier > to)
  }

  if inversions % 2 == 0 { :even } else { :odd }
}

test "the parity is that of the number of pairs that end up out of order" {
  for p in all_of_size(each(0..=6)) { expect p.parity() == parity_of_inversions(p) }
}

test "so is the parity of a larger shuffle" (size: u8, seed: u32) {
  p = shuffled(size, seed)
  expect p.parity() == parity_of_inversions(p)
}
