import permutations { SizeMismatch }
import ./helpers { all_of_size }
import ./samples { of, shuffled }

test "relabeling renames the positions in the cycles" {
  p = permutations.parse(5, "(0 1 2)(3 4)")
  expect "{p.relabeled(of([4, 2, 3, 0, 1]))}" == "(0 1)(2 3 4)"
}

test "of several relabelings, the same one is always chosen" {
  (p, target) = (permutations.parse(8, "(0 1)"), permutations.parse(8, "(0 7)"))
  expect p.relabeling_to(target) == permutations.parse(8, "(1 7 6 5 4 3 2)")
}

test "permutations of different sizes aren't relabelings of each other" {
  expect of([1, 0]).relabeling_to(of([1, 0, 2])) is none
  expect of([1, 0]).relabeled(of([0, 1, 2])) fails SizeMismatch { expected: 2, found: 3 }
}

test "labels are found exactly when trying all of them finds some" {
  all = all_of_size(each(0..=5))
  for p in all {
    reachable = Set.of(all.map(labels => p.relabeled(labels)))
    for target in all {
      labels = p.relabeling_to(target)
      expect (labels is not none) == reachable.has(target)
      expect (labels is not none) == (p.cycle_lengths() == target.cycle_lengths())
      if labels is some(found) { expect p.relabeled(found) == target }
    }
  }
}

test "labels are found for a larger shuffle" (size: u8, seed: u32, labels_seed: u32) {
  p = shuffled(size, seed)
  target = p.relabeled(shuffled(size, labels_seed))
  expect p.relabeling_to(target) is some(labels) and p.relabeled(labels) == target
}
