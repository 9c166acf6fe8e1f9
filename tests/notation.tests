import permutations { BadNotation }
import ./samples { of, shuffled }

test "a permutation prints in cycle notation" {
  expect "{of([5, 1, 4, 2, 3, 0, 6])}" == "(0 5)(2 4 3)"
  expect "{permutations.identity(3)}" == "()"
}

test "a cycle can be written in any of the usual ways" {
  text = each("(0 1 2)", "(1,2,0)", " ( 2, 0, 1 )\n", "(0 1 2) (3)", "()(0\t1\t2)")
  expect permutations.parse(4, text) == of([1, 2, 0, 3])
}

test "a comma separates positions, and never thousands or cycles" {
  expect "{permutations.parse(10, "(5 1,002)")}" == "(1 2 5)"
  expect permutations.parse(10, "(0 1),(2 3)") fails BadNotation { at: 5 }
}

test "no cycles at all are the identity" {
  expect permutations.parse(2, each("()", "", " ")) == permutations.identity(2)
}

test "text that isn't cycle notation is refused where it goes wrong" {
  expect permutations.parse(9, "0 1") fails BadNotation { at: 0 }
  expect permutations.parse(9, "(0 1") fails BadNotation { at: 4 }
  expect permutations.parse(9, "(0 1))") fails BadNotation { at: 5 }
  expect permutations.parse(9, "(0 (1 2))") fails BadNotation { at: 3 }
  expect permutations.parse(9, "(0 -1)") fails BadNotation { at: 3 }
  expect permutations.parse(9, "(0 1.5)") fails BadNotation { at: 4 }
  expect permutations.parse(9, "(0 é)") fails BadNotation { at: 3 }
  expect permutations.parse(9, "(0 99999999999999999999)") fails BadNotation { at: 3 }
  expect "{BadNotation { at: 3 }}" == "invalid cycle notation at byte 3"
}

test "notation with bad positions is refused" {
  expect permutations.parse(3, "(1 2 3)") fails :out_of_range(3)
  expect permutations.parse(3, "(0 1)(1 2)") fails :repeated(1)
}

test "bad notation is refused before any bad position" {
  expect permutations.parse(3, "(9 9") fails BadNotation { at: 4 }
}

test "what's printed reads back" (size: u8, seed: u32) {
  p = shuffled(size, seed)
  expect permutations.parse(size, "{p}") == p
}
