// Holds `shortest_way` to the costs that README.md gives for it, with any number of moves.
import permutations { MoveSet, Permutation, ShortestWay, parse }
import random
import tasks
import ./helpers { move_set, random_affine_moves, ways_up_to }
import ./samples { shuffled }

// Affine moves on this many items are quick to count, yet make thousands of permutations.
const size = 61

// This is README.md's head start, for sets as small as these.
fn head_start(set: MoveSet) -> Int { (set.moves.size + 4) * set.size }

fn is_short(length: Int, set: MoveSet) -> Bool {
  ways_up_to(length / 2, set.moves.size) <= head_start(set)
    and ways_up_to(length.ceil_div(2), set.moves.size) <= 4 * head_start(set)
}

// Asks a copy of the set. It's stopped if it keeps more than this many permutations, besides those
// for the moves and for a quick count, or if it runs for far longer than that should take.
fn ask_keeping(kept: Int, set: MoveSet, target: Permutation, limit: Int) -> ShortestWay {
  others = 2 * set.moves.size + 3 * set.size
  limits = tasks.Limits { cpu: :total(20s), memory: (kept + others) * (8 * set.size + 300) }
  tasks.isolated(limits: limits, () => {
    var asked = copy set
    asked.shortest_way(target, limit)
  })
}

test "the search keeps the ways of up to half the length or the limit, rounded down" (seed: u32) {
  var rng = random.new(seed)
  count = 2 + rng.below(each(4, 20, 60))
  var set = random_affine_moves(size, count, seed)
  if each(false, true) { _ = set.count() }

  var length = 1
  while ways_up_to(length / 2, count) < 100 {
    kept = ways_up_to(length / 2, count)
    target = set.play(List.filled_by(length, _ => rng.below(count)))
    expect ask_keeping(kept, set, target, Int.max_value()) is :found(_)

    farther = set.play(List.filled_by(length + 3, _ => rng.below(count)))
    expect ask_keeping(kept, set, farther, length) is not :out_of_reach
    expect ask_keeping(kept, set, parse(size, "(0 1)"), length) == :out_of_reach
    length += 1
  }
}

// Counting random moves would take far more memory than these ways are given.
test "the longest way that's short is found without counting" (seed: u32) {
  var rng = random.new(seed)
  (items, count) = (200 + rng.below(100), 2 + rng.below(each(1, 4, 20)))
  set = MoveSet(items, List.filled_by(count, i => shuffled(items, seed +% u32(i))))
  var length = 0
  while is_short(length + 1, set) { length += 1 }

  target = set.play(List.filled_by(length, _ => rng.below(count)))
  for limit in [length, Int.max_value()] {
    expect ask_keeping(head_start(set), set, target, limit) is :found(_)
  }
}

test "no limit adds more than the head start, if the target is out of reach" (seed: u32) {
  var rng = random.new(seed)
  set = random_affine_moves(size, 1 + rng.below(each(4, 20, 100, 300)), seed)
  for limit in [rng.below(20), Int.max_value()] {
    expect ask_keeping(head_start(set), set, parse(size, "(0 1)"), limit) == :out_of_reach
  }
}

// The head start goes by all 2,000 items, so a search on a new set would take about 160 MB.
test "asking about reach first avoids the head start when few of the items move" {
  expect tasks.isolated(limits: tasks.Limits { memory: 20_000_000 }, () => {
    var set = move_set(2_000, ["(0 1)", "(0 1 2 3 4 5 6 7 8 9 10 11)"])
    target = parse(2_000, "(0 12)")
    (set.can_reach(target), set.shortest_way(target, 1_000_000_000))
  }) == (false, :out_of_reach)
}
