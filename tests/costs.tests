// Holds `shortest_way` to the memory that README.md gives for it, with any number of moves.
import permutations { MoveSet, Permutation, ShortestWay, parse }
import random
import tasks
import ./helpers { affine_moves, ways_up_to }

// Affine moves on this many items are quick to count, yet make over 40,000 permutations.
const size = 211

// Asks a copy of the set. It's stopped if it keeps more than this many permutations, besides those
// for the moves and the count.
fn ask_keeping(kept: Int, set: MoveSet, target: Permutation, limit: Int) -> ShortestWay {
  others = 2 * set.moves.size + 3 * size
  limits = tasks.Limits { memory: (kept + others) * 10 * size }
  tasks.isolated(limits: limits, () => {
    var asked = copy set
    asked.shortest_way(target, limit)
  })
}

test "the search keeps the ways of up to half the length or the limit, rounded down" (seed: u32) {
  var rng = random.new(seed)
  count = 2 + rng.below(each(4, 20, 100))
  var set = affine_moves(size, count, seed)
  if each(false, true) { _ = set.count() }

  var length = 1
  while ways_up_to(length / 2, count) < 100 {
    kept = ways_up_to(length / 2, count)
    target = set.play(List.filled_by(length, _ => rng.below(count)))
    expect ask_keeping(kept, set, target, Int.max_value()) is :found(_)

    farther = set.play(List.filled_by(length + 3, _ => rng.below(count)))
    expect ask_keeping(kept, set, farther, length) is not :out_of_reach
    expect ask_keeping(kept, set, parse(size, "(0 1)"), length) == :out_of_reach
    length += 1
  }
}
