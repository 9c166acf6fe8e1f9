// How far a shortest way is searched for before the set's group is worked out.
part of permutations

// Returns how many permutations a search may keep before the group is worked out. README.md gives
// this rule to callers.
fn MoveSet.head_start(self) -> Int {
  // Small sets are quick to count, so they get less. For large ones, this stops at 400 MB.
  usual = min((i128(@moves.size) + 4) * @size, 50_000_000 / max(@size, 1))

  // A way of two moves always fits. A huge deck gets more, since it couldn't be counted at all.
  max(Int(usual), max(@moves.size + 1, 2 * @widest_orbit()))
}

// Returns the most positions that any one item can get to.
fn MoveSet.widest_orbit(self) -> Size {
  var is_seen = List.filled(@size, false), waiting = List<Int>(), widest: Size = 0
  for start in 0..@size {
    invariant waiting.is_empty() and is_seen.size == @size

    var count: Size = 0
    waiting.push(start)
    while waiting.pop() is some(position) {
      invariant is_seen.size == @size and every other in waiting { 0 <= other < @size }
      invariant count <= is_seen.count(seen => seen)
      decreases (is_seen.count(seen => not seen), waiting.size)

      if is_seen[position] { continue }
      is_seen[position] = true
      count += 1
      for move in @moves { waiting.push(move.destinations[position]) }
    }

    widest = max(widest, count)
  }

  widest
}

// How many ways the search would have tried in all, if it went one deeper with `count` moves.
fn Search.tries_one_deeper(self, count: Size) -> i128 { 1 + i128(count) * @steps.size }

// The most placings that it could then have.
fn Search.keeps_one_deeper(self, count: Size) -> i128 {
  @steps.size + i128(count) * (@steps.size - @newest)
}
