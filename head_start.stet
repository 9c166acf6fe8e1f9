// How far a shortest way is searched for before the set's group is worked out. README.md gives this
// rule to callers, and `is_short` and tests/costs.tests each state it again, to check this code.
part of permutations

// The usual head start stops at this much memory. A permutation takes an Int for each position.
const max_head_start_bytes = 400_000_000
const bytes_per_position = 8
const max_head_start_positions = max_head_start_bytes / bytes_per_position

// The usual head start is one permutation for each move and item, and this many more for each item,
// so that a set with few moves still gets somewhere.
const extra_kept_per_item = 4

// The group usually has at least one permutation for each position that an item can get to. So the
// search may keep this many for each, and its memory is still in proportion to the group's.
const kept_per_orbit_position = 2

// Trying a way costs only time, so the search may try this many for each one that it may keep.
const tried_per_kept = 4

// How many permutations a search may keep, and how many ways it may try for one odd length.
data HeadStart { max_kept: Int, max_tried: Int }

fn MoveSet.head_start(self) -> HeadStart {
  claim result.fits_short_ways(@moves.size, @size)

  // Small sets are quick to count, so they get less.
  by_size = (i128(@moves.size) + extra_kept_per_item) * @size
  usual = Int(min(by_size, max_head_start_positions / max(@size, 1)))

  // A way of two moves always fits. A huge deck gets more, since it couldn't be counted at all.
  max_kept = max(usual, max(@moves.size + 1, kept_per_orbit_position * @widest_orbit()))
  HeadStart { max_kept, max_tried: tried_per_kept * max_kept }
}

// Says whether a search with `count` moves may try this length, once it has tried those below. The
// cost is checked beforehand, since one length can multiply it by the number of moves. An even
// length takes the search one deeper. An odd one tries those deeper ways, but keeps none of them.
fn HeadStart.allows(self, length: Int, search: Search, count: Size) -> Bool {
  if length % 2 == 0 {
    search.keeps_one_deeper(count) <= @max_kept
  } else {
    search.tries_one_deeper(count) <= @max_tried
  }
}

// How many ways the search would have tried in all, if it went one deeper with `count` moves.
fn Search.tries_one_deeper(self, count: Size) -> i128 { 1 + i128(count) * @steps.size }

// The most placings that it could then have.
fn Search.keeps_one_deeper(self, count: Size) -> i128 {
  @steps.size + i128(count) * (@steps.size - @newest)
}

// Returns the most positions that any one item can get to.
fn MoveSet.widest_orbit(self) -> Size {
  var is_seen = List.filled(@size, false), waiting = List<Int>(), widest: Size = 0
  for start in 0..@size {
    invariant waiting.is_empty() and is_seen.size == @size

    var count: Size = 0
    waiting.push(start)
    while waiting.pop() is some(position) {
      invariant is_seen.size == @size and every other in waiting { 0 <= other < @size }
      invariant count <= is_seen.count(seen => seen)
      decreases (is_seen.count(seen => not seen), waiting.size)

      if is_seen[position] { continue }
      is_seen[position] = true
      count += 1
      for move in @moves { waiting.push(move.destinations[position]) }
    }

    widest = max(widest, count)
  }

  widest
}
