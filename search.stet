// A breadth-first search that follows some items, and finds the first way to each placing of them.
// A route follows one item, and a shortest way follows them all.
part of permutations

// The way to a placing is the way to the one at index `previous`, and then one more move.
data Step { previous: Int, move: Int }

// It has every placing that takes up to `depth` moves, in the order of their ways: shorter ones
// first, and otherwise in dictionary order. Those from index `newest` on take exactly that many.
type Search { steps: Map<List<Int>, Step>, newest: Int, depth: Int }

fn Search.new(take start: List<Int>) -> Search {
  var steps = Map<List<Int>, Step>()
  steps.put(start, Step { previous: 0, move: 0 })  // The start's step is never followed.
  Search { steps, newest: 0, depth: 0 }
}

// Adds the placings that take one more move. Ways are tried in order, so the first is the one kept.
fn Search.deepen(edit self, moves: [Permutation]) {
  end = @steps.size
  for previous in @newest..end {
    for number, move in moves {
      placing = move.destinations_of(@steps.key_at(previous))
      if not @steps.has(placing) { @steps.put(placing, Step { previous, move: number }) }
    }
  }

  @newest = end
  @depth += 1
}

// Whether going deeper would find nothing more.
fn Search.is_finished(self) -> Bool { @newest == @steps.size }

// Returns the way to the placing at this index.
fn Search.way_at(self, index: Int) -> List<Int> {
  var backward = List<Int>(), at = index
  while at > 0 {
    step = @steps.value_at(at)
    backward.push(step.move)
    at = step.previous
  }

  backward.reversed()
}

// Returns the first way to the target that's one of the newest ways followed by any known one. So
// a search that began with the identity finds ways of up to twice its depth.
fn Search.way_by_halves(self, target: Permutation) -> List<Int>? {
  var best: List<Int>? = none
  for first in @newest..@steps.size {
    second = @steps.position(left_to_make(@steps.key_at(first), target)) else continue
    way = @way_at(first) + @way_at(second)
    if best is some(known) and known.size <= way.size { continue }
    best = way
  }

  best
}

// Returns the destinations that would take the items from this placing on to the target's.
fn left_to_make(placing: [Int], target: Permutation) -> List<Int> {
  var destinations = List.filled(target.size(), 0)
  for item, position in placing { destinations[position] = target.destinations[item] }

  destinations
}
