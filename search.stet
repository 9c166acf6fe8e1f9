// A breadth-first search that follows some items, and finds the first way to each placing of them.
// A route follows one item, and a shortest way follows them all.
part of permutations

// The way to a placing is the way to the one at index `previous`, and then one more move.
data Step { previous: Int, move: Int, way: ProofOnly<List<Int>> }

// It has every placing that takes up to `depth` moves, in the order of their ways: shorter ones
// first, and otherwise in dictionary order. Those from index `newest` on take exactly that many.
type Search { steps: Map<List<Int>, Step>, newest: Size, depth: Size }

fn Search.new(take start: List<Int>, moves: ProofOnly<List<Permutation>>) -> Search {
  claim result.is_right(moves, old start) and result.depth == 0

  var steps = Map<List<Int>, Step>()

  // The start's step is never followed.
  steps.put(start, Step { previous: 0, move: 0, way: proof_only([]) })

  Search { steps, newest: 0, depth: 0 }
}

// Adds the placings that take one more move. Ways are tried in order, so the first is the one kept.
fn Search.deepen(edit self, moves: [Permutation], start: ProofOnly<List<Int>>) {
  proved require @is_right(moves, start) and can_move(moves, start) and not @is_finished()
  claim @is_right(moves, start) and @depth == old @depth + 1 and @newest > old @newest

  end = @steps.size
  for previous in @newest..end {
    invariant @extends(old self, moves, start) and @has_tried(old self, moves, previous, 0)

    for number, move in moves {
      invariant @extends(old self, moves, start) and @has_tried(old self, moves, previous, number)

      spec way = @way(previous)
      proof one_more_move(moves, way, number, start)
      placing = move.destinations_of(@steps.key_at(previous))
      spec before = self
      if not @steps.has(placing) {
        @steps.put(placing, Step { previous, move: number, way: proof_only(way + [number]) })
      }

      prove is_better(way + [number], way + [number + 1])
      prove @matches(sent(before.steps.key_at(previous), move.destinations), way + [number])
      prove every at in 0..before.steps.size {
        @steps.key_at(at) == before.steps.key_at(at) and @way(at) == before.way(at)
      }

      prove every at in 0..@steps.size { is_better(@way(at), way + [number + 1]) }
    }

    proof next_turn(old self, self, moves, start, previous)
  }

  proof covers_one_more(old self, self, moves, start)
  @newest = end
  @depth += 1
}

// Whether going deeper would find nothing more.
fn Search.is_finished(self) -> Bool { @newest == @steps.size }

// Returns the way to the placing at this index.
fn Search.way_at(self, index: Int) -> List<Int> {
  proved require @is_linked() and 0 <= index < @steps.size
  claim result == @way(index)

  var backward = List<Int>(), at = index
  while at > 0 {
    invariant 0 <= at < @steps.size and @way(at) + backward.reversed() == @way(index)
    decreases at

    step = @steps.value_at(at)
    backward.push(step.move)
    at = step.previous
  }

  backward.reversed()
}

// Returns the first way to the target that's one of the newest ways followed by any known one. So
// a search that began with the identity finds ways of up to twice its depth.
fn Search.way_by_halves(
  self,
  target: Permutation,
  moves: ProofOnly<List<Permutation>>,
) -> List<Int>? {
  spec size = target.size()
  proved require have_size(moves, size) and @is_right(moves, range_list(0, size))
  proved require needs_at_least(moves, target.destinations, @depth)
  claim if result is some(way) {
    is_best_way(moves, way, target.destinations)
  } else {
    needs_at_least(moves, target.destinations, 2 * @depth + 1)
  }

  var best: List<Int>? = none
  for first in @newest..@steps.size {
    invariant @beats_halves_before(first, best, target.destinations)
    invariant if best is some(known) {
      makes(moves, known, target.destinations)
        and @depth <= known.size <= 2 * @depth
        and every later in first..@steps.size { is_better(known[..@depth], @way(later)) }
    }

    proof way_rearranges(moves, size, @way(first))
    prove every at in 0..@steps.size {
      @are_halves(first, at, target.destinations)
        == (@steps.key_at(at) == left_over(@steps.key_at(first), target.destinations))
    } by {
      left_over_is_all(@steps.key_at(first), @steps.key_at(at), target.destinations)
    }

    second = @steps.position(left_to_make(@steps.key_at(first), target)) else continue
    way = @way_at(first) + @way_at(second)
    proof halves_make(moves, size, @way(first), @way(second), target.destinations)
    prove way[..@depth] == @way(first)
    prove if best is some(known) and known.size <= way.size { is_better(known, way) }
    if best is some(known) and known.size <= way.size { continue }
    best = way
  }

  prove every other: Way {
    if makes(moves, other.numbers, target.destinations) and other.numbers.size <= 2 * @depth {
      best is some(way) and not is_better(other.numbers, way)
    }
  } by {
    halves_are_found(self, moves, target, best, other.numbers)
  }

  best
}

// Returns the destinations that would take the items from this placing on to the target's.
fn left_to_make(placing: [Int], target: Permutation) -> List<Int> {
  proved require is_rearrangement(placing) and placing.size == target.size()
  claim result == left_over(placing, target.destinations)

  var destinations = List.filled(target.size(), 0)
  for item, position in placing { destinations[position] = target.destinations[item] }

  prove sent(placing, destinations) == target.destinations
  proof left_over_is_all(placing, destinations, target.destinations)
  destinations
}
