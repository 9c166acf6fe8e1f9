// A breadth-first search that follows some items, and finds the first way to each placing of them.
// A route follows one item. A shortest way follows them all, and joins two of the ways found here.
part of permutations

// The way to a placing is the way to the one at index `previous`, and then one more move.
data Step { previous: Int, move: Int, way: ProofOnly<List<Int>> }

// It has every placing that takes up to `depth` moves, in the order of their ways: shorter ones
// first, and otherwise in dictionary order. Those from index `newest` on take exactly that many.
type Search { steps: Map<List<Int>, Step>, newest: Size, depth: Size }

fn Search.new(take start: List<Int>, moves: ProofOnly<List<Permutation>>) -> Search {
  claim result.is_right(moves, old start) and result.depth == 0 and result.steps.size == 1

  var steps = Map<List<Int>, Step>()

  // The start's step is never followed.
  steps.put(start, Step { previous: 0, move: 0, way: proof_only([]) })

  Search { steps, newest: 0, depth: 0 }
}

// Adds the placings that take one more move. Ways are tried in order, so the first is the one kept.
fn Search.deepen(edit self, moves: [Permutation], start: ProofOnly<List<Int>>) {
  proved require @is_right(moves, start) and can_move(moves, start) and not @is_finished()
  claim @is_right(moves, start) and @depth == old @depth + 1 and @newest > old @newest
  claim @newest == old @steps.size and @steps.size <= @newest + moves.size * (@newest - old @newest)

  end = @steps.size
  for previous in @newest..end {
    invariant @extends(old self, moves, start) and @has_tried(old self, moves, previous, 0)
    invariant @steps.size <= end + moves.size * (previous - @newest)

    for number, move in moves {
      invariant @extends(old self, moves, start) and @has_tried(old self, moves, previous, number)
      invariant @steps.size <= end + moves.size * (previous - @newest) + number

      spec way = @way(previous)
      proof one_more_move(moves, way, number, start)
      placing = move.destinations_of(@steps.key_at(previous))
      spec before = self
      if not @steps.has(placing) {
        @steps.put(placing, Step { previous, move: number, way: proof_only(way + [number]) })
      }

      prove is_better(way + [number], way + [number + 1])
      prove @matches(sent(before.steps.key_at(previous), move.destinations), way + [number])
      prove every at in 0..before.steps.size {
        @steps.key_at(at) == before.steps.key_at(at) and @way(at) == before.way(at)
      }

      prove every at in 0..@steps.size { is_better(@way(at), way + [number + 1]) }
    }

    proof next_turn(old self, self, moves, start, previous)
  }

  proof covers_one_more(old self, self, moves, start)
  @newest = end
  @depth += 1
}

// Whether going deeper would find nothing more.
fn Search.is_finished(self) -> Bool { @newest == @steps.size }

// Returns the way to the placing at this index.
fn Search.way_at(self, index: Int) -> List<Int> {
  proved require @is_linked() and 0 <= index < @steps.size
  claim result == @way(index)

  var backward = List<Int>(), at = index
  while at > 0 {
    invariant 0 <= at < @steps.size and @way(at) + backward.reversed() == @way(index)
    decreases at

    step = @steps.value_at(at)
    backward.push(step.move)
    at = step.previous
  }

  backward.reversed()
}
