// A breadth-first search that follows some items, and finds the first way to each placing of them.
// A route follows one item, and a shortest way follows them all.
part of permutations

// The way to a placing is the way to the one at index `previous`, and then one more move.
data Step { previous: Int, move: Int, way: ProofOnly<List<Int>> }

// It has every placing that takes up to `depth` moves, in the order of their ways: shorter ones
// first, and otherwise in dictionary order. Those from index `newest` on take exactly that many.
type Search { steps: Map<List<Int>, Step>, newest: Size, depth: Size }

fn Search.new(take start: List<Int>, moves: ProofOnly<List<Permutation>>) -> Search {
  claim result.is_right(moves, old start) and result.depth == 0 and result.steps.size == 1

  var steps = Map<List<Int>, Step>()

  // The start's step is never followed.
  steps.put(start, Step { previous: 0, move: 0, way: proof_only([]) })

  Search { steps, newest: 0, depth: 0 }
}

// Adds the placings that take one more move. Ways are tried in order, so the first is the one kept.
fn Search.deepen(edit self, moves: [Permutation], start: ProofOnly<List<Int>>) {
  proved require @is_right(moves, start) and can_move(moves, start) and not @is_finished()
  claim @is_right(moves, start) and @depth == old @depth + 1 and @newest > old @newest
  claim @newest == old @steps.size and @steps.size <= @newest + moves.size * (@newest - old @newest)

  end = @steps.size
  for previous in @newest..end {
    invariant @extends(old self, moves, start) and @has_tried(old self, moves, previous, 0)
    invariant @steps.size <= end + moves.size * (previous - @newest)

    for number, move in moves {
      invariant @extends(old self, moves, start) and @has_tried(old self, moves, previous, number)
      invariant @steps.size <= end + moves.size * (previous - @newest) + number

      spec way = @way(previous)
      proof one_more_move(moves, way, number, start)
      placing = move.destinations_of(@steps.key_at(previous))
      spec before = self
      if not @steps.has(placing) {
        @steps.put(placing, Step { previous, move: number, way: proof_only(way + [number]) })
      }

      prove is_better(way + [number], way + [number + 1])
      prove @matches(sent(before.steps.key_at(previous), move.destinations), way + [number])
      prove every at in 0..before.steps.size {
        @steps.key_at(at) == before.steps.key_at(at) and @way(at) == before.way(at)
      }

      prove every at in 0..@steps.size { is_better(@way(at), way + [number + 1]) }
    }

    proof next_turn(old self, self, moves, start, previous)
  }

  proof covers_one_more(old self, self, moves, start)
  @newest = end
  @depth += 1
}

// Whether going deeper would find nothing more.
fn Search.is_finished(self) -> Bool { @newest == @steps.size }

// How many ways the search would have tried in all, if it went one deeper with `count` moves.
fn Search.tries_one_deeper(self, count: Size) -> i128 { 1 + i128(count) * @steps.size }

// The most placings that it could then have.
fn Search.keeps_one_deeper(self, count: Size) -> i128 {
  @steps.size + i128(count) * (@steps.size - @newest)
}

// Returns the way to the placing at this index.
fn Search.way_at(self, index: Int) -> List<Int> {
  proved require @is_linked() and 0 <= index < @steps.size
  claim result == @way(index)

  var backward = List<Int>(), at = index
  while at > 0 {
    invariant 0 <= at < @steps.size and @way(at) + backward.reversed() == @way(index)
    decreases at

    step = @steps.value_at(at)
    backward.push(step.move)
    at = step.previous
  }

  backward.reversed()
}

// Returns the first way of this length to the target, once the shorter lengths have been tried in
// turn. It keeps only the placings of up to half the length, rounded down.
fn Search.way_of_length(
  edit self,
  length: Int,
  target: Permutation,
  moves: [Permutation],
) -> List<Int>? {
  proved require @is_ready_for(length, target, moves) and not @is_finished()
  claim if result is some(way) {
    way.size == length and is_best_way(moves, way, target.destinations)
  } else {
    @is_ready_for(length + 1, target, moves)
  }

  if length / 2 > @depth { @deepen(moves, proof_only(range_list(0, target.size()))) }
  if length % 2 == 0 { return @way_by_halves(target, proof_only(moves)) }

  // An odd way is one move and then an even way. Going deeper would find it too, but could multiply
  // the memory by the number of moves.
  for number, move in moves {
    // No way of this length begins with an earlier move.
    invariant begins_from(moves, target.destinations, length, number)

    rest = move.inverse().followed_by(target)
    proof rest_is_one_shorter(moves, target, length, number, rest)
    if @way_by_halves(rest, proof_only(moves)) is some(way) {
      proof first_move_is_best(moves, target, length, number, rest, way)
      return [number] + way
    }

    proof first_move_is_ruled_out(moves, target, length, number, rest)
  }

  none
}

// Returns the first way to the target that's one of the newest ways followed by any known one. So
// a search that began with the identity finds ways of up to twice its depth.
fn Search.way_by_halves(
  self,
  target: Permutation,
  moves: ProofOnly<List<Permutation>>,
) -> List<Int>? {
  spec size = target.size()
  proved require have_size(moves, size) and @is_right(moves, range_list(0, size))
  proved require needs_at_least(moves, target.destinations, @depth)
  claim if result is some(way) {
    is_best_way(moves, way, target.destinations) and way.size <= 2 * @depth
  } else {
    needs_at_least(moves, target.destinations, 2 * @depth + 1)
  }

  var best: List<Int>? = none
  for first in @newest..@steps.size {
    invariant @beats_halves_before(first, best, target.destinations)
    invariant if best is some(known) {
      makes(moves, known, target.destinations)
        and @depth <= known.size <= 2 * @depth
        and every later in first..@steps.size { is_better(known[..@depth], @way(later)) }
    }

    proof way_rearranges(moves, size, @way(first))
    prove every at in 0..@steps.size {
      @are_halves(first, at, target.destinations)
        == (@steps.key_at(at) == left_over(@steps.key_at(first), target.destinations))
    } by {
      left_over_is_all(@steps.key_at(first), @steps.key_at(at), target.destinations)
    }

    second = @steps.position(left_to_make(@steps.key_at(first), target)) else continue
    way = @way_at(first) + @way_at(second)
    proof halves_make(moves, size, @way(first), @way(second), target.destinations)
    prove way[..@depth] == @way(first)
    prove if best is some(known) and known.size <= way.size { is_better(known, way) }
    if best is some(known) and known.size <= way.size { continue }
    best = way
  }

  prove every other: Way {
    if makes(moves, other.numbers, target.destinations) and other.numbers.size <= 2 * @depth {
      best is some(way) and not is_better(other.numbers, way)
    }
  } by {
    halves_are_found(self, moves, target, best, other.numbers)
  }

  best
}

// Says whether the target is made by two halves that are each one move deeper than the search. It
// keeps just a fingerprint of each half. If two of those clash it may miss the target, but it never
// says yes wrongly.
fn Search.meets_one_deeper(self, target: Permutation, moves: [Permutation]) -> Bool {
  spec size = target.size()
  proved require have_size(moves, size) and @is_right(moves, range_list(0, size))
  claim if result { can_make(moves, target.destinations) }

  var halves = Map<u64, (Int, Int)>()
  for at in @newest..@steps.size {
    invariant every _, half in halves { 0 <= half.0 < @steps.size and 0 <= half.1 < moves.size }

    for number in 0..moves.size {
      halves[fingerprint(@one_deeper(at, number, moves))] = (at, number)
    }
  }

  for _, (at, number) in halves {
    first = @one_deeper(at, number, moves)
    rest = left_to_make(first, target)
    (second, last) = halves.get(fingerprint(rest)) else continue
    if @one_deeper(second, last, moves) == rest {
      proof left_over_is_all(first, rest, target.destinations)
      proof product_is_member(moves, size, first, rest)
      return true
    }
  }

  false
}

// Returns the placing at this index, after one more move.
fn Search.one_deeper(self, at: Int, number: Int, moves: [Permutation]) -> List<Int> {
  proved require 0 <= at < @steps.size and 0 <= number < moves.size
  spec size = moves[number].size()
  proved require have_size(moves, size) and @is_sound(moves, range_list(0, size))
  claim is_rearrangement(result) and is_member(moves, size, result)

  proof way_rearranges(moves, size, @way(at) + [number])
  moves[number].destinations_of(@steps.key_at(at))
}

fn fingerprint(placing: [Int]) -> u64 {
  var mixed: u64 = 0
  for position in placing {
    mixed = (mixed ^ (mixed >> 32) ^ u64.wrap(position)) *% 0x9e37_79b9_7f4a_7c15
  }

  mixed
}

// Returns the destinations that would take the items from this placing on to the target's.
fn left_to_make(placing: [Int], target: Permutation) -> List<Int> {
  proved require is_rearrangement(placing) and placing.size == target.size()
  claim result == left_over(placing, target.destinations)

  var destinations = List.filled(target.size(), 0)
  for item, position in placing { destinations[position] = target.destinations[item] }

  prove sent(placing, destinations) == target.destinations
  proof left_over_is_all(placing, destinations, target.destinations)
  destinations
}
