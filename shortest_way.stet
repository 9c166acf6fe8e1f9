// Finds the shortest way to a target, by trying each length in turn. A way of even length is two
// halves that a breadth-first search has found, so that search only goes half as deep. A way of odd
// length is one move and then an even way.
//
// A search could go on for ever if the target is out of reach, and only the set's group can tell
// that. But the group is slow to work out, so the search first gets a head start without it.
part of permutations

// The answer to `shortest_way`. A target that's `too_far` can be made, but not within the limit.
pub type ShortestWay = found(List<Int>) | too_far | out_of_reach

// Looks for the shortest way to make the target in at most `limit` moves. Of equally short ones, it
// finds the first in dictionary order. The limit is trusted, and a long search can outgrow memory.
pub fn MoveSet.shortest_way(edit self, target: Permutation, limit: Int) -> ShortestWay
    fails SizeMismatch {
  require limit >= 0
  claim succeeds == (target.size() == @size)
  claim if succeeds {
    match result {
      :found(way) => way.size <= limit and is_best_way(@moves, way, target.destinations)
      :too_far => can_make(@moves, target.destinations)
        and needs_at_least(@moves, target.destinations, limit + 1)
      :out_of_reach => not can_make(@moves, target.destinations)
    }
  }

  // A short way never waits for the group.
  claim if succeeds and result is :found(way) and is_short(way.size, @moves.size, @size) {
    (@group is none) == (old @group is none)
  }

  claim if fails SizeMismatch { expected, found } { expected == @size and found == target.size() }

  @check_size(target)

  if @group is none and @answer_without_group(target, limit) is some(answer) { return answer }
  if not @can_reach(target) { return :out_of_reach }

  // The search starts again, since keeping it would have added its memory to the group's.
  var search = Search.new(identity(@size).destinations, proof_only(@moves))
  for length in 0..=limit {
    // No shorter way makes the target, so the first that's found is the best.
    invariant search.is_ready_for(length, target, @moves)

    proof finished_leaves_out(search, @moves, target)
    if search.way_of_length(length, target, @moves) is some(way) { return :found(way) }
  }

  :too_far
}

// Searches as far as the head start allows, and returns none if that doesn't settle the answer.
// Each step's cost is checked before it's taken, since one step can multiply it by the number of
// moves.
fn MoveSet.answer_without_group(self, target: Permutation, limit: Int) -> ShortestWay? {
  proved require limit >= 0 and target.size() == @size
  claim match result {
    some(:found(way)) => way.size <= limit and is_best_way(@moves, way, target.destinations)
    some(:too_far) => can_make(@moves, target.destinations)
      and needs_at_least(@moves, target.destinations, limit + 1)
    some(:out_of_reach) => false
    none => has_no_short_way(@moves, target, limit)
  }

  (head_start, count) = (@head_start(), @moves.size)
  var search = Search.new(identity(@size).destinations, proof_only(@moves))
  for length in 0..=limit {
    invariant search.is_ready_for(length, target, @moves)

    proof finished_leaves_out(search, @moves, target)
    proof longer_is_not_short(@moves, target, length, limit)
    if search.is_finished() { return none }

    // An odd length keeps nothing and costs only time, so it's allowed more.
    if length % 2 == 1 and search.tries_one_deeper(count) > 4 * head_start { return none }
    if length / 2 > search.depth and search.keeps_one_deeper(count) > head_start { return none }
    if search.way_of_length(length, target, @moves) is some(way) { return :found(way) }
  }

  // Meeting the target just past an odd limit shows that it's in reach.
  can_look_past = limit % 2 == 1 and search.keeps_one_deeper(count) <= head_start
  if can_look_past and search.meets_one_deeper(target, @moves) { :too_far } else { none }
}

// Returns the first way of this length to the target, once the shorter lengths have been tried in
// turn. It keeps only the placings of up to half the length, rounded down.
fn Search.way_of_length(
  edit self,
  length: Int,
  target: Permutation,
  moves: [Permutation],
) -> List<Int>? {
  proved require @is_ready_for(length, target, moves) and not @is_finished()
  claim if result is some(way) {
    way.size == length and is_best_way(moves, way, target.destinations)
  } else {
    @is_ready_for(length + 1, target, moves)
  }

  if length / 2 > @depth { @deepen(moves, proof_only(range_list(0, target.size()))) }
  if length % 2 == 0 { return @way_by_halves(target, proof_only(moves)) }

  // An odd way is one move and then an even way. Going deeper would find it too, but could multiply
  // the memory by the number of moves.
  for number, move in moves {
    // No way of this length begins with an earlier move.
    invariant begins_from(moves, target.destinations, length, number)

    rest = move.inverse().followed_by(target)
    proof rest_is_one_shorter(moves, target, length, number, rest)
    if @way_by_halves(rest, proof_only(moves)) is some(way) {
      proof first_move_is_best(moves, target, length, number, rest, way)
      return [number] + way
    }

    proof first_move_is_ruled_out(moves, target, length, number, rest)
  }

  none
}

// Returns the first way to the target that's one of the newest ways followed by any known one. So
// a search that began with the identity finds ways of up to twice its depth.
fn Search.way_by_halves(
  self,
  target: Permutation,
  moves: ProofOnly<List<Permutation>>,
) -> List<Int>? {
  spec size = target.size()
  proved require have_size(moves, size) and @is_right(moves, range_list(0, size))
  proved require needs_at_least(moves, target.destinations, @depth)
  claim if result is some(way) {
    is_best_way(moves, way, target.destinations) and way.size <= 2 * @depth
  } else {
    needs_at_least(moves, target.destinations, 2 * @depth + 1)
  }

  var best: List<Int>? = none
  for first in @newest..@steps.size {
    invariant @beats_halves_before(first, best, target.destinations)
    invariant if best is some(known) {
      makes(moves, known, target.destinations)
        and @depth <= known.size <= 2 * @depth
        and every later in first..@steps.size { is_better(known[..@depth], @way(later)) }
    }

    proof way_rearranges(moves, size, @way(first))
    prove every at in 0..@steps.size {
      @are_halves(first, at, target.destinations)
        == (@steps.key_at(at) == left_over(@steps.key_at(first), target.destinations))
    } by {
      left_over_is_all(@steps.key_at(first), @steps.key_at(at), target.destinations)
    }

    second = @steps.position(left_to_make(@steps.key_at(first), target)) else continue
    way = @way_at(first) + @way_at(second)
    proof halves_make(moves, size, @way(first), @way(second), target.destinations)
    prove way[..@depth] == @way(first)
    prove if best is some(known) and known.size <= way.size { is_better(known, way) }
    if best is some(known) and known.size <= way.size { continue }
    best = way
  }

  prove every other: Way {
    if makes(moves, other.numbers, target.destinations) and other.numbers.size <= 2 * @depth {
      best is some(way) and not is_better(other.numbers, way)
    }
  } by {
    halves_are_found(self, moves, target, best, other.numbers)
  }

  best
}

// Says whether the target is made by two halves that are each one move deeper than the search. It
// keeps just a fingerprint of each half. If two of those clash it may miss the target, but it never
// says yes wrongly.
fn Search.meets_one_deeper(self, target: Permutation, moves: [Permutation]) -> Bool {
  spec size = target.size()
  proved require have_size(moves, size) and @is_right(moves, range_list(0, size))
  claim if result { can_make(moves, target.destinations) }

  var halves = Map<u64, (Int, Int)>()
  for at in @newest..@steps.size {
    invariant every _, half in halves { 0 <= half.0 < @steps.size and 0 <= half.1 < moves.size }

    for number in 0..moves.size {
      halves[fingerprint(@one_deeper(at, number, moves))] = (at, number)
    }
  }

  for _, (at, number) in halves {
    first = @one_deeper(at, number, moves)
    rest = left_to_make(first, target)
    (second, last) = halves.get(fingerprint(rest)) else continue
    if @one_deeper(second, last, moves) == rest {
      proof left_over_is_all(first, rest, target.destinations)
      proof product_is_member(moves, size, first, rest)
      return true
    }
  }

  false
}

// Returns the placing at this index, after one more move.
fn Search.one_deeper(self, at: Int, number: Int, moves: [Permutation]) -> List<Int> {
  proved require 0 <= at < @steps.size and 0 <= number < moves.size
  spec size = moves[number].size()
  proved require have_size(moves, size) and @is_sound(moves, range_list(0, size))
  claim is_rearrangement(result) and is_member(moves, size, result)

  proof way_rearranges(moves, size, @way(at) + [number])
  moves[number].destinations_of(@steps.key_at(at))
}

fn fingerprint(placing: [Int]) -> u64 {
  var mixed: u64 = 0
  for position in placing {
    mixed = (mixed ^ (mixed >> 32) ^ u64.wrap(position)) *% 0x9e37_79b9_7f4a_7c15
  }

  mixed
}

// Returns the destinations that would take the items from this placing on to the target's.
fn left_to_make(placing: [Int], target: Permutation) -> List<Int> {
  proved require is_rearrangement(placing) and placing.size == target.size()
  claim result == left_over(placing, target.destinations)

  var destinations = List.filled(target.size(), 0)
  for item, position in placing { destinations[position] = target.destinations[item] }

  prove sent(placing, destinations) == target.destinations
  proof left_over_is_all(placing, destinations, target.destinations)
  destinations
}
