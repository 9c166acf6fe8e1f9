// Finds the shortest way to a target, by trying each length in turn. A way of even length is two
// halves that a breadth-first search has found, so that search only goes half as deep. A way of odd
// length is one move and then an even way.
//
// A search could go on forever if the target is out of reach, and only the set's group can tell
// that. But the group is slow to work out, so the search first gets a head start without it.
part of permutations

// The answer to `shortest_way`. A target that's `too_far` can be made, but not within the limit.
pub type ShortestWay = found(List<Int>) | too_far | out_of_reach

// How a search by lengths ended. It's `past_limit` once it has ruled out every length that's
// allowed. It has `stopped` if it ran out of head start, or of new placings, before that.
type Ending = found(List<Int>) | past_limit | stopped

// Looks for the shortest way to make the target in at most `limit` moves. Of equally short ones, it
// finds the first in dictionary order. The limit is trusted, and a long search can outgrow memory.
pub fn MoveSet.shortest_way(edit self, target: Permutation, limit: Int) -> ShortestWay
    fails SizeMismatch {
  require limit >= 0
  claim succeeds == (target.size() == @size)
  claim if succeeds {
    match result {
      :found(way) => way.size <= limit and is_best_way(@moves, way, target.destinations)
      :too_far => can_make(@moves, target.destinations)
        and needs_at_least(@moves, target.destinations, limit + 1)
      :out_of_reach => not can_make(@moves, target.destinations)
    }
  }

  // A short way never waits for the group.
  claim if succeeds and result is :found(way) and is_short(way.size, @moves.size, @size) {
    (@group is none) == (old @group is none)
  }

  claim if fails SizeMismatch { expected, found } { expected == @size and found == target.size() }

  check_size(@size, target.size())

  if @group is none and @answer_without_group(target, limit) is some(answer) { return answer }
  if not @can_reach(target) { return :out_of_reach }

  // The search starts again, since keeping it would have added its memory to the group's.
  var search = Search.new(identity(@size).destinations, proof_only(@moves))
  if search.try_lengths(target, limit, @moves) is :found(way) { :found(way) } else { :too_far }
}

// Searches as far as the head start allows, and returns none if that doesn't settle the answer.
fn MoveSet.answer_without_group(self, target: Permutation, limit: Int) -> ShortestWay? {
  proved require limit >= 0 and target.size() == @size
  claim match result {
    some(:found(way)) => way.size <= limit and is_best_way(@moves, way, target.destinations)
    some(:too_far) => can_make(@moves, target.destinations)
      and needs_at_least(@moves, target.destinations, limit + 1)
    some(:out_of_reach) => false
    none => has_no_short_way(@moves, target, limit)
  }

  head_start = @head_start()
  var search = Search.new(identity(@size).destinations, proof_only(@moves))
  match search.try_lengths(target, limit, @moves, head_start) {
    :found(way) => :found(way)
    :past_limit if search.meets_just_past(limit, target, @moves, head_start) => :too_far
    :past_limit | :stopped => none
  }
}

// Tries each length in turn, from 0 to the limit. If it's given a head start, it stays within that.
fn Search.try_lengths(
  edit self,
  target: Permutation,
  limit: Int,
  moves: [Permutation],
  head_start: HeadStart? = none,
) -> Ending {
  proved require limit >= 0 and @is_ready_for(0, target, moves)
  proved require if head_start is some(given) { given.fits_short_ways(moves.size, target.size()) }
  claim match result {
    :found(way) => way.size <= limit and is_best_way(moves, way, target.destinations)
    :past_limit => @is_ready_for(limit + 1, target, moves)
    :stopped => has_no_short_way(moves, target, limit)
      and (head_start is not none or not can_make(moves, target.destinations))
  }

  for length in 0..=limit {
    // No shorter way makes the target, so the first that's found is the best.
    invariant @is_ready_for(length, target, moves)

    proof finished_leaves_out(self, moves, target)
    proof longer_is_not_short(moves, target, length, limit)
    if @is_finished() { return :stopped }
    if head_start is some(given) and not given.allows(length, self, moves.size) { return :stopped }
    if @way_of_length(length, target, moves) is some(way) { return :found(way) }
  }

  :past_limit
}

// Returns the first way of this length to the target, once the shorter lengths have been tried in
// turn. It keeps only the placings of up to half the length, rounded down.
fn Search.way_of_length(
  edit self,
  length: Int,
  target: Permutation,
  moves: [Permutation],
) -> List<Int>? {
  proved require @is_ready_for(length, target, moves) and not @is_finished()
  claim if result is some(way) {
    way.size == length and is_best_way(moves, way, target.destinations)
  } else {
    @is_ready_for(length + 1, target, moves)
  }

  if length / 2 > @depth { @deepen(moves, proof_only(range_list(0, target.size()))) }
  if length % 2 == 0 { return @way_by_halves(target, proof_only(moves)) }

  // An odd way is one move and then an even way. Going deeper would find it too, but could multiply
  // the memory by the number of moves.
  for number, move in moves {
    // No way of this length begins with an earlier move.
    invariant begins_from(moves, target.destinations, length, number)

    rest = move.inverse().followed_by(target)
    proof rest_is_one_shorter(moves, target, length, number, rest)
    if @way_by_halves(rest, proof_only(moves)) is some(way) {
      proof first_move_is_best(moves, target, length, number, rest, way)
      return [number] + way
    }

    proof first_move_is_ruled_out(moves, target, length, number, rest)
  }

  none
}

// Returns the first way to the target that's one of the newest ways followed by any known one. So
// a search that began with the identity finds ways of up to twice its depth.
fn Search.way_by_halves(
  self,
  target: Permutation,
  moves: ProofOnly<List<Permutation>>,
) -> List<Int>? {
  spec size = target.size()
  proved require have_size(moves, size) and @is_right(moves, range_list(0, size))
  proved require needs_at_least(moves, target.destinations, @depth)
  claim if result is some(way) {
    is_best_way(moves, way, target.destinations) and way.size <= 2 * @depth
  } else {
    needs_at_least(moves, target.destinations, 2 * @depth + 1)
  }

  var best: List<Int>? = none
  for first in @newest..@steps.size {
    invariant @beats_halves_before(first, best, target.destinations)
    invariant if best is some(known) {
      makes(moves, known, target.destinations)
        and @depth <= known.size <= 2 * @depth
        and every later in first..@steps.size { is_better(known[..@depth], @way(later)) }
    }

    proof way_rearranges(moves, size, @way(first))
    prove every at in 0..@steps.size {
      @are_halves(first, at, target.destinations)
        == (@steps.key_at(at) == left_over(@steps.key_at(first), target.destinations))
    } by {
      left_over_is_all(@steps.key_at(first), @steps.key_at(at), target.destinations)
    }

    second = @steps.position(left_to_make(@steps.key_at(first), target)) else continue
    way = @way_at(first) + @way_at(second)
    proof halves_make(moves, size, @way(first), @way(second), target.destinations)
    prove way[..@depth] == @way(first)
    prove if best is some(known) and known.size <= way.size { is_better(known, way) }
    if best is some(known) and known.size <= way.size { continue }
    best = way
  }

  prove every other: Way {
    if makes(moves, other.numbers, target.destinations) and other.numbers.size <= 2 * @depth {
      best is some(way) and not is_better(other.numbers, way)
    }
  } by {
    halves_are_found(self, moves, target, best, other.numbers)
  }

  best
}

// Once a search has passed an odd limit, this looks for a way of one more move, if the head start
// allows that length. Meeting the target there shows that it's too far, with no need for the group.
fn Search.meets_just_past(
  self,
  limit: Int,
  target: Permutation,
  moves: [Permutation],
  head_start: HeadStart,
) -> Bool {
  proved require @is_ready_for(limit + 1, target, moves)
  claim if result { can_make(moves, target.destinations) }

  limit % 2 == 1
    and head_start.allows(limit + 1, self, moves.size)
    and @meets_one_deeper(target, moves)
}

// Says whether the target is made by two halves that are each one move deeper than the search. It
// keeps just a fingerprint of each half. If two of those clash it may miss the target, but it never
// says yes wrongly.
fn Search.meets_one_deeper(self, target: Permutation, moves: [Permutation]) -> Bool {
  spec size = target.size()
  proved require have_size(moves, size) and @is_right(moves, range_list(0, size))
  claim if result { can_make(moves, target.destinations) }

  var halves = Map<u64, (Int, Int)>()
  for at in @newest..@steps.size {
    invariant every _, half in halves { 0 <= half.0 < @steps.size and 0 <= half.1 < moves.size }

    for number in 0..moves.size {
      halves[fingerprint(@one_deeper(at, number, moves))] = (at, number)
    }
  }

  for _, (at, number) in halves {
    first = @one_deeper(at, number, moves)
    rest = left_to_make(first, target)
    (second, last) = halves.get(fingerprint(rest)) else continue
    if @one_deeper(second, last, moves) == rest {
      proof left_over_is_all(first, rest, target.destinations)
      proof product_is_member(moves, size, first, rest)
      return true
    }
  }

  false
}

// Returns the placing at this index, after one more move.
fn Search.one_deeper(self, at: Int, number: Int, moves: [Permutation]) -> List<Int> {
  proved require 0 <= at < @steps.size and 0 <= number < moves.size
  spec size = moves[number].size()
  proved require have_size(moves, size) and @is_sound(moves, range_list(0, size))
  claim is_rearrangement(result) and is_member(moves, size, result)

  proof way_rearranges(moves, size, @way(at) + [number])
  moves[number].destinations_of(@steps.key_at(at))
}

// 2^64 divided by the golden ratio, a usual multiplier for hashes. It's odd, so multiplying by it
// loses nothing, and its bits have no pattern, so it spreads small numbers far apart.
const golden_multiplier: u64 = 0x9e37_79b9_7f4a_7c15

// Every placing has the same positions, so this has to depend on their order, as a sum wouldn't.
// Multiplying carries each bit only upward, and the shift brings the high half back down to be
// mixed again. A clash can't make an answer wrong, but may leave it waiting for the group.
fn fingerprint(placing: [Int]) -> u64 {
  var mixed: u64 = 0
  for position in placing {
    mixed = (mixed ^ (mixed >> 32) ^ u64.wrap(position)) *% golden_multiplier
  }

  mixed
}

// Returns the destinations that would take the items from this placing on to the target's.
fn left_to_make(placing: [Int], target: Permutation) -> List<Int> {
  proved require is_rearrangement(placing) and placing.size == target.size()
  claim result == left_over(placing, target.destinations)

  var destinations = List.filled(target.size(), 0)
  for item, position in placing { destinations[position] = target.destinations[item] }

  prove sent(placing, destinations) == target.destinations
  proof left_over_is_all(placing, destinations, target.destinations)
  destinations
}
