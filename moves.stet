// A set of moves, and the questions that it answers. A way is a list of move numbers, and those
// moves are made from first to last.
part of permutations

// Permutations of one size, numbered from 0. Any may be made any number of times, in any order.
//
// Working out all that they can make is slow, and a route or a short way doesn't need it. So the
// first question that does need it keeps the `group`, which is why some questions edit the set.
// Searches aren't kept.
pub type MoveSet { pub readonly size: Size, pub readonly moves: List<Permutation>, group: Group? }
  claim have_size(@moves, @size)
  claim if @group is some(known) { known.describes(@moves, @size) }

  // Asking a question never changes the moves.
  claim every method { @size == old @size and @moves == old @moves }

// A move number that isn't in the set.
pub data BadMove { number: Int }

BadMove is Shown {
  fn text(self) -> Text { "there's no move {@number}" }
}

// The answer to `shortest_way`. A target that's `too_far` can be made, but not within the limit.
pub type ShortestWay = found(List<Int>) | too_far | out_of_reach

// Every move keeps its number, even if it's the identity or repeats another.
pub fn MoveSet.new(size: Size, take moves: List<Permutation>) -> MoveSet fails SizeMismatch {
  claim succeeds == have_size(old moves, size)
  claim if succeeds { result.size == size and result.moves == old moves }
  claim if fails SizeMismatch { expected, found } {
    expected == size and found != size and any move in old moves { move.size() == found }
  }

  for move in moves {
    if move.size() != size { fail SizeMismatch { expected: size, found: move.size() } }
  }

  MoveSet { size, moves, group: none }
}

// Returns the permutation that these moves make, from first to last. Each move takes time by the
// size.
pub fn MoveSet.play(self, way: [Int]) -> Permutation fails BadMove {
  claim succeeds == is_way(@moves, way)
  claim if succeeds {
    result.size() == @size and makes(@moves, way, result.destinations)
  }

  claim if fails BadMove { number } { way.has(number) and not (0 <= number < @moves.size) }

  var made = identity(@size)
  for at, number in way {
    invariant made.size() == @size and makes(@moves, way[..at], made.destinations)

    move = @moves.get(number) else fail BadMove { number }
    made = made.followed_by(move)
  }

  made
}

// Returns how many different permutations can be made, including the identity.
pub fn MoveSet.count(edit self) -> big.Integer {
  claim has_count(@moves, @size, result.value())

  @work_out_group()
  proof group_counts_members(@known_group(), @moves, @size)
  @known_group().count()
}

// Says whether any number of moves would make the target.
pub fn MoveSet.can_reach(edit self, target: Permutation) -> Bool fails SizeMismatch {
  claim succeeds == (target.size() == @size)
  claim if succeeds { result == can_make(@moves, target.destinations) }
  claim if fails SizeMismatch { expected, found } { expected == @size and found == target.size() }

  @check_size(target)
  @work_out_group()
  proof group_makes_the_same(@known_group(), @moves, @size, target.destinations)
  @known_group().has(target)
}

// Looks for the shortest way to make the target in at most `limit` moves. Of equally short ones, it
// finds the first in dictionary order. The limit is trusted, and a long search can outgrow memory.
pub fn MoveSet.shortest_way(edit self, target: Permutation, limit: Int) -> ShortestWay
    fails SizeMismatch {
  require limit >= 0
  claim succeeds == (target.size() == @size)
  claim if succeeds {
    match result {
      :found(way) => way.size <= limit and is_best_way(@moves, way, target.destinations)
      :too_far => can_make(@moves, target.destinations)
        and needs_at_least(@moves, target.destinations, limit + 1)
      :out_of_reach => not can_make(@moves, target.destinations)
    }
  }

  // A short way never waits for the group.
  claim if succeeds and result is :found(way) and is_short(way.size, @moves.size, @size) {
    (@group is none) == (old @group is none)
  }

  claim if fails SizeMismatch { expected, found } { expected == @size and found == target.size() }

  @check_size(target)

  if @group is none and @answer_without_group(target, limit) is some(answer) { return answer }
  if not @can_reach(target) { return :out_of_reach }

  // The search starts again, since keeping it would have added its memory to the group's.
  var search = Search.new(identity(@size).destinations, proof_only(@moves))
  for length in 0..=limit {
    // No shorter way makes the target, so the first that's found is the best.
    invariant search.is_ready_for(length, target, @moves)

    proof finished_leaves_out(search, @moves, target)
    if search.way_of_length(length, target, @moves) is some(way) { return :found(way) }
  }

  :too_far
}

// Returns the shortest way that brings the item at one position to another, whatever happens to the
// rest, or none if no way would. Of equally short ones, it's the first in dictionary order.
pub fn MoveSet.route(self, from: Int, to: Int) -> List<Int>? fails BadPosition {
  claim succeeds == (0 <= from < @size and 0 <= to < @size)
  claim if succeeds and result is some(way) { brings(@moves, way, from, to) }

  // If any way would do, then the result is one that's no worse.
  claim if succeeds {
    every other: Way {
      if brings(@moves, other.numbers, from, to) {
        result is some(way) and not is_better(other.numbers, way)
      }
    }
  }

  claim if fails BadPosition(bad) {
    bad is :out_of_range(position)
      and (position == from or position == to)
      and not (0 <= position < @size)
  }

  if not (0 <= from < @size) { fail :out_of_range(from) }
  if not (0 <= to < @size) { fail :out_of_range(to) }

  goal: List<Int> = [to]
  var search = Search.new([from], proof_only(@moves))
  loop {
    // The search has every way up to its depth, and at most one placing for each position.
    invariant search.is_right(@moves, [from]) and search.steps.size <= @size
    decreases @size - search.newest

    prove every other: Way {
      if brings(@moves, other.numbers, from, to)
          and (other.numbers.size <= search.depth or search.is_finished()) {
        search.steps.position(goal) is some(index)
          and not is_better(other.numbers, search.way(index))
      }
    } by {
      prove placed(@moves, other.numbers, [from]) == goal
      if other.numbers.size <= search.depth {
        _ = kept_for(search, @moves, [from], other.numbers)
      } else {
        finished_covers_all(search, @moves, [from], other.numbers)
      }
    }

    if search.steps.position(goal) is some(index) { return search.way_at(index) }
    if search.is_finished() { return none }
    search.deepen(@moves, proof_only([from]))
    proof one_item_has_few_placings(search, @moves, @size, from)
  }
}

fn MoveSet.check_size(self, target: Permutation) fails SizeMismatch {
  if target.size() != @size { fail SizeMismatch { expected: @size, found: target.size() } }
}

// Searches as far as the head start allows, and returns none if that doesn't settle the answer.
// Each step's cost is checked before it's taken, since one step can multiply it by the number of
// moves.
fn MoveSet.answer_without_group(self, target: Permutation, limit: Int) -> ShortestWay? {
  proved require limit >= 0 and target.size() == @size
  claim match result {
    some(:found(way)) => way.size <= limit and is_best_way(@moves, way, target.destinations)
    some(:too_far) => can_make(@moves, target.destinations)
      and needs_at_least(@moves, target.destinations, limit + 1)
    some(:out_of_reach) => false
    none => has_no_short_way(@moves, target, limit)
  }

  (head_start, count) = (@head_start(), @moves.size)
  var search = Search.new(identity(@size).destinations, proof_only(@moves))
  for length in 0..=limit {
    invariant search.is_ready_for(length, target, @moves)

    proof finished_leaves_out(search, @moves, target)
    proof longer_is_not_short(@moves, target, length, limit)
    if search.is_finished() { return none }

    // An odd length keeps nothing and costs only time, so it's allowed more.
    if length % 2 == 1 and search.tries_one_deeper(count) > 4 * head_start { return none }
    if length / 2 > search.depth and search.keeps_one_deeper(count) > head_start { return none }
    if search.way_of_length(length, target, @moves) is some(way) { return :found(way) }
  }

  // Meeting the target just past an odd limit shows that it's in reach.
  can_look_past = limit % 2 == 1 and search.keeps_one_deeper(count) <= head_start
  if can_look_past and search.meets_one_deeper(target, @moves) { :too_far } else { none }
}

// Returns how many permutations a search may keep before the group is worked out. README.md gives
// this rule to callers.
fn MoveSet.head_start(self) -> Int {
  // Small sets are quick to count, so they get less. For large ones, this stops at 400 MB.
  usual = min((i128(@moves.size) + 4) * @size, 50_000_000 / max(@size, 1))

  // A way of two moves always fits. A huge deck gets more, since it couldn't be counted at all.
  max(Int(usual), max(@moves.size + 1, 2 * @widest_orbit()))
}

// Returns the most positions that any one item can get to.
fn MoveSet.widest_orbit(self) -> Size {
  var is_seen = List.filled(@size, false), waiting = List<Int>(), widest: Size = 0
  for start in 0..@size {
    invariant waiting.is_empty() and is_seen.size == @size

    var count: Size = 0
    waiting.push(start)
    while waiting.pop() is some(position) {
      invariant is_seen.size == @size and every other in waiting { 0 <= other < @size }
      invariant count <= is_seen.count(seen => seen)
      decreases (is_seen.count(seen => not seen), waiting.size)

      if is_seen[position] { continue }
      is_seen[position] = true
      count += 1
      for move in @moves { waiting.push(move.destinations[position]) }
    }

    widest = max(widest, count)
  }

  widest
}

fn MoveSet.work_out_group(edit self) {
  claim @group is not none

  if @group is none { @group = Group.new(@moves, proof_only(@size)) }
}

fn MoveSet.known_group(self) -> read Group { @group else panic("the group has been worked out") }

// The same as `then`, for permutations that are known to have the same size.
fn Permutation.followed_by(self, next: Permutation) -> Permutation {
  proved require next.size() == @size()
  claim result.destinations == sent(@destinations, next.destinations)

  Permutation { destinations: next.destinations_of(@destinations) }
}

// Returns where the items at these positions go.
fn Permutation.destinations_of(self, positions: [Int]) -> List<Int> {
  proved require every position in positions { 0 <= position < @size() }
  claim result == sent(positions, @destinations)

  positions.map(position => @destinations[position])
}

// Where the items at these positions go. If they're a permutation's destinations, then the result
// is that permutation followed by the other.
spec fn sent(positions: [Int], destinations: [Int]) -> [Int] {
  positions.map(position => destinations.get(position) else position)
}

pub spec fn have_size(moves: [Permutation], size: Int) -> Bool {
  every move in moves { move.destinations.size == size }
}

// Whether these are all numbers of moves.
pub spec fn is_way(moves: [Permutation], way: [Int]) -> Bool {
  every number in way { 0 <= number < moves.size }
}

// Where the item at a position ends up, once these moves have been made.
pub spec fn after_moves(moves: [Permutation], way: [Int], position: Int) -> Int {
  number = way.last() else return position
  before = after_moves(moves, way[..way.size - 1], position)
  move = moves.get(number) else return before
  move.destinations.get(before) else before
}

// Whether this is a way that sends each item to its destination.
pub spec fn makes(moves: [Permutation], way: [Int], destinations: [Int]) -> Bool {
  is_way(moves, way) and every i, to in destinations { after_moves(moves, way, i) == to }
}

// Whether this way makes the destinations, and no better one does.
pub spec fn is_best_way(moves: [Permutation], way: [Int], destinations: [Int]) -> Bool {
  makes(moves, way, destinations) and every other: Way {
    if makes(moves, other.numbers, destinations) { not is_better(other.numbers, way) }
  }
}

// Whether no way of fewer than `length` moves makes the destinations.
pub spec fn needs_at_least(moves: [Permutation], destinations: [Int], length: Int) -> Bool {
  every way: Way {
    if makes(moves, way.numbers, destinations) { way.numbers.size >= length }
  }
}

// Whether a way of this length is short in any set of `count` moves on `size` items, by the rule in
// README.md. On a huge set, that rule may allow more for the positions that an item can get to.
pub spec fn is_short(length: Int, count: Int, size: Int) -> Bool {
  head_start = max(min((count + 4) * size, 50_000_000 / max(size, 1)), count + 1)
  ways_up_to(length / 2, count) <= head_start
    and ways_up_to((length + 1) / 2, count) <= 4 * head_start
}

// How many ways have at most `length` moves. Each is empty, or a move and then a shorter way.
pub spec fn ways_up_to(length: Int, count: Int) -> Int {
  decreases length

  if length <= 0 { 1 } else { 1 + count * ways_up_to(length - 1, count) }
}

// Whether any way at all sends each item to its destination.
pub spec fn can_make(moves: [Permutation], destinations: [Int]) -> Bool {
  opaque

  any way: Way { makes(moves, way.numbers, destinations) }
}

// Whether these are the destinations of a permutation of this size, and the moves can make it.
pub spec fn is_member(moves: [Permutation], size: Int, destinations: [Int]) -> Bool {
  destinations.size == size
    and (every to in destinations { 0 <= to < size })
    and can_make(moves, destinations)
}

// Whether the moves make exactly this many different permutations.
pub spec fn has_count(moves: [Permutation], size: Int, count: Int) -> Bool {
  any listing: Listing {
    listing.members.size == count and are_all_members(moves, size, listing.members)
  }
}

// Whether this has each permutation that the moves can make, once, and nothing else.
pub spec fn are_all_members(moves: [Permutation], size: Int, members: [List<Int>]) -> Bool {
  members.all_distinct(member => member)
    and (every member in members { is_member(moves, size, member) })
    and every other: Placing {
      if is_member(moves, size, other.positions) { members.has(other.positions) }
    }
}

// Whether this is a way that brings the item at one position to another.
pub spec fn brings(moves: [Permutation], way: [Int], from: Int, to: Int) -> Bool {
  is_way(moves, way) and after_moves(moves, way, from) == to
}

// Whether a way is shorter than another, or as short and before it in dictionary order.
pub spec fn is_better(way: [Int], other: [Int]) -> Bool {
  way.size < other.size or (way.size == other.size and way < other)
}

// Lists of any length. In a claim, `every way: List<Int>` would only cover those that fit in
// memory.
pub spec data Way { numbers: List<Int> }
pub spec data Placing { positions: List<Int> }
pub spec data Listing { members: List<List<Int>> }
