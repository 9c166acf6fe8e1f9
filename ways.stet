// What a way is, what it makes, and which ways are best or short. The claims about sets of moves
// compare the real code with this, so it shares no code or constant with them.
part of permutations

pub spec fn have_size(moves: [Permutation], size: Int) -> Bool {
  every move in moves { move.destinations.size == size }
}

// Whether these are all numbers of moves.
pub spec fn is_way(moves: [Permutation], way: [Int]) -> Bool {
  every number in way { 0 <= number < moves.size }
}

// Where the item at a position ends up, once these moves have been made.
pub spec fn after_moves(moves: [Permutation], way: [Int], position: Int) -> Int {
  number = way.last() else return position
  before = after_moves(moves, way[..way.size - 1], position)
  move = moves.get(number) else return before
  move.destinations.get(before) else before
}

// Whether this is a way that sends each item to its destination.
pub spec fn makes(moves: [Permutation], way: [Int], destinations: [Int]) -> Bool {
  is_way(moves, way) and every i, to in destinations { after_moves(moves, way, i) == to }
}

// Whether this way makes the destinations, and no better one does.
pub spec fn is_best_way(moves: [Permutation], way: [Int], destinations: [Int]) -> Bool {
  makes(moves, way, destinations) and every other: Way {
    if makes(moves, other.numbers, destinations) { not is_better(other.numbers, way) }
  }
}

// Whether no way of fewer than `length` moves makes the destinations.
pub spec fn needs_at_least(moves: [Permutation], destinations: [Int], length: Int) -> Bool {
  every way: Way {
    if makes(moves, way.numbers, destinations) { way.numbers.size >= length }
  }
}

// Whether a way of this length is short in any set of `count` moves on `size` items, by the rule in
// README.md. On a huge set, that rule may allow more for the positions that an item can get to.
pub spec fn is_short(length: Int, count: Int, size: Int) -> Bool {
  head_start = max(min((count + 4) * size, 50_000_000 / max(size, 1)), count + 1)
  ways_up_to(length / 2, count) <= head_start
    and ways_up_to((length + 1) / 2, count) <= 4 * head_start
}

// How many ways have at most `length` moves. Each is empty, or a move and then a shorter way.
pub spec fn ways_up_to(length: Int, count: Int) -> Int {
  decreases length

  if length <= 0 { 1 } else { 1 + count * ways_up_to(length - 1, count) }
}

// Whether any way at all sends each item to its destination.
pub spec fn can_make(moves: [Permutation], destinations: [Int]) -> Bool {
  opaque

  any way: Way { makes(moves, way.numbers, destinations) }
}

// Whether these are the destinations of a permutation of this size, and the moves can make it.
pub spec fn is_member(moves: [Permutation], size: Int, destinations: [Int]) -> Bool {
  destinations.size == size
    and (every to in destinations { 0 <= to < size })
    and can_make(moves, destinations)
}

// Whether the moves make exactly this many different permutations.
pub spec fn has_count(moves: [Permutation], size: Int, count: Int) -> Bool {
  any listing: Listing {
    listing.members.size == count and are_all_members(moves, size, listing.members)
  }
}

// Whether this has each permutation that the moves can make, once, and nothing else.
pub spec fn are_all_members(moves: [Permutation], size: Int, members: [List<Int>]) -> Bool {
  members.all_distinct(member => member)
    and (every member in members { is_member(moves, size, member) })
    and every other: Placing {
      if is_member(moves, size, other.positions) { members.has(other.positions) }
    }
}

// Whether this is a way that brings the item at one position to another.
pub spec fn brings(moves: [Permutation], way: [Int], from: Int, to: Int) -> Bool {
  is_way(moves, way) and after_moves(moves, way, from) == to
}

// Whether a way is shorter than another, or as short and before it in dictionary order.
pub spec fn is_better(way: [Int], other: [Int]) -> Bool {
  way.size < other.size or (way.size == other.size and way < other)
}

// Lists of any length. In a claim, `every way: List<Int>` would only cover those that fit in
// memory.
pub spec data Way { numbers: List<Int> }
pub spec data Placing { positions: List<Int> }
pub spec data Listing { members: List<List<Int>> }
