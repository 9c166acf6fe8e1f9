// Shows that what some moves can make is a group: it has the identity, products and inverses. No
// move is ever undone, but enough repeats of one come to the same thing.
part of permutations

// The destinations that a way makes.
spec fn made_by(moves: [Permutation], way: [Int], size: Int) -> [Int] {
  placed(moves, way, range_list(0, size))
}

// The destinations that undo these.
spec fn undoing(destinations: [Int]) -> [Int] {
  opaque

  range_list(0, destinations.size).map(position => destinations.find(position) else position)
}

proof fn undoing_undoes(move: Permutation) {
  claim undoing(move.destinations).size == move.size()
  claim every i, to in move.destinations { undoing(move.destinations)[to] == i }
  claim every i, from in undoing(move.destinations) {
    0 <= from < move.size() and move.destinations[from] == i
  }

  fills_every_position(move.destinations)
}

proof fn ways_join(moves: [Permutation], first: [Int], second: [Int], position: Int) {
  decreases second.size
  claim after_moves(moves, first + second, position)
    == after_moves(moves, second, after_moves(moves, first, position))

  if second.size > 0 { ways_join(moves, first, second[..second.size - 1], position) }
}

proof fn way_makes_member(moves: [Permutation], size: Int, way: [Int]) {
  require have_size(moves, size), size >= 0, is_way(moves, way)
  claim is_member(moves, size, made_by(moves, way, size))
}

proof fn identity_is_member(moves: [Permutation], size: Int) {
  require have_size(moves, size), size >= 0
  claim is_member(moves, size, range_list(0, size))
}

proof fn move_is_member(moves: [Permutation], size: Int, number: Int) {
  require have_size(moves, size), 0 <= number < moves.size
  claim is_member(moves, size, moves[number].destinations)

  way_makes_member(moves, size, [number])
}

proof fn product_is_member(moves: [Permutation], size: Int, first: [Int], second: [Int]) {
  require is_member(moves, size, first), is_member(moves, size, second)
  claim is_member(moves, size, sent(first, second))

  prove every a: Way {
    every b: Way {
      if makes(moves, a.numbers, first) and makes(moves, b.numbers, second) {
        can_make(moves, sent(first, second))
      }
    }
  } by {
    both = Way { numbers: a.numbers + b.numbers }
    prove every i, to in sent(first, second) { after_moves(moves, both.numbers, i) == to } by {
      ways_join(moves, a.numbers, b.numbers, i)
    }
  }
}

spec fn repeats_of(destinations: [Int], times: Int) -> [Int] {
  range_list(0, destinations.size).map(position => after_repeats(destinations, position, times))
}

proof fn power_is_member(moves: [Permutation], size: Int, member: Permutation, times: Int) {
  require have_size(moves, size), is_member(moves, size, member.destinations), times >= 0
  decreases times
  claim is_member(moves, size, repeats_of(member.destinations, times))

  if times > 0 {
    fewer = repeats_of(member.destinations, times - 1)
    power_is_member(moves, size, member, times - 1)
    product_is_member(moves, size, fewer, member.destinations)
  }
}

spec fn factorial(n: Int) -> Int {
  decreases n
  claim result > 0

  if n <= 0 { 1 } else { n * factorial(n - 1) }
}

proof fn factorial_returns(destinations: [Int], position: Int, length: Int, n: Int) {
  require is_rearrangement(destinations), 0 <= position < destinations.size, 0 < length <= n
  require after_repeats(destinations, position, length) == position
  decreases n
  claim after_repeats(destinations, position, factorial(n)) == position

  if n == length {
    laps_return(destinations, position, length, factorial(n - 1))
  } else {
    factorial_returns(destinations, position, length, n - 1)
    laps_return(destinations, position, factorial(n - 1), n)
  }
}

// An item that didn't come back within the size would visit more positions than there are.
proof fn factorial_brings_back(destinations: [Int], position: Int) {
  require is_rearrangement(destinations), 0 <= position < destinations.size
  claim after_repeats(destinations, position, factorial(destinations.size)) == position

  size = destinations.size
  if after_repeats(destinations, position, factorial(size)) != position {
    visits = range_list(0, size + 1).map(times => after_repeats(destinations, position, times))
    prove every later in 0..visits.size {
      every earlier in 0..later { visits[earlier] != visits[later] }
    } by {
      // If two visits were the same, undoing the earlier one's repeats would bring the item back.
      if visits[earlier] == visits[later] {
        factorial_returns(destinations, position, later - earlier, size)
      }
    }

    pigeonhole_in_range(visits, visit => visit, 0, size)
  }
}

// One repeat fewer than that undoes a permutation.
proof fn inverse_is_member(moves: [Permutation], size: Int, member: Permutation) {
  require have_size(moves, size), is_member(moves, size, member.destinations)
  claim is_member(moves, size, undoing(member.destinations))

  times = factorial(size) - 1
  power_is_member(moves, size, member, times)
  prove every position, from in undoing(member.destinations) {
    after_repeats(member.destinations, position, times) == from
  } by {
    factorial_brings_back(member.destinations, position)
  }
}

// Whether the one list of moves can make each of the other's.
spec fn can_make_all(moves: [Permutation], size: Int, others: [Permutation]) -> Bool {
  every other in others { is_member(moves, size, other.destinations) }
}

proof fn way_carries_over(moves: [Permutation], size: Int, others: [Permutation], way: [Int]) {
  require have_size(moves, size), size >= 0, can_make_all(moves, size, others), is_way(others, way)
  decreases way.size
  claim is_member(moves, size, made_by(others, way, size))

  if way.last() is some(number) {
    shorter = way[..way.size - 1]
    way_carries_over(moves, size, others, shorter)
    product_is_member(moves, size, made_by(others, shorter, size), others[number].destinations)
  }
}

proof fn member_carries_over(
  moves: [Permutation],
  size: Int,
  others: [Permutation],
  member: [Int],
) {
  require have_size(moves, size), can_make_all(moves, size, others), is_member(others, size, member)
  claim is_member(moves, size, member)

  prove every way: Way {
    if makes(others, way.numbers, member) { can_make(moves, member) }
  } by {
    way_carries_over(moves, size, others, way.numbers)
  }
}

proof fn prefix_is_made(moves: [Permutation], size: Int, others: [Permutation]) {
  require have_size(moves, size), others.is_prefix_of(moves)
  claim can_make_all(moves, size, others)

  prove every number, other in others { is_member(moves, size, other.destinations) } by {
    move_is_member(moves, size, number)
  }
}

// A position that no move changes is changed by no way.
proof fn member_leaves_alone(moves: [Permutation], size: Int, member: [Int], position: Int) {
  require is_member(moves, size, member), 0 <= position < size
  require every move in moves { move.destinations.get(position) == position }
  claim member[position] == position

  prove every way: Way { after_moves(moves, way.numbers, position) == position } by {
    way_leaves_alone(moves, way.numbers, position)
  }
}

proof fn way_leaves_alone(moves: [Permutation], way: [Int], position: Int) {
  require 0 <= position,
    every move in moves {
      position < move.size() and move.destinations[position] == position
    }

  claim after_moves(moves, way, position) == position
}
