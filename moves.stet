// A set of moves, and the questions that it answers, apart from the one in shortest_way.stet. A way
// is a list of move numbers, and those moves are made from first to last.
part of permutations

// Permutations of one size, numbered from 0. Any may be made any number of times, in any order.
//
// Working out all that they can make is slow, and a route or a short way doesn't need it. So the
// first question that does need it keeps the `group`, which is why some questions edit the set.
// Searches aren't kept.
pub type MoveSet { pub readonly size: Size, pub readonly moves: List<Permutation>, group: Group? }
  claim have_size(@moves, @size)
  claim if @group is some(known) { known.describes(@moves, @size) }

  // Asking a question never changes the moves.
  claim every method { @size == old @size and @moves == old @moves }

// A move number that isn't in the set.
pub data BadMove { number: Int }

BadMove is Shown {
  fn text(self) -> Text { "there's no move {@number}" }
}

// Every move keeps its number, even if it's the identity or repeats another.
pub fn MoveSet.new(size: Size, take moves: List<Permutation>) -> MoveSet fails SizeMismatch {
  claim succeeds == have_size(old moves, size)
  claim if succeeds { result.size == size and result.moves == old moves }
  claim if fails SizeMismatch { expected, found } {
    expected == size and found != size and any move in old moves { move.size() == found }
  }

  for move in moves { check_size(size, move.size()) }

  MoveSet { size, moves, group: none }
}

// Returns the permutation that these moves make, from first to last. Each move takes time by the
// size.
pub fn MoveSet.play(self, way: [Int]) -> Permutation fails BadMove {
  claim succeeds == is_way(@moves, way)
  claim if succeeds {
    result.size() == @size and makes(@moves, way, result.destinations)
  }

  claim if fails BadMove { number } { way.has(number) and not (0 <= number < @moves.size) }

  var made = identity(@size)
  for at, number in way {
    invariant made.size() == @size and makes(@moves, way[..at], made.destinations)

    move = @moves.get(number) else fail BadMove { number }
    made = made.followed_by(move)
  }

  made
}

// Returns how many different permutations can be made, including the identity.
pub fn MoveSet.count(edit self) -> big.Integer {
  claim has_count(@moves, @size, result.value())

  @work_out_group()
  proof group_counts_members(@known_group(), @moves, @size)
  @known_group().count()
}

// Says whether any number of moves would make the target.
pub fn MoveSet.can_reach(edit self, target: Permutation) -> Bool fails SizeMismatch {
  claim succeeds == (target.size() == @size)
  claim if succeeds { result == can_make(@moves, target.destinations) }
  claim if fails SizeMismatch { expected, found } { expected == @size and found == target.size() }

  check_size(@size, target.size())
  @work_out_group()
  proof group_makes_the_same(@known_group(), @moves, @size, target.destinations)
  @known_group().has(target)
}

// Returns the shortest way that brings the item at one position to another, whatever happens to the
// rest, or none if no way would. Of equally short ones, it's the first in dictionary order.
pub fn MoveSet.route(self, from: Int, to: Int) -> List<Int>? fails BadPosition {
  claim succeeds == (0 <= from < @size and 0 <= to < @size)
  claim if succeeds and result is some(way) { brings(@moves, way, from, to) }

  // If any way would do, then the result is one that's no worse.
  claim if succeeds {
    every other: Way {
      if brings(@moves, other.numbers, from, to) {
        result is some(way) and not is_better(other.numbers, way)
      }
    }
  }

  claim if fails BadPosition(bad) {
    bad is :out_of_range(position)
      and (position == from or position == to)
      and not (0 <= position < @size)
  }

  if not (0 <= from < @size) { fail :out_of_range(from) }
  if not (0 <= to < @size) { fail :out_of_range(to) }

  goal: List<Int> = [to]
  var search = Search.new([from], proof_only(@moves))
  loop {
    // The search has every way up to its depth, and at most one placing for each position.
    invariant search.is_right(@moves, [from]) and search.steps.size <= @size
    decreases @size - search.newest

    prove every other: Way {
      if brings(@moves, other.numbers, from, to)
          and (other.numbers.size <= search.depth or search.is_finished()) {
        search.steps.position(goal) is some(index)
          and not is_better(other.numbers, search.way(index))
      }
    } by {
      prove placed(@moves, other.numbers, [from]) == goal
      if other.numbers.size <= search.depth {
        _ = kept_for(search, @moves, [from], other.numbers)
      } else {
        finished_covers_all(search, @moves, [from], other.numbers)
      }
    }

    if search.steps.position(goal) is some(index) { return search.way_at(index) }
    if search.is_finished() { return none }
    search.deepen(@moves, proof_only([from]))
    proof one_item_has_few_placings(search, @moves, @size, from)
  }
}

fn MoveSet.work_out_group(edit self) {
  claim @group is not none

  if @group is none { @group = Group.new(@moves, proof_only(@size)) }
}

fn MoveSet.known_group(self) -> read Group { @group else panic("the group has been worked out") }
