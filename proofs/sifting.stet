// Shows that a stabilizer chain has exactly what its generators can make.
//
// A level covers a permutation if it has a return for it, and the two together are in the
// stabilizer. Once it covers each undone return followed by each generator, one more move keeps any
// covered permutation covered. That's Schreier's lemma.
part of permutations

spec fn Group.generators(self) -> [Permutation] {
  :chain(level) = self else return []
  level.generators
}

spec fn Group.is_right(self, size: Int) -> Bool {
  :chain(level) = self else return true
  level.is_sound(size)
    and level.is_closed()
    and is_moved(level.generators, level.base)
    and level.stabilizer.is_right(size)
}

// Whether it's right, and its generators make just what these moves do.
spec fn Group.describes(self, moves: [Permutation], size: Int) -> Bool {
  @is_right(size)
    and can_make_all(moves, size, @generators())
    and can_make_all(@generators(), size, moves)
}

// Whether all that the level holds can be made, and does what it should with the base.
spec fn Level.is_sound(self, size: Int) -> Bool {
  have_size(@generators, size)
    and 0 <= @base < size
    and (@returns.get(@base) is some(stay) and stay.destinations == range_list(0, size))
    and (every position, back in @returns {
      is_member(@generators, size, back.destinations)
        and 0 <= position < size
        and back.destinations[position] == @base
    })
    and can_make_all(@generators, size, @stabilizer.generators())
    and every inner in @stabilizer.generators() { inner.destinations.get(@base) == @base }
}

spec fn Level.covers(self, member: [Int]) -> Bool {
  opaque

  position = member.get(@base) else return false
  0 <= position <= Int.max_value()
    and @returns.get(position) is some(back)
    and can_make(@stabilizer.generators(), sent(member, back.destinations))
}

// Goes to the position of the return at this index, and then makes one more move.
spec fn Level.trial(self, at: Int, number: Int) -> [Int] {
  require 0 <= at < @returns.size, 0 <= number < @generators.size

  sent(undoing(@returns.value_at(at).destinations), @generators[number].destinations)
}

spec fn Level.is_closed(self) -> Bool {
  every at in 0..@returns.size {
    every number in 0..@generators.size { @covers(@trial(at, number)) }
  }
}

// Whether it covers the trials before this one, and the older generators' from `known` positions.
spec fn Level.has_tried(self, known: Int, at: Int, number: Int) -> Bool {
  every i in 0..@returns.size {
    every n in 0..@generators.size {
      if i < at or (i == at and n < number) or (i < known and n < @generators.size - 1) {
        @covers(@trial(i, n))
      }
    }
  }
}

spec fn Level.has_grown_from(self, earlier: Level) -> Bool {
  @base == earlier.base
    and @generators == earlier.generators
    and earlier.stabilizer.generators().is_prefix_of(@stabilizer.generators())
    and earlier.returns.size <= @returns.size
    and every at in 0..earlier.returns.size {
      @returns.key_at(at) == earlier.returns.key_at(at)
        and @returns.value_at(at) == earlier.returns.value_at(at)
    }
}

proof fn all_stay_members(
  moves: [Permutation],
  size: Int,
  fewer: [Permutation],
  members: [Permutation],
) {
  require have_size(moves, size), fewer.is_prefix_of(moves), can_make_all(fewer, size, members)
  claim can_make_all(moves, size, members)

  prefix_is_made(moves, size, fewer)
  prove every member in members { is_member(moves, size, member.destinations) } by {
    member_carries_over(moves, size, fewer, member.destinations)
  }
}

proof fn stays_sound(earlier: Level, level: Level, size: Int, generator: Permutation) {
  require earlier.is_sound(size), earlier.is_closed(), generator.size() == size
  require level.generators == earlier.generators + [generator], level.base == earlier.base
  require identical(level.returns, earlier.returns), identical(level.stabilizer, earlier.stabilizer)
  claim level.is_sound(size) and level.has_tried(level.returns.size, 0, 0)
  claim can_make(level.generators, generator.destinations)

  move_is_member(level.generators, size, earlier.generators.size)
  prefix_is_made(level.generators, size, earlier.generators)
  prove every _, back in level.returns { is_member(level.generators, size, back.destinations) } by {
    member_carries_over(level.generators, size, earlier.generators, back.destinations)
  }

  prove every at in 0..level.returns.size {
    every number in 0..earlier.generators.size { level.covers(level.trial(at, number)) }
  }
}

proof fn keeps_covering(earlier: Level, level: Level, size: Int, member: [Int]) {
  require earlier.is_sound(size), level.is_sound(size), level.has_grown_from(earlier)
  require earlier.covers(member), member.size == size, every to in member { 0 <= to < size }
  claim level.covers(member)

  if earlier.returns.position(member[level.base]) is some(at) {
    inner = sent(member, earlier.returns.value_at(at).destinations)
    prefix_is_made(level.stabilizer.generators(), size, earlier.stabilizer.generators())
    member_carries_over(level.stabilizer.generators(), size, earlier.stabilizer.generators(), inner)
  }
}

proof fn tried_one_more(earlier: Level, level: Level, size: Int, known: Int, at: Int, number: Int) {
  require earlier.is_sound(size), level.is_sound(size), level.has_grown_from(earlier)
  require known <= earlier.returns.size,
    0 <= at < earlier.returns.size,
    0 <= number < earlier.generators.size
  require earlier.has_tried(known, at, number), level.covers(earlier.trial(at, number))
  claim level.has_tried(known, at, number + 1)

  prove every i in 0..earlier.returns.size {
    every n in 0..level.generators.size {
      level.trial(i, n) == earlier.trial(i, n)
        and if earlier.covers(earlier.trial(i, n)) { level.covers(level.trial(i, n)) }
    }
  } by {
    undoing_undoes(earlier.returns.value_at(i))
    if earlier.covers(earlier.trial(i, n)) {
      keeps_covering(earlier, level, size, earlier.trial(i, n))
    }
  }
}

proof fn move_stays_covered(level: Level, size: Int, member: [Int], number: Int) {
  require level.is_sound(size), level.is_closed(), 0 <= number < level.generators.size
  require level.covers(member), member.size == size, every to in member { 0 <= to < size }
  claim level.covers(sent(member, level.generators[number].destinations))

  moved = sent(member, level.generators[number].destinations)
  if level.returns.position(member[level.base]) is some(at) {
    back = level.returns.value_at(at)
    trial = level.trial(at, number)
    undoing_undoes(back)
    prove level.covers(trial) and trial[level.base] == moved[level.base]
    if level.returns.get(moved[level.base]) is some(next) {
      first = sent(member, back.destinations)
      second = sent(trial, next.destinations)
      product_is_member(level.stabilizer.generators(), size, first, second)
      prove sent(first, second) == sent(moved, next.destinations)
    }
  }
}

proof fn way_is_covered(level: Level, size: Int, way: [Int]) {
  require level.is_sound(size), level.is_closed(), is_way(level.generators, way)
  decreases way.size
  claim level.covers(made_by(level.generators, way, size))

  if way.last() is some(number) {
    shorter = way[..way.size - 1]
    before = made_by(level.generators, shorter, size)
    way_is_covered(level, size, shorter)
    way_makes_member(level.generators, size, shorter)
    move_stays_covered(level, size, before, number)
  } else {
    identity_is_member(level.stabilizer.generators(), size)
  }
}

proof fn members_are_covered(level: Level, size: Int, member: [Int]) {
  require level.is_sound(size), level.is_closed()
  require member.size == size, every to in member { 0 <= to < size }
  claim can_make(level.generators, member) == level.covers(member)

  prove every way: Way {
    if makes(level.generators, way.numbers, member) { level.covers(member) }
  } by {
    way_is_covered(level, size, way.numbers)
  }

  if level.covers(member) and level.returns.get(member[level.base]) is some(back) {
    inner = sent(member, back.destinations)
    member_carries_over(level.generators, size, level.stabilizer.generators(), inner)
    inverse_is_member(level.generators, size, back)
    product_is_member(level.generators, size, inner, undoing(back.destinations))
    undoing_undoes(back)
  }
}

proof fn group_makes_the_same(group: Group, moves: [Permutation], size: Int, member: [Int]) {
  require group.describes(moves, size)
  claim is_member(group.generators(), size, member) == is_member(moves, size, member)

  if is_member(moves, size, member) { member_carries_over(group.generators(), size, moves, member) }
}

spec fn is_moved(moves: [Permutation], position: Int) -> Bool {
  any move in moves {
    move.destinations.get(position) is some(to) and to != position
  }
}

// How many positions below `end` are moved, apart from one. Each level's generators move fewer than
// those of the level above, which is why building a chain comes to an end.
spec fn moved_count(moves: [Permutation], end: Int, apart_from: Int?) -> Int {
  decreases end
  claim result >= 0

  if end <= 0 { return 0 }
  is_counted = is_moved(moves, end - 1) and not (apart_from is some(base) and base == end - 1)
  moved_count(moves, end - 1, apart_from) + if is_counted { 1 } else { 0 }
}

proof fn stabilizer_moves_less(
  moves: [Permutation],
  size: Int,
  inner: [Permutation],
  base: Int,
  end: Int,
) {
  require have_size(moves, size), can_make_all(moves, size, inner), end <= size
  require every member in inner { member.destinations.get(base) == base }
  decreases end
  claim moved_count(inner, end, none) <= moved_count(moves, end, base)

  if end > 0 {
    stabilizer_moves_less(moves, size, inner, base, end - 1)
    if not is_moved(moves, end - 1) {
      prove every member in inner { member.destinations[end - 1] == end - 1 } by {
        member_leaves_alone(moves, size, member.destinations, end - 1)
      }
    }
  }
}
