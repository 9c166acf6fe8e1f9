// Shows that the count is exact, by listing the members. Those that send the base to one position
// are called a coset, and they're the stabilizer's members, each followed by that return undone.
part of permutations

spec fn Group.member_count(self) -> Int {
  :chain(level) = self else return 1
  level.stabilizer.member_count() * level.returns.size
}

spec fn Group.members(self, size: Int) -> [List<Int>] {
  :chain(level) = self else return [range_list(0, size)]
  level.cosets(level.stabilizer.members(size), level.returns.size)
}

// The cosets of the first `count` returns, given the stabilizer's members.
spec fn Level.cosets(self, inner: [List<Int>], count: Int) -> [List<Int>] {
  decreases count

  if not (0 < count <= @returns.size) { return [] }
  @cosets(inner, count - 1) + @coset(inner, count - 1)
}

spec fn Level.coset(self, inner: [List<Int>], at: Int) -> [List<Int>] {
  require 0 <= at < @returns.size

  inner.map(member => sent(member, undoing(@returns.value_at(at).destinations)))
}

proof fn coset_is_listed(level: Level, size: Int, inner: [List<Int>], at: Int) {
  require level.is_sound(size), level.is_closed(), 0 <= at < level.returns.size
  require are_all_members(level.stabilizer.generators(), size, inner)

  spec coset = level.coset(inner, at)
  claim coset.all_distinct(member => member)
  claim every member in coset {
    is_member(level.generators, size, member) and member[level.base] == level.returns.key_at(at)
  }

  claim every other: Placing {
    if is_member(level.generators, size, other.positions)
        and other.positions[level.base] == level.returns.key_at(at) {
      coset.has(other.positions)
    }
  }

  back = level.returns.value_at(at)
  undoing_undoes(back)
  inverse_is_member(level.generators, size, back)
  prove every i, member in coset {
    is_member(level.generators, size, member)
      and member[level.base] == level.returns.key_at(at)
      and sent(member, back.destinations) == inner[i]
  } by {
    member_leaves_alone(level.stabilizer.generators(), size, inner[i], level.base)
    member_carries_over(level.generators, size, level.stabilizer.generators(), inner[i])
    product_is_member(level.generators, size, inner[i], undoing(back.destinations))
  }

  prove every other: Placing {
    if is_member(level.generators, size, other.positions)
        and other.positions[level.base] == level.returns.key_at(at) {
      coset.has(other.positions)
    }
  } by {
    members_are_covered(level, size, other.positions)
    returned = Placing { positions: sent(other.positions, back.destinations) }
    prove is_member(level.stabilizer.generators(), size, returned.positions)
    prove inner.has(returned.positions)
  }
}

proof fn cosets_are_listed(level: Level, size: Int, inner: [List<Int>], count: Int) {
  require level.is_sound(size), level.is_closed(), 0 <= count <= level.returns.size
  require are_all_members(level.stabilizer.generators(), size, inner)
  decreases count

  spec cosets = level.cosets(inner, count)
  claim cosets.size == inner.size * count and cosets.all_distinct(member => member)
  claim every member in cosets {
    is_member(level.generators, size, member)
      and any at in 0..count { member[level.base] == level.returns.key_at(at) }
  }

  claim every other: Placing {
    every at in 0..count {
      if is_member(level.generators, size, other.positions)
          and other.positions[level.base] == level.returns.key_at(at) {
        cosets.has(other.positions)
      }
    }
  }

  if count > 0 {
    cosets_are_listed(level, size, inner, count - 1)
    coset_is_listed(level, size, inner, count - 1)
  }
}

proof fn members_are_listed(group: Group, size: Int) {
  require group.is_right(size), size >= 0
  claim are_all_members(group.generators(), size, group.members(size))
  claim group.members(size).size == group.member_count()

  if group is :chain(level) {
    members_are_listed(level.stabilizer, size)
    cosets_are_listed(level, size, level.stabilizer.members(size), level.returns.size)
    prove every other: Placing {
      if is_member(level.generators, size, other.positions) {
        group.members(size).has(other.positions)
      }
    } by {
      members_are_covered(level, size, other.positions)
    }
  }
}

proof fn group_counts_members(group: Group, moves: [Permutation], size: Int) {
  require group.describes(moves, size), size >= 0
  claim has_count(moves, size, group.member_count())

  members_are_listed(group, size)
}
