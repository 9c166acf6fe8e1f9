// All that some permutations can make is called their group. It's usually far too large to list, so
// it's kept as a stabilizer chain, which is built by the Schreier-Sims algorithm. Nothing here is
// random, and no case is skipped, so the answers are certain.
part of permutations

// The trivial group has only the identity.
type Group = trivial | chain(Level)

// Sorts the members that the generators make by where they send the item at `base`. For each
// position that it can get to, `returns` has one member that brings it back. So each member, once
// it's followed by its return, leaves the base alone, and the `stabilizer` has all those that do.
type Level {
  generators: List<Permutation>,
  base: Int,
  returns: Map<Int, Permutation>,
  stabilizer: Group,
}

fn Group.new(generators: [Permutation], size: ProofOnly<Size>) -> Group {
  proved require have_size(generators, size)
  claim result.describes(generators, size)

  var group = Group.trivial
  for at, generator in generators {
    // The group has nothing that the generators can't make.
    invariant group.is_right(size) and can_make_all(generators, size, group.generators())

    // It has each of them so far.
    invariant can_make_all(group.generators(), size, generators[..at])

    spec before = group.generators()
    proof move_is_member(generators, size, at)
    group.add(generator)
    proof all_stay_members(group.generators(), size, before, generators[..at])
  }

  group
}

fn Group.count(self) -> big.Integer {
  claim result.value() == @member_count()

  :chain(level) = self else return big.Integer.from_int(1)
  level.stabilizer.count().mul_int(level.returns.size)
}

fn Group.has(self, candidate: Permutation) -> Bool {
  proved require @is_right(candidate.size())
  claim result == can_make(@generators(), candidate.destinations)

  :chain(level) = self else return candidate.first_moved() is none
  proof members_are_covered(level, candidate.size(), candidate.destinations)
  position = candidate.destinations[level.base]
  if position == level.base { return level.stabilizer.has(candidate) }
  back = level.returns.get(position) else return false
  level.stabilizer.has(candidate.followed_by(back))
}

// Adds all that can be made with one more generator.
fn Group.add(edit self, generator: Permutation) {
  proved require @is_right(generator.size())
  decreases (moved_count(@generators() + [generator], generator.size(), none), 0)
  claim terminates
  claim @is_right(generator.size()) and can_make(@generators(), generator.destinations)
  claim @generators() == (old self).generators()
    or @generators() == (old self).generators() + [generator]

  if @has(generator) { return }
  if self is :trivial {
    base = generator.first_moved() else panic("the trivial group has the identity")
    var returns = Map<Int, Permutation>()
    returns[base] = identity(generator.size())
    self = :chain(Level { generators: [], base, returns, stabilizer: :trivial })
  }

  if edit self is :chain(level) {
    // allow(deep-input): Each level holds permutations with at least as many items as there are
    // levels, so memory runs out long before the stack does.
    level.add(generator)
  }
}

// Tries every generator from every position that the base can get to, apart from the pairs that an
// earlier call tried.
fn Level.add(edit self, generator: Permutation) {
  spec size = generator.size()
  proved require @is_sound(size) and @is_closed() and @stabilizer.is_right(size)
  decreases (moved_count(@generators + [generator], size, @base), 2)
  claim @is_sound(size) and @is_closed() and @stabilizer.is_right(size) and @base == old @base
  claim @generators == old @generators + [generator]
    and can_make(@generators, generator.destinations)

  known = @returns.size
  @generators.push(generator)
  proof stays_sound(old self, self, size, generator)
  spec generators = @generators
  var at = 0
  while at < @returns.size {
    invariant @is_sound(size) and @stabilizer.is_right(size) and @generators == generators
    invariant known <= @returns.size and @has_tried(known, at, 0) and @base == old @base
    decreases size - at

    proof pigeonhole_in_range(@returns.keys(), position => position, 0, size)
    spec back = @returns.value_at(at)
    there = @returns.value_at(at).inverse()
    proof inverse_is_member(generators, size, back)
    proof undoing_undoes(back)
    prove there.destinations == undoing(back.destinations)
    first = if at < known { @generators.size - 1 } else { 0 }
    for number in first..@generators.size {
      invariant @is_sound(size) and @stabilizer.is_right(size) and @generators == generators
      invariant known <= @returns.size and at < @returns.size and @returns.value_at(at) == back
      invariant @has_tried(known, at, number) and @base == old @base

      proof move_is_member(generators, size, number)
      proof product_is_member(generators, size, there.destinations, generators[number].destinations)
      spec before = self
      @include(there.followed_by(@generators[number]))
      proof tried_one_more(before, self, size, known, at, number)
    }

    at += 1
  }
}

// A member either takes the base somewhere new, or gives the stabilizer a generator. By Schreier's
// lemma, those that `add` tries are enough to make the whole stabilizer.
fn Level.include(edit self, member: Permutation) {
  spec size = member.size()
  proved require @is_sound(size) and @stabilizer.is_right(size)
  proved require is_member(@generators, size, member.destinations)
  decreases (moved_count(@generators, size, @base), 1)
  claim @is_sound(size) and @stabilizer.is_right(size) and @has_grown_from(old self)
  claim @covers(member.destinations)

  position = member.destinations[@base]
  if @returns.get(position) is some(back) {
    proof product_is_member(@generators, size, member.destinations, back.destinations)
    inner = member.followed_by(back)
    proof stabilizer_moves_less(@generators, size, @stabilizer.generators() + [inner], @base, size)
    @stabilizer.add(inner)
  } else {
    proof inverse_is_member(@generators, size, member)
    proof undoing_undoes(member)
    proof identity_is_member(@stabilizer.generators(), size)
    @returns[position] = member.inverse()
    prove @returns[position].destinations == undoing(member.destinations)
  }
}

// Returns the lowest position whose item moves, or none for the identity.
fn Permutation.first_moved(self) -> Int? {
  claim (result is none) == every position, to in @destinations { to == position }
  claim if result is some(position) {
    0 <= position < @size() and @destinations[position] != position
  }

  for position, to in @destinations {
    if to != position { return position }
  }

  none
}
