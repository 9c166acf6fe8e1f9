// All that some permutations can make is called their group. It's usually far too large to list, so
// it's kept as a stabilizer chain, which is built by the Schreier-Sims algorithm. Nothing here is
// random, and no case is skipped, so the answers are certain.
part of permutations

// The trivial group has only the identity.
type Group = trivial | chain(Level)

// Sorts the members that the generators make by where they send the item at `base`. For each
// position that it can get to, `returns` has one member that brings it back. So each member, once
// it's followed by its return, leaves the base alone, and the `stabilizer` has all those that do.
type Level {
  generators: List<Permutation>,
  base: Int,
  returns: Map<Int, Permutation>,
  stabilizer: Group,
}

fn Group.new(generators: [Permutation]) -> Group {
  var group = Group.trivial
  for generator in generators { group.add(generator) }

  group
}

fn Group.count(self) -> big.Integer {
  :chain(level) = self else return big.Integer.from_int(1)
  level.stabilizer.count().mul_int(level.returns.size)
}

fn Group.has(self, candidate: Permutation) -> Bool {
  :chain(level) = self else return candidate.first_moved() is none
  position = candidate.destinations[level.base]
  if position == level.base { return level.stabilizer.has(candidate) }
  back = level.returns.get(position) else return false
  level.stabilizer.has(candidate.followed_by(back))
}

// Adds all that can be made with one more generator.
fn Group.add(edit self, generator: Permutation) {
  if @has(generator) { return }
  if self is :trivial {
    base = generator.first_moved() else panic("the trivial group has the identity")
    var returns = Map<Int, Permutation>()
    returns[base] = identity(generator.size())
    self = :chain(Level { generators: [], base, returns, stabilizer: :trivial })
  }

  if edit self is :chain(level) { level.add(generator) }
}

// Tries every generator from every position that the base can get to, apart from the pairs that an
// earlier call tried.
fn Level.add(edit self, generator: Permutation) {
  known = @returns.size
  @generators.push(generator)
  var at = 0
  while at < @returns.size {
    there = @returns.value_at(at).inverse()
    first = if at < known { @generators.size - 1 } else { 0 }
    for number in first..@generators.size { @include(there.followed_by(@generators[number])) }

    at += 1
  }
}

// A member either takes the base somewhere new, or gives the stabilizer a generator. By Schreier's
// lemma, those that `add` tries are enough to make the whole stabilizer.
fn Level.include(edit self, member: Permutation) {
  position = member.destinations[@base]
  if @returns.get(position) is some(back) {
    @stabilizer.add(member.followed_by(back))
  } else {
    @returns[position] = member.inverse()
  }
}

// Returns the lowest position whose item moves, or none for the identity.
fn Permutation.first_moved(self) -> Int? {
  for position, to in @destinations {
    if to != position { return position }
  }

  none
}
