// Laws about several calls, stated as a user of the package would see them. This file is only here
// for its proofs, and can't be imported.
import big
import ./permutations { MoveSet, NoRoot, Permutation, ShortestWay }

// Applying a permutation and then its inverse restores any list.
pub proof fn inverse_restores(shuffle: Permutation, items: List<Text>) {
  require items.size == shuffle.size()
  claim shuffle.inverse().apply(shuffle.apply(items)) == items
}

// Composing is the same as applying one permutation and then the other.
pub proof fn then_applies_both(first: Permutation, second: Permutation, items: List<Text>) {
  require items.size == first.size(), items.size == second.size()
  claim first.then(second).apply(items) == second.apply(first.apply(items))
}

// The permutation between two arrangements turns the first into the second.
pub proof fn between_leads_there(before: List<Text>, after: List<Text>) {
  claim if permutations.between(before, after) returns found { found.apply(before) == after }
}

// A permutation's swaps rebuild it.
pub proof fn swaps_rebuild(shuffle: Permutation) {
  claim permutations.from_swaps(shuffle.size(), shuffle.swaps()) == shuffle
}

// However a permutation was made from swaps, its own are no more, and it has their parity. A swap
// of a position with itself doesn't count.
pub proof fn swaps_are_fewest_and_set_parity(size: Size, swaps: List<(Int, Int)>) {
  spec count = swaps.count(swap => swap.0 != swap.1)
  claim if permutations.from_swaps(size, swaps) returns shuffle {
    shuffle.swaps().size <= count and (shuffle.parity() == :even) == (count % 2 == 0)
  }
}

// A permutation's cycles rebuild it.
pub proof fn cycles_rebuild(shuffle: Permutation) {
  claim permutations.from_cycles(shuffle.size(), shuffle.cycles()) == shuffle
}

// What a permutation prints as is read back as that permutation.
pub proof fn notation_rebuilds(shuffle: Permutation) {
  claim permutations.parse(shuffle.size(), "{shuffle}") == shuffle
}

// What's written with names is read back, with the same names, as that permutation.
pub proof fn named_notation_rebuilds(shuffle: Permutation, names: List<Text>) {
  claim if shuffle.named_text(names) returns text {
    permutations.parse_named(names, text) == shuffle
  }
}

// With the names "0", "1", "2" and so on, the text is the one that's printed without names.
pub proof fn numerals_change_nothing(shuffle: Permutation, names: List<Text>) {
  require names.size == shuffle.size(), every position, name in names { name == "{position}" }
  claim shuffle.named_text(names) == "{shuffle}"
}

// No repeats change nothing, and each further one applies the permutation once more.
pub proof fn powers_count_up(shuffle: Permutation, times: Int) {
  require 0 <= times < Int.max_value()
  claim shuffle.power(0) == permutations.identity(shuffle.size())
  claim shuffle.power(times + 1) == shuffle.power(times).then(shuffle)
}

// A root that's returned, raised to its power, is exactly the original.
pub proof fn root_is_exact(shuffle: Permutation, times: Int) {
  claim if shuffle.root(times) returns root { root.power(times) == shuffle }
}

// A relabeling that's returned turns the one permutation into the other.
pub proof fn relabeling_is_exact(shuffle: Permutation, target: Permutation) {
  claim if shuffle.relabeling_to(target) is some(labels) { shuffle.relabeled(labels) == target }
}

// If any labels would do, then some are found.
pub proof fn relabeling_is_found(shuffle: Permutation, labels: Permutation) {
  require labels.size() == shuffle.size()
  claim shuffle.relabeling_to(shuffle.relabeled(labels)) is not none
}

// Two permutations of one size have a relabeling exactly when their cycle lengths are equal.
pub proof fn cycle_lengths_decide_relabeling(shuffle: Permutation, target: Permutation) {
  require target.size() == shuffle.size()
  claim (shuffle.relabeling_to(target) is not none)
    == (shuffle.cycle_lengths() == target.cycle_lengths())

  lengths = shuffle.cycle_lengths()
  target_lengths = target.cycle_lengths()
  if shuffle.relabeling_to(target) is not none {
    permutation_sorted(lengths, target_lengths, (a, b) => a > b)
  }
}

// Whatever was made by repeating a permutation has a root.
pub proof fn root_is_found(shuffle: Permutation, times: Int) {
  claim shuffle.power(times).root(times) succeeds
}

// The multiple that a refusal names depends on the length and the exponent alone.
pub proof fn multiple_ignores_count(shuffle: Permutation, other: Permutation, times: big.Integer) {
  claim if shuffle.big_root(times) fails NoRoot(first)
      and other.big_root(times) fails NoRoot(second) {
    if first.length == second.length { first.multiple_of == second.multiple_of }
  }
}

// That multiple is enough. A permutation that meets it has a root, or is refused for another
// length.
pub proof fn multiple_is_enough(shuffle: Permutation, other: Permutation, times: big.Integer) {
  claim if shuffle.big_root(times) fails NoRoot(first)
      and first.multiple_of is some(multiple)
      and other.cycle_lengths().count_of(first.length) % multiple == 0
      and other.big_root(times) fails NoRoot(second) {
    second.length != first.length
  }
}

// Whatever was made by repeating a shuffle is made again by the repeats that are found, which are
// no more.
pub proof fn repeats_are_found(shuffle: Permutation, times: big.Integer) {
  require times.value() >= 0
  claim shuffle.repeats_to(shuffle.big_power(times)) is some(fewest)
    and fewest.value() <= times.value()
    and shuffle.big_power(fewest) == shuffle.big_power(times)
}

// Whatever was played is found again within as many moves, and playing what's found makes it.
pub fn played_way_is_found(edit set: MoveSet, way: List<Int>) -> ShortestWay {
  claim succeeds == permutations.is_way(set.moves, way)
  claim if succeeds {
    result is :found(best) and best.size <= way.size and set.play(best) == set.play(way)
  }

  target = set.play(way)
  set.shortest_way(target, way.size)
}

// Wherever some moves took an item, a route that's no longer takes it there too.
pub proof fn route_is_found(set: MoveSet, way: List<Int>, from: Int) {
  require 0 <= from < set.size
  claim if set.play(way) returns played {
    set.route(from, played.destinations[from]) is some(route)
      and route.size <= way.size
      and set.play(route).destinations[from] == played.destinations[from]
  }
}

// Any exponent gets an answer or a refusal.
pub fn power_and_root_finish(shuffle: Permutation, times: Int) {
  claim never panics except ["deep recursion"]
  claim terminates

  _ = shuffle.power(times)
  _ = shuffle.root(times) catch _ { return }
}

// So does one of any size.
pub fn big_power_and_root_finish(shuffle: Permutation, times: big.Integer) {
  claim never panics except ["deep recursion"]
  claim terminates

  _ = shuffle.big_power(times)
  _ = shuffle.big_root(times) catch _ { return }
}

// Any text gets a permutation or a refusal.
pub fn parsing_finishes(size: Size, text: Str) {
  claim never panics
  claim terminates

  _ = permutations.parse(size, text) catch _ { return }
}

// Any names, with any permutation or text, get an answer or a refusal.
pub fn naming_finishes(shuffle: Permutation, names: List<Text>, text: Str) {
  claim never panics
  claim terminates

  _ = shuffle.named_text(names) catch _ {}
  _ = permutations.parse_named(names, text) catch _ {}
}

// Each way to describe a permutation gives an answer, which the laws above take for granted.
pub fn descriptions_finish(shuffle: Permutation) {
  claim never panics except ["deep recursion"]
  claim terminates

  _ = shuffle.sources()
  for position in 0..shuffle.size() { _ = shuffle.cycle_of(position) }
  _ = shuffle.cycles()
  _ = shuffle.cycle_lengths()
  _ = shuffle.swaps()
  _ = shuffle.parity()
  _ = shuffle.order()
  _ = "{shuffle}"
}

// Any positions, cycles, swaps or arrangements get a permutation or a refusal.
pub fn building_finishes(
  size: Size,
  positions: List<Int>,
  cycles: List<List<Int>>,
  swaps: List<(Int, Int)>,
  before: List<Text>,
  after: List<Text>,
) {
  claim never panics
  claim terminates

  _ = permutations.identity(size)
  _ = permutations.from_destinations(positions) catch _ {}
  _ = permutations.from_sources(positions) catch _ {}
  _ = permutations.from_cycles(size, cycles) catch _ {}
  _ = permutations.from_swaps(size, swaps) catch _ {}
  _ = permutations.between(before, after) catch _ {}
}

// Using a permutation with any list, or any other permutation, gets an answer or a refusal.
pub fn combining_finishes(shuffle: Permutation, other: Permutation, items: List<Text>) {
  claim never panics
  claim terminates

  _ = shuffle.inverse()
  _ = shuffle.apply(items) catch _ {}
  _ = shuffle.then(other) catch _ {}
  _ = shuffle.relabeled(other) catch _ {}
  _ = shuffle.relabeling_to(other)
}

// Any question about repeats or moves gets an answer or a refusal.
pub fn questions_finish(
  shuffle: Permutation,
  target: Permutation,
  size: Size,
  moves: List<Permutation>,
  way: List<Int>,
  from: Int,
  to: Int,
  edit set: MoveSet,
  limit: Int,
) {
  require limit >= 0
  claim never panics except ["deep recursion"]
  claim terminates

  _ = shuffle.repeats_to(target) catch _ {}
  _ = MoveSet(size, moves) catch _ {}
  _ = set.play(way) catch _ {}
  _ = set.route(from, to) catch _ {}
  _ = set.can_reach(target) catch _ {}
  _ = set.count()
  _ = set.shortest_way(target, limit) catch _ {}
}
