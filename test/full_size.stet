// Checks README.md's rules about time and memory at full size, with a function for each rule, and
// prints the times. It fails if an answer is wrong, or takes far more than it should.
//
// This is in test/ because that's where `stet test --scripts` looks for programs to build and run,
// with a real clock. The ordinary tests are in tests/, and their time is simulated.
import big
import permutations { MoveSet, Permutation, ShortestWay, parse }
import tasks
import ../tests/samples { affine_move, riffles, shuffled }

const million = 1_000_000
const billion = 1_000_000_000

// This leaves room for a slow or busy machine. Work that grew too fast would take far longer still.
const time_limit = 30s

type Failed { question: Text, problem: Text }

Failed is Shown {
  fn text(self) -> Text { "{@question}: {@problem}" }
}

fn check<E>(question: Str, is_right: fn() -> Bool fails E) {
  start = Clock.monotonic()
  if not is_right() { fail Failed { question, problem: "the answer is wrong" } }
  time = Clock.monotonic() - start
  Console.print("{question}: {time.ms()} ms")
  if time > time_limit { fail Failed { question, problem: "it took too long" } }
}

// Asks a copy of the set, and stops a search that takes too much time or memory.
fn check_way(
  name: Str,
  set: MoveSet,
  target: Permutation,
  limit: Int,
  expected: ShortestWay,
  megabytes: Int = 100,
  time: Duration = time_limit,
) {
  question = "{name}, with a limit of {limit.with_commas()}"
  limits = tasks.Limits { cpu: :total(time), memory: megabytes * million }
  check(question, () => tasks.isolated(limits: limits, () => {
    var asked = copy set
    asked.shortest_way(target, limit) == expected
  })) catch tasks.StopReport(report) {
    fail Failed { question, problem: "{report.reason}" }
  }
}

fn swap_and_turn(size: Size) -> MoveSet {
  turn = permutations.from_cycles(size, [List.filled_by(size, i => i)])
  MoveSet(size, [permutations.from_swaps(size, [(0, 1)]), turn])
}

// Every swap of two positions, in dictionary order.
fn all_swaps(size: Size) -> MoveSet {
  var moves = List<Permutation>()
  for low in 0..size {
    for high in low + 1..size { moves.push(permutations.from_swaps(size, [(low, high)])) }
  }

  MoveSet(size, moves)
}

fn neighbor_swaps(size: Size) -> MoveSet {
  MoveSet(size, List.filled_by(size - 1, i => permutations.from_swaps(size, [(i, i + 1)])))
}

// Affine moves on a prime size, which are the same in every run so that their times can be
// compared.
fn fixed_affine_moves(size: Size, count: Size) -> MoveSet {
  MoveSet(size, List.filled_by(count, k => affine_move(size, k + 2, k * k)))
}

// `stet prove` takes this script as a program of its own. If it never called `between`, which is
// generic, that function's invariants would be listed as not proved for it.
fn check_between_is_quick() {
  (before, shuffle) = (List.filled_by(million, i => "c{i}"), shuffled(million, 1))
  after = shuffle.apply(before)
  check("Between arrangements of a million items", () => {
    permutations.between(before, after) == shuffle
  })
}

fn check_repeats_are_quick() {
  var cycles = List<List<Int>>(), start = 0
  for length in 1..1414 {
    cycles.push(List.filled_by(length, i => start + i))
    start += length
  }

  for (name, shuffle) in [
    ("random", shuffled(million, 1)),
    ("with 1,413 cycle lengths", permutations.from_cycles(million, cycles)),
  ] {
    target = shuffle.inverse()
    times = shuffle.order().sub_int(1)
    check("Repeats on a million items, {name}", () => shuffle.repeats_to(target) == times)
  }
}

fn check_routes_are_quick() {
  check("A route on a million cards", () => {
    riffles(million).route(0, 999_999) == List.filled_by(20, i => (999_999 >> (19 - i)) & 1)
  })

  check("A route of a million moves", () => {
    swap_and_turn(million).route(2, 0) == List.filled(million - 2, 1)
  })
}

fn check_counts_are_quick() {
  var factorial = big.Integer.from_int(1)
  for n in 1..=100 { factorial = factorial.mul_int(n) }

  var set = swap_and_turn(100)
  check("The count of a swap and a turn on 100 items", () => set.count() == factorial)

  // Squares are even, and these make every even permutation.
  var even = MoveSet(100, List.filled_by(4, i => shuffled(100, u32(i)).power(2)))
  check("The count of four random moves on 100 items", () => even.count().mul_int(2) == factorial)
  targets = List.filled_by(1_000, i => shuffled(100, u32(i)))
  check("A thousand more questions about reach", () => {
    targets.all(target => even.can_reach(target) == (target.parity() == :even))
  })
}

// The search keeps only the ways of up to half the length or the limit, rounded down. Rounding up
// would take gigabytes for these swaps.
fn check_search_keeps_half() {
  check_way("Too far on 52 cards", riffles(52), parse(52, "(0 51)"), 30, :too_far)

  three = "(0 1)(2 3)(4 5)"
  for limit in [3, billion] {
    check_way("3 swaps of 128 items", all_swaps(128), parse(128, three), limit, :found([
      0, 253, 502,
    ]))
  }

  var hundred = all_swaps(100)
  check_way("3 swaps of 100 items", hundred, parse(100, three), 3, :found([0, 197, 390]))
  _ = hundred.count()
  check_way("The same after the count", hundred, parse(100, three), 3, :found([0, 197, 390]))

  swaps = all_swaps(64)
  last_three = parse(64, "(58 59)(60 61)(62 63)")
  check_way("The last 3 swaps of 64 items", swaps, last_three, 3, :found([2001, 2010, 2015]))
  check_way("4 swaps of 64 items", swaps, parse(64, "{three}(6 7)"), 3, :too_far)
}

// A short way is found without counting the set, whatever limit allows it. Counting any of these
// sets would take a minute or more.
fn check_short_ways_need_no_count() {
  // The longest short ways are 23 riffles of 1,000 cards, and 21 of 416.
  for (cards, length, limit) in [
    (1_000, 19, 19),
    (1_000, 19, billion),
    (1_000, 22, 22),
    (1_000, 23, billion),
    (416, 17, 30),
    (416, 21, billion),
  ] {
    (deck, way) = (riffles(cards), List.filled(length, 1))
    name = "{length} riffles of {cards} cards"
    check_way(name, deck, deck.play(way), limit, :found(way), time: 1s)
  }

  three = parse(500, "(5 6)(20 21)(40 41)")
  check_way("3 swaps of 500 wires", neighbor_swaps(500), three, 3, :found([5, 20, 40]))

  large_deck = riffles(million)
  four: List<Int> = [1, 0, 1, 1]
  for (way, megabytes) in [(four, 150), (List.filled(12, 1), 1_100)] {
    name = "{way.size} riffles of a million cards"
    check_way(name, large_deck, large_deck.play(way), billion, :found(way), megabytes)
  }
}

// For a target that's out of reach, no limit adds more memory than the head start, however many
// moves the set has.
fn check_limit_adds_only_head_start() {
  for cards in [52, 200] {
    swap = parse(cards, "(0 1)")
    check_way("Out of reach on {cards} cards", riffles(cards), swap, billion, :out_of_reach)
  }

  // On this many items, README.md's head start is at most 400 MB with any number of moves.
  size = 1_009
  var count = 1
  while count < size - 1 {
    megabytes = min((count + 4) * size * size, 50 * million) * 8 / million + 50
    check_affine_out_of_reach(size, count, billion, megabytes)
    count += 1 + count / 2
  }

  // With this many moves, the ways of two outnumber the head start, so none of them is kept.
  for limit in [2, billion] {
    check_affine_out_of_reach(1_009, 900, limit, 150)
    check_affine_out_of_reach(2_003, 1_900, limit, 150)
  }
}

fn check_affine_out_of_reach(size: Size, count: Size, limit: Int, megabytes: Int) {
  (set, swap) = (fixed_affine_moves(size, count), parse(size, "(0 1)"))
  check_way("Out of reach of {count} affine moves", set, swap, limit, :out_of_reach, megabytes)
}

fn check_names_are_quick() {
  names = List.filled_by(million, i => "c{i}")
  turn = permutations.from_destinations(List.filled_by(million, i => (i + 1) % million))
  forward = "({names.join(" ")})"
  backward = "({names.reversed().join(" ")})"
  check("Writing a million names", () => turn.named_text(names) == forward)
  check(
    "Reading a million names",
    () => permutations.parse_named(names, backward) == turn.inverse(),
  )

  for (kind, shuffle) in [
    ("at random", shuffled(million, 1)),
    ("in pairs", permutations.from_destinations(List.filled_by(million, i => i ^ 1))),
  ] {
    check("Writing a million names and reading them back, {kind}", () => {
      permutations.parse_named(names, shuffle.named_text(names)) == shuffle
    })
  }
}

fn main() {
  check_between_is_quick()
  check_repeats_are_quick()
  check_routes_are_quick()
  check_counts_are_quick()
  check_search_keeps_half()
  check_limit_adds_only_head_start()
  check_short_ways_need_no_count()
  check_names_are_quick()
}
