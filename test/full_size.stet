// Prints the times of repeats, moves and names, at the sizes that README.md gives times for.
// It fails if an answer is wrong, or takes far more time or memory than it should.
import big
import permutations { MoveSet, Permutation, ShortestWay, parse }
import tasks
import ../tests/samples { affine_move, riffles, shuffled }

const million = 1_000_000
const billion = 1_000_000_000

// This leaves room for a slow or busy machine. Work that grew too fast would take far longer still.
const time_limit = 30s

type Failed { question: Text, problem: Text }

Failed is Shown {
  fn text(self) -> Text { "{@question}: {@problem}" }
}

fn check<E>(question: Str, is_right: fn() -> Bool fails E) {
  start = Clock.monotonic()
  if not is_right() { fail Failed { question, problem: "the answer is wrong" } }
  time = Clock.monotonic() - start
  Console.print("{question}: {time.ms()} ms")
  if time > time_limit { fail Failed { question, problem: "it took too long" } }
}

// Asks a copy of the set, and stops a search that takes too much time or memory.
fn check_way(
  name: Str,
  set: MoveSet,
  target: Permutation,
  limit: Int,
  expected: ShortestWay,
  megabytes: Int = 100,
) {
  question = "{name}, with a limit of {limit.with_commas()}"
  limits = tasks.Limits { cpu: :total(time_limit), memory: megabytes * million }
  check(question, () => tasks.isolated(limits: limits, () => {
    var asked = copy set
    asked.shortest_way(target, limit) == expected
  })) catch tasks.StopReport(report) {
    fail Failed { question, problem: "{report.reason}" }
  }
}

fn swap_and_turn(size: Size) -> MoveSet {
  turn = permutations.from_cycles(size, [List.filled_by(size, i => i)])
  MoveSet(size, [permutations.from_swaps(size, [(0, 1)]), turn])
}

// Every swap of two positions, in dictionary order.
fn all_swaps(size: Size) -> MoveSet {
  var moves = List<Permutation>()
  for low in 0..size {
    for high in low + 1..size { moves.push(permutations.from_swaps(size, [(low, high)])) }
  }

  MoveSet(size, moves)
}

fn neighbor_swaps(size: Size) -> MoveSet {
  MoveSet(size, List.filled_by(size - 1, i => permutations.from_swaps(size, [(i, i + 1)])))
}

// Affine moves on a prime size, which are the same in every run so that their times can be
// compared.
fn fixed_affine_moves(size: Size, count: Size) -> MoveSet {
  MoveSet(size, List.filled_by(count, k => affine_move(size, k + 2, k * k)))
}

fn check_repeats() {
  var cycles = List<List<Int>>(), start = 0
  for length in 1..1414 {
    cycles.push(List.filled_by(length, i => start + i))
    start += length
  }

  for (name, shuffle) in [
    ("random", shuffled(million, 1)),
    ("with 1,413 cycle lengths", permutations.from_cycles(million, cycles)),
  ] {
    target = shuffle.inverse()
    times = shuffle.order().sub_int(1)
    check("Repeats on a million items, {name}", () => shuffle.repeats_to(target) == times)
  }
}

fn check_routes() {
  check("A route on a million cards", () => {
    riffles(million).route(0, 999_999) == List.filled_by(20, i => (999_999 >> (19 - i)) & 1)
  })

  check("A route of a million moves", () => {
    swap_and_turn(million).route(2, 0) == List.filled(million - 2, 1)
  })
}

fn check_counts() {
  var factorial = big.Integer.from_int(1)
  for n in 1..=100 { factorial = factorial.mul_int(n) }

  var set = swap_and_turn(100)
  check("The count of a swap and a turn on 100 items", () => set.count() == factorial)

  // Squares are even, and these make every even permutation.
  var even = MoveSet(100, List.filled_by(4, i => shuffled(100, u32(i)).power(2)))
  check("The count of four random moves on 100 items", () => even.count().mul_int(2) == factorial)
  targets = List.filled_by(1_000, i => shuffled(100, u32(i)))
  check("A thousand more questions about reach", () => {
    targets.all(target => even.can_reach(target) == (target.parity() == :even))
  })
}

fn check_ways() {
  outer_cards = permutations.from_swaps(52, [(0, 51)])
  check("Too far on 52 cards, with a limit of 30", () => {
    var deck = riffles(52)
    deck.shortest_way(outer_cards, 30) == :too_far
  })

  top_cards = permutations.from_swaps(52, [(0, 1)])
  check("Out of reach on 52 cards, with a limit of a billion", () => {
    var deck = riffles(52)
    deck.shortest_way(top_cards, 1_000_000_000) == :out_of_reach
  })

  var large_deck = riffles(million)
  target = large_deck.play([1, 0, 1, 1])
  check("A way of 4 moves on a million cards, with a limit of a billion", () => {
    large_deck.shortest_way(target, 1_000_000_000) == :found([1, 0, 1, 1])
  })
}

fn check_odd_ways() {
  three = "(0 1)(2 3)(4 5)"
  for limit in [3, billion] {
    check_way("3 swaps of 128 items", all_swaps(128), parse(128, three), limit, :found([
      0, 253, 502,
    ]))
  }

  var hundred = all_swaps(100)
  check_way("3 swaps of 100 items", hundred, parse(100, three), 3, :found([0, 197, 390]))
  _ = hundred.count()
  check_way("The same after the count", hundred, parse(100, three), 3, :found([0, 197, 390]))

  swaps = all_swaps(64)
  last_three = parse(64, "(58 59)(60 61)(62 63)")
  check_way("The last 3 swaps of 64 items", swaps, last_three, 3, :found([2001, 2010, 2015]))
  check_way("4 swaps of 64 items", swaps, parse(64, "{three}(6 7)"), 3, :too_far)
}

// Counting any of these sets would take a minute or more.
fn check_short_ways() {
  for (cards, length, limit) in [
    (1_000, 19, 19),
    (1_000, 19, billion),
    (1_000, 22, 22),
    (1_000, 23, billion),
    (416, 17, 30),
    (416, 21, billion),
  ] {
    (deck, way) = (riffles(cards), List.filled(length, 1))
    check_way("{length} riffles of {cards} cards", deck, deck.play(way), limit, :found(way))
  }

  three = parse(500, "(5 6)(20 21)(40 41)")
  check_way("3 swaps of 500 wires", neighbor_swaps(500), three, 3, :found([5, 20, 40]))

  (large_deck, twelve) = (riffles(million), List.filled(12, 1))
  target = large_deck.play(twelve)
  check_way("12 riffles of a million cards", large_deck, target, billion, :found(twelve), 1_100)
}

fn check_out_of_reach() {
  for (size, count) in [(1_009, 900), (2_003, 1_900)] {
    (set, swap) = (fixed_affine_moves(size, count), parse(size, "(0 1)"))
    for limit in [2, billion] {
      check_way("Out of reach of {count} affine moves", set, swap, limit, :out_of_reach, 150)
    }
  }

  check_way("Out of reach on 200 cards", riffles(200), parse(200, "(0 1)"), billion, :out_of_reach)
}

// On this many items, README.md's head start is at most 400 MB with any number of moves.
fn check_head_starts() {
  (size, swap) = (1_009, parse(1_009, "(0 1)"))
  var count = 1
  while count < size - 1 {
    megabytes = min((count + 4) * size * size, 50 * million) * 8 / million + 50
    set = fixed_affine_moves(size, count)
    check_way("Out of reach of {count} affine moves", set, swap, billion, :out_of_reach, megabytes)
    count += 1 + count / 2
  }
}

fn check_names() {
  names = List.filled_by(million, i => "c{i}")
  turn = permutations.from_destinations(List.filled_by(million, i => (i + 1) % million))
  forward = "({names.join(" ")})"
  backward = "({names.reversed().join(" ")})"
  check("Writing a million names", () => turn.named_text(names) == forward)
  check(
    "Reading a million names",
    () => permutations.parse_named(names, backward) == turn.inverse(),
  )

  for (kind, shuffle) in [
    ("at random", shuffled(million, 1)),
    ("in pairs", permutations.from_destinations(List.filled_by(million, i => i ^ 1))),
  ] {
    check("Writing a million names and reading them back, {kind}", () => {
      permutations.parse_named(names, shuffle.named_text(names)) == shuffle
    })
  }
}

fn main() {
  check_repeats()
  check_routes()
  check_counts()
  check_ways()
  check_odd_ways()
  check_head_starts()
  check_out_of_reach()
  check_short_ways()
  check_names()
}
