// A program that uses the package on a table's columns, a deck of cards and a cable's wires.
import big
import permutations

fn reorder_columns() {
  reorder = permutations.between(["id", "name", "city"], ["city", "id", "name"])
  row = reorder.apply(["7", "Ada", "London"])
  Console.print("Reordered row: {row.join(", ")}")
  Console.print("Restored row: {reorder.inverse().apply(row).join(", ")}")
}

fn shuffle_cards() {
  // A perfect riffle cuts the deck in half, and takes a card from each half in turn.
  riffle = permutations.from_sources(List.filled_by(52, i => i / 2 + i % 2 * 26))
  Console.print("A deck is back in order after {riffle.order()} perfect riffles.")

  many = riffle.big_power(big.Integer.from_int(10).pow(100).add_int(3))
  Console.print("After a googol and three, card 1 is at position {many.destinations[1]}.")

  for times in [3, 2] {
    root = riffle.root(times) catch refusal {
      Console.print("No shuffle done {times} times is a riffle ({refusal}).")
      continue
    }

    Console.print("A shuffle with the cycle {root.cycle_of(1)}, done {times} times, is a riffle.")
  }
}

fn plan_riffles() {
  out_riffle = permutations.from_sources(List.filled_by(52, i => i / 2 + i % 2 * 26))
  in_riffle = permutations.from_sources(List.filled_by(52, i => i / 2 + (i + 1) % 2 * 26))
  reversed = permutations.from_sources(List.filled_by(52, i => 51 - i))
  if in_riffle.repeats_to(reversed) is some(times) {
    Console.print("{times} in-riffles reverse a deck.")
  }

  var riffles = permutations.MoveSet(52, [out_riffle, in_riffle])
  Console.print("The two riffles make {riffles.count()} orders of it.")
  if riffles.route(0, 13) is some(way) {
    Console.print("The riffles {way} bring the top card to position 13.")
  }

  for target in [reversed, permutations.parse(52, "(0 51)"), permutations.parse(52, "(0 1)")] {
    name = if target == reversed { "The reversed deck" } else { "The swap {target}" }
    match riffles.shortest_way(target, 30) {
      :found(way) => Console.print("{name} takes {way.size} riffles.")
      :too_far => Console.print("{name} takes more than 30 riffles.")
      :out_of_reach => Console.print("{name} can't be made by riffles.")
    }
  }
}

fn rewire_cable() {
  crossover = permutations.parse(8, "(0 2)(1 5)")
  Console.print(
    "A crossover cable takes the swaps {crossover.swaps()}, so it's {crossover.parity()}."
  )

  pins: List<Text> = ["TX+", "TX-", "RX+", "p4", "p5", "RX-", "p7", "p8"]
  Console.print("By the names of its pins, it's {crossover.named_text(pins)}.")
  for text in ["(TX+ TX-)", "(tx+ tx-)"] {
    fault = permutations.parse_named(pins, text) catch refusal {
      Console.print("The wiring fault {text} is refused: {refusal}.")
      continue
    }

    Console.print("The wiring fault {text} makes it {crossover.then(fault).named_text(pins)}.")
  }

  wanted = permutations.parse(8, "(0 1)(2 3)")
  if crossover.relabeling_to(wanted) is some(labels) {
    Console.print("Renumbering its pins by {labels} makes it {crossover.relabeled(labels)}.")
  }
}

fn main() {
  reorder_columns()
  shuffle_cards()
  plan_riffles()
  rewire_cable()
}
