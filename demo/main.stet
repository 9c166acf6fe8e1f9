// A program that uses the package on a table's columns, a deck of cards and a cable's wires.
import big
import permutations

fn reorder_columns() {
  reorder = permutations.between(["id", "name", "city"], ["city", "id", "name"])
  row = reorder.apply(["7", "Ada", "London"])
  Console.print("Reordered row: {row.join(", ")}")
  Console.print("Restored row: {reorder.inverse().apply(row).join(", ")}")
}

fn shuffle_cards() {
  // A perfect riffle cuts the deck in half, and takes a card from each half in turn.
  riffle = permutations.from_sources(List.filled_by(52, i => i / 2 + i % 2 * 26))
  Console.print("A deck is back in order after {riffle.order()} perfect riffles.")

  many = riffle.big_power(big.Integer.from_int(10).pow(100).add_int(3))
  Console.print("After a googol and three, card 1 is at position {many.destinations[1]}.")

  for times in [3, 2] {
    root = riffle.root(times) catch refusal {
      Console.print("No shuffle done {times} times is a riffle ({refusal}).")
      continue
    }

    Console.print("A shuffle with the cycle {root.cycle_of(1)}, done {times} times, is a riffle.")
  }
}

fn rewire_cable() {
  crossover = permutations.parse(8, "(0 2)(1 5)")
  Console.print(
    "A crossover cable takes the swaps {crossover.swaps()}, so it's {crossover.parity()}."
  )

  wanted = permutations.parse(8, "(0 1)(2 3)")
  if crossover.relabeling_to(wanted) is some(labels) {
    Console.print("Renumbering its pins by {labels} makes it {crossover.relabeled(labels)}.")
  }
}

fn main() {
  reorder_columns()
  shuffle_cards()
  rewire_cable()
}
