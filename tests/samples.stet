// Permutations and sets of moves that both the tests and test/full_size.stet use. They aren't in
// helpers.tests, since a script can't import a .tests file.
import permutations { MoveSet, Permutation }
import random

// Returns the permutation with these destinations, which have to be valid.
pub fn of(destinations: [Int]) -> Permutation {
  permutations.from_destinations(destinations) catch e { panic("{e}") }
}

// Returns a random permutation, which is the same for the same seed.
pub fn shuffled(size: Size, seed: u32) -> Permutation {
  var positions = List.filled_by(size, i => i), rng = random.new(seed)
  rng.shuffle(edit positions)
  of(positions)
}

// Returns the out-riffle as move 0 and the in-riffle as move 1, on an even number of cards.
pub fn riffles(cards: Size) -> MoveSet {
  out_riffle = of(List.filled_by(cards, i => if i == cards - 1 { i } else { 2 * i % (cards - 1) }))
  in_riffle = of(List.filled_by(cards, i => (2 * i + 1) % (cards + 1)))
  MoveSet(cards, [out_riffle, in_riffle]) catch e { panic("{e}") }
}

// Returns the move that multiplies each position and adds to it, modulo a prime size. No way of
// such moves can swap just two of many items.
pub fn affine_move(size: Size, factor: Int, offset: Int) -> Permutation {
  of(List.filled_by(size, i => (factor * i + offset) % size))
}
