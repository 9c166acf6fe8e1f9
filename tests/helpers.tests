import permutations { MoveSet, Permutation }
import random
import ./samples { affine_move, of }

// Returns every permutation of this size.
pub fn all_of_size(size: Size) -> List<Permutation> {
  var lists: List<List<Int>> = [[]]
  for position in 0..size {
    lists = lists.flat_map(list => List.filled_by(position + 1, at => {
      var longer = copy list
      longer.insert(at, position)
      longer
    }))
  }

  lists.map(list => of(list))
}

// A slow model of a power, which applies the permutation or its inverse one time after another.
pub fn repeated(p: Permutation, times: Int) -> Permutation {
  step = if times < 0 { p.inverse() } else { p }
  var total = permutations.identity(p.size())
  for _ in 0..times.abs() {
    total = total.then(step) catch e { panic("{e}") }
  }

  total
}

// Returns a permutation whose cycles have these lengths, each on neighboring positions.
pub fn with_cycle_lengths(lengths: [Int]) -> Permutation {
  var destinations = List<Int>()
  for length in lengths {
    start = destinations.size
    for offset in 0..length { destinations.push(start + (offset + 1) % length) }
  }

  of(destinations)
}

// Returns the set of these moves, which are given in cycle notation.
pub fn move_set(size: Size, moves: [Str]) -> MoveSet {
  MoveSet(size, moves.map(move => permutations.parse(size, move))) catch e { panic("{e}") }
}

// Returns a set of random moves. Each has at most two cycles and may leave some positions alone, so
// that many of the sets leave targets out of reach.
pub fn random_moves(size: Size, count: Size, seed: u32) -> MoveSet {
  var rng = random.new(seed), moves = List<Permutation>()
  for _ in 0..count {
    var positions = List.filled_by(size, i => i)
    rng.shuffle(edit positions)
    cut = rng.below(size + 1)
    end = cut + rng.below(size - cut + 1)
    moves.push(permutations.from_cycles(size, [positions[..cut], positions[cut..end]]))
  }

  MoveSet(size, moves)
}

// Returns a set of affine moves on a prime size, with random factors and offsets.
pub fn random_affine_moves(size: Size, count: Size, seed: u32) -> MoveSet {
  var rng = random.new(seed)
  MoveSet(size, List.filled_by(count, _ => {
    (factor, offset) = (1 + rng.below(size - 1), rng.below(size))
    affine_move(size, factor, offset)
  }))
}

// Returns how many ways have at most `length` moves, in a set of `count`.
pub fn ways_up_to(length: Int, count: Int) -> Int {
  List.filled_by(length + 1, moves => count.pow(moves)).sum()
}

// A slow model, which returns all that the moves can make, each with its best way. It improves the
// ways until none can be, and so relies on no order of searching.
pub fn best_ways(set: MoveSet) -> Map<Permutation, List<Int>> {
  var best = Map<Permutation, List<Int>>(), has_changed = true
  best[permutations.identity(set.size)] = []
  while has_changed {
    has_changed = false
    for (made, way) in (copy best).into_list() {
      for number, move in set.moves {
        next = made.then(move)
        longer = way + [number]
        if best.get(next) is some(known) and (known.size, known) <= (longer.size, longer) {
          continue
        }

        best[next] = longer
        has_changed = true
      }
    }
  }

  best
}
