// Cycle notation with a name in place of each position, such as "(TX+ RX+)(TX- RX-)". The names are
// a list with one for each position.
part of permutations

// Why a position's name can't be written. Each case has the position.
pub type BadName = not_a_word(Int) | not_unique(Int)

BadName is Shown {
  fn text(self) -> Text {
    match self {
      :not_a_word(position) => {
        "the name of position {position} is empty, or has a blank, a comma or a parenthesis"
      }
      :not_unique(position) => "position {position} has the same name as another"
    }
  }
}

// Why a word of a text doesn't stand for a position. Each case has the word.
pub type BadWord = unknown(Text) | used_twice(Text) | ambiguous(Text)

BadWord is Shown {
  fn text(self) -> Text {
    match self {
      :unknown(word) => "\"{word}\" isn't one of the names"
      :used_twice(word) => "\"{word}\" is used twice"
      :ambiguous(word) => "\"{word}\" is the name of more than one position"
    }
  }
}

// The positions that have some name.
type Bearers = one(Int) | several

// Returns its cycle notation, with each position's name in place of its number. A position that
// moves needs a name that's one word and is its alone, or the text wouldn't read back as this
// permutation. The other names aren't written, and may be anything.
pub fn Permutation.named_text(self, names: [Text]) -> Text fails SizeMismatch | BadName {
  claim succeeds
    == (names.size == @size()
      and every position, to in @destinations { to == position or can_be_written(names, position) })
  claim if succeeds {
    result.bytes == if @cycles().is_empty() { "()".bytes } else { printed_with(names, @cycles()) }
  }

  claim if succeeds {
    cycles_written(result.bytes, 0, :words) returns written
      and are_separate(cycles_named(names, result.bytes, written), @size())
      and is_made_of(@destinations, cycles_named(names, result.bytes, written))
  }

  claim if names.size == @size() and are_numerals(names) {
    succeeds and (@cycles().is_empty() or result.bytes == printed_cycles(@cycles()))
  }

  claim if names.size != @size() {
    fails SizeMismatch { expected, found } and expected == @size() and found == names.size
  }

  claim if names.size == @size() and fails {
    fails BadName(bad) and bad.is_true_of(names, @destinations)
  }

  check_size(@size(), names.size)
  bearers = bearers_by_name(names)
  for position, name in names {
    invariant every earlier in 0..position {
      @destinations[earlier] == earlier or can_be_written(names, earlier)
    }

    if @destinations[position] == position { continue }
    if name.is_empty() or name.bytes.find_in(delimiters) is not none { fail :not_a_word(position) }
    if bearers.get(name) is some(:several) { fail :not_unique(position) }
  }

  cycles = @cycles()
  text = write_cycles(cycles, names)
  proof if not cycles.is_empty() { named_cycles_read_back(names, text.bytes, 0, cycles) }
  proof numerals_print_as_cycles(names, cycles)
  text
}

// Reads cycle notation whose words are these names. The permutation has a position for each name.
// A name that the text doesn't use may be anything. A blank always separates words, even if a name
// has one, so `(order id city)` is three names and never `order id` and `city`.
pub fn parse_named(names: [Text], text: Str) -> Permutation fails BadNotation | BadWord {
  claim if cycles_written(text.bytes, 0, :words) returns written {
    cycles = cycles_named(names, text.bytes, written)
    if are_separate(cycles, names.size) {
      succeeds and result.size() == names.size and is_made_of(result.destinations, cycles)
    } else {
      fails BadWord(bad) and bad.is_first_in(names, text.bytes, written.flat_map(starts => starts))
    }
  }

  claim if cycles_written(text.bytes, 0, :words) fails mistake {
    fails BadNotation { at } and at == mistake.at
  }

  written = read_cycles(text.bytes, :words)
  proof words_follow_delimiters(text.bytes, 0)
  proof named_when_joined(names, text.bytes, written)
  positions = look_up_words(names, text, written.flat_map(starts => starts))
  var cycles = List<List<Int>>(), done = 0
  for at, starts in written {
    invariant done == written[..at].flat_map(earlier => earlier).size
    invariant cycles == cycles_named(names, text.bytes, written[..at])

    proof cycle_is_in_joined(written, at)
    cycles.push(positions[done..done + starts.size])
    done += starts.size
  }

  from_cycles(names.size, cycles) catch _ { panic("each word has a position of its own") }
}

// Returns the position of each of the words that start at these bytes.
fn look_up_words(names: [Text], text: Str, starts: [Int]) -> List<Int> fails BadWord {
  proved require follow_delimiters(text.bytes, starts)

  spec named = positions_named(names, text.bytes, starts)
  claim succeeds == are_different_positions(named, names.size)
  claim if succeeds { result == named }
  claim if fails BadWord(bad) { bad.is_first_in(names, text.bytes, starts) }

  bearers = bearers_by_name(names)
  var positions = List<Int>(), is_used = List.filled(names.size, false)
  for at, start in starts {
    invariant positions == named[..at] and are_different_positions(positions, names.size)
    invariant every other, used in is_used { used == positions.has(other) }

    word = text[start..word_end(text.bytes, start)]
    prove positions == positions_named(names, text.bytes, starts[..at])
    proof counts_bearers(names, word.bytes)
    position = match bearers.get(word) {
      some(:one(only)) => only
      some(:several) => fail BadWord.ambiguous(word)
      none => fail BadWord.unknown(word)
    }

    if is_used[position] { fail BadWord.used_twice(word) }
    is_used[position] = true
    positions.push(position)
  }

  positions
}

fn bearers_by_name(names: [Text]) -> Map<Text, Bearers> {
  claim are_bearers(result, names)

  var bearers = Map<Text, Bearers>()
  for position, name in names {
    invariant are_bearers(bearers, names[..position])

    proof counts_bearers(names[..position], name.bytes)
    prove names[..position + 1] == names[..position] + [name]
    if bearers.put(name, :one(position)) is not none { bearers[name] = :several }
  }

  bearers
}

// Whether the map has just these names, each with the positions that have it.
spec fn are_bearers(bearers: Map<Text, Bearers>, names: [Text]) -> Bool {
  (every name in names { bearers.has(name) }) and every name, found in bearers {
    match found {
      :one(position) => is_sole_bearer(names, position, name.bytes)
      :several => count_named(names, name.bytes) > 1
    }
  }
}

// Whether this position has the name, and no other does.
pub spec fn is_sole_bearer(names: [Text], position: Int, word: [u8]) -> Bool {
  0 <= position < names.size
    and every other, name in names { (name.bytes == word) == (other == position) }
}

// How many positions have the name.
pub spec fn count_named(names: [Text], word: [u8]) -> Int {
  names.count(name => name.bytes == word)
}

// The only position that has this name, or else -1, which is out of range.
pub spec fn position_named(names: [Text], word: [u8]) -> Int {
  claim result == -1 or is_sole_bearer(names, result, word)
  claim every position in 0..names.size {
    if is_sole_bearer(names, position, word) { result == position }
  }

  first = names.find_where(name => name.bytes == word) else return -1
  if is_sole_bearer(names, first, word) { first } else { -1 }
}

// The positions that are named by the words at these bytes.
pub spec fn positions_named(names: [Text], text: [u8], starts: [Int]) -> [Int] {
  starts.map(start => position_named(names, word_at(text, start)))
}

// The same, for each cycle.
pub spec fn cycles_named(names: [Text], text: [u8], written: [List<Int>]) -> [List<Int>] {
  written.map(starts => positions_named(names, text, starts))
}

// Whether a position's name is a word that stands for it alone.
pub spec fn can_be_written(names: [Text], position: Int) -> Bool {
  0 <= position < names.size
    and is_word(names[position].bytes)
    and is_sole_bearer(names, position, names[position].bytes)
}

// Whether the names are "0", "1", "2" and so on.
pub spec fn are_numerals(names: [Text]) -> Bool {
  every position, name in names { name.bytes == signed_decimal(position) }
}

// Whether the position that's named moves, and its name has the fault that's named.
pub spec fn BadName.is_true_of(self, names: [Text], destinations: [Int]) -> Bool {
  position = match self {
    :not_a_word(at) | :not_unique(at) => at
  }

  0 <= position < names.size and destinations.get(position) != position and match self {
    :not_a_word(_) => not is_word(names[position].bytes)
    :not_unique(_) => count_named(names, names[position].bytes) > 1
  }
}

// Whether the word that's named is the first at fault, of those at these bytes, and has the fault
// that's named.
pub spec fn BadWord.is_first_in(self, names: [Text], text: [u8], starts: [Int]) -> Bool {
  any at, start in starts { @is_true_after(names, text, starts[..at], start) }
}

// Whether the words at the earlier bytes have no fault, and the one at `start` has this one.
pub spec fn BadWord.is_true_after(
  self,
  names: [Text],
  text: [u8],
  earlier: [Int],
  start: Int,
) -> Bool {
  word = word_at(text, start)
  are_different_positions(positions_named(names, text, earlier), names.size) and match self {
    :unknown(given) => given.bytes == word and count_named(names, word) == 0
    :ambiguous(given) => given.bytes == word and count_named(names, word) > 1
    :used_twice(given) => given.bytes == word
      and any other in earlier { word_at(text, other) == word }
  }
}
