// Cycle notation with a name in place of each position, such as "(TX+ RX+)(TX- RX-)". The names are
// a list with one for each position.
part of permutations

// Why a position's name can't be written. Each case has the position.
pub type BadName = not_a_word(Int) | not_unique(Int)

BadName is Shown {
  fn text(self) -> Text {
    match self {
      :not_a_word(position) => {
        "the name of position {position} is empty, or has a blank, a comma or a parenthesis"
      }
      :not_unique(position) => "position {position} has the same name as another"
    }
  }
}

// Why a word of a text doesn't stand for a position. Each case has the word.
pub type BadWord = unknown(Text) | used_twice(Text) | ambiguous(Text)

BadWord is Shown {
  fn text(self) -> Text {
    match self {
      :unknown(word) => "\"{word}\" isn't one of the names"
      :used_twice(word) => "\"{word}\" is used twice"
      :ambiguous(word) => "\"{word}\" is the name of more than one position"
    }
  }
}

// The positions that have some name.
type Bearers = one(Int) | several

// Returns its cycle notation, with each position's name in place of its number. A position that
// moves needs a name that's one word and is its alone, or the text wouldn't read back as this
// permutation. The other names aren't written, and may be anything.
pub fn Permutation.named_text(self, names: [Text]) -> Text fails SizeMismatch | BadName {
  @check_size(names.size)
  bearers = bearers_by_name(names)
  for position, name in names {
    if @destinations[position] == position { continue }
    if name.is_empty() or name.bytes.find_in(delimiters) is not none { fail :not_a_word(position) }
    if bearers.get(name) is some(:several) { fail :not_unique(position) }
  }

  cycles = @cycles()
  if cycles.is_empty() { return "()" }
  cycles.map(cycle => "({cycle.map(position => names[position]).join(" ")})").join("")
}

// Reads cycle notation whose words are these names. The permutation has a position for each name.
// A name that the text doesn't use may be anything.
pub fn parse_named(names: [Text], text: Str) -> Permutation fails BadNotation | BadWord {
  written = read_cycles(text.bytes, :words)
  bearers = bearers_by_name(names)
  var cycles = List<List<Int>>(), is_used = List.filled(names.size, false)
  for starts in written {
    var cycle = List<Int>()
    for start in starts {
      word = text[start..word_end(text.bytes, start)]
      position = match bearers.get(word) {
        some(:one(only)) => only
        some(:several) => fail BadWord.ambiguous(word)
        none => fail BadWord.unknown(word)
      }

      if is_used[position] { fail BadWord.used_twice(word) }
      is_used[position] = true
      cycle.push(position)
    }

    cycles.push(cycle)
  }

  from_cycles(names.size, cycles) catch _ { panic("each word had a position of its own") }
}

fn bearers_by_name(names: [Text]) -> Map<Text, Bearers> {
  var bearers = Map<Text, Bearers>()
  for position, name in names {
    if bearers.put(name, :one(position)) is not none { bearers[name] = :several }
  }

  bearers
}
