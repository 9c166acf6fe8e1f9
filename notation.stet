// Cycle notation, such as "(0 5)(2 4 3)". Positions count from 0, and the identity is "()".
part of permutations

const blanks = ascii_set(" \t\r\n")
const separators = ascii_set(" \t\r\n,")
const delimiters = ascii_set(" \t\r\n,()")
const digits = ascii_set("0123456789")

// What stands for each position in a text.
pub type Labels = numbers | words

// The text stops being cycle notation at this byte, counting from 0.
pub data BadNotation { at: Size }

BadNotation is Shown {
  fn text(self) -> Text { "invalid cycle notation at byte {@at}" }
}

Permutation is Shown {
  fn text(self) -> Text {
    claim result.bytes == if @cycles().is_empty() { "()".bytes } else { printed_cycles(@cycles()) }
    claim cycles_written(result.bytes, 0, :numbers) returns written
      and are_separate(written, @size())
      and is_made_of(@destinations, written)

    cycles = @cycles()
    text = write_cycles(cycles, none)
    proof if not cycles.is_empty() { cycles_read_back(text.bytes, 0, cycles) }
    text
  }
}

// Writes each position as its name, or as its number if there are no names. It's inline so that
// neither caller tests for names at every position.
inline fn write_cycles(cycles: [List<Int>], names: [Text]?) -> Text {
  proved require every cycle in cycles {
    cycle.size > 0
      and if names is some(given) {
        every position in cycle { 0 <= position < given.size }
      }
  }

  claim result.bytes == if cycles.is_empty() { "()".bytes } else { printed_as(names, cycles) }

  if cycles.is_empty() { return "()" }
  var text = ""
  for cycle in cycles {
    spec before = text.bytes
    for i, position in cycle {
      invariant text.bytes
        == if i == 0 { before } else { before + "(".bytes + printed_labels(names, cycle[..i]) }

      text.add(if i == 0 { "(" } else { " " })
      if names is some(given) { text.add(given[position]) } else { text.add("{position}") }
    }

    text.add(")")
  }

  text
}

// How some cycles are printed, with or without names.
spec fn printed_as(names: [Text]?, cycles: [List<Int>]) -> [u8] {
  if names is some(given) { printed_with(given, cycles) } else { printed_cycles(cycles) }
}

// The same, for the positions inside one cycle.
spec fn printed_labels(names: [Text]?, positions: [Int]) -> [u8] {
  if names is some(given) { printed_names(given, positions) } else { printed_positions(positions) }
}

// Reads cycle notation, in which blanks or commas separate the positions. It needs the size, since
// the notation leaves out the positions that don't move.
pub fn parse(size: Size, text: Str) -> Permutation fails BadNotation | BadPosition {
  claim if cycles_written(text.bytes, 0, :numbers) returns written {
    if are_separate(written, size) {
      succeeds and result.size() == size and is_made_of(result.destinations, written)
    } else {
      fails BadPosition(bad) and bad.is_true_of(written.flat_map(cycle => cycle), size)
    }
  }

  claim if cycles_written(text.bytes, 0, :numbers) fails mistake {
    fails BadNotation { at } and at == mistake.at
  }

  from_cycles(size, read_cycles(text.bytes, :numbers))
}

// Reads all the cycles. A number is given as its value, and a word as the byte where it starts.
// The readers are inline so that `parse` doesn't test the kind of label at every number.
inline fn read_cycles(text: [u8], labels: Labels) -> List<List<Int>> fails BadNotation {
  spec whole = cycles_written(text, 0, labels)
  claim if succeeds { whole == result }
  claim if fails BadNotation { at: wrong } { whole fails mistake and mistake.at == wrong }

  var cycles = List<List<Int>>(), at: Size = text.skip(0, blanks)
  proof passes_blanks(text, 0, at, labels)
  while at < text.size {
    spec rest = cycles_written(text, at, labels)

    invariant at == text.size or not is_blank_byte(text[at])
    invariant if whole succeeds { whole == cycles + rest }
    invariant if whole fails mistake { rest fails mistake }
    decreases text.size - at

    cycles.push(read_cycle(text, edit at, labels))
    proof passes_blanks(text, at, text.skip(at, blanks), labels)
    at = text.skip(at, blanks)
  }

  cycles
}

// Reads the cycle that starts at `at`, and moves `at` past it.
inline fn read_cycle(text: [u8], edit at: Size, labels: Labels) -> List<Int> fails BadNotation {
  require at < text.size
  claim if succeeds { old at < at <= text.size }

  spec start = old at
  spec whole = rest_of_cycle(text, start + 1, labels)
  claim if succeeds { text[start] == '(' and whole.0 == result and whole.1 == at }
  claim if fails BadNotation { at: wrong } {
    if text[start] == '(' { whole fails mistake and mistake.at == wrong } else { wrong == start }
  }

  if text[at] != '(' { fail BadNotation { at } }
  at = text.skip(at + 1, separators)
  proof passes_separators(text, start + 1, at, labels)
  var cycle = List<Int>()
  while text.get(at) != ')' {
    spec rest = rest_of_cycle(text, at, labels)

    invariant at == text.size or not separators.has(text[at])
    invariant if whole succeeds { whole.0 == cycle + rest.0 and whole.1 == rest.1 }
    invariant if whole fails mistake { rest fails mistake }
    decreases text.size - at

    (label, end) = read_label(text, at, labels)
    cycle.push(label)
    at = text.skip(end, separators)
    proof passes_separators(text, end, at, labels)
  }

  at += 1
  cycle
}

// Reads the number or the word that starts at `at`, and returns it with where it ends.
inline fn read_label(text: [u8], at: Size, labels: Labels) -> (Int, Size) fails BadNotation {
  require at <= text.size

  spec written = label_written(text, at, labels)
  claim if succeeds { written.0 == result.0 and written.1 == result.1 }
  claim if fails BadNotation { at: wrong } {
    wrong == at and written fails mistake and mistake.at == at
  }

  match labels {
    :numbers => {
      end = text.skip(at, digits)
      proof passes_digits(text, at, end)
      (text[at..end].to_int() else fail BadNotation { at }, end)
    }
    :words => {
      end = word_end(text, at)
      if end == at { fail BadNotation { at } }
      (at, end)
    }
  }
}

// Returns where the word that starts at `at` ends, which is `at` if there's none.
fn word_end(text: [u8], at: Size) -> Size {
  require at <= text.size
  claim result == end_of_word(text, at)

  if text[at..].find_in(delimiters) is some(length) { at + length } else { text.size }
}
