// Cycle notation, such as "(0 5)(2 4 3)". Positions count from 0, and the identity is "()".
part of permutations

const spaces = ascii_set(" \t\r\n")
const separators = ascii_set(" \t\r\n,")
const digits = ascii_set("0123456789")

// The text stops being cycle notation at this byte, counting from 0.
pub data BadNotation { at: Size }

BadNotation is Shown {
  fn text(self) -> Text { "invalid cycle notation at byte {@at}" }
}

Permutation is Shown {
  fn text(self) -> Text {
    cycles = @cycles()
    if cycles.is_empty() { return "()" }
    var text = ""
    for cycle in cycles {
      for i, position in cycle { text.add("{if i == 0 { "(" } else { " " }}{position}") }
      text.add(")")
    }

    text
  }
}

// Reads cycle notation, in which spaces or commas separate the positions. It needs the size, since
// the notation leaves out the positions that don't move.
pub fn parse(size: Size, text: Str) -> Permutation fails BadNotation | BadPosition {
  claim if succeeds { result.size() == size }

  var cycles = List<List<Int>>(), at: Size = text.bytes.skip(0, spaces)
  while at < text.size {
    decreases text.size - at

    cycles.push(read_cycle(text.bytes, edit at))
    at = text.bytes.skip(at, spaces)
  }

  from_cycles(size, cycles)
}

// Reads the cycle that starts at `at`, and moves `at` past it.
fn read_cycle(text: [u8], edit at: Size) -> List<Int> fails BadNotation {
  require at < text.size
  claim if succeeds { old at < at <= text.size }

  if text[at] != '(' { fail BadNotation { at } }
  at = text.skip(at + 1, separators)
  var cycle = List<Int>()
  while text.get(at) != ')' {
    decreases text.size - at

    end = text.skip(at, digits)
    cycle.push(text[at..end].to_int() else fail BadNotation { at })
    at = text.skip(end, separators)
  }

  at += 1
  cycle
}
