// Gives `parse` text that the package didn't print, and compares it with a reader that has no
// lookahead and shares no code with it.
import permutations { BadNotation, BadPosition }

type Outcome = moves(List<Int>) | bad_notation(Int) | bad_position(BadPosition)

fn parsed(size: Size, text: Str) -> Outcome {
  p = permutations.parse(size, text) catch e {
    return match e {
      BadNotation(mistake) => :bad_notation(mistake.at)
      BadPosition(position) => :bad_position(position)
    }
  }

  :moves(p.destinations)
}

fn modeled(size: Size, text: Str) -> Outcome {
  var cycles = List<List<Int>>(), is_open = false, digits = 0
  for at, byte in text.bytes {
    is_digit = '0' <= byte <= '9'
    if is_open and is_digit {
      edit cycle = cycles[cycles.size - 1]
      so_far = if digits == 0 { 0 } else { cycle.pop() else panic("a number was started") }
      number = i128(so_far) * 10 + (byte - '0')
      if number > Int.max_value() { return :bad_notation(at - digits) }
      cycle.push(Int(number))
    } else if byte == '(' and not is_open {
      cycles.push([])
      is_open = true
    } else if byte == ')' and is_open {
      is_open = false
    } else if not (" \t\r\n".bytes.has(byte) or (byte == ',' and is_open)) {
      return :bad_notation(at)
    }

    digits = if is_digit { digits + 1 } else { 0 }
  }

  if is_open { return :bad_notation(text.size) }
  var destinations = List.filled_by(size, i => i), seen = List<Int>()
  for cycle in cycles {
    for i, position in cycle {
      if position >= size { return :bad_position(:out_of_range(position)) }
      if seen.has(position) { return :bad_position(:repeated(position)) }
      seen.push(position)
      destinations[position] = cycle[(i + 1) % cycle.size]
    }
  }

  :moves(destinations)
}

test "every short text is read as the model reads it" {
  var texts: List<Text> = [""]
  for _ in 0..6 {
    texts = texts.flat_map(text => ["(", ")", " ", ",", "0", "1", "-"].map(next => text + next))
    for text in texts { expect parsed(2, text) == modeled(2, text) }
  }
}

test "any text at all is read as the model reads it" (size: u8, text: Text) {
  expect parsed(size, text) == modeled(size, text)
  expect parsed(size, "({text})") == modeled(size, "({text})")
}

table Gap | written: Str {
  space   | " "
  comma   | ","
  both    | " , "
  tab     | "\t"
  newline | "\r\n"
  zeros   | " 00"
}

type Position = Int where 0 <= it <= 40
type Cycle = List<(Gap, Position)> where it.size <= 4
type Cycles = List<Cycle> where it.size <= 4

fn written(cycles: Cycles) -> Text {
  cycles.map(cycle => "({cycle.map(((gap, at)) => "{gap.written}{at}").join("")})").join("\n")
}

test "notation in any layout is read as the model reads it" (cycles: Cycles) {
  text = written(cycles)
  expect parsed(40, text) is not :bad_notation(_)
  expect parsed(40, text) == modeled(40, text)
}

test "a slip anywhere in the notation is read as the model reads it" (cycles: Cycles, slip: Char) {
  text = written(cycles)
  for at in 0..text.size {
    for replacement in ["", "(", ")", ",", "7", "+", "{slip}"] {
      damaged = "{text[..at]}{replacement}{text[at + 1..]}"
      expect parsed(40, damaged) == modeled(40, damaged)
    }
  }
}

test "a number is bad notation only if it's too large for an Int" {
  expect parsed(2, "(9223372036854775807)") == :bad_position(:out_of_range(Int.max_value()))
  expect parsed(2, "(9223372036854775808)") == :bad_notation(1)
  expect parsed(2, "(0 {"0".repeat(100)}1)") == :moves([1, 0])
}
