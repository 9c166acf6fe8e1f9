// What cycle notation means, a byte at a time. The claims in notation.stet and names.stet compare
// the real reader and printer with this, so it shares no code or character set with them.
part of permutations

// The text stops being cycle notation at this byte.
pub spec data Mistake { at: Int }

// The cycles that are written from `at` on. Each is in parentheses, and may have blanks around it.
pub spec fn cycles_written(text: [u8], at: Int, labels: Labels) -> List<List<Int>> fails Mistake {
  decreases text.size - at

  byte = text.get(at) else return []
  if is_blank_byte(byte) { return cycles_written(text, at + 1, labels) }
  if byte != '(' { fail Mistake { at } }
  (cycle, end) = rest_of_cycle(text, at + 1, labels)
  [cycle] + cycles_written(text, end, labels)
}

// The labels that are written from `at` to the next ")", and where the text goes on after that.
pub spec fn rest_of_cycle(text: [u8], at: Int, labels: Labels) -> (List<Int>, Int) fails Mistake {
  decreases text.size - at
  claim if succeeds { at < result.1 <= text.size }

  byte = text.get(at) else fail Mistake { at }
  if byte == ')' { return ([], at + 1) }
  if is_blank_byte(byte) or byte == ',' { return rest_of_cycle(text, at + 1, labels) }
  (label, label_end) = label_written(text, at, labels)
  (rest, end) = rest_of_cycle(text, label_end, labels)
  ([label] + rest, end)
}

// The label that starts at `at`, and where it ends. A number is given as its value, and a word as
// the byte where it starts.
pub spec fn label_written(text: [u8], at: Int, labels: Labels) -> (Int, Int) fails Mistake {
  require 0 <= at <= text.size
  claim if succeeds { at < result.1 <= text.size }

  match labels {
    :numbers => {
      end = end_of_digits(text, at)
      position = parsed_int(text[at..end]) else fail Mistake { at }
      if position > Int.max_value() { fail Mistake { at } }
      (position, end)
    }
    :words => {
      end = end_of_word(text, at)
      if end == at { fail Mistake { at } }
      (at, end)
    }
  }
}

pub spec fn end_of_digits(text: [u8], at: Int) -> Int {
  require 0 <= at <= text.size
  decreases text.size - at
  claim at <= result <= text.size

  if at < text.size and '0' <= text[at] <= '9' { end_of_digits(text, at + 1) } else { at }
}

pub spec fn end_of_word(text: [u8], at: Int) -> Int {
  require 0 <= at <= text.size
  decreases text.size - at
  claim at <= result <= text.size
  claim result == text.size or not is_word_byte(text[result])

  if at < text.size and is_word_byte(text[at]) { end_of_word(text, at + 1) } else { at }
}

// The word that starts at this byte.
pub spec fn word_at(text: [u8], start: Int) -> [u8] {
  if 0 <= start <= text.size { text[start..end_of_word(text, start)] } else { [] }
}

// How some cycles are printed.
pub spec fn printed_cycles(cycles: [List<Int>]) -> [u8] {
  cycles.flat_map(cycle => "(".bytes + printed_positions(cycle) + ")".bytes)
}

// The positions in decimal, with a space between each and the next.
pub spec fn printed_positions(positions: [Int]) -> [u8] {
  last = positions.last() else return []
  if positions.size == 1 { return signed_decimal(last) }
  printed_positions(positions[..positions.size - 1]) + " ".bytes + signed_decimal(last)
}

// How some cycles are written with names.
pub spec fn printed_with(names: [Text], cycles: [List<Int>]) -> [u8] {
  cycles.flat_map(cycle => "(".bytes + printed_names(names, cycle) + ")".bytes)
}

// The positions' names, with a space between each and the next.
pub spec fn printed_names(names: [Text], positions: [Int]) -> [u8] {
  last = positions.last() else return []
  name = if 0 <= last < names.size { names[last].bytes } else { [] }
  if positions.size == 1 { return name }
  printed_names(names, positions[..positions.size - 1]) + " ".bytes + name
}

pub spec fn is_word(bytes: [u8]) -> Bool {
  bytes.size > 0 and every byte in bytes { is_word_byte(byte) }
}

pub spec fn is_word_byte(byte: u8) -> Bool { not (is_blank_byte(byte) or byte is ',' | '(' | ')') }

pub spec fn is_blank_byte(byte: u8) -> Bool { byte is ' ' | '\t' | '\r' | '\n' }
