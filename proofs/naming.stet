// Lemmas about cycle notation with names.
part of permutations

// A word starts just after an ASCII byte, and so never inside a character.
proof fn words_follow_delimiters(text: [u8], at: Int) {
  require 0 <= at <= text.size
  decreases text.size - at
  claim if cycles_written(text, at, :words) returns written {
    every starts in written { follow_delimiters(text, starts) }
  }

  if at == text.size { return }
  words_follow_delimiters(text, at + 1)
  if text[at] == '(' and rest_of_cycle(text, at + 1, :words) returns cycle {
    cycle_follows_delimiters(text, at + 1)
    words_follow_delimiters(text, cycle.1)
  }
}

proof fn cycle_follows_delimiters(text: [u8], at: Int) {
  require 0 < at <= text.size
  require at == text.size or not is_word_byte(text[at - 1]) or not is_word_byte(text[at])
  decreases text.size - at
  claim if rest_of_cycle(text, at, :words) returns cycle { follow_delimiters(text, cycle.0) }

  if at < text.size {
    cycle_follows_delimiters(
      text,
      if is_word_byte(text[at]) { end_of_word(text, at) } else { at + 1 },
    )
  }
}

spec fn follow_delimiters(text: [u8], starts: [Int]) -> Bool {
  every start in starts { 0 < start < text.size and not is_word_byte(text[start - 1]) }
}

// Looking up all the words as one list is enough to show that their cycles are separate.
proof fn named_when_joined(names: [Text], text: [u8], written: [List<Int>]) {
  spec cycles = cycles_named(names, text, written)
  spec joined = positions_named(names, text, written.flat_map(starts => starts))
  claim cycles.flat_map(cycle => cycle) == joined
  claim are_different_positions(joined, names.size) == are_separate(cycles, names.size)

  separate_when_joined(cycles, names.size)
  if written.size > 0 { named_when_joined(names, text, written[..written.size - 1]) }
}

// In the joined list, each cycle comes just after all those before it.
proof fn cycle_is_in_joined(cycles: [List<Int>], at: Int) {
  require 0 <= at < cycles.size

  spec joined = cycles.flat_map(cycle => cycle)
  spec start = cycles[..at].flat_map(cycle => cycle).size
  claim start + cycles[at].size <= joined.size
    and joined[start..start + cycles[at].size] == cycles[at]
}

// A name has a position of its own exactly when it's in the list once.
proof fn counts_bearers(names: [Text], word: [u8]) {
  claim (count_named(names, word) == 0) == every name in names { name.bytes != word }
  claim (count_named(names, word) == 1) == (position_named(names, word) >= 0)

  if names.size > 0 { counts_bearers(names[..names.size - 1], word) }
}

// The grammar reads what's written with names as the cycles that it was written from.
proof fn named_cycles_read_back(names: [Text], text: [u8], at: Int, cycles: [List<Int>]) {
  require 0 <= at <= text.size, text[at..] == printed_with(names, cycles)
  require every cycle in cycles {
    every position in cycle { can_be_written(names, position) }
  }

  decreases cycles.size
  claim cycles_written(text, at, :words) returns written
    and cycles_named(names, text, written) == cycles

  if cycles.first() is some(cycle) {
    end = at + 1 + printed_names(names, cycle).size
    prove cycles == [cycle] + cycles[1..]
    names_read_back(names, text, at + 1, end, cycle)
    named_cycles_read_back(names, text, end + 1, cycles[1..])
  }
}

proof fn names_read_back(names: [Text], text: [u8], from: Int, to: Int, positions: [Int]) {
  require 0 <= from <= to < text.size, text[from..to] == printed_names(names, positions)
  require text[to] is ' ' | ')', rest_of_cycle(text, to, :words) succeeds
  require every position in positions { can_be_written(names, position) }
  decreases positions.size

  spec rest = rest_of_cycle(text, to, :words)
  claim rest_of_cycle(text, from, :words) returns whole
    and whole.1 == rest.1
    and positions_named(names, text, whole.0) == positions + positions_named(names, text, rest.0)

  if positions.last() is some(last) {
    start = to - names[last].size
    name_reads_back(names, text, start, to, last)
    if positions.size > 1 {
      names_read_back(names, text, from, start - 1, positions[..positions.size - 1])
    }
  }
}

proof fn name_reads_back(names: [Text], text: [u8], from: Int, to: Int, position: Int) {
  require can_be_written(names, position)
  require 0 <= from <= to < text.size, text[from..to] == names[position].bytes
  require text[to] is ' ' | ')', rest_of_cycle(text, to, :words) succeeds

  spec rest = rest_of_cycle(text, to, :words)
  claim rest_of_cycle(text, from, :words) == ([from] + rest.0, rest.1)
  claim position_named(names, word_at(text, from)) == position

  prove every at in from..to { text[at] == names[position].bytes[at - from] }
}

// Names that count from 0 are written just as the positions are printed.
proof fn numerals_print_as_cycles(names: [Text], cycles: [List<Int>]) {
  require every cycle in cycles {
    every position in cycle { 0 <= position < names.size }
  }

  decreases cycles.size
  claim if are_numerals(names) { printed_with(names, cycles) == printed_cycles(cycles) }

  if are_numerals(names) and cycles.last() is some(last) {
    numerals_print_as_positions(names, last)
    numerals_print_as_cycles(names, cycles[..cycles.size - 1])
  }
}

proof fn numerals_print_as_positions(names: [Text], positions: [Int]) {
  require are_numerals(names), every position in positions { 0 <= position < names.size }
  decreases positions.size
  claim printed_names(names, positions) == printed_positions(positions)

  if positions.size > 0 {
    numerals_print_as_positions(names, positions[..positions.size - 1])
  }
}
