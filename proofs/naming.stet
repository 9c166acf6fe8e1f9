// Lemmas about cycle notation with names.
part of permutations

// A word starts just after an ASCII byte, and so never inside a character.
proof fn words_follow_delimiters(text: [u8], at: Int) {
  require 0 <= at <= text.size
  decreases text.size - at
  claim if cycles_written(text, at, :words) returns written {
    every starts in written { follow_delimiters(text, starts) }
  }

  if at == text.size { return }
  words_follow_delimiters(text, at + 1)
  if text[at] == '(' and rest_of_cycle(text, at + 1, :words) returns cycle {
    cycle_follows_delimiters(text, at + 1)
    words_follow_delimiters(text, cycle.1)
  }
}

proof fn cycle_follows_delimiters(text: [u8], at: Int) {
  require 0 < at <= text.size
  require at == text.size or not is_word_byte(text[at - 1]) or not is_word_byte(text[at])
  decreases text.size - at
  claim if rest_of_cycle(text, at, :words) returns cycle { follow_delimiters(text, cycle.0) }

  if at < text.size {
    cycle_follows_delimiters(
      text,
      if is_word_byte(text[at]) { end_of_word(text, at) } else { at + 1 },
    )
  }
}

spec fn follow_delimiters(text: [u8], starts: [Int]) -> Bool {
  every start in starts { 0 < start < text.size and not is_word_byte(text[start - 1]) }
}

// Looking up all the words as one list is enough to show that their cycles are separate.
proof fn named_when_joined(names: [Text], text: [u8], written: [List<Int>]) {
  spec cycles = written.map(starts => positions_named(names, text, starts))
  spec joined = positions_named(names, text, written.flat_map(starts => starts))
  claim cycles.flat_map(cycle => cycle) == joined
  claim are_different_positions(joined, names.size) == are_separate(cycles, names.size)

  separate_when_joined(cycles, names.size)
  if written.size > 0 { named_when_joined(names, text, written[..written.size - 1]) }
}

proof fn cycle_is_in_joined(cycles: [List<Int>], at: Int) {
  require 0 <= at < cycles.size

  spec joined = cycles.flat_map(cycle => cycle)
  spec start = cycles[..at].flat_map(cycle => cycle).size
  claim start + cycles[at].size <= joined.size
    and joined[start..start + cycles[at].size] == cycles[at]

  prove cycles == cycles[..at] + [cycles[at]] + cycles[at + 1..]
}

// A name has a position of its own exactly when it's in the list once.
proof fn counts_bearers(names: [Text], word: [u8]) {
  claim (count_named(names, word) == 0) == every name in names { name.bytes != word }
  claim (count_named(names, word) == 1) == (position_named(names, word) >= 0)

  if names.size > 0 { counts_bearers(names[..names.size - 1], word) }
}
