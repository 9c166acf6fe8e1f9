// Lemmas about reading cycle notation.
part of permutations

// The reader passes over a whole run of bytes where the grammar takes one at a time.
proof fn passes_spaces(text: [u8], from: Int, to: Int) {
  require 0 <= from <= to <= text.size, every at in from..to { is_blank_byte(text[at]) }
  decreases to - from
  claim if cycles_written(text, from) returns cycles { cycles_written(text, to) == cycles }
  claim if cycles_written(text, from) fails mistake { cycles_written(text, to) fails mistake }

  if from < to { passes_spaces(text, from + 1, to) }
}

proof fn passes_separators(text: [u8], from: Int, to: Int) {
  require 0 <= from <= to <= text.size
  require every at in from..to { is_blank_byte(text[at]) or text[at] == ',' }
  decreases to - from
  claim if rest_of_cycle(text, from) returns rest { rest_of_cycle(text, to) == rest }
  claim if rest_of_cycle(text, from) fails mistake { rest_of_cycle(text, to) fails mistake }

  if from < to { passes_separators(text, from + 1, to) }
}

proof fn passes_digits(text: [u8], from: Int, to: Int) {
  require 0 <= from <= to <= text.size, every at in from..to { '0' <= text[at] <= '9' }
  require to == text.size or not ('0' <= text[to] <= '9')
  decreases to - from
  claim end_of_digits(text, from) == to

  if from < to { passes_digits(text, from + 1, to) }
}
