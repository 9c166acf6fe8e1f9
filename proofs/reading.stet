// Lemmas about reading cycle notation.
part of permutations

// The reader passes over a whole run of bytes where the grammar takes one at a time.
proof fn passes_blanks(text: [u8], from: Int, to: Int, labels: Labels) {
  require 0 <= from <= to <= text.size, every at in from..to { is_blank_byte(text[at]) }
  decreases to - from
  claim if cycles_written(text, from, labels) returns cycles {
    cycles_written(text, to, labels) == cycles
  }

  claim if cycles_written(text, from, labels) fails mistake {
    cycles_written(text, to, labels) fails mistake
  }

  if from < to { passes_blanks(text, from + 1, to, labels) }
}

proof fn passes_separators(text: [u8], from: Int, to: Int, labels: Labels) {
  require 0 <= from <= to <= text.size
  require every at in from..to { is_blank_byte(text[at]) or text[at] == ',' }
  decreases to - from
  claim if rest_of_cycle(text, from, labels) returns rest {
    rest_of_cycle(text, to, labels) == rest
  }

  claim if rest_of_cycle(text, from, labels) fails mistake {
    rest_of_cycle(text, to, labels) fails mistake
  }

  if from < to { passes_separators(text, from + 1, to, labels) }
}

proof fn passes_digits(text: [u8], from: Int, to: Int) {
  require 0 <= from <= to <= text.size, every at in from..to { '0' <= text[at] <= '9' }
  require to == text.size or not ('0' <= text[to] <= '9')
  decreases to - from
  claim end_of_digits(text, from) == to

  if from < to { passes_digits(text, from + 1, to) }
}

// The grammar reads what's printed as the cycles that it was printed from.
proof fn cycles_read_back(text: [u8], at: Int, cycles: [List<Int>]) {
  require 0 <= at <= text.size, text[at..] == printed_cycles(cycles)
  require every cycle in cycles {
    every position in cycle { 0 <= position <= Int.max_value() }
  }

  decreases cycles.size
  claim cycles_written(text, at, :numbers) == cycles

  if cycles.first() is some(cycle) {
    inside = printed_positions(cycle)
    end = at + 1 + inside.size
    prove cycles == [cycle] + cycles[1..]
    positions_read_back(text, at + 1, end, cycle)
    cycles_read_back(text, end + 1, cycles[1..])
  }
}

proof fn positions_read_back(text: [u8], from: Int, to: Int, positions: [Int]) {
  require 0 <= from <= to < text.size, text[from..to] == printed_positions(positions)
  require text[to] is ' ' | ')', rest_of_cycle(text, to, :numbers) succeeds
  require every position in positions { 0 <= position <= Int.max_value() }
  decreases positions.size

  spec rest = rest_of_cycle(text, to, :numbers)
  claim rest_of_cycle(text, from, :numbers) == (positions + rest.0, rest.1)

  if positions.last() is some(last) {
    start = to - signed_decimal(last).size
    position_reads_back(text, start, to, last)
    if positions.size > 1 {
      positions_read_back(text, from, start - 1, positions[..positions.size - 1])
    }
  }
}

proof fn position_reads_back(text: [u8], from: Int, to: Int, position: Int) {
  require 0 <= from <= to < text.size, text[from..to] == signed_decimal(position)
  require text[to] is ' ' | ')', rest_of_cycle(text, to, :numbers) succeeds
  require 0 <= position <= Int.max_value()

  spec rest = rest_of_cycle(text, to, :numbers)
  claim rest_of_cycle(text, from, :numbers) == ([position] + rest.0, rest.1)
}
