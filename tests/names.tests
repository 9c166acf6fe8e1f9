import permutations { BadName, BadNotation, BadWord, SizeMismatch }
import permutations { between, identity, parse, parse_named }
import ./samples { shuffled }

const columns: List<Text> = ["id", "name", "city"]
const pins: List<Text> = ["TX+", "TX-", "RX+", "p4", "p5", "RX-", "p7", "p8"]
const from_one: List<Text> = ["1", "2", "3", "4"]
const cards: List<Text> = ["A♠", "K♥", "Q♦"]

test "each position is written as its name" {
  expect between(columns, ["city", "id", "name"]).named_text(columns) == "(id name city)"
  expect parse(8, "(0 2)(1 5)").named_text(pins) == "(TX+ RX+)(TX- RX-)"
  expect parse(4, "(0 1 2 3)").power(2).named_text(from_one) == "(1 3)(2 4)"
  expect parse(3, "(0 2 1)").named_text(cards) == "(A♠ Q♦ K♥)"
}

test "cycles start and are ordered by position, and not by name" {
  expect parse(4, "(0 3)(1 2)").named_text(["Z", "Y", "X", "W"]) == "(Z W)(Y X)"
}

test "numbers and names of several digits are written in order of position" {
  p = parse(12, "(11 2 10)(9 1)")
  expect "{p}" == "(1 9)(2 10 11)"
  expect p.named_text(List.filled_by(12, i => "{i + 1}")) == "(2 10)(3 11 12)"
}

test "the identity is written with no names" {
  expect identity(2).named_text(["a", "b"]) == "()"
  expect identity(0).named_text([]) == "()"
}

test "names that count from 0 give the text that's printed without names" (size: u8, seed: u32) {
  p = shuffled(size, seed)
  expect p.named_text(List.filled_by(size, i => "{i}")) == "{p}"
}

test "a list of names of another size is refused, before any fault in a name" {
  p = parse(3, each("()", "(0 1)", "(0 1 2)"))
  expect p.named_text(["a", "b"]) fails SizeMismatch { expected: 3, found: 2 }
  expect p.named_text(["", "", "", ""]) fails SizeMismatch { expected: 3, found: 4 }
  message = p.named_text(["a", "b"]) catch e { "{e}" }
  expect message == "expected a size of 3, but found 2"
}

test "a name that isn't one word is refused only if its position moves" {
  name = each("", "first name", " a", "a\t", "a\r", "a\n", "a,b", "(a", "a)", "id)(city")
  names: List<Text> = ["id", name, "city"]
  expect parse(3, "(0 1)").named_text(names) fails :not_a_word(1)
  expect parse(3, "(0 2)").named_text(names) == "(id city)"
}

test "a name that two positions have is refused only if one of them moves" {
  names: List<Text> = ["GND", "TX", "GND", "RX"]
  expect parse(4, "(0 1)").named_text(names) fails :not_unique(0)
  expect parse(4, "(1 2)").named_text(names) fails :not_unique(2)
  expect parse(4, "(1 3)").named_text(names) == "(TX RX)"
}

test "of several names that can't be written, the lowest position's is refused" {
  expect parse(4, "(0 3)(1 2)").named_text(["a", "b", "b", ""]) fails :not_unique(1)
  expect parse(2, "(0 1)").named_text(["", ""]) fails :not_a_word(0)
}

test "a refused name's message gives its position" {
  expect "{BadName.not_a_word(1)}"
    == "the name of position 1 is empty, or has a blank, a comma or a parenthesis"
  expect "{BadName.not_unique(2)}" == "position 2 has the same name as another"
}

test "each word is read as the position that has that name" {
  expect parse_named(columns, "(city id name)") == between(columns, ["city", "id", "name"])
  expect parse_named(columns, "(city id name)") == parse(3, "(0 1 2)")
  expect parse_named(pins, "(RX-, TX-) (p4) () (RX+,TX+)") == parse(8, "(0 2)(1 5)")
  expect parse_named(from_one, "(1 2 3 4)") == parse(4, "(0 1 2 3)")
  expect parse_named(cards, "(K♥ A♠)") == parse(3, "(0 1)")
}

test "no cycles at all are the identity on the names" {
  text = each("()", "", " \t\r\n")
  expect parse_named(["a", "b"], text) == identity(2)
  expect parse_named([], text) == identity(0)
}

test "a word has to match a name exactly" {
  expect parse_named(columns, "(ID name)") fails :unknown("ID")
  expect parse_named(columns, "(nam id)") fails :unknown("nam")
  expect parse_named(columns, "(id\u{a0}name)") fails :unknown("id\u{a0}name")
  expect parse_named(["\u{e9}"], "(e\u{301})") fails :unknown("e\u{301}")
}

test "a number is just another word" {
  expect parse_named(from_one, "(0 1)") fails :unknown("0")
  expect parse_named(from_one, "(01 2)") fails :unknown("01")
  expect parse_named(columns, "(0 1)") fails :unknown("0")
  expect parse_named(["-1", "99999999999999999999"], "(99999999999999999999 -1)")
    == parse(2, "(0 1)")
}

test "the first word in the text that's unknown or used twice is refused" {
  expect parse_named(columns, "(id name)(name town)") fails :used_twice("name")
  expect parse_named(columns, "(town name)(name id)") fails :unknown("town")
  expect parse_named(columns, "(town town)") fails :unknown("town")
  expect parse_named(columns, "(id name name id)") fails :used_twice("name")
  expect parse_named(columns, "(id)(id)") fails :used_twice("id")
}

test "malformed text is refused at its byte, before any fault in a word" {
  expect parse_named(columns, "(id town") fails BadNotation { at: 8 }
  expect parse_named(columns, "id name") fails BadNotation { at: 0 }
  expect parse_named(columns, "(id id),(city)") fails BadNotation { at: 7 }
  expect parse_named(columns, "(town(id))") fails BadNotation { at: 5 }
  expect parse_named(cards, "(A♠ K♥))") fails BadNotation { at: 11 }
}

test "an odd name only matters to a text that uses it" {
  names: List<Text> = ["GND", "TX", "GND", "RX", "", "TX RX"]
  expect parse_named(names, "(TX RX)") == parse(6, "(1 3)")
  expect parse_named(names, "(TX GND)") fails :ambiguous("GND")
}

test "a blank separates words even if a name has it" {
  names: List<Text> = ["id", "order", "order id", "city"]
  expect parse_named(names, "(order id city)") == parse(4, "(0 3 1)")
  expect parse(4, "(2 3)").named_text(names) fails :not_a_word(2)
}

test "a refused word's message gives the word" {
  expect "{BadWord.unknown("town")}" == `"town" isn't one of the names`
  expect "{BadWord.used_twice("name")}" == `"name" is used twice`
  expect "{BadWord.ambiguous("GND")}" == `"GND" is the name of more than one position`
}
