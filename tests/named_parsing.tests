// Compares the calls with names to slow models that share no code with them, for any names at all.
import permutations { BadName, BadNotation, BadWord, Permutation, SizeMismatch }
import ./helpers { all_of_size }
import ./samples { shuffled }

type Outcome = moves(List<Int>) | bad_notation(Int) | bad_word(BadWord)

fn parsed(names: [Text], text: Str) -> Outcome {
  p = permutations.parse_named(names, text) catch e {
    return match e {
      BadNotation(mistake) => :bad_notation(mistake.at)
      BadWord(word) => :bad_word(word)
    }
  }

  :moves(p.destinations)
}

fn modeled(names: [Text], text: Str) -> Outcome {
  var cycles = List<List<Text>>(), cycle = List<Text>(), word = "", is_open = false, at = 0
  for char in text.chars {
    if char is ' ' | '\t' | '\r' | '\n' | ',' | '(' | ')' {
      if not word.is_empty() { cycle.push(replace(edit word, "")) }
      if char is ',' | ')' and not is_open { return :bad_notation(at) }
      if char == '(' and is_open { return :bad_notation(at) }
      if char is '(' | ')' { is_open = not is_open }
      if char == ')' { cycles.push(replace(edit cycle, [])) }
    } else {
      if not is_open { return :bad_notation(at) }
      word.push_char(char)
    }

    at += char.utf8_size()
  }

  if is_open { return :bad_notation(at) }
  words = cycles.flat_map(words => words)
  for i, given in words {
    if not names.has(given) { return :bad_word(:unknown(given)) }
    if names.count(name => name == given) > 1 { return :bad_word(:ambiguous(given)) }
    if words[..i].has(given) { return :bad_word(:used_twice(given)) }
  }

  :moves(List.filled_by(names.size, position => {
    name = names[position]
    own = cycles.first_where(others => others.has(name)) else return position
    next = own[((own.find(name) else panic("it has the name")) + 1) % own.size]
    names.find(next) else panic("every word is a name")
  }))
}

test "every short text is read as the model reads it" {
  set_time_limit(60s)
  names: List<Text> = ["é", "a", "aé", "aa", "aa", "", "a é"]
  var texts: List<Text> = [""]
  for _ in 0..7 {
    texts = texts.flat_map(text => ["(", ")", " ", ",", "a", "é"].map(next => text + next))
    for text in texts { expect parsed(names, text) == modeled(names, text) }
  }
}

test "any text and names are read as the model reads them" (names: List<Text>, text: Text) {
  for given in [text, "({text})", "({names.join(text)})", "({names.join(")(")} {text})"] {
    expect parsed(names, given) == modeled(names, given)
  }
}

test "a slip anywhere in the notation is read as the model reads it" (seed: u32, slip: Char) {
  names = List.filled_by(12, i => "{i + 1}")
  text = shuffled(12, seed).named_text(names)
  for at in 0..text.size {
    for replacement in ["", "(", ")", ",", "\t", "1", "{slip}"] {
      damaged = "{text[..at]}{replacement}{text[at + 1..]}"
      expect parsed(names, damaged) == modeled(names, damaged)
    }
  }
}

// Writing gives each name as it is, and refuses just when that text wouldn't read back.
fn check_writing(p: Permutation, names: [Text]) {
  var unchecked = ""
  for cycle in p.cycles() {
    for i, position in cycle {
      unchecked += (if i == 0 { "(" } else { " " }) + names[position]
    }

    unchecked += ")"
  }

  if unchecked.is_empty() { unchecked = "()" }
  if modeled(names, unchecked) == :moves(p.destinations) {
    expect p.named_text(names) == unchecked
    expect permutations.parse_named(names, unchecked) == p
  } else {
    expect p.named_text(names) fails BadName(_)
  }
}

test "what's written reads back, and only what wouldn't is refused" {
  choices: List<Text> = ["a", "b", "é", "", "a b", "b,", "a)(b"]
  var lists: List<List<Text>> = [[]]
  for size in 1..=4 {
    lists = lists.flat_map(list => choices.map(name => list + [name]))
    for p in all_of_size(size) {
      for names in lists { check_writing(p, names) }
    }
  }
}

test "that holds for any names" (names: List<Text>, seed: u32) {
  p = shuffled(names.size, seed)
  check_writing(p, names)
  check_writing(p, List.filled_by(names.size, i => "{i}:{names[i]}"))
}
