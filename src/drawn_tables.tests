// Draws conversion tables that have runs, word starts, apostrophes and silent letters, and names
// to spell by them.
import unicode
import ./conversion { TableFile }

// Few letters, so that a drawn name often has one of the runs.
const letters: List<Text> = ["а", "е", "и", "я", "н", "ь"]
const runs: List<Text> = ["ия", "ее", "ан", "нь", "ье", "ияа"]

const spellings: List<Text> = [
  "a", "e", "ye", "i", "ı", "ia", "n", "sh", "a'", "n'g", "'", "t-s", "",
]

const soft_sign_spellings: List<Text> = ["", "'", "i"]
const accent = '\u{301}'

fn pick(choices: [Text], choice: u8) -> Text { choices[Int(choice) % choices.size] }

pub data DrawnTable {
  letters: [u8; 6],
  runs: [u8?; 6],
  word_start: List<(u8, u8)>,
  has_dotted_capital: Bool,
}

pub fn DrawnTable.written(self) -> TableFile {
  var written = TableFile { name: "drawn", letters: Map() }
  for at, letter in letters {
    // Adding `at` keeps the letters apart when the draws are all small.
    written.letters[letter] = if letter == "ь" {
      pick(soft_sign_spellings, @letters[at])
    } else {
      pick(spellings, @letters[at] +% u8(at))
    }
  }

  for at, run in runs {
    if @runs[at] is some(choice) { written.letters[run] = pick(spellings, choice) }
  }

  for (run, choice) in @word_start {
    written.word_start[pick(letters + runs, run)] = pick(spellings, choice)
  }

  if @has_dotted_capital { written.capitals["i"] = "İ" }
  written
}

// Most letters have nothing after them.
const gaps: List<Text> = ["", "", "", "", "", "'", "-", " ", "{accent}", "1"]

pub data DrawnLetter { choice: u8, is_capital: Bool, gap: u8 }

pub fn name_of(drawn: [DrawnLetter]) -> Text {
  var name = ""
  for draw in drawn {
    letter = pick(letters, draw.choice)
    name.add(if draw.is_capital { unicode.upper(letter) } else { letter })
    name.add(pick(gaps, draw.gap))
  }

  name
}

// A part of a name, and what the table makes of it.
pub data Piece { cyrillic: Text, latin: Text }

fn is_in_word(c: Char) -> Bool { unicode.is_letter(c) or c == accent }

// The plain way to spell a drawn name: at each place in each word, try every rule.
pub fn pieces_of(name: Str, written: TableFile) -> List<Piece> {
  var pieces = List<Piece>()
  for part in name.char_list().chunks_by(c => is_in_word(c)) {
    word = part.map(c => "{c}").join("")
    is_all_capitals = part.count(c => c != accent) > 1 and word == unicode.upper(word)

    var rest = copy word, owes_capital = false
    while not rest.is_empty() {
      opening = if rest == word { longest_rule(written.word_start, rest) } else { none }
      var piece = opening else longest_rule(written.letters, rest) else first_copied(rest)
      if piece.cyrillic.char_list().first() is some(first) and unicode.is_upper(first) {
        owes_capital = true
      }

      if owes_capital and piece.latin.chars.any(c => unicode.is_letter(c)) {
        piece.latin = capitalized(piece.latin, is_all_capitals, written)
        owes_capital = false
      }

      rest = copy rest[piece.cyrillic.size..]
      pieces.push(piece)
    }
  }

  pieces
}

fn longest_rule(rules: Map<Text, Text>, text: Str) -> Piece? {
  run = try rules.keys().filter(run => unicode.lower(text).starts_with(run)).max_by(run => run.size)
  Piece { cyrillic: text[..run.size], latin: rules[run] }
}

fn first_copied(text: Str) -> Piece {
  first = "{text.char_list()[0]}"
  Piece { cyrillic: first, latin: first }
}

fn capitalized(latin: Str, is_all_capitals: Bool, written: TableFile) -> Text {
  var text = ""
  for c in latin.chars {
    is_first = not text.chars.any(earlier => unicode.is_letter(earlier))
    capital = written.capitals.get("{c}") else unicode.upper("{c}")
    text.add(if is_first or is_all_capitals { capital } else { "{c}" })
  }

  text
}
