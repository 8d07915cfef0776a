// One of the ministry's conversion tables, and how it spells a name.
import json { Json }
import unicode
import ./alphabet { Alphabet }

// A table as the ministry writes it. Everything is in small letters, apart from `capitals`' values.
pub data TableFile is Json {
  name: Text,
  letters: Map<Text, Text>,
  word_start: Map<Text, Text> = Map(),  // comes before `letters` at the start of a word
  capitals: Map<Text, Text> = Map(),    // for a Latin letter with an unusual capital, as i has in İ
}

// A mistake in what the ministry supplied.
pub data InvalidRules { message: Text }

pub type Table {
  pub readonly name: Text,
  letters: Replacements,
  word_start: Replacements,
  capitals: Map<Char, Char>,
  marks: Set<Char>,  // what it writes besides letters, such as the apostrophe in s'
}

// The Latin text for each run of small Cyrillic letters. `longest` counts the longest run's
// letters.
type Replacements { latin_for: Map<List<Char>, Text>, longest: Size }

pub fn Table.new(file: TableFile) -> Table {
  if file.name.is_blank() { fail InvalidRules { message: "a table has no name" } }

  owner = "table {file.name}"
  letters = read_replacements(owner, file.letters)
  word_start = read_replacements(owner, file.word_start)
  written = (letters.latin_for.values() + word_start.latin_for.values()).join("")
  Table {
    name: file.name,
    letters,
    word_start,
    capitals: read_capitals(owner, file.capitals),
    marks: Set.of(written.char_list().filter(c => alphabet.is_neutral(c))),
  }
}

// Returns the text in NFC. A look-alike in the rules would pass for correct in every name that it
// reached, so it's refused here.
pub fn read_text_in(expected: Alphabet, owner: Str, text: Str) -> Text {
  normal = unicode.nfc(text)
  if expected.strays(normal).first() is some(stray) {
    fail InvalidRules { message: "{owner}: \"{text}\" isn't {expected.title}: {stray.describe()}" }
  }

  normal
}

fn read_replacements(owner: Str, written: Map<Text, Text>) -> Replacements {
  var latin_for = Map<List<Char>, Text>(), longest: Size = 0
  for cyrillic, latin in written {
    run = read_text_in(:cyrillic, owner, cyrillic).char_list()
    if run.is_empty() or not run.all(c => unicode.is_lower(c) and not alphabet.is_neutral(c)) {
      fail InvalidRules { message: "{owner}: \"{cyrillic}\" must be one or more small letters" }
    }

    if latin.chars.any(c => unicode.is_upper(c)) {
      fail InvalidRules { message: "{owner}: \"{latin}\" must have no capitals" }
    }

    if latin_for.has(run) {
      fail InvalidRules { message: "{owner}: \"{cyrillic}\" is there twice" }
    }

    longest = max(longest, run.size)
    latin_for[run] = read_text_in(:latin, owner, latin)
  }

  Replacements { latin_for, longest }
}

fn read_capitals(owner: Str, written: Map<Text, Text>) -> Map<Char, Char> {
  Map.of_pairs(
    written.map((small, capital) => (read_letter(owner, small), read_letter(owner, capital)))
  )
}

fn read_letter(owner: Str, text: Str) -> Char {
  [letter] = read_text_in(:latin, owner, text).char_list()
    else fail InvalidRules { message: "{owner}: \"{text}\" must be one letter" }
  letter
}

// Returns the name's Latin spelling, in NFC, or none if the table lacks one of its letters. A Latin
// letter is never copied through, since it may be a look-alike that was typed by mistake.
pub fn Table.spell(self, name: Str) -> Text? {
  var latin = ""
  for run in name.char_list().chunks_by(c => alphabet.ends_word(c)) {
    if alphabet.ends_word(run[0]) {
      for c in run { latin.push_char(c) }
    } else {
      latin.add(try @spell_letters(run, starts_word: true))
    }
  }

  unicode.nfc(latin)
}

// Converts the Cyrillic letters that are left in a Latin name, and copies the rest. There's no
// result if the table lacks one of them. There can be two if the table writes marks, since a mark
// in the name may be part of a converted letter, or punctuation that ends a word.
pub fn Table.completions(self, name: Str) -> List<Text> {
  choices: List<Bool> = if @marks.is_empty() { [true] } else { [true, false] }
  var found = choices.filter_map(marks_end_words => @complete(name, marks_end_words))
  found.dedup()
  found
}

fn Table.complete(self, name: Str, marks_end_words: Bool) -> Text? {
  var latin = "", starts_word = true
  for run in name.char_list().chunks_by(c => Alphabet.latin.allows(c)) {
    if Alphabet.latin.allows(run[0]) {
      for c in run {
        latin.push_char(c)
        if alphabet.is_accent(c) { continue }
        if marks_end_words or not @marks.has(c) { starts_word = alphabet.ends_word(c) }
      }
    } else {
      latin.add(try @spell_letters(run, starts_word))
    }
  }

  latin
}

fn Table.spell_letters(self, run: [Char], starts_word: Bool) -> Text? {
  small = run.map(c => unicode.lower_char(c))
  is_all_capitals = run.all(c => unicode.is_upper(c) or alphabet.is_accent(c))
    and run.count(c => unicode.is_upper(c)) > 1

  var latin = "", at = 0, is_opening = starts_word
  while at < run.size {
    opening = if is_opening { @word_start.longest_match(small[at..]) } else { none }
    (size, replacement) = (opening else @letters.longest_match(small[at..])) else {
      if not alphabet.is_accent(run[at]) { return none }
      latin.push_char(run[at])
      at += 1
      continue
    }

    var is_capital = unicode.is_upper(run[at])
    for c in replacement.chars {
      latin.push_char(if is_capital { @capitals.get(c) else unicode.upper_char(c) } else { c })
      is_capital = is_all_capitals
    }

    at += size
    is_opening = false
  }

  latin
}

// Finds the longest run that `letters` begins with, and returns its size and its Latin text.
fn Replacements.longest_match(self, letters: [Char]) -> (Int, Str)? {
  for size in reverse 1..=min(@longest, letters.size) {
    if @latin_for.get(letters[..size]) is some(latin) { return (size, latin[..]) }
  }

  none
}
