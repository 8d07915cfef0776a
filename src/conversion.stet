// One of the ministry's conversion tables, and how it spells a name exactly. Only `Table.spell` may
// pair two entries. The guesses that near misses need are in completions.stet.
part completions

import json { Json }
import unicode
import ./alphabet { Alphabet }
import ./signs

// A table as the ministry writes it. Everything is in small letters, apart from `capitals`' values.
pub data TableFile is Json {
  name: Text,
  letters: Map<Text, Text>,
  word_start: Map<Text, Text> = Map(),  // comes before `letters` at the start of a word
  capitals: Map<Text, Text> = Map(),    // for a Latin letter with an unusual capital, as i has in İ
}

// A mistake in what the ministry supplied.
pub data InvalidRules { message: Text }

pub type Table {
  pub readonly name: Text,
  letters: Replacements,
  word_start: Replacements,
  capitals: Map<Char, Char>,
  seam_causes: SeamCauses,
}
  claim every _, capital in @capitals { Alphabet.latin.allows(capital) }

// The Latin text for each run of small Cyrillic letters. `longest` counts the longest run's
// letters.
type Replacements { latin_for: Map<List<Char>, Text>, longest: Size }
  claim every _, latin in @latin_for { is_latin_in_either_case(latin) }

// The micro sign µ belongs to neither alphabet, but its capital is a Greek look-alike of M.
fn is_latin_in_either_case(text: Str) -> Bool {
  text.chars.all(c => Alphabet.latin.allows(c) and Alphabet.latin.allows(unicode.upper_char(c)))
}

pub fn Table.new(file: TableFile) -> Table {
  if file.name.is_blank() { fail InvalidRules { message: "a table has no name" } }

  owner = "table {file.name}"
  letters = read_replacements(owner, file.letters)
  word_start = read_replacements(owner, file.word_start)
  Table {
    name: file.name,
    letters,
    word_start,
    capitals: read_capitals(owner, file.capitals),
    seam_causes: SeamCauses(letters, word_start),
  }
}

// Returns the text in NFC. A look-alike in the rules would pass for correct in every name that it
// reached, so it's refused here.
pub fn read_text_in(expected: Alphabet, owner: Str, text: Str) -> Text {
  claim if succeeds { expected.writes(result) }

  normal = unicode.nfc(text)
  if expected.strays(normal).first() is some(stray) {
    fail InvalidRules { message: "{owner}: \"{text}\" isn't {expected.title}: {stray.describe()}" }
  }

  normal
}

fn read_replacements(owner: Str, written: Map<Text, Text>) -> Replacements {
  var latin_for = Map<List<Char>, Text>(), longest: Size = 0
  for cyrillic, latin in written {
    run = read_text_in(:cyrillic, owner, cyrillic).char_list()
    if run.is_empty() or not run.all(c => unicode.is_lower(c) and not alphabet.is_neutral(c)) {
      fail InvalidRules { message: "{owner}: \"{cyrillic}\" must be one or more small letters" }
    }

    if latin.chars.any(c => unicode.is_upper(c)) {
      fail InvalidRules { message: "{owner}: \"{latin}\" must have no capitals" }
    }

    if latin_for.has(run) {
      fail InvalidRules { message: "{owner}: \"{cyrillic}\" is there twice" }
    }

    replacement = read_text_in(:latin, owner, latin)
    if not is_latin_in_either_case(replacement) {
      fail InvalidRules { message: "{owner}: \"{latin}\" isn't Latin in capitals" }
    }

    longest = max(longest, run.size)
    latin_for[run] = replacement
  }

  Replacements { latin_for, longest }
}

fn read_capitals(owner: Str, written: Map<Text, Text>) -> Map<Char, Char> {
  var capitals = Map<Char, Char>()
  for small, capital in written {
    (letter, upper) = (read_letter(owner, small), read_letter(owner, capital))
    if not unicode.is_lower(letter) {
      fail InvalidRules { message: "{owner}: \"{small}\" must be a small letter" }
    }

    if not unicode.is_upper(upper) {
      fail InvalidRules { message: "{owner}: \"{capital}\" must be a capital" }
    }

    if capitals.has(letter) {
      fail InvalidRules { message: "{owner}: \"{small}\" is there twice" }
    }

    capitals[letter] = upper
  }

  capitals
}

fn read_letter(owner: Str, text: Str) -> Char {
  [letter] = read_text_in(:latin, owner, text).char_list()
    else fail InvalidRules { message: "{owner}: \"{text}\" must be one letter" }
  letter
}

// Returns the name's Latin spelling, in NFC, or none if the table lacks one of its letters. A Latin
// letter is never copied through, since it may be a look-alike that was typed by mistake.
pub fn Table.spell(self, name: Str) -> Text? {
  claim if result is some(latin) {
    Alphabet.cyrillic.writes(name) and Alphabet.latin.writes(latin)
  }

  if not Alphabet.cyrillic.writes(name) { return none }
  latin = try @spell_words(name)
  normal = unicode.nfc(latin)

  // NFC can join two signs into a letter of another script, as it does U+00A8 and U+0342.
  if normal != latin and not Alphabet.latin.writes(normal) { return none }
  normal
}

fn Table.spell_words(self, name: Str) -> Text? {
  claim if result is some(latin) { Alphabet.latin.writes(latin) }

  var latin = ""
  for run in name.char_list().chunks_by(c => signs.ends_word(c)) {
    if signs.ends_word(run[0]) {
      for c in run { latin.push_char(c) }
    } else {
      latin.add(try @spell_letters(run, starts_word: true))
    }
  }

  latin
}

// Returns the name's letters that no rule covers where they stand.
pub fn Table.letters_lacking(self, name: Str) -> List<Char> {
  chars = name.char_list()
  small = chars.map(c => unicode.lower_char(c))
  var lacking = Set<Char>(), at = 0, starts_word = true
  while at < chars.size {
    rule = @rule_for(small[at..], starts_word)
    if rule is none and not alphabet.is_neutral(chars[at]) { lacking.add(chars[at]) }
    if not signs.clings_to_letter(chars[at]) { starts_word = signs.ends_word(chars[at]) }
    at += if rule is some((size, _)) { size } else { 1 }
  }

  lacking.keys()
}

fn Table.spell_letters(self, run: [Char], starts_word: Bool) -> Text? {
  claim if result is some(latin) { Alphabet.latin.writes(latin) }

  small = run.map(c => unicode.lower_char(c))
  is_all_capitals = run.all(c => unicode.is_upper(c) or signs.clings_to_letter(c))
    and run.count(c => unicode.is_upper(c)) > 1

  var latin = "", at = 0, is_opening = starts_word, is_capital = false
  while at < run.size {
    invariant Alphabet.latin.writes(latin)

    (size, replacement) = @rule_for(small[at..], is_opening) else {
      if not signs.clings_to_letter(run[at]) { return none }
      latin.push_char(run[at])
      at += 1
      continue
    }

    // A capital waits for the next letter, since a run may give an apostrophe first, or nothing.
    if unicode.is_upper(run[at]) { is_capital = true }
    prove is_latin_in_either_case(replacement)
    for c in replacement.chars {
      invariant Alphabet.latin.writes(latin) and is_latin_in_either_case(_rest)

      latin.push_char(if is_capital { @capitals.get(c) else unicode.upper_char(c) } else { c })
      if not alphabet.is_neutral(c) { is_capital = is_all_capitals }
    }

    at += size
    is_opening = false
  }

  latin
}

// Returns the size and the Latin text of the run that these small letters begin with.
fn Table.rule_for(self, small: [Char], starts_word: Bool) -> (Int, Str)? {
  opening = if starts_word { @word_start.longest_match(small) } else { none }
  opening else @letters.longest_match(small)
}

// Finds the longest run that `letters` begins with, and returns its size and its Latin text.
fn Replacements.longest_match(self, letters: [Char]) -> (Int, Str)? {
  claim if result is some((_, latin)) { is_latin_in_either_case(latin) }

  for size in reverse 1..=min(@longest, letters.size) {
    if @latin_for.get(letters[..size]) is some(latin) { return (size, latin[..]) }
  }

  none
}
