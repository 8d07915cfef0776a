// One of the ministry's conversion tables, and how it spells a name.
import json { Json }
import unicode
import ./alphabet { Alphabet }

// Each seam doubles the work of completing a name. A real name has one or two at most.
const max_seams = 6

// A table as the ministry writes it. Everything is in small letters, apart from `capitals`' values.
pub data TableFile is Json {
  name: Text,
  letters: Map<Text, Text>,
  word_start: Map<Text, Text> = Map(),  // comes before `letters` at the start of a word
  capitals: Map<Text, Text> = Map(),    // for a Latin letter with an unusual capital, as i has in İ
}

// A mistake in what the ministry supplied.
pub data InvalidRules { message: Text }

pub type Table {
  pub readonly name: Text,
  letters: Replacements,
  word_start: Replacements,
  capitals: Map<Char, Char>,
  marks: Set<Char>,          // what it writes besides letters, such as the apostrophe in s'
  silent: List<List<Char>>,  // the runs that it writes nothing for, as most tables do for ь
}
  claim every _, capital in @capitals { Alphabet.latin.allows(capital) }

// The Latin text for each run of small Cyrillic letters. `longest` counts the longest run's
// letters.
type Replacements { latin_for: Map<List<Char>, Text>, longest: Size }
  claim every _, latin in @latin_for { is_latin_in_either_case(latin) }

// The micro sign µ belongs to neither alphabet, but its capital is a Greek look-alike of M.
fn is_latin_in_either_case(text: Str) -> Bool {
  text.chars.all(c => Alphabet.latin.allows(c) and Alphabet.latin.allows(unicode.upper_char(c)))
}

pub fn Table.new(file: TableFile) -> Table {
  if file.name.is_blank() { fail InvalidRules { message: "a table has no name" } }

  owner = "table {file.name}"
  letters = read_replacements(owner, file.letters)
  word_start = read_replacements(owner, file.word_start)
  rules = letters.latin_for.entry_list() + word_start.latin_for.entry_list()
  Table {
    name: file.name,
    letters,
    word_start,
    capitals: read_capitals(owner, file.capitals),
    marks: Set.of(
      rules.flat_map(rule => rule.value.char_list()).filter(c => alphabet.is_neutral(c))
    ),
    silent: rules.filter(rule => rule.value.is_empty()).map(rule => rule.key),
  }
}

// Returns the text in NFC. A look-alike in the rules would pass for correct in every name that it
// reached, so it's refused here.
pub fn read_text_in(expected: Alphabet, owner: Str, text: Str) -> Text {
  claim if succeeds { expected.writes(result) }

  normal = unicode.nfc(text)
  if expected.strays(normal).first() is some(stray) {
    fail InvalidRules { message: "{owner}: \"{text}\" isn't {expected.title}: {stray.describe()}" }
  }

  normal
}

fn read_replacements(owner: Str, written: Map<Text, Text>) -> Replacements {
  var latin_for = Map<List<Char>, Text>(), longest: Size = 0
  for cyrillic, latin in written {
    run = read_text_in(:cyrillic, owner, cyrillic).char_list()
    if run.is_empty() or not run.all(c => unicode.is_lower(c) and not alphabet.is_neutral(c)) {
      fail InvalidRules { message: "{owner}: \"{cyrillic}\" must be one or more small letters" }
    }

    if latin.chars.any(c => unicode.is_upper(c)) {
      fail InvalidRules { message: "{owner}: \"{latin}\" must have no capitals" }
    }

    if latin_for.has(run) {
      fail InvalidRules { message: "{owner}: \"{cyrillic}\" is there twice" }
    }

    replacement = read_text_in(:latin, owner, latin)
    if not is_latin_in_either_case(replacement) {
      fail InvalidRules { message: "{owner}: \"{latin}\" isn't Latin in capitals" }
    }

    longest = max(longest, run.size)
    latin_for[run] = replacement
  }

  Replacements { latin_for, longest }
}

fn read_capitals(owner: Str, written: Map<Text, Text>) -> Map<Char, Char> {
  var capitals = Map<Char, Char>()
  for small, capital in written {
    (letter, upper) = (read_letter(owner, small), read_letter(owner, capital))
    if not unicode.is_lower(letter) {
      fail InvalidRules { message: "{owner}: \"{small}\" must be a small letter" }
    }

    if not unicode.is_upper(upper) {
      fail InvalidRules { message: "{owner}: \"{capital}\" must be a capital" }
    }

    if capitals.has(letter) {
      fail InvalidRules { message: "{owner}: \"{small}\" is there twice" }
    }

    capitals[letter] = upper
  }

  capitals
}

fn read_letter(owner: Str, text: Str) -> Char {
  [letter] = read_text_in(:latin, owner, text).char_list()
    else fail InvalidRules { message: "{owner}: \"{text}\" must be one letter" }
  letter
}

// Returns the name's Latin spelling, in NFC, or none if the table lacks one of its letters. A Latin
// letter is never copied through, since it may be a look-alike that was typed by mistake.
pub fn Table.spell(self, name: Str) -> Text? {
  claim if result is some(latin) {
    Alphabet.cyrillic.writes(name) and Alphabet.latin.writes(latin)
  }

  if not Alphabet.cyrillic.writes(name) { return none }
  latin = try @spell_words(name)
  normal = unicode.nfc(latin)

  // NFC can join two signs into a letter of another script, as it does U+00A8 and U+0342.
  if normal != latin and not Alphabet.latin.writes(normal) { return none }
  normal
}

fn Table.spell_words(self, name: Str) -> Text? {
  claim if result is some(latin) { Alphabet.latin.writes(latin) }

  var latin = ""
  for run in name.char_list().chunks_by(c => alphabet.ends_word(c)) {
    if alphabet.ends_word(run[0]) {
      for c in run { latin.push_char(c) }
    } else {
      latin.add(try @spell_letters(run, starts_word: true))
    }
  }

  latin
}

// Converts a Cyrillic name as someone would who copied its Latin letters. None of its letters has
// been converted yet, so it has no seams. The result is only fit for finding near misses.
pub fn Table.spell_copying_latin(self, name: Str) -> Text? { @complete(name.char_list(), []) }

// Returns the name's letters that no rule covers where they stand.
pub fn Table.letters_lacking(self, name: Str) -> List<Char> {
  chars = name.char_list()
  small = chars.map(c => unicode.lower_char(c))
  var lacking = Set<Char>(), at = 0, starts_word = true
  while at < chars.size {
    rule = @rule_for(small[at..], starts_word)
    if rule is none and not alphabet.is_neutral(chars[at]) { lacking.add(chars[at]) }
    if not alphabet.is_accent(chars[at]) { starts_word = alphabet.ends_word(chars[at]) }
    at += if rule is some((size, _)) { size } else { 1 }
  }

  lacking.keys()
}

// Converts the Cyrillic letters that are left in a Latin name, and copies the rest. There's no
// result if the table lacks one of them. There can be several, since the name doesn't show where
// each converted letter ended: a mark may be part of a letter or end a word, and a silent letter
// leaves nothing behind. A seam is a position at which one is taken to have ended.
pub fn Table.completions(self, name: Str) -> List<Text> {
  chars = name.char_list()
  at_starts = @seams_at_word_starts(chars)
  seams = (at_starts + @seams_inside_runs(chars)).sorted()
  choices: List<List<Size>> = if seams.size <= max_seams { subsets(seams) } else { [[], at_starts] }

  Set.of(choices.filter_map(chosen => @complete(chars, chosen))).keys()
}

// Returns where a letter that `word_start` has may only seem to start a word.
fn Table.seams_at_word_starts(self, name: [Char]) -> List<Size> {
  // No word begins with ъ or ь, so dropping those casts no doubt on a word's first letter.
  may_lose_first = @silent.any(run => run[0] is not 'ъ' | 'ь')
  if @marks.is_empty() and not may_lose_first { return [] }

  small = name.map(c => unicode.lower_char(c))
  var seams = List<Size>(), is_in_doubt = may_lose_first
  for at, c in name {
    if is_in_doubt and @word_start.longest_match(small[at..]) is not none { seams.push(at) }
    if alphabet.is_accent(c) { continue }
    is_in_doubt = @marks.has(c) or (may_lose_first and alphabet.ends_word(c))
  }

  seams
}

// Returns where a silent letter may have stood between letters that now make one of the runs.
fn Table.seams_inside_runs(self, name: [Char]) -> List<Size> {
  if @silent.is_empty() or max(@letters.longest, @word_start.longest) <= 1 { return [] }

  small = name.map(c => unicode.lower_char(c))
  var seams = List<Size>(), run_end = 0
  for at in 0..name.size {
    if at < run_end { seams.push(at) }
    for found in [@letters.longest_match(small[at..]), @word_start.longest_match(small[at..])] {
      if found is some((size, _)) { run_end = max(run_end, at + size) }
    }
  }

  seams
}

// Each subset keeps the items' order.
fn subsets(items: [Size]) -> List<List<Size>> {
  var all: List<List<Size>> = [[]]
  for item in items { all += all.map(subset => subset + [item]) }
  all
}

// No word starts at a seam, and no run crosses one.
fn Table.complete(self, name: [Char], seams: [Size]) -> Text? {
  var latin = "", from: Size = 0
  for part, to in seams + [name.size] {
    var starts_word = part == 0
    for run in name[from..to].chunks_by(c => Alphabet.latin.allows(c)) {
      if Alphabet.latin.allows(run[0]) {
        for c in run {
          latin.push_char(c)
          if not alphabet.is_accent(c) { starts_word = alphabet.ends_word(c) }
        }
      } else {
        latin.add(try @spell_letters(run, starts_word))
        starts_word = false
      }
    }

    from = to
  }

  latin
}

fn Table.spell_letters(self, run: [Char], starts_word: Bool) -> Text? {
  claim if result is some(latin) { Alphabet.latin.writes(latin) }

  small = run.map(c => unicode.lower_char(c))
  is_all_capitals = run.all(c => unicode.is_upper(c) or alphabet.is_accent(c))
    and run.count(c => unicode.is_upper(c)) > 1

  var latin = "", at = 0, is_opening = starts_word, is_capital = false
  while at < run.size {
    invariant Alphabet.latin.writes(latin)

    (size, replacement) = @rule_for(small[at..], is_opening) else {
      if not alphabet.is_accent(run[at]) { return none }
      latin.push_char(run[at])
      at += 1
      continue
    }

    // A capital waits for the next letter, since a run may give an apostrophe first, or nothing.
    if unicode.is_upper(run[at]) { is_capital = true }
    prove is_latin_in_either_case(replacement)
    for c in replacement.chars {
      invariant Alphabet.latin.writes(latin) and is_latin_in_either_case(_rest)

      latin.push_char(if is_capital { @capitals.get(c) else unicode.upper_char(c) } else { c })
      if not alphabet.is_neutral(c) { is_capital = is_all_capitals }
    }

    at += size
    is_opening = false
  }

  latin
}

// Returns the size and the Latin text of the run that these small letters begin with.
fn Table.rule_for(self, small: [Char], starts_word: Bool) -> (Int, Str)? {
  opening = if starts_word { @word_start.longest_match(small) } else { none }
  opening else @letters.longest_match(small)
}

// Finds the longest run that `letters` begins with, and returns its size and its Latin text.
fn Replacements.longest_match(self, letters: [Char]) -> (Int, Str)? {
  claim if result is some((_, latin)) { is_latin_in_either_case(latin) }

  for size in reverse 1..=min(@longest, letters.size) {
    if @latin_for.get(letters[..size]) is some(latin) { return (size, latin[..]) }
  }

  none
}
