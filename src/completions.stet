// Converts a name that has letters of both alphabets. These are guesses, which copy Latin letters
// that may be look-alikes, so they're only fit for finding near misses and must never pair.
part of conversion

// Each seam doubles the work of completing a name. A real name has one or two at most.
const max_seams = 6

// What a table writes that can hide where a converted letter ended.
type SeamCauses {
  marks: Set<Char>,          // what it writes besides letters, such as the apostrophe in s'
  silent: List<List<Char>>,  // the runs that it writes nothing for, as most tables do for ь
}

fn SeamCauses.new(letters: Replacements, word_start: Replacements) -> SeamCauses {
  rules = letters.latin_for.entry_list() + word_start.latin_for.entry_list()
  SeamCauses {
    marks: Set.of(
      rules.flat_map(rule => rule.value.char_list()).filter(c => alphabet.is_neutral(c))
    ),
    silent: rules.filter(rule => rule.value.is_empty()).map(rule => rule.key),
  }
}

// Converts a Cyrillic name as someone would who copied its Latin letters. None of its letters has
// been converted yet, so it has no seams.
pub fn Table.spell_copying_latin(self, name: Str) -> Text? { @complete(name.char_list(), []) }

// Converts the Cyrillic letters that are left in a Latin name, and copies the rest. There's no
// result if the table lacks one of them. There can be several, since the name doesn't show where
// each converted letter ended: a mark may be part of a letter or end a word, and a silent letter
// leaves nothing behind. A seam is a position at which one is taken to have ended.
pub fn Table.completions(self, name: Str) -> List<Text> {
  chars = name.char_list()
  at_starts = @seams_at_word_starts(chars)
  seams = (at_starts + @seams_inside_runs(chars)).sorted()
  choices: List<List<Size>> = if seams.size <= max_seams { subsets(seams) } else { [[], at_starts] }

  Set.of(choices.filter_map(chosen => @complete(chars, chosen))).keys()
}

// Returns where a letter that `word_start` has may only seem to start a word.
fn Table.seams_at_word_starts(self, name: [Char]) -> List<Size> {
  // No word begins with ъ or ь, so dropping those casts no doubt on a word's first letter.
  may_lose_first = @seam_causes.silent.any(run => run[0] is not 'ъ' | 'ь')
  if @seam_causes.marks.is_empty() and not may_lose_first { return [] }

  small = name.map(c => unicode.lower_char(c))
  var seams = List<Size>(), is_in_doubt = may_lose_first
  for at, c in name {
    if is_in_doubt and @word_start.longest_match(small[at..]) is not none { seams.push(at) }
    if signs.clings_to_letter(c) { continue }
    is_in_doubt = @seam_causes.marks.has(c) or (may_lose_first and signs.ends_word(c))
  }

  seams
}

// Returns where a silent letter may have stood between letters that now make one of the runs.
fn Table.seams_inside_runs(self, name: [Char]) -> List<Size> {
  if @seam_causes.silent.is_empty() or max(@letters.longest, @word_start.longest) <= 1 { return [] }

  small = name.map(c => unicode.lower_char(c))
  var seams = List<Size>(), run_end = 0
  for at in 0..name.size {
    if at < run_end { seams.push(at) }
    for found in [@letters.longest_match(small[at..]), @word_start.longest_match(small[at..])] {
      if found is some((size, _)) { run_end = max(run_end, at + size) }
    }
  }

  seams
}

// Each subset keeps the items' order.
fn subsets(items: [Size]) -> List<List<Size>> {
  var all: List<List<Size>> = [[]]
  for item in items { all += all.map(subset => subset + [item]) }
  all
}

// No word starts at a seam, and no run crosses one.
fn Table.complete(self, name: [Char], seams: [Size]) -> Text? {
  var latin = "", from: Size = 0
  for part, to in seams + [name.size] {
    var starts_word = part == 0
    for run in name[from..to].chunks_by(c => Alphabet.latin.allows(c)) {
      if Alphabet.latin.allows(run[0]) {
        for c in run {
          latin.push_char(c)
          if not signs.clings_to_letter(c) { starts_word = signs.ends_word(c) }
        }
      } else {
        latin.add(try @spell_letters(run, starts_word))
        starts_word = false
      }
    }

    from = to
  }

  latin
}
