// The letters of one alphabet that get typed for letters of the other. They only make near misses.
import unicode
import ./alphabet { Alphabet }

data LookAlike { cyrillic: Char, latin: Char }

// These count in a name of either register. Where a Latin letter has two twins, the first is tried
// first.
const twins = look_alikes_in(
  "АA ВB ЕE КK МM НH ОO РP СC ТT УY ҮY ХX ІI ӘƏ ҺH ЈJ ЅS ԚQ "
    + "аa еe оo рp сc уy үy хx іi һh әə јj ѕs ԛq"
)

// These Latin letters get typed for Kazakh ones, and only count in a Cyrillic name.
const stand_ins = look_alikes_in("ө\u{275} Ө\u{19f} ә\u{1dd} ҒF")

// Each word is a Cyrillic letter, and then the Latin one that looks like it.
fn look_alikes_in(text: Str) -> List<LookAlike> {
  text.words().map(word => {
    [cyrillic, latin] = word.char_list() else panic("each word has two letters")
    LookAlike { cyrillic, latin }
  })
}

// Returns a Cyrillic letter's Latin twin, or else the character itself.
pub fn as_latin(c: Char) -> Char { twins.first_where(twin => twin.cyrillic == c)?.latin else c }

// Puts back the Kazakh letter for each stand-in. The text is in NFD, so that an accent hides none.
pub fn with_kazakh_letters(text: Str) -> Text {
  var restored = ""
  for c in text.chars {
    restored.push_char(stand_ins.first_where(stand_in => stand_in.latin == c)?.cyrillic else c)
  }

  restored
}

// Each letter with two readings doubles a name's mendings. A real name has one or two at most.
const max_mendings = 64

// Returns what a Cyrillic name with Latin look-alikes may have been meant as.
pub fn mendings(name: Str) -> List<Text> {
  if Alphabet.cyrillic.writes(name) { return [] }

  var mended: List<Text> = [""]
  for c in name.chars {
    letters = letters_meant_by(c)
    first = letters.first() else return []
    if letters.size > 1 and mended.size * letters.size <= max_mendings {
      mended = mended.flat_map(start => letters.map(letter => start + letter))
    } else {
      for edit start in mended { start.add(first) }
    }
  }

  mended
}

// An H is the twin of both Н and Һ, which are spelled quite differently. An accent may make a
// letter of its own, as in ё, or just mark the stress.
fn letters_meant_by(c: Char) -> List<Text> {
  if Alphabet.cyrillic.allows(c) { return ["{c}"] }

  parts = unicode.nfd("{c}")
  kazakh = with_kazakh_letters(parts)
  if kazakh != parts { return [kazakh] }

  var meant = Set<Text>()
  for twin in twins {
    accents = parts.strip_prefix("{twin.latin}") else continue
    apart = "{twin.cyrillic}{accents}"
    meant.extend([unicode.nfc(apart), apart])
  }

  meant.keys()
}
