// Tells the two alphabets apart, by each character's Unicode script and never by its shape.
import unicode

pub table Alphabet | title: Str {
  cyrillic         | "Cyrillic"
  latin            | "Latin"
}

pub fn Alphabet.other(self) -> Alphabet {
  if self is :cyrillic { :latin } else { :cyrillic }
}

// Digits, spaces, punctuation and combining accents are at home in either alphabet.
pub fn is_neutral(c: Char) -> Bool { unicode.script(c) is :common | :inherited }

pub fn Alphabet.allows(self, c: Char) -> Bool {
  is_neutral(c) or match self {
    :cyrillic => unicode.script(c) is :cyrillic
    :latin => unicode.script(c) is :latin
  }
}

// No letter belongs to both alphabets, whatever it looks like.
claim every c: Char {
  is_neutral(c) or not (Alphabet.cyrillic.allows(c) and Alphabet.latin.allows(c))
}

// Whether the text is wholly in this alphabet.
pub fn Alphabet.writes(self, text: Str) -> Bool {
  // Only a letter's script counts, however much it looks like one of the other alphabet.
  spec own = if self is :cyrillic { unicode.Script.cyrillic } else { unicode.Script.latin }
  claim result == every c in text.chars {
    unicode.script(c) == own or unicode.script(c) is :common | :inherited
  }

  text.chars.all(c => @allows(c))
}

// A letter of another alphabet. `position` counts characters, from 1.
pub data Stray { letter: Char, position: Int }

pub fn Alphabet.strays(self, name: Str) -> List<Stray> {
  claim result.is_empty() == @writes(name)

  var strays = List<Stray>()
  letters = name.char_list()
  for at, letter in letters {
    invariant strays.is_empty() == letters[..at].all(c => @allows(c))

    if not @allows(letter) { strays.push(Stray { letter, position: at + 1 }) }
  }

  strays
}

// Gives the script and the code point, since a reader can't see what's wrong with a look-alike.
pub fn Stray.describe(self) -> Text {
  "character {@position} is {unicode.script(@letter).name} {@letter} ({code_point(@letter)})"
}

pub fn code_point(c: Char) -> Text { "U+{Int(c).hex(4).upper_ascii()}" }
