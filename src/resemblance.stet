// Finds names that a reader would take for the same. This only puts two unpaired entries side by
// side in the report, and says what a region's run has to read. It must never be used to pair them.
import unicode
import ./alphabet { Alphabet }
import ./register { Place }
import ./rulebook { Rulebook, Source }
import ./signs

// Each letter looks like the one at the same position in the other list.
const cyrillic_twins: List<Char> = "АВЕКМНОРСТУҮХІӘаеорсуүхіһәҺЈјЅѕԚԛ".char_list()
const latin_twins: List<Char> = "ABEKMHOPCTYYXIƏaeopcyyxihəHJjSsQq".char_list()

// Puts back the Kazakh letters that these Latin ones are typed for. Unlike the twins, they only
// count in a Cyrillic name.
fn without_stand_ins(text: Str) -> Text {
  text.replace("\u{275}", "ө").replace("\u{19f}", "Ө").replace("\u{1dd}", "ә").replace("F", "Ғ")
}

// Each letter with two readings doubles a name's mendings. A real name has one or two at most.
const max_mendings = 64

// Returns what a Cyrillic name with Latin look-alikes may have been meant as.
fn mendings(name: Str) -> List<Text> {
  if Alphabet.cyrillic.writes(name) { return [] }

  var mended: List<Text> = [""]
  for c in name.chars {
    letters = cyrillic_readings(c)
    first = letters.first() else return []
    if letters.size > 1 and mended.size * letters.size <= max_mendings {
      mended = mended.flat_map(start => letters.map(letter => start + letter))
    } else {
      for edit start in mended { start.add(first) }
    }
  }

  mended
}

// An H is the twin of both Н and Һ, which are spelled quite differently. An accent may make a
// letter of its own, as in ё, or just mark the stress.
fn cyrillic_readings(c: Char) -> List<Text> {
  if Alphabet.cyrillic.allows(c) { return ["{c}"] }

  parts = unicode.nfd("{c}")
  kazakh = without_stand_ins(parts)
  if kazakh != parts { return [kazakh] }

  var readings = Set<Text>()
  for at, twin in latin_twins {
    accents = parts.strip_prefix("{twin}") else continue
    apart = "{cyrillic_twins[at]}{accents}"
    readings.extend([unicode.nfc(apart), apart])
  }

  readings.keys()
}

// Returns what's left of a Latin name without its look-alikes, case, accents, spaces and
// punctuation. It's in capitals, since some letters only look alike as those.
fn skeleton(name: Str) -> Text {
  var kept = ""
  for c in unicode.upper(unicode.nfd(name)).chars {
    if unicode.is_upper(c) or unicode.is_digit(c) {
      kept.push_char(if cyrillic_twins.find(c) is some(at) { latin_twins[at] } else { c })
    }
  }

  kept
}

// How the Cyrillic letters in a Latin name are read: all by their shapes, or all by one table.
pub type Method = by_shape | by_table(Source)

// A Latin entry nearly fits a Cyrillic place if they have a reading in common. `parent` is a
// position in the Latin register.
pub data Reading { parent: Size?, method: Method, skeleton: Text }

pub fn readings_of(latin: Place, rules: Rulebook) -> List<Reading> {
  parent = latin.parent
  var readings: List<Reading> = [
    Reading { parent, method: :by_shape, skeleton: skeleton(latin.name) },
  ]
  if latin.name.chars.all(c => Alphabet.latin.allows(c)) { return readings }

  for source in rules.sources() {
    for completed in rules.completions(latin.name, source) {
      readings.push(Reading { parent, method: :by_table(source), skeleton: skeleton(completed) })
    }
  }

  readings
}

// Leaves out a name's stress accents and invisible signs, which can hide a run or an exception. NFC
// has made letters of some, such as ѐ.
fn without_signs(name: Str) -> Text {
  var kept = ""
  for c in unicode.nfd(name).chars {
    if not signs.is_stress_or_invisible(c) { kept.push_char(c) }
  }

  unicode.nfc(kept)
}

// Returns the readings of the Latin names that may have been meant for this Cyrillic place.
pub fn readings_for(place: Place, parent: Size?, rules: Rulebook) -> List<Reading> {
  var readings = readings_as_written(place, parent, rules)
  name = without_signs(place.name)
  if name != place.name {
    readings += readings_as_written(Place { ..place, name }, parent, rules)
  }

  readings
}

// One reading is of the place's own name, which may have been copied without being converted.
fn readings_as_written(place: Place, parent: Size?, rules: Rulebook) -> List<Reading> {
  mended = mendings(place.name).map(name => Place { ..place, name })
  var readings: List<Reading> = [
    Reading { parent, method: :by_shape, skeleton: skeleton(place.name) },
  ]
  if not Alphabet.cyrillic.writes(place.name) {
    kazakh = without_stand_ins(unicode.nfd(place.name))
    readings.push(Reading { parent, method: :by_shape, skeleton: skeleton(kazakh) })
  }

  for source in rules.sources() {
    exact = rules.spell(place, source)
    if exact is none {
      for spelling in mended.filter_map(meant => rules.spell(meant, source)) {
        readings.push(Reading { parent, method: :by_shape, skeleton: skeleton(spelling) })
      }
    }

    spelling = exact else rules.spell_copying_latin(place.name, source) else continue
    bare = skeleton(spelling)
    readings.push(Reading { parent, method: :by_shape, skeleton: bare })
    readings.push(Reading { parent, method: :by_table(source), skeleton: bare })
  }

  readings
}
