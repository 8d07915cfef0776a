// Finds names that a reader would take for the same. This only puts two unpaired entries side by
// side in the report, and says what a region's run has to read. It must never be used to pair them.
import unicode
import ./alphabet { Alphabet }
import ./look_alikes
import ./register { Place }
import ./rulebook { Rulebook, Source }
import ./signs

// Returns what's left of a Latin name without its look-alikes, case, accents, spaces and
// punctuation. It's in capitals, since some letters only look alike as those.
fn skeleton(name: Str) -> Text {
  var kept = ""
  for c in unicode.upper(unicode.nfd(name)).chars {
    if unicode.is_upper(c) or unicode.is_digit(c) { kept.push_char(look_alikes.as_latin(c)) }
  }

  kept
}

// How the Cyrillic letters in a Latin name are read: all by their shapes, or all by one table.
pub type Method = by_shape | by_table(Source)

// A Latin entry nearly fits a Cyrillic place if they have a reading in common. `parent` is a
// position in the Latin register.
pub data Reading { parent: Size?, method: Method, skeleton: Text }

pub fn readings_of(latin: Place, rules: Rulebook) -> List<Reading> {
  parent = latin.parent
  var readings: List<Reading> = [
    Reading { parent, method: :by_shape, skeleton: skeleton(latin.name) },
  ]
  if latin.name.chars.all(c => Alphabet.latin.allows(c)) { return readings }

  for source in rules.sources() {
    for completed in rules.completions(latin.name, source) {
      readings.push(Reading { parent, method: :by_table(source), skeleton: skeleton(completed) })
    }
  }

  readings
}

// Leaves out a name's stress accents and invisible signs, which can hide a run or an exception. NFC
// has made letters of some, such as ѐ.
fn without_signs(name: Str) -> Text {
  var kept = ""
  for c in unicode.nfd(name).chars {
    if not signs.is_stress_or_invisible(c) { kept.push_char(c) }
  }

  unicode.nfc(kept)
}

// Returns the readings of the Latin names that may have been meant for this Cyrillic place.
pub fn readings_for(place: Place, parent: Size?, rules: Rulebook) -> List<Reading> {
  var readings = readings_as_written(place, parent, rules)
  name = without_signs(place.name)
  if name != place.name {
    readings += readings_as_written(Place { ..place, name }, parent, rules)
  }

  readings
}

// One reading is of the place's own name, which may have been copied without being converted.
fn readings_as_written(place: Place, parent: Size?, rules: Rulebook) -> List<Reading> {
  mended = look_alikes.mendings(place.name).map(name => Place { ..place, name })
  var readings: List<Reading> = [
    Reading { parent, method: :by_shape, skeleton: skeleton(place.name) },
  ]
  if not Alphabet.cyrillic.writes(place.name) {
    kazakh = look_alikes.with_kazakh_letters(unicode.nfd(place.name))
    readings.push(Reading { parent, method: :by_shape, skeleton: skeleton(kazakh) })
  }

  for source in rules.sources() {
    exact = rules.spell(place, source)
    if exact is none {
      for spelling in mended.filter_map(meant => rules.spell(meant, source)) {
        readings.push(Reading { parent, method: :by_shape, skeleton: skeleton(spelling) })
      }
    }

    spelling = exact else rules.spell_copying_latin(place.name, source) else continue
    bare = skeleton(spelling)
    readings.push(Reading { parent, method: :by_shape, skeleton: bare })
    readings.push(Reading { parent, method: :by_table(source), skeleton: bare })
  }

  readings
}
