// Finds names that a reader would take for the same. This only puts two unpaired entries side by
// side in the report, and says what a region's run has to read. It must never be used to pair them.
import unicode
import ./alphabet { Alphabet }
import ./look_alikes
import ./register { Place }
import ./rulebook { Rulebook, Source }
import ./signs

// How the Cyrillic letters in a Latin name are read: all by their shapes, or all by one table.
pub type Method = by_shape | by_table(Source)

// A Latin entry nearly fits a Cyrillic place if they have a reading in common. `parent` is a
// position in the Latin register.
pub data Reading { parent: Size?, method: Method, skeleton: Text }

fn Reading.new(parent: Size?, method: Method, name: Str) -> Reading {
  Reading { parent, method, skeleton: skeleton(name) }
}

// Returns what's left of a Latin name without its look-alikes, case, accents, spaces and
// punctuation. It's in capitals, since some letters only look alike as those.
fn skeleton(name: Str) -> Text {
  var kept = ""
  for c in unicode.upper(unicode.nfd(name)).chars {
    if unicode.is_upper(c) or unicode.is_digit(c) { kept.push_char(look_alikes.as_latin(c)) }
  }

  kept
}

// Returns the ways to read an entry of the Latin register.
pub fn latin_readings(entry: Place, rules: Rulebook) -> List<Reading> {
  var readings: List<Reading> = [Reading(entry.parent, :by_shape, entry.name)]
  if Alphabet.latin.writes(entry.name) { return readings }

  // The name may be half-converted, by any one table.
  for source in rules.sources() {
    for completed in rules.completions(entry.name, source) {
      readings.push(Reading(entry.parent, :by_table(source), completed))
    }
  }

  readings
}

// Returns the readings of the Latin names that may have been meant for a place of the Cyrillic
// register. `parent` is its parent's partner.
pub fn cyrillic_readings(place: Place, parent: Size?, rules: Rulebook) -> List<Reading> {
  var readings = readings_as_written(place, parent, rules)

  // A stress accent or an invisible sign can hide a run or an exception.
  name = without_signs(place.name)
  if name != place.name {
    readings += readings_as_written(Place { ..place, name }, parent, rules)
  }

  readings
}

// NFC has made letters of some stress accents, such as ѐ, so those are taken apart first.
fn without_signs(name: Str) -> Text {
  var kept = ""
  for c in unicode.nfd(name).chars {
    if not signs.is_stress_or_invisible(c) { kept.push_char(c) }
  }

  unicode.nfc(kept)
}

fn readings_as_written(place: Place, parent: Size?, rules: Rulebook) -> List<Reading> {
  var readings = unconverted_readings(place.name, parent)
  mended = look_alikes.mendings(place.name).map(name => Place { ..place, name })
  for source in rules.sources() {
    if rules.spell(place, source) is some(exact) {
      add_converted(edit readings, exact, source, parent)
      continue
    }

    // The source can't spell the name. If it has Latin letters, they may be look-alikes.
    for spelling in mended.filter_map(meant => rules.spell(meant, source)) {
      readings.push(Reading(parent, :by_shape, spelling))
    }

    // Or they were meant, as in Абай IV, and were copied.
    if rules.spell_copying_latin(place.name, source) is some(copied) {
      add_converted(edit readings, copied, source, parent)
    }
  }

  readings
}

// The entry may have the place's own name, unconverted, and perhaps with its stand-ins mended.
fn unconverted_readings(name: Str, parent: Size?) -> List<Reading> {
  var readings: List<Reading> = [Reading(parent, :by_shape, name)]
  if not Alphabet.cyrillic.writes(name) {
    readings.push(Reading(parent, :by_shape, look_alikes.with_kazakh_letters(unicode.nfd(name))))
  }

  readings
}

// The entry may look like this spelling, or be half-converted by the table that gave it.
fn add_converted(edit readings: List<Reading>, spelling: Str, source: Source, parent: Size?) {
  by_shape = Reading(parent, :by_shape, spelling)
  readings.push(by_shape)
  readings.push(Reading { ..by_shape, method: :by_table(source) })
}
