// All that the ministry supplies: the current table, the older ones, the exceptions and the links.
import json { Json }
import unicode
import ./alphabet { Alphabet }
import ./conversion { InvalidRules, Table, TableFile, read_text_in }
import ./links { LinkEntry, Links }
import ./register { Place }

data RulesFile is Json {
  current: TableFile,
  older: List<TableFile> = [],  // newest first
  exceptions: List<ExceptionEntry> = [],
  links: List<LinkEntry> = [],
}

// `approved` has no default, so that a proposal can't take effect by an oversight.
data ExceptionEntry { cyrillic: Text, id: Text?, latin: Text, approved: Bool }

// What an exception applies to: every place with this Cyrillic name, or just the one with this id.
pub data Subject { name: Text, id: Text? }

pub type Rulebook {
  current: Table,
  older: List<Table>,
  approved: Map<Subject, Text>,
  pub readonly links: Links,
}
  claim every _, latin in @approved { Alphabet.latin.writes(latin) }

// Where a spelling comes from.
pub type Source = exception | current | older(Size)

// The better a source, the lower its rank.
pub spec fn Source.rank(self) -> Int {
  match self {
    :exception => 0
    :current => 1
    :older(at) => 2 + at
  }
}

pub spec fn Rulebook.source_count(self) -> Int { 2 + @older.size }

pub fn Rulebook.parse(text: Str) -> Rulebook {
  file = json.decode_strict<RulesFile>(text) catch e { fail InvalidRules { message: "{e}" } }

  var names = Set<Text>()
  for written in [file.current] + file.older {
    if not names.add(written.name) {
      fail InvalidRules { message: "two tables are named {written.name}" }
    }
  }

  Rulebook {
    current: Table(file.current),
    older: file.older.map(written => Table(written)),
    approved: read_approved(file.exceptions),
    links: Links(file.links),
  }
}

fn read_approved(entries: [ExceptionEntry]) -> Map<Subject, Text> {
  var approved = Map<Subject, Text>()
  for at, entry in entries {
    if not entry.approved { continue }

    owner = "exception {at + 1}"
    latin = read_text_in(:latin, owner, entry.latin)
    if latin.is_blank() {
      fail InvalidRules { message: "{owner}: the Latin name is blank" }
    }

    subject = Subject { name: unicode.nfc(entry.cyrillic), id: entry.id }
    if approved.get(subject) is some(earlier) and earlier != latin {
      fail InvalidRules {
        message: "{owner}: \"{subject.name}\" is already approved as \"{earlier}\"",
      }
    }

    approved[subject] = latin
  }

  approved
}

// Lists the sources in order of priority.
pub fn Rulebook.sources(self) -> List<Source> {
  claim result.size == @source_count()
  claim every at, source in result { source.rank() == at }
  claim every source: Source {
    source.rank() >= result.size or result[source.rank()] == source
  }

  var sources: List<Source> = [:exception, :current]
  for at in 0..@older.size { sources.push(:older(at)) }
  sources
}

pub fn Rulebook.title(self, source: Source) -> Text {
  match source {
    :exception => "exception"
    :current => "table {@current.name}"
    :older(at) => "table {@older[at].name}"
  }
}

// An exception for the place itself comes before one for every place of its name.
pub fn Rulebook.exception(self, place: Place) -> Text? {
  @approved.get(Subject { name: place.name, id: place.id })
    else @approved.get(Subject { name: place.name, id: none })
}

// Returns the subjects of the approved exceptions that fit none of these places.
pub fn Rulebook.subjects_absent_from(self, places: [Place]) -> List<Subject> {
  var present = Set<Subject>()
  for place in places {
    for subject in [
      Subject { name: place.name, id: place.id },
      Subject { name: place.name, id: none },
    ] {
      if @approved.has(subject) { present.add(subject) }
    }
  }

  @approved.keys().filter(subject => not present.has(subject))
}

pub fn Rulebook.spell(self, place: Place, source: Source) -> Text? {
  claim if result is some(latin) {
    Alphabet.latin.writes(latin) and (source is :exception or Alphabet.cyrillic.writes(place.name))
  }

  match source {
    :exception => @exception(place)
    :current => @current.spell(place.name)
    :older(at) => @older[at].spell(place.name)
  }
}

pub spec fn Rulebook.gives(self, place: Place, source: Source, latin: Str) -> Bool {
  source.rank() < @source_count() and @spell(place, source) == latin
}

// Returns the best source that gives exactly this Latin name for the place.
pub fn Rulebook.source_of(self, place: Place, latin: Str) -> Source? {
  claim if result is some(best) { @gives(place, best, latin) }
  claim every source: Source {
    if @gives(place, source, latin) { result is some(best) and best.rank() <= source.rank() }
  }

  @sources().first_where(source => @spell(place, source) == latin)
}

// Converts the Cyrillic letters that are left in a Latin name. Only a table can.
pub fn Rulebook.completions(self, name: Str, source: Source) -> List<Text> {
  match source {
    :exception => []
    :current => @current.completions(name)
    :older(at) => @older[at].completions(name)
  }
}

// Converts a Cyrillic name, and copies its Latin letters. Only a table can.
pub fn Rulebook.spell_copying_latin(self, name: Str, source: Source) -> Text? {
  match source {
    :exception => none
    :current => @current.spell_copying_latin(name)
    :older(at) => @older[at].spell_copying_latin(name)
  }
}

// Returns the Latin name that this place ought to have, or none if the rules don't give one.
pub fn Rulebook.required(self, place: Place) -> Text? {
  @exception(place) else @current.spell(place.name)
}

// Returns the name's letters that keep the current table from spelling it.
pub fn Rulebook.letters_lacking(self, name: Str) -> List<Char> { @current.letters_lacking(name) }

pub type Verdict = correct | outdated | exception_ignored

// Judges a spelling that one of the sources gives for this place.
pub fn Rulebook.judge(self, place: Place, latin: Str) -> Verdict {
  // Whatever the tables say, the approved spelling is correct, and no other is.
  spec for_place = @approved.get(Subject { name: place.name, id: place.id })
  spec for_name = @approved.get(Subject { name: place.name, id: none })
  claim if for_place is some(approved) { (result is :correct) == (latin == approved) }
  claim if for_place is none and for_name is some(approved) {
    (result is :correct) == (latin == approved)
  }

  // Otherwise only the current table is.
  claim if for_place is none and for_name is none {
    (result is :correct) == (@current.spell(place.name) == latin)
  }

  if @required(place) == latin { return :correct }
  if @exception(place) is none { :outdated } else { :exception_ignored }
}
