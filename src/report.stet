// Writes out the findings.
import json { Json }
import ./alphabet
import ./findings { Finding, Kind, find, registers_agree }
import ./pairing { Inputs, pair }
import ./region { Region }
import ./register { Register }
import ./signs

pub type Report {
  pub readonly problems: Int,
  cyrillic_entries: Int,
  latin_entries: Int,
  counts: Map<Text, Int>,
  findings: List<ShownFinding>,
}

Report is Json

// A finding, with its entries looked up.
data ShownFinding {
  kind: Kind,
  cyrillic: List<ShownEntry>,
  latin: List<ShownEntry>,
  explained_by: Text?,
  expected: Text?,
  notes: List<Text>,
}

// An entry as the report gives it. `path` has the names from the top down.
data ShownEntry { id: Text, kind: Text, path: List<Text>, hides: Int }

// How many entries each one hides, by its position.
data Hides { cyrillic: List<Int>, latin: List<Int> }

// The entries that are hidden are just those that weren't compared.
fn Hides.new(inputs: Inputs, found: [Finding]) -> Hides {
  hidden = found.filter(finding => finding.kind is :not_compared)
  Hides {
    cyrillic: inputs.cyrillic.count_hidden(Set.of(hidden.flat_map(finding => finding.cyrillic))),
    latin: inputs.latin.count_hidden(Set.of(hidden.flat_map(finding => finding.latin))),
  }
}

spec fn ShownFinding.shows(self, finding: Finding, inputs: Inputs) -> Bool {
  @kind == finding.kind
    and are_shown(@cyrillic, finding.cyrillic, inputs.cyrillic)
    and are_shown(@latin, finding.latin, inputs.latin)
    and @explained_by == finding.explained_by
    and @expected == finding.expected
    and @notes == finding.notes
}

spec fn are_shown(entries: [ShownEntry], positions: [Size], source: Register) -> Bool {
  entries.size == positions.size and every i, entry in entries {
    source.places.get(positions[i]) is some(place)
      and entry.id == place.id
      and entry.kind == place.kind
      and entry.path.last() == place.name
  }
}

// Compares the registers. Every finding is counted, but only the problems are listed unless
// `lists_all` is set. With a Cyrillic `top` place, there are only the findings of its region.
pub fn Report.new(inputs: Inputs, lists_all: Bool, top: Size? = none) -> Report {
  spec whole = find(inputs)
  spec kept = if top is some(at) { Region(inputs, whole, at).select(whole) } else { whole }
  spec listed = kept.filter(finding => lists_all or finding.kind.is_problem)
  claim result.findings.size == listed.size
    and every i, shown in result.findings { shown.shows(listed[i], inputs) }
  claim result.problems == kept.count(finding => finding.kind.is_problem)
  claim if top is none and result.problems == 0 { registers_agree(inputs, pair(inputs)) }
  claim if top is some(at) {
    result.cyrillic_entries == Region(inputs, whole, at).cyrillic.size
      and result.latin_entries == Region(inputs, whole, at).latin.size
  }

  var found = find(inputs)

  // This comes first, since a finding that's kept may show an entry of another region.
  hides = Hides(inputs, found)
  region = top.map(at => Region(inputs, found, at))
  if region is some(own) { found = own.select(found) }

  Report {
    problems: found.count(finding => finding.kind.is_problem),
    cyrillic_entries: region?.cyrillic.size else inputs.cyrillic.places.size,
    latin_entries: region?.latin.size else inputs.latin.places.size,
    counts: Map.of(
      Kind.all,
      kind => (copy kind.name, found.count(finding => finding.kind == kind)),
    ),
    findings: found
      .filter(finding => lists_all or finding.kind.is_problem)
      .map(finding => shown_finding(inputs, hides, finding)),
  }
}

fn shown_finding(inputs: Inputs, hides: Hides, finding: Finding) -> ShownFinding {
  claim result.shows(finding, inputs)

  ShownFinding {
    kind: finding.kind,
    cyrillic: finding.cyrillic.map(at => shown_entry(inputs.cyrillic, at, hides.cyrillic[at])),
    latin: finding.latin.map(at => shown_entry(inputs.latin, at, hides.latin[at])),
    explained_by: finding.explained_by,
    expected: finding.expected,
    notes: finding.notes,
  }
}

fn shown_entry(source: Register, at: Size, hides: Int) -> ShownEntry {
  ShownEntry {
    id: source.places[at].id,
    kind: source.places[at].kind,
    path: source.path(at),
    hides,
  }
}

pub fn Report.as_json(self) -> Text { "{json.encode(self)}\n" }

pub fn Report.as_text(self) -> Text {
  var text = ""
  for finding in @findings { text.add("{finding.as_text()}\n") }

  text.add("{@problems.with_noun("problem", "problems")} in {@cyrillic_entries} Cyrillic and ")
  text.add("{@latin_entries} Latin entries\n")
  for kind, count in @counts {
    if count > 0 { text.add("  {in_words(kind)}: {count}\n") }
  }

  text
}

fn ShownFinding.as_text(self) -> Text {
  var text = "{in_words(@kind.name)}\n"
  for entry in @cyrillic { text.add("  Cyrillic: {entry.as_text()}\n") }
  for entry in @latin { text.add("  Latin: {entry.as_text()}\n") }
  if @explained_by is some(source) { text.add("  explained by: {visible(source)}\n") }
  if @expected is some(name) { text.add("  expected: {visible(name)}\n") }
  for note in @notes { text.add("  {visible(note)}\n") }
  text
}

fn ShownEntry.as_text(self) -> Text {
  line = "{@path.map(name => visible(name)).join(" / ")} ({visible(@kind)} {visible(@id)})"
  if @hides == 0 { line } else { "{line}, hides {@hides}" }
}

fn in_words(case_name: Str) -> Text { case_name.replace("_", " ") }

// Spells out the characters that a reader couldn't see, or that a terminal would obey. A plain
// space is left as it is, except at either end.
fn visible(text: Str) -> Text {
  chars = text.char_list()
  var shown = ""
  for at, c in chars {
    is_plain = if c == ' ' { 0 < at < chars.size - 1 } else { not signs.is_hard_to_see(c) }
    if is_plain { shown.push_char(c) } else { shown.add("<{alphabet.code_point(c)}>") }
  }

  shown
}
