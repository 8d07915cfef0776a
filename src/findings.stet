// Says what became of each entry.
import ./alphabet { Alphabet }
import ./pairing { Inputs, Pairing, Partner, Slot, slot_of }
import ./register { Register }
import ./resemblance { Reading }

// In the order of the report. Each entry has one kind of outcome, and may have other findings too.
pub table Kind      | is_problem: Bool | is_outcome: Bool {
  missing           | true             | true
  extra             | true             | true
  near_miss         | true             | true
  mixed_alphabets   | true             | false
  unconvertible     | true             | true
  collision         | true             | false
  ambiguous         | true             | true
  exception_ignored | true             | true
  outdated          | true             | true
  unused_exception  | true             | false
  not_compared      | false            | true
  correct           | false            | true
}

// `cyrillic` and `latin` are the positions of the entries that it's about.
pub data Finding {
  kind: Kind,
  cyrillic: List<Size> = [],
  latin: List<Size> = [],
  explained_by: Text? = none,
  expected: Text? = none,
  notes: List<Text> = [],
}

pub fn find(inputs: Inputs) -> List<Finding> {
  pairs = pairing.pair(inputs)
  var findings = pairs.of_cyrillic.map((at, partner) => judge_pair(inputs, at, partner))

  var left = Leftovers {
    cyrillic: inputs.cyrillic.positions().filter(at => not pairs.of_cyrillic.has(at)),
    latin: inputs.latin.positions().filter(at => not pairs.of_latin.has(at)),
  }

  findings += left.take_ties(inputs, pairs)
  findings += collisions(inputs, pairs)
  findings += left.take_near_misses(inputs, pairs)
  findings += left.cyrillic.map(at => lone_cyrillic(inputs, pairs, at))
  findings += left.latin.map(at => lone_latin(inputs, pairs, at))
  findings += mixed_alphabets(inputs.cyrillic, :cyrillic)
  findings += mixed_alphabets(inputs.latin, :latin)
  findings += unused_exceptions(inputs)

  findings.sort_by(finding => (Int(finding.kind), finding.cyrillic[..], finding.latin[..]))
  findings
}

fn judge_pair(inputs: Inputs, at: Size, partner: Partner) -> Finding {
  claim (result.kind is :correct)
    == (inputs.rules.required(inputs.cyrillic.places[at]) == inputs.latin.places[partner.at].name)

  place = inputs.cyrillic.places[at]
  kind: Kind = match inputs.rules.judge(place, inputs.latin.places[partner.at].name) {
    :correct => :correct
    :outdated => :outdated
    :exception_ignored => :exception_ignored
  }

  Finding {
    kind,
    cyrillic: [at],
    latin: [partner.at],
    explained_by: inputs.rules.title(partner.source),
    expected: if kind is :correct { none } else { inputs.rules.required(place) },
  }
}

// The entries that have no partner, and aren't yet in a finding.
type Leftovers { cyrillic: List<Size>, latin: List<Size> }

// A source links these entries, but names alone can't say which is which.
fn Leftovers.take_ties(edit self, inputs: Inputs, pairs: Pairing) -> List<Finding> {
  sources = inputs.rules.sources()
  @take_groups(
    :ambiguous,
    at => sources.filter_map(
      source => pairs.slot_for(inputs.cyrillic.places[at], source, inputs.rules)
    ),
    at => [slot_of(inputs.latin.places[at])],
  )
}

// No source links these entries, but they look too much alike to be an omission and an addition.
// Their kinds may differ.
fn Leftovers.take_near_misses(edit self, inputs: Inputs, pairs: Pairing) -> List<Finding> {
  var findings = @take_groups(
    :near_miss,
    at => {
      place = inputs.cyrillic.places[at]
      if not pairs.is_compared(place) { return List<Reading>() }
      resemblance.readings_for(place, pairs.latin_parent(place), inputs.rules)
    },
    at => resemblance.readings_of(inputs.latin.places[at], inputs.rules),
  )
  for edit finding in findings {
    if finding.cyrillic is [at] {
      finding.expected = inputs.rules.required(inputs.cyrillic.places[at])
    }
  }

  findings
}

// Sets side by side the two registers' leftovers that share a key, and removes them. Two entries
// that share several keys meet only under the first of those in `latin_keys`.
fn Leftovers.take_groups<K: Key + Copy + Owned>(
  edit self,
  kind: Kind,
  cyrillic_keys: fn(Size) -> List<K>,
  latin_keys: fn(Size) -> List<K>,
) -> List<Finding> {
  // Each of the Latin entries' keys gets a number, and the set of Cyrillic entries that have it.
  var numbers = Map<K, Size>()
  numbered =
    @latin.map(at => (at, latin_keys(at).map(key => numbers.get_or_insert(key, numbers.size))))
  var holders = List.filled(numbers.size, Set<Size>())
  for at in @cyrillic {
    for key in cyrillic_keys(at) {
      if numbers.get(key) is some(number) { holders[number].add(at) }
    }
  }

  // Latin entries that come to a key after the same earlier ones meet the same Cyrillic entries
  // there. They share a finding, or the report would grow with the square of the namesakes.
  var groups = Map<(Size, List<Size>), List<Size>>()
  for (at, keys) in numbered {
    held = keys.filter(key => not holders[key].is_empty())
    for rank, key in held { groups.get_or_insert((key, copy held[..rank]), []).push(at) }
  }

  var findings = List<Finding>()
  for (key, earlier), latin in groups {
    cyrillic = holders[key].keys().filter(at => not earlier.any(other => holders[other].has(at)))
    if not cyrillic.is_empty() { findings.push(Finding { kind, cyrillic, latin }) }
  }

  grouped_cyrillic = Set.of(findings.flat_map(finding => finding.cyrillic))
  grouped_latin = Set.of(findings.flat_map(finding => finding.latin))
  @cyrillic.retain(at => not grouped_cyrillic.has(at))
  @latin.retain(at => not grouped_latin.has(at))
  findings
}

fn lone_cyrillic(inputs: Inputs, pairs: Pairing, at: Size) -> Finding {
  place = inputs.cyrillic.places[at]
  if not pairs.is_compared(place) { return Finding { kind: :not_compared, cyrillic: [at] } }

  // With no spelling to look for, nobody can say that it's missing.
  expected = inputs.rules.required(place) else {
    notes = inputs.rules.letters_lacking(place.name)
      .map(letter => "no rule for {letter} ({alphabet.code_point(letter)})")
    return Finding { kind: :unconvertible, cyrillic: [at], notes }
  }

  Finding { kind: :missing, cyrillic: [at], expected }
}

fn lone_latin(inputs: Inputs, pairs: Pairing, at: Size) -> Finding {
  is_cut_off = inputs.latin.places[at].parent is some(parent) and not pairs.of_latin.has(parent)
  Finding { kind: if is_cut_off { :not_compared } else { :extra }, latin: [at] }
}

// Looks at every entry, whether or not it was compared.
fn mixed_alphabets(entries: Register, side: Alphabet) -> List<Finding> {
  var findings = List<Finding>()
  for at, place in entries.places {
    notes = side.strays(place.name).map(stray => stray.describe())
    if notes.is_empty() { continue }

    findings.push(match side {
      :cyrillic => Finding { kind: :mixed_alphabets, cyrillic: [at], notes }
      :latin => Finding { kind: :mixed_alphabets, latin: [at], notes }
    })
  }

  findings
}

// Finds distinct names under one parent that share a Latin spelling: either the one that the rules
// require, or one that the Latin register has for them.
fn collisions(inputs: Inputs, pairs: Pairing) -> List<Finding> {
  places = inputs.cyrillic.places
  var sharers = Map<(Size?, Text), Set<Size>>()
  for at, place in places {
    for candidate in [inputs.rules.required(place), pairs.found_name(at, inputs.latin)] {
      spelling = candidate else continue
      sharers.get_or_insert((place.parent, spelling), Set()).add(at)
    }
  }

  var findings = List<Finding>()
  for (_, spelling), group in sharers {
    cyrillic = group.keys().sorted()
    if cyrillic.any(at => places[at].name != places[cyrillic[0]].name) {
      findings.push(Finding { kind: :collision, cyrillic, notes: ["each becomes {spelling}"] })
    }
  }

  findings
}

// A slip in an exception, such as a look-alike, would otherwise let a table win without a word.
fn unused_exceptions(inputs: Inputs) -> List<Finding> {
  inputs.rules.subjects_absent_from(inputs.cyrillic.places).map(subject => {
    place = if subject.id is some(id) { "place with the id {id}" } else { "place" }
    strays = Alphabet.cyrillic.strays(subject.name).map(stray => stray.describe())
    Finding { kind: :unused_exception, notes: ["no {place} is named {subject.name}"] + strays }
  })
}
