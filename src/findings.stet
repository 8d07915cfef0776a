// Says what became of each entry.
part leftovers, meetings, proofs/findings

import ./alphabet { Alphabet }
import ./pairing { Inputs, Pairing, Partner, Slot, slot_of }
import ./register { Place, Register }
import ./resemblance { Reading }
import ./rulebook { Source }

// In the order of the report. Each entry has one kind of outcome, and may have other findings too.
// An ambiguous one may also be shown in another entry's near miss.
pub table Kind      | is_problem: Bool | is_outcome: Bool {
  missing           | true             | true
  extra             | true             | true
  near_miss         | true             | true
  mismatch          | true             | true
  moved             | true             | false
  mixed_alphabets   | true             | false
  unconvertible     | true             | true
  collision         | true             | false
  ambiguous         | true             | true
  exception_ignored | true             | true
  outdated          | true             | true
  unused_exception  | true             | false
  unused_link       | true             | false
  not_compared      | false            | true
  correct           | false            | true
}

claim every kind: Kind { kind.is_problem == (kind is not :correct | :not_compared) }

// `cyrillic` and `latin` are the positions of the entries that it's about.
pub data Finding {
  kind: Kind,
  cyrillic: List<Size> = [],
  latin: List<Size> = [],
  explained_by: Text? = none,
  expected: Text? = none,
  notes: List<Text> = [],
}

// Whether the finding's entries are in the registers, and are what its kind says of them.
pub spec fn Finding.is_true(self, inputs: Inputs, pairs: Pairing) -> Bool {
  opaque

  (cyrillic, latin) = (inputs.cyrillic.places[..], inputs.latin.places[..])
  if (any c in @cyrillic { c >= cyrillic.size }) or any l in @latin { l >= latin.size } {
    return false
  }

  are_unpaired = (every c in @cyrillic { not pairs.of_cyrillic.has(c) })
    and every l in @latin { not pairs.of_latin.has(l) }
  match @kind {
    :correct | :outdated | :exception_ignored => @cyrillic is [c]
      and @latin is [l]
      and pairs.of_cyrillic.get(c) is some(partner)
      and partner.at == l
      and cyrillic[c].kind == latin[l].kind
      and (any source: Source {
        inputs.rules.gives(cyrillic[c], source, latin[l].name)
          and (partner.basis is :link or partner.basis == :spelling(source))
          and @explained_by == inputs.rules.title(source)
      })
      and (@kind is :correct or @expected == inputs.rules.required(cyrillic[c]))
      and (@kind is :correct) == (inputs.rules.required(cyrillic[c]) == latin[l].name)
      and (@kind is :correct
        or (@kind is :outdated) == (inputs.rules.exception(cyrillic[c]) is none))
    :mismatch => @cyrillic is [c]
      and @latin is [l]
      and inputs.are_linked(c, l)
      and @explained_by is none
      and @expected == inputs.rules.required(cyrillic[c])
      and (cyrillic[c].kind != latin[l].kind
        or every source: Source { not inputs.rules.gives(cyrillic[c], source, latin[l].name) })
    :moved => @cyrillic is [c]
      and @latin is [l]
      and inputs.are_linked(c, l)
      and parents_disagree(cyrillic[c], latin[l], pairs)
    :missing | :unconvertible => are_unpaired
      and @cyrillic is [c]
      and @latin is []
      and pairs.is_compared(cyrillic[c])
      and @expected == inputs.rules.required(cyrillic[c])
      and (@kind is :missing) == (@expected is not none)
    :extra => are_unpaired and @cyrillic is [] and @latin is [l] and not is_cut_off(latin[l], pairs)
    :not_compared => are_unpaired
      and (every c in @cyrillic { not pairs.is_compared(cyrillic[c]) })
      and every l in @latin { is_cut_off(latin[l], pairs) }
    :ambiguous | :near_miss => are_unpaired
    :mixed_alphabets => (every c in @cyrillic { not Alphabet.cyrillic.writes(cyrillic[c].name) })
      and every l in @latin { not Alphabet.latin.writes(latin[l].name) }
    :collision => @latin is []
      and (any a in @cyrillic {
        any b in @cyrillic { cyrillic[a].name != cyrillic[b].name }
      })
      and any common: (Size?, Text) {
        every c in @cyrillic { becomes(inputs, pairs, c, common) }
      }
    :unused_exception | :unused_link => @cyrillic is [] and @latin is []
  }
}

// Whether both are at the top, or their parents are partners.
spec fn parents_agree(cyrillic: Place, latin: Place, pairs: Pairing) -> Bool {
  pairs.is_compared(cyrillic) and pairs.latin_parent(cyrillic) == latin.parent
}

// Two unpaired parents may yet turn out to be partners, so they neither agree nor disagree.
spec fn parents_disagree(cyrillic: Place, latin: Place, pairs: Pairing) -> Bool {
  not parents_agree(cyrillic, latin, pairs)
    and (pairs.is_compared(cyrillic) or not is_cut_off(latin, pairs))
}

// Whether the place is under this parent, and has or ought to have this Latin spelling.
spec fn becomes(inputs: Inputs, pairs: Pairing, c: Size, common: (Size?, Text)) -> Bool {
  inputs.cyrillic.places.get(c) is some(place)
    and place.parent == common.0
    and (inputs.rules.required(place) == common.1
      or (pairs.pick(c) is some(picked) and inputs.latin.places.get(picked.at)?.name == common.1))
}

// Whether these are distinct names under one parent that share a Latin spelling.
spec fn collide(inputs: Inputs, pairs: Pairing, a: Size, b: Size) -> Bool {
  any common: (Size?, Text) {
    becomes(inputs, pairs, a, common)
      and becomes(inputs, pairs, b, common)
      and inputs.cyrillic.places[a].name != inputs.cyrillic.places[b].name
  }
}

pub spec fn is_cut_off(latin: Place, pairs: Pairing) -> Bool {
  latin.parent is some(parent) and not pairs.of_latin.has(parent)
}

// Whether each entry that these fit, by any source, has a partner already.
spec fn fit_nothing(cyrillic: [Size], latin: [Size], inputs: Inputs, pairs: Pairing) -> Bool {
  every c: Size, l: Size, source: Source {
    if pairs.fits(inputs, c, l, source) {
      (not cyrillic.has(c) or pairs.of_latin.has(l))
        and (not latin.has(l) or pairs.of_cyrillic.has(c))
    }
  }
}

// Unpaired entries that fit each other are never called missing, extra or a near miss.
spec fn Finding.hides_no_fit(self, inputs: Inputs, pairs: Pairing) -> Bool {
  match @kind {
    :missing | :unconvertible | :extra => fit_nothing(@cyrillic, @latin, inputs, pairs)
    :near_miss =>
      fit_nothing(@cyrillic, [], inputs, pairs) or fit_nothing([], @latin, inputs, pairs)
    else => true
  }
}

// Whether each entry of both registers has an outcome.
pub spec fn covers_all(findings: [Finding], inputs: Inputs) -> Bool {
  (every c, _ in inputs.cyrillic.places {
    any finding in findings { finding.kind.is_outcome and finding.cyrillic.has(c) }
  })
    and every l, _ in inputs.latin.places {
      any finding in findings { finding.kind.is_outcome and finding.latin.has(l) }
    }
}

// Whether the place has a partner of its kind, where it belongs and with the name that the rules
// require. A link excuses none of this.
pub spec fn is_right(inputs: Inputs, pairs: Pairing, c: Size) -> Bool {
  inputs.cyrillic.places.get(c) is some(place)
    and pairs.of_cyrillic.get(c) is some(partner)
    and inputs.latin.places.get(partner.at) is some(latin)
    and place.kind == latin.kind
    and parents_agree(place, latin, pairs)
    and inputs.rules.required(place) == latin.name
}

// Whether each place is right, and no Latin entry is left.
pub spec fn registers_agree(inputs: Inputs, pairs: Pairing) -> Bool {
  (every c, _ in inputs.cyrillic.places { is_right(inputs, pairs, c) })
    and every l, _ in inputs.latin.places { pairs.of_latin.has(l) }
}

pub spec fn has_every_move(findings: [Finding], inputs: Inputs, pairs: Pairing) -> Bool {
  every c, partner in pairs.of_cyrillic {
    if inputs.cyrillic.places.get(c) is some(place)
        and inputs.latin.places.get(partner.at) is some(latin)
        and parents_disagree(place, latin, pairs) {
      any finding in findings { finding.kind is :moved and finding.cyrillic.has(c) }
    }
  }
}

pub fn find(inputs: Inputs) -> List<Finding> {
  claim every finding in result { finding.is_true(inputs, pairing.pair(inputs)) }

  claim every finding in result { finding.hides_no_fit(inputs, pairing.pair(inputs)) }

  // No entry drops out.
  claim covers_all(result, inputs)

  // So no fault hides behind "not compared", which isn't a problem in itself.
  claim if every finding in result { not finding.kind.is_problem } {
    registers_agree(inputs, pairing.pair(inputs))
  } by {
    no_problem_hides(result, inputs, pairing.pair(inputs))
  }

  // No letter of another alphabet goes unreported.
  claim every c, place in inputs.cyrillic.places {
    Alphabet.cyrillic.writes(place.name)
      or any finding in result { finding.kind is :mixed_alphabets and finding.cyrillic.has(c) }
  }

  claim every l, place in inputs.latin.places {
    Alphabet.latin.writes(place.name)
      or any finding in result { finding.kind is :mixed_alphabets and finding.latin.has(l) }
  }

  // Nor does any collision.
  claim every a: Size, b: Size {
    if collide(inputs, pairing.pair(inputs), a, b) {
      any finding in result {
        finding.kind is :collision and finding.cyrillic.has(a) and finding.cyrillic.has(b)
      }
    }
  }

  // Nor does any move.
  claim has_every_move(result, inputs, pairing.pair(inputs))

  pairs = pairing.pair(inputs)
  var findings = outcomes_of(inputs, pairs)
  findings += moves(inputs, pairs)
  findings += collisions(inputs, pairs)
  findings += mixed_alphabets(inputs.cyrillic, :cyrillic)
  findings += mixed_alphabets(inputs.latin, :latin)
  findings += unused_exceptions(inputs)
  findings += unused_links(inputs)

  in_report_order(findings)
}

// The sort is stable, so findings that show no entry stay in the rules' order.
fn in_report_order(take findings: List<Finding>) -> List<Finding> {
  claim is_permutation(result, old findings)

  findings.sort_by(finding => (Int(finding.kind), finding.cyrillic[..], finding.latin[..]))
  findings
}

fn outcomes_of(inputs: Inputs, pairs: Pairing) -> List<Finding> {
  proved require every c, partner in pairs.of_cyrillic {
    pairs.supports(inputs, c, partner.at, partner.basis)
  }

  claim every finding in result {
    finding.is_true(inputs, pairs) and finding.hides_no_fit(inputs, pairs)
  }

  claim covers_all(result, inputs)

  var findings = pairs.of_cyrillic.map((at, partner) => judge_pair(inputs, at, partner))
  prove every finding in findings { finding.is_true(inputs, pairs) }

  var left = Leftovers {
    cyrillic: inputs.cyrillic.positions().filter(at => not pairs.of_cyrillic.has(at)),
    latin: inputs.latin.positions().filter(at => not pairs.of_latin.has(at)),
  }

  prove left.accounts_for_rest(findings, inputs, pairs)

  // This comes before the ties are taken. Or else a place would be called missing, though the entry
  // that it nearly fits is only tied.
  alike = left.alike(inputs, pairs)
  spec unpaired = left
  findings += left.take_ties(inputs, pairs)
  prove fit_nothing(left.cyrillic, left.latin, inputs, pairs)
  prove every finding in findings {
    finding.kind is not :missing | :unconvertible | :extra | :near_miss
  }

  prove left.accounts_for_rest(findings, inputs, pairs)
  near_misses = left.take_near_misses(alike, inputs)
  prove every finding in near_misses { finding.kind is :near_miss and unpaired.has_all(finding) }
  prove every finding in near_misses {
    finding.is_true(inputs, pairs) and finding.hides_no_fit(inputs, pairs)
  }

  findings += near_misses
  prove left.accounts_for_rest(findings, inputs, pairs)
  findings += left.lone_outcomes(inputs, pairs)
  prove every finding in findings { finding.hides_no_fit(inputs, pairs) }

  findings
}

fn judge_pair(inputs: Inputs, at: Size, partner: Partner) -> Finding {
  claim (result.kind is :correct)
    == (inputs.rules.required(inputs.cyrillic.places[at]) == inputs.latin.places[partner.at].name
      and (partner.basis is :spelling(_)
        or inputs.cyrillic.places[at].kind == inputs.latin.places[partner.at].kind))

  place = inputs.cyrillic.places[at]
  latin = inputs.latin.places[partner.at]
  prove if inputs.rules.required(place) == latin.name {
    inputs.rules.gives(place, :exception, latin.name)
      or inputs.rules.gives(place, :current, latin.name)
  }

  source: Source? = match partner.basis {
    :spelling(paired_by) => paired_by
    :link if place.kind == latin.kind => inputs.rules.source_of(place, latin.name)
    :link => none
  }

  kind: Kind = match inputs.rules.judge(place, latin.name) {
    _ if source is none => :mismatch
    :correct => :correct
    :outdated => :outdated
    :exception_ignored => :exception_ignored
  }

  var notes = List<Text>()
  if partner.basis is :link { notes.push("linked") }
  if place.kind != latin.kind { notes.push("the kinds differ") }

  Finding {
    kind,
    cyrillic: [at],
    latin: [partner.at],
    explained_by: source.map(found => inputs.rules.title(found)),
    expected: if kind is :correct { none } else { inputs.rules.required(place) },
    notes,
  }
}

fn lone_cyrillic(inputs: Inputs, pairs: Pairing, at: Size) -> Finding {
  claim result.kind.is_outcome and result.is_about(:cyrillic, at)
  claim pairs.of_cyrillic.has(at) or result.is_true(inputs, pairs)

  place = inputs.cyrillic.places[at]
  if not pairs.is_compared(place) { return Finding { kind: :not_compared, cyrillic: [at] } }

  // With no spelling to look for, nobody can say that it's missing.
  expected = inputs.rules.required(place) else {
    notes = inputs.rules.letters_lacking(place.name)
      .map(letter => "no rule for {letter} ({alphabet.code_point(letter)})")
    return Finding { kind: :unconvertible, cyrillic: [at], notes }
  }

  Finding { kind: :missing, cyrillic: [at], expected }
}

fn lone_latin(inputs: Inputs, pairs: Pairing, at: Size) -> Finding {
  claim result.kind.is_outcome and result.is_about(:latin, at)
  claim pairs.of_latin.has(at) or result.is_true(inputs, pairs)

  is_parent_unpaired =
    inputs.latin.places[at].parent is some(parent) and not pairs.of_latin.has(parent)
  Finding { kind: if is_parent_unpaired { :not_compared } else { :extra }, latin: [at] }
}

fn moves(inputs: Inputs, pairs: Pairing) -> List<Finding> {
  proved require every c, partner in pairs.of_cyrillic {
    pairs.supports(inputs, c, partner.at, partner.basis)
  }

  claim every finding in result { finding.kind is :moved and finding.is_true(inputs, pairs) }
  claim has_every_move(result, inputs, pairs)

  pairs.of_cyrillic.filter_map((at, partner) => {
    if not has_moved(inputs.cyrillic.places[at], inputs.latin.places[partner.at], pairs) {
      return none
    }

    Finding { kind: :moved, cyrillic: [at], latin: [partner.at] }
  })
}

fn has_moved(cyrillic: Place, latin: Place, pairs: Pairing) -> Bool {
  claim result == parents_disagree(cyrillic, latin, pairs)

  match (cyrillic.parent, latin.parent) {
    (none, none) => false
    (some(parent), some(latin_parent)) => match pairs.of_cyrillic.get(parent) {
      some(partner) => partner.at != latin_parent
      none => pairs.of_latin.has(latin_parent)
    }
    else => true
  }
}

// Looks at every entry, whether or not it was compared.
fn mixed_alphabets(entries: Register, side: Alphabet) -> List<Finding> {
  claim every finding in result {
    finding.kind is :mixed_alphabets and any at, place in entries.places {
      finding.is_about(side, at) and not side.writes(place.name)
    }
  }

  claim every at, place in entries.places {
    side.writes(place.name) or any finding in result { finding.is_about(side, at) }
  }

  var findings = List<Finding>()
  for at, place in entries.places {
    notes = side.strays(place.name).map(stray => stray.describe())
    if notes.is_empty() { continue }

    findings.push(match side {
      :cyrillic => Finding { kind: :mixed_alphabets, cyrillic: [at], notes }
      :latin => Finding { kind: :mixed_alphabets, latin: [at], notes }
    })
  }

  findings
}

// Finds distinct names under one parent that share a Latin spelling: either the one that the rules
// require, or one that the Latin register has for them.
fn collisions(inputs: Inputs, pairs: Pairing) -> List<Finding> {
  claim every finding in result {
    finding.kind is :collision and finding.is_true(inputs, pairs)
  }

  claim every a: Size, b: Size {
    if collide(inputs, pairs, a, b) {
      any finding in result { finding.cyrillic.has(a) and finding.cyrillic.has(b) }
    }
  }

  places = inputs.cyrillic.places
  sharers = group_by_spelling(inputs, pairs)
  var findings = List<Finding>()
  for common, group in sharers {
    invariant every finding in findings {
      finding.kind is :collision and finding.is_true(inputs, pairs)
    }

    invariant every key, members in sharers {
      every a in members {
        every b in members {
          _rest.has(key)
            or places[a].name == places[b].name
            or any finding in findings { finding.cyrillic.has(a) and finding.cyrillic.has(b) }
        }
      }
    }

    cyrillic = group.keys().sorted()
    prove every c in cyrillic { becomes(inputs, pairs, c, common) }
    prove every c in group { cyrillic.has(c) }
    if cyrillic.any(at => places[at].name != places[cyrillic[0]].name) {
      findings.push(Finding { kind: :collision, cyrillic, notes: ["each becomes {common.1}"] })
    }
  }

  findings
}

fn group_by_spelling(inputs: Inputs, pairs: Pairing) -> Map<(Size?, Text), Set<Size>> {
  claim are_sharers(result, inputs, pairs, inputs.cyrillic.places.size)

  var sharers = Map<(Size?, Text), Set<Size>>()
  for at, place in inputs.cyrillic.places {
    invariant are_sharers(sharers, inputs, pairs, at)

    if inputs.rules.required(place) is some(spelling) {
      sharers.get_or_insert((place.parent, spelling), Set()).add(at)
    }

    if pairs.found_name(at, inputs.latin) is some(spelling) {
      sharers.get_or_insert((place.parent, spelling), Set()).add(at)
    }
  }

  sharers
}

// A slip in an exception, such as a look-alike, would otherwise let a table win without a word.
fn unused_exceptions(inputs: Inputs) -> List<Finding> {
  claim every finding in result {
    finding.kind is :unused_exception and finding.cyrillic is [] and finding.latin is []
  }

  inputs.rules.subjects_absent_from(inputs.cyrillic.places).map(subject => {
    place = if subject.id is some(id) { "place with the id {id}" } else { "place" }
    strays = Alphabet.cyrillic.strays(subject.name).map(stray => stray.describe())
    Finding { kind: :unused_exception, notes: ["no {place} is named {subject.name}"] + strays }
  })
}

fn unused_links(inputs: Inputs) -> List<Finding> {
  claim every finding in result {
    finding.kind is :unused_link and finding.cyrillic is [] and finding.latin is []
  }

  var findings = List<Finding>()
  for cyrillic, latin in inputs.rules.links.of_cyrillic {
    var notes = List<Text>()
    if not inputs.cyrillic.has_id(cyrillic) {
      notes.push("no Cyrillic entry has the id {cyrillic}")
    }

    if not inputs.latin.has_id(latin) { notes.push("no Latin entry has the id {latin}") }
    if not notes.is_empty() { findings.push(Finding { kind: :unused_link, notes }) }
  }

  findings
}
