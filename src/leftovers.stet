// Sets unpaired entries side by side, as ties or as near misses.
part of findings

// The entries that have no partner, and aren't yet in a finding.
type Leftovers { cyrillic: List<Size>, latin: List<Size> }

// These entries fit, but names alone can't say which is which.
fn Leftovers.take_ties(edit self, inputs: Inputs, pairs: Pairing) -> List<Finding> {
  proved require every l in @latin { l < inputs.latin.places.size }
  claim @is_left_by(old self, result, :ambiguous)
  claim every c in old @cyrillic {
    every l in old @latin {
      every source: Source {
        if pairs.fits(inputs, c, l, source) { not @cyrillic.has(c) and not @latin.has(l) }
      }
    }
  }

  sources = inputs.rules.sources()
  spec before = self
  findings = @grouped_by(
    :ambiguous,
    at => slots_for(inputs, pairs, sources, at),
    at => [slot_of(inputs.latin.places[at])],
  )
  @remove(findings)
  prove every c in before.cyrillic { slots_for(inputs, pairs, sources, c) returns _ }
  prove every c in before.cyrillic {
    every l in before.latin {
      if slots_for(inputs, pairs, sources, c).has(slot_of(inputs.latin.places[l])) {
        not @cyrillic.has(c) and not @latin.has(l)
      }
    }
  }

  findings
}

fn slots_for(inputs: Inputs, pairs: Pairing, sources: [Source], at: Size) -> List<Slot> {
  claim every source in sources {
    every l: Size {
      if pairs.fits(inputs, at, l, source) { result.has(slot_of(inputs.latin.places[l])) }
    }
  }

  sources.filter_map(source => pairs.slot_for(inputs.cyrillic.places[at], source, inputs.rules))
}

// Groups the entries that have a reading in common. Their kinds may differ.
fn Leftovers.alike(self, inputs: Inputs, pairs: Pairing) -> List<Finding> {
  claim every group in result { group.kind is :near_miss and @has_all(group) }

  @grouped_by(
    :near_miss,
    at => {
      place = inputs.cyrillic.places[at]
      if not pairs.is_compared(place) { return List<Reading>() }
      resemblance.cyrillic_readings(place, pairs.latin_parent(place), inputs.rules)
    },
    at => resemblance.latin_readings(inputs.latin.places[at], inputs.rules),
  )
}

// These entries don't fit, but they look too much alike to be an omission and an addition. The
// groups were made before the ties were taken, so an entry of theirs that isn't left is tied.
fn Leftovers.take_near_misses(edit self, groups: [Finding], inputs: Inputs) -> List<Finding> {
  claim @is_rest_of(old self, result)
  claim every finding in result {
    (old self).has_side_of(finding) and any group in groups { finding.is_part_of(group) }
  }

  var findings = @keep_tied_apart(groups)
  for edit finding in findings {
    if finding.cyrillic is [at] {
      finding.expected = inputs.rules.required(inputs.cyrillic.places[at])
    }
  }

  @remove(findings)
  findings
}

// Two tied entries have their outcomes already, and may fit exactly, so they're no near miss. A
// finding sets each of its places beside each of its Latin entries, so it takes two to show the
// rest of a group.
fn Leftovers.keep_tied_apart(self, groups: [Finding]) -> List<Finding> {
  claim every part in result {
    @has_side_of(part) and any group in groups { part.is_part_of(group) }
  }

  (cyrillic, latin) = (Set.of(@cyrillic), Set.of(@latin))
  var parts = List<Finding>()
  for group in groups {
    invariant every part in parts {
      @has_side_of(part) and any whole in groups { part.is_part_of(whole) }
    }

    // The Latin leftovers go beside every place, and the tied Latin entries beside the leftovers.
    parts.push(Finding { ..group, latin: group.latin.filter(at => latin.has(at)) })
    parts.push(Finding {
      ..group,
      cyrillic: group.cyrillic.filter(at => cyrillic.has(at)),
      latin: group.latin.filter(at => not latin.has(at)),
    })
  }

  parts.filter(part => not part.cyrillic.is_empty() and not part.latin.is_empty())
}

// These entries have nothing like them in the other register, or weren't compared.
fn Leftovers.lone_outcomes(self, inputs: Inputs, pairs: Pairing) -> List<Finding> {
  proved require every c in @cyrillic { not pairs.of_cyrillic.has(c) }
  proved require every l in @latin { not pairs.of_latin.has(l) }
  claim every finding in result { finding.is_true(inputs, pairs) and @has_all(finding) }
  claim every c in @cyrillic {
    any finding in result { finding.kind.is_outcome and finding.cyrillic.has(c) }
  }

  claim every l in @latin {
    any finding in result { finding.kind.is_outcome and finding.latin.has(l) }
  }

  @cyrillic.map(at => lone_cyrillic(inputs, pairs, at))
    + @latin.map(at => lone_latin(inputs, pairs, at))
}

fn Leftovers.remove(edit self, findings: [Finding]) {
  claim @is_rest_of(old self, findings)

  cyrillic = Set.of(findings.flat_map(finding => finding.cyrillic))
  latin = Set.of(findings.flat_map(finding => finding.latin))
  @cyrillic.retain(at => not cyrillic.has(at))
  @latin.retain(at => not latin.has(at))
}
