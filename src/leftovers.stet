// Sets unpaired entries side by side, as ties or as near misses.
part of findings

// The entries that have no partner, and aren't yet in a finding.
type Leftovers { cyrillic: List<Size>, latin: List<Size> }

// These entries fit, but names alone can't say which is which.
fn Leftovers.take_ties(edit self, inputs: Inputs, pairs: Pairing) -> List<Finding> {
  proved require every l in @latin { l < inputs.latin.places.size }
  claim @is_left_by(old self, result, :ambiguous)
  claim every c in old @cyrillic {
    every l in old @latin {
      every source: Source {
        if pairs.fits(inputs, c, l, source) { not @cyrillic.has(c) and not @latin.has(l) }
      }
    }
  }

  sources = inputs.rules.sources()
  spec before = self
  findings = @grouped_by(
    :ambiguous,
    at => slots_for(inputs, pairs, sources, at),
    at => [slot_of(inputs.latin.places[at])],
  )
  @remove(findings)
  prove every c in before.cyrillic { slots_for(inputs, pairs, sources, c) returns _ }
  prove every c in before.cyrillic {
    every l in before.latin {
      if slots_for(inputs, pairs, sources, c).has(slot_of(inputs.latin.places[l])) {
        not @cyrillic.has(c) and not @latin.has(l)
      }
    }
  }

  prove every c in before.cyrillic {
    every l in before.latin {
      every source: Source {
        if pairs.fits(inputs, c, l, source) {
          slots_for(inputs, pairs, sources, c).has(slot_of(inputs.latin.places[l]))
        }
      }
    }
  }

  findings
}

fn slots_for(inputs: Inputs, pairs: Pairing, sources: [Source], at: Size) -> List<Slot> {
  claim every source in sources {
    every l: Size {
      if pairs.fits(inputs, at, l, source) { result.has(slot_of(inputs.latin.places[l])) }
    }
  }

  sources.filter_map(source => pairs.slot_for(inputs.cyrillic.places[at], source, inputs.rules))
}

// These entries don't fit, but they look too much alike to be an omission and an addition.
// Their kinds may differ. `unpaired` has the tied entries too, since one may be a leftover's own.
fn Leftovers.take_near_misses(
  edit self,
  unpaired: Leftovers,
  inputs: Inputs,
  pairs: Pairing,
) -> List<Finding> {
  claim @is_rest_of(old self, result)
  claim every finding in result {
    finding.kind is :near_miss and unpaired.has_all(finding) and (old self).has_side_of(finding)
  }

  groups = unpaired.grouped_by(
    :near_miss,
    at => {
      place = inputs.cyrillic.places[at]
      if not pairs.is_compared(place) { return List<Reading>() }
      resemblance.cyrillic_readings(place, pairs.latin_parent(place), inputs.rules)
    },
    at => resemblance.latin_readings(inputs.latin.places[at], inputs.rules),
  )
  var findings = @parts_with_leftovers(groups)
  for edit finding in findings {
    if finding.cyrillic is [at] {
      finding.expected = inputs.rules.required(inputs.cyrillic.places[at])
    }
  }

  @remove(findings)
  findings
}

// Splits each group so that it sets no tied entry beside another.
fn Leftovers.parts_with_leftovers(self, groups: [Finding]) -> List<Finding> {
  claim every part in result {
    @has_side_of(part) and any group in groups { part.is_part_of(group) }
  }

  (cyrillic, latin) = (Set.of(@cyrillic), Set.of(@latin))
  var parts = List<Finding>()
  for group in groups {
    invariant every part in parts {
      @has_side_of(part) and any whole in groups { part.is_part_of(whole) }
    }

    parts.push(Finding { ..group, latin: group.latin.filter(at => latin.has(at)) })
    parts.push(Finding {
      ..group,
      cyrillic: group.cyrillic.filter(at => cyrillic.has(at)),
      latin: group.latin.filter(at => not latin.has(at)),
    })
  }

  parts.filter(part => not part.cyrillic.is_empty() and not part.latin.is_empty())
}

fn Leftovers.remove(edit self, findings: [Finding]) {
  claim @is_rest_of(old self, findings)

  cyrillic = Set.of(findings.flat_map(finding => finding.cyrillic))
  latin = Set.of(findings.flat_map(finding => finding.latin))
  @cyrillic.retain(at => not cyrillic.has(at))
  @latin.retain(at => not latin.has(at))
}
