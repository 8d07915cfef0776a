// Sets unpaired entries side by side, as ties or as near misses.
part of findings

// The entries that have no partner, and aren't yet in a finding.
type Leftovers { cyrillic: List<Size>, latin: List<Size> }

// These entries fit, but names alone can't say which is which.
fn Leftovers.take_ties(edit self, inputs: Inputs, pairs: Pairing) -> List<Finding> {
  proved require every l in @latin { l < inputs.latin.places.size }
  claim @is_left_by(old self, result, :ambiguous)
  claim every c in old @cyrillic {
    every l in old @latin {
      every source: Source {
        if pairs.fits(inputs, c, l, source) { not @cyrillic.has(c) and not @latin.has(l) }
      }
    }
  }

  sources = inputs.rules.sources()
  spec before = self
  findings = @take_groups(
    :ambiguous,
    at => slots_for(inputs, pairs, sources, at),
    at => [slot_of(inputs.latin.places[at])],
  )
  prove every c in before.cyrillic { slots_for(inputs, pairs, sources, c) returns _ }
  prove every c in before.cyrillic {
    every l in before.latin {
      if slots_for(inputs, pairs, sources, c).has(slot_of(inputs.latin.places[l])) {
        not @cyrillic.has(c) and not @latin.has(l)
      }
    }
  }

  prove every c in before.cyrillic {
    every l in before.latin {
      every source: Source {
        if pairs.fits(inputs, c, l, source) {
          slots_for(inputs, pairs, sources, c).has(slot_of(inputs.latin.places[l]))
        }
      }
    }
  }

  findings
}

fn slots_for(inputs: Inputs, pairs: Pairing, sources: [Source], at: Size) -> List<Slot> {
  claim every source in sources {
    every l: Size {
      if pairs.fits(inputs, at, l, source) { result.has(slot_of(inputs.latin.places[l])) }
    }
  }

  sources.filter_map(source => pairs.slot_for(inputs.cyrillic.places[at], source, inputs.rules))
}

// These entries don't fit, but they look too much alike to be an omission and an addition.
// Their kinds may differ. `unpaired` has the tied entries too, since one may be a leftover's own.
fn Leftovers.take_near_misses(
  edit self,
  take unpaired: Leftovers,
  inputs: Inputs,
  pairs: Pairing,
) -> List<Finding> {
  claim @is_rest_of(old self, result)
  claim every finding in result {
    finding.kind is :near_miss
      and (old unpaired).has_all(finding)
      and (old self).has_side_of(finding)
  }

  groups = unpaired.take_groups(
    :near_miss,
    at => {
      place = inputs.cyrillic.places[at]
      if not pairs.is_compared(place) { return List<Reading>() }
      resemblance.cyrillic_readings(place, pairs.latin_parent(place), inputs.rules)
    },
    at => resemblance.latin_readings(inputs.latin.places[at], inputs.rules),
  )
  var findings = @parts_with_leftovers(groups)
  for edit finding in findings {
    if finding.cyrillic is [at] {
      finding.expected = inputs.rules.required(inputs.cyrillic.places[at])
    }
  }

  @remove(findings)
  findings
}

// Splits each group so that it sets no tied entry beside another.
fn Leftovers.parts_with_leftovers(self, groups: [Finding]) -> List<Finding> {
  claim every part in result {
    @has_side_of(part) and any group in groups { part.is_part_of(group) }
  }

  (cyrillic, latin) = (Set.of(@cyrillic), Set.of(@latin))
  var parts = List<Finding>()
  for group in groups {
    invariant every part in parts {
      @has_side_of(part) and any whole in groups { part.is_part_of(whole) }
    }

    parts.push(Finding { ..group, latin: group.latin.filter(at => latin.has(at)) })
    parts.push(Finding {
      ..group,
      cyrillic: group.cyrillic.filter(at => cyrillic.has(at)),
      latin: group.latin.filter(at => not latin.has(at)),
    })
  }

  parts.filter(part => not part.cyrillic.is_empty() and not part.latin.is_empty())
}

fn Leftovers.remove(edit self, findings: [Finding]) {
  claim @is_rest_of(old self, findings)

  cyrillic = Set.of(findings.flat_map(finding => finding.cyrillic))
  latin = Set.of(findings.flat_map(finding => finding.latin))
  @cyrillic.retain(at => not cyrillic.has(at))
  @latin.retain(at => not latin.has(at))
}

// Sets side by side the two registers' leftovers that share a key, and removes them. Two entries
// that share several keys meet only under the first of those in `latin_keys`.
fn Leftovers.take_groups<K: Key + Copy + Owned>(
  edit self,
  kind: Kind,
  cyrillic_keys: fn(Size) -> List<K>,
  latin_keys: fn(Size) -> List<K>,
) -> List<Finding> {
  claim @is_left_by(old self, result, kind)
  claim every c in old @cyrillic {
    every l in old @latin {
      if any key in cyrillic_keys(c) { latin_keys(l).has(key) } {
        not @cyrillic.has(c) and not @latin.has(l)
      }
    }
  }

  // Each of the Latin entries' keys gets a number, and the set of Cyrillic entries that have it.
  var numbers = Map<K, Size>(), numbered = List<(Size, List<Size>)>()
  for done, at in @latin {
    invariant numbered.size == done
    invariant every i, entry in numbered {
      entry.0 == @latin[i] and are_numbered(numbers, latin_keys(entry.0), entry.1)
    }

    keys = latin_keys(at)
    var own = List<Size>()
    for count, key in keys {
      invariant every i, entry in numbered {
        entry.0 == @latin[i] and are_numbered(numbers, latin_keys(entry.0), entry.1)
      }

      invariant are_numbered(numbers, keys[..count], own)

      own.push(numbers.get_or_insert(key, numbers.size))
    }

    numbered.push((at, own))
  }

  var holders = List.filled(numbers.size, Set<Size>())
  for done, at in @cyrillic {
    invariant every holder in holders {
      every c in holder { @cyrillic.has(c) }
    }

    invariant every c in @cyrillic[..done] { are_held(numbers, holders, cyrillic_keys(c), c) }

    keys = cyrillic_keys(at)
    for count, key in keys {
      invariant every holder in holders {
        every c in holder { @cyrillic.has(c) }
      }

      invariant every c in @cyrillic[..done] { are_held(numbers, holders, cyrillic_keys(c), c) }
      invariant are_held(numbers, holders, keys[..count], at)

      if numbers.get(key) is some(number) { holders[number].add(at) }
    }
  }

  findings = meetings(kind, holders, numbered)
  @remove(findings)
  findings
}

// `holders` has the Cyrillic entries that have each key, and `numbered` each Latin entry's keys.
fn meetings(kind: Kind, holders: [Set<Size>], numbered: [(Size, List<Size>)]) -> List<Finding> {
  claim every finding in result {
    finding.kind == kind
      and (every c in finding.cyrillic {
        any holder in holders { holder.has(c) }
      })
      and every l in finding.latin {
        any entry in numbered { entry.0 == l }
      }
  }

  claim every entry in numbered {
    every c: Size {
      if holds_any(holders, entry.1, c) {
        any finding in result { finding.cyrillic.has(c) and finding.latin.has(entry.0) }
      }
    }
  }

  // Latin entries that come to a key after the same earlier ones meet the same Cyrillic entries
  // there. They share a finding, or the report would grow with the square of the namesakes.
  var groups = Map<(Size, List<Size>), List<Size>>()
  for done, (at, keys) in numbered {
    invariant every entry in numbered[..done] { is_filed(groups, holders, entry.0, entry.1) }
    invariant every _, group in groups {
      every l in group {
        any entry in numbered { entry.0 == l }
      }
    }

    held = keys.filter(key => not holders[key].is_empty())
    for rank, key in held {
      invariant every entry in numbered[..done] { is_filed(groups, holders, entry.0, entry.1) }
      invariant is_filed(groups, holders, at, held[..rank])
      invariant every _, group in groups {
        every l in group {
          any entry in numbered { entry.0 == l }
        }
      }

      groups.get_or_insert((key, copy held[..rank]), []).push(at)
    }
  }

  var findings = List<Finding>()
  for (key, earlier), latin in groups {
    invariant every name, group in groups {
      every c: Size {
        if not _rest.has(name)
            and holders.get(name.0) is some(holder)
            and holder.has(c)
            and not holds_any(holders, name.1, c) {
          any finding in findings { finding.cyrillic.has(c) and finding.latin == group }
        }
      }
    }

    cyrillic = holders[key].keys().filter(at => not earlier.any(other => holders[other].has(at)))
    if not cyrillic.is_empty() { findings.push(Finding { kind, cyrillic, latin }) }
  }

  findings
}
