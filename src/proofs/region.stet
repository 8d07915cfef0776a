// What a region's report is proved to tell an office, and the terms and lemmas that this takes.
part of region

// Each of the region's entries has an outcome, and every finding that's kept shows one of them.
pub proof fn no_entry_drops_out(inputs: Inputs, top: Size) {
  claim if find(inputs) returns found
      and Region(inputs, found, top) returns region
      and region.select(found) returns kept {
    region.is_covered_by(kept) and every finding in kept { region.is_shown_in(finding) }
  }
}

// An office that's told of no problems has none.
pub proof fn no_problem_means_agreement(inputs: Inputs, top: Size) {
  require inputs.cyrillic.places.get(top) is some(place) and place.parent is none
  claim if find(inputs) returns found
      and Region(inputs, found, top) returns region
      and region.select(found) returns kept
      and kept.count(finding => finding.kind.is_problem) == 0 {
    region.agrees(inputs, pair(inputs))
  }

  if find(inputs) returns found
      and Region(inputs, found, top) returns region
      and region.select(found) returns kept
      and kept.count(finding => finding.kind.is_problem) == 0 {
    prove every finding in kept { not finding.kind.is_problem }
    no_problem_hides_in(region, top, found, inputs, pair(inputs))
  }
}

// Whether each of the region's entries has an outcome.
pub spec fn Region.is_covered_by(self, kept: [Finding]) -> Bool {
  (every c in @cyrillic {
    any finding in kept { finding.kind.is_outcome and finding.cyrillic.has(c) }
  })
    and every l in @latin {
      any finding in kept { finding.kind.is_outcome and finding.latin.has(l) }
    }
}

// Whether each of the region's places is right, and none of its Latin entries is left.
pub spec fn Region.agrees(self, inputs: Inputs, pairs: Pairing) -> Bool {
  (every c in @cyrillic { is_right(inputs, pairs, c) })
    and every l in @latin { pairs.of_latin.has(l) }
}

// An entry that isn't compared has an unpaired ancestor in the region, and that one is a problem.
proof fn no_problem_hides_in(
  region: Region,
  top: Size,
  found: [Finding],
  inputs: Inputs,
  pairs: Pairing,
) {
  require region.is_of(inputs, found, top)
  require inputs.cyrillic.places.get(top) is some(place) and place.parent is none
  require region.is_covered_by(found) and has_every_move(found, inputs, pairs)
  require every finding in found {
    finding.is_true(inputs, pairs) and not (region.is_shown_in(finding) and finding.kind.is_problem)
  }

  claim region.agrees(inputs, pairs)

  right_unless_hidden(region, found, inputs, pairs)

  // A finding that shows the top place and is no problem is a correct pair.
  prove every finding in found {
    if finding.cyrillic.has(top) { finding.kind is :correct }
  }

  prove every finding in found {
    if finding.cyrillic.has(top) {
      every l in finding.latin { pairs.of_latin.has(l) }
    }
  }

  prove every l in region.latin {
    pairs.of_latin.has(l) or inputs.latin.is_under(l, region.latin)
  }

  prove every c in region.cyrillic { c == top or inputs.cyrillic.is_under(c, region.cyrillic) }
  all_paired(region, inputs, pairs, inputs.cyrillic.places.size + inputs.latin.places.size)
}

proof fn right_unless_hidden(region: Region, found: [Finding], inputs: Inputs, pairs: Pairing) {
  require region.is_covered_by(found) and has_every_move(found, inputs, pairs)
  require every finding in found {
    finding.is_true(inputs, pairs) and not (region.is_shown_in(finding) and finding.kind.is_problem)
  }

  claim every c in region.cyrillic {
    is_right(inputs, pairs, c)
      or (inputs.cyrillic.places.get(c) is some(place) and not pairs.is_compared(place))
  }

  claim every l in region.latin {
    pairs.of_latin.has(l)
      or (inputs.latin.places.get(l) is some(place) and is_cut_off(place, pairs))
  }

  prove every l in region.latin {
    every finding in found {
      if finding.latin.has(l) { finding.kind is :correct | :not_compared }
    }
  }
}

proof fn all_paired(region: Region, inputs: Inputs, pairs: Pairing, count: Int) {
  require every c in region.cyrillic {
    pairs.of_cyrillic.has(c)
      or (inputs.cyrillic.is_under(c, region.cyrillic)
        and not pairs.is_compared(inputs.cyrillic.places[c]))
  }

  require every l in region.latin {
    pairs.of_latin.has(l)
      or (inputs.latin.is_under(l, region.latin) and is_cut_off(inputs.latin.places[l], pairs))
  }

  decreases max(count, 0)
  claim every c in region.cyrillic { c >= count or pairs.of_cyrillic.has(c) }
  claim every l in region.latin { l >= count or pairs.of_latin.has(l) }

  if count > 0 { all_paired(region, inputs, pairs, count - 1) }
}
