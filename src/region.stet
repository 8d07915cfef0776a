// Says which entries and findings are one regional office's.
import ./findings { Finding, covers_all, find, has_every_move, is_cut_off, is_right }
import ./pairing { Inputs, Pairing, pair }

// A region's entries, by their positions.
pub data Region { cyrillic: Set<Size>, latin: Set<Size> }

// Whether these are just the Cyrillic place `top`, each Latin entry that a finding shows beside it,
// and everything below any of those.
pub spec fn Region.is_of(self, inputs: Inputs, found: [Finding], top: Size) -> Bool {
  opaque

  (every c: Size {
    @cyrillic.has(c)
      == (c < inputs.cyrillic.places.size and (c == top or inputs.cyrillic.is_under(c, @cyrillic)))
  })
    and every l: Size {
      @latin.has(l)
        == (l < inputs.latin.places.size
          and (inputs.latin.is_under(l, @latin)
            or any finding in found { finding.cyrillic.has(top) and finding.latin.has(l) }))
    }
}

pub fn Region.new(inputs: Inputs, found: [Finding], top: Size) -> Region {
  claim result.is_of(inputs, found, top)
  claim every c in result.cyrillic { c < inputs.cyrillic.places.size }
  claim every l in result.latin { l < inputs.latin.places.size }
  claim if covers_all(found, inputs) { result.is_covered_by(found) }

  beside = found.filter(finding => finding.cyrillic.has(top)).flat_map(finding => finding.latin)
  Region {
    cyrillic: inputs.cyrillic.with_all_below(Set.of([top])),
    latin: inputs.latin.with_all_below(Set.of(beside)),
  }
}

spec fn Region.is_shown_in(self, finding: Finding) -> Bool {
  (any c in finding.cyrillic { @cyrillic.has(c) }) or any l in finding.latin { @latin.has(l) }
}

// Returns the findings that the region's report keeps, each whole and in its order.
pub fn Region.select(self, found: [Finding]) -> List<Finding> {
  claim every finding in result { found.has(finding) and @is_shown_in(finding) }
  claim every finding in found {
    if @is_shown_in(finding) { result.has(finding) }
  }

  claim if @is_covered_by(found) { @is_covered_by(result) }

  found.filter(finding => {
    finding.cyrillic.any(at => @cyrillic.has(at)) or finding.latin.any(at => @latin.has(at))
  })
}

// Each of the region's entries has an outcome, and every finding that's kept shows one of them.
pub proof fn no_entry_drops_out(inputs: Inputs, top: Size) {
  claim if find(inputs) returns found
      and Region(inputs, found, top) returns region
      and region.select(found) returns kept {
    region.is_covered_by(kept) and every finding in kept { region.is_shown_in(finding) }
  }
}

// An office that's told of no problems has none.
pub proof fn no_problem_means_agreement(inputs: Inputs, top: Size) {
  require inputs.cyrillic.places.get(top) is some(place) and place.parent is none
  claim if find(inputs) returns found
      and Region(inputs, found, top) returns region
      and region.select(found) returns kept
      and kept.count(finding => finding.kind.is_problem) == 0 {
    region.agrees(inputs, pair(inputs))
  }

  if find(inputs) returns found
      and Region(inputs, found, top) returns region
      and region.select(found) returns kept
      and kept.count(finding => finding.kind.is_problem) == 0 {
    prove every finding in kept { not finding.kind.is_problem }
    no_problem_hides_in(region, top, found, inputs, pair(inputs))
  }
}

// Whether each of the region's entries has an outcome.
pub spec fn Region.is_covered_by(self, kept: [Finding]) -> Bool {
  (every c in @cyrillic {
    any finding in kept { finding.kind.is_outcome and finding.cyrillic.has(c) }
  })
    and every l in @latin {
      any finding in kept { finding.kind.is_outcome and finding.latin.has(l) }
    }
}

// Whether each of the region's places is right, and none of its Latin entries is left.
pub spec fn Region.agrees(self, inputs: Inputs, pairs: Pairing) -> Bool {
  (every c in @cyrillic { is_right(inputs, pairs, c) })
    and every l in @latin { pairs.of_latin.has(l) }
}

// An entry that isn't compared has an unpaired ancestor in the region, and that one is a problem.
proof fn no_problem_hides_in(
  region: Region,
  top: Size,
  found: [Finding],
  inputs: Inputs,
  pairs: Pairing,
) {
  require region.is_of(inputs, found, top)
  require inputs.cyrillic.places.get(top) is some(place) and place.parent is none
  require region.is_covered_by(found) and has_every_move(found, inputs, pairs)
  require every finding in found {
    finding.is_true(inputs, pairs) and not (region.is_shown_in(finding) and finding.kind.is_problem)
  }

  claim region.agrees(inputs, pairs)

  right_unless_hidden(region, found, inputs, pairs)

  // A finding that shows the top place and is no problem is a correct pair.
  prove every finding in found {
    if finding.cyrillic.has(top) { finding.kind is :correct }
  }

  prove every finding in found {
    if finding.cyrillic.has(top) {
      every l in finding.latin { pairs.of_latin.has(l) }
    }
  }

  prove every l in region.latin {
    pairs.of_latin.has(l) or inputs.latin.is_under(l, region.latin)
  }

  prove every c in region.cyrillic { c == top or inputs.cyrillic.is_under(c, region.cyrillic) }
  all_paired(region, inputs, pairs, inputs.cyrillic.places.size + inputs.latin.places.size)
}

proof fn right_unless_hidden(region: Region, found: [Finding], inputs: Inputs, pairs: Pairing) {
  require region.is_covered_by(found) and has_every_move(found, inputs, pairs)
  require every finding in found {
    finding.is_true(inputs, pairs) and not (region.is_shown_in(finding) and finding.kind.is_problem)
  }

  claim every c in region.cyrillic {
    is_right(inputs, pairs, c)
      or (inputs.cyrillic.places.get(c) is some(place) and not pairs.is_compared(place))
  }

  claim every l in region.latin {
    pairs.of_latin.has(l)
      or (inputs.latin.places.get(l) is some(place) and is_cut_off(place, pairs))
  }

  prove every l in region.latin {
    every finding in found {
      if finding.latin.has(l) { finding.kind is :correct | :not_compared }
    }
  }
}

proof fn all_paired(region: Region, inputs: Inputs, pairs: Pairing, count: Int) {
  require every c in region.cyrillic {
    pairs.of_cyrillic.has(c)
      or (inputs.cyrillic.is_under(c, region.cyrillic)
        and not pairs.is_compared(inputs.cyrillic.places[c]))
  }

  require every l in region.latin {
    pairs.of_latin.has(l)
      or (inputs.latin.is_under(l, region.latin) and is_cut_off(inputs.latin.places[l], pairs))
  }

  decreases max(count, 0)
  claim every c in region.cyrillic { c >= count or pairs.of_cyrillic.has(c) }
  claim every l in region.latin { l >= count or pairs.of_latin.has(l) }

  if count > 0 { all_paired(region, inputs, pairs, count - 1) }
}
