// Says which entries and findings are one regional office's.
part proofs/region

import ./findings { Finding, covers_all, find, has_every_move, is_cut_off, is_right }
import ./pairing { Inputs, Pairing, pair }

// A region's entries, by their positions.
pub data Region { cyrillic: Set<Size>, latin: Set<Size> }

// Whether these are just the Cyrillic place `top`, each Latin entry that a finding shows beside it,
// and everything below any of those.
pub spec fn Region.is_of(self, inputs: Inputs, found: [Finding], top: Size) -> Bool {
  opaque

  (every c: Size {
    @cyrillic.has(c)
      == (c < inputs.cyrillic.places.size and (c == top or inputs.cyrillic.is_under(c, @cyrillic)))
  })
    and every l: Size {
      @latin.has(l)
        == (l < inputs.latin.places.size
          and (inputs.latin.is_under(l, @latin)
            or any finding in found { finding.cyrillic.has(top) and finding.latin.has(l) }))
    }
}

pub fn Region.new(inputs: Inputs, found: [Finding], top: Size) -> Region {
  claim result.is_of(inputs, found, top)
  claim every c in result.cyrillic { c < inputs.cyrillic.places.size }
  claim every l in result.latin { l < inputs.latin.places.size }
  claim if covers_all(found, inputs) { result.is_covered_by(found) }

  beside = found.filter(finding => finding.cyrillic.has(top)).flat_map(finding => finding.latin)
  Region {
    cyrillic: inputs.cyrillic.with_all_below(Set.of([top])),
    latin: inputs.latin.with_all_below(Set.of(beside)),
  }
}

spec fn Region.is_shown_in(self, finding: Finding) -> Bool {
  (any c in finding.cyrillic { @cyrillic.has(c) }) or any l in finding.latin { @latin.has(l) }
}

// Returns the findings that the region's report keeps, each whole and in its order.
pub fn Region.select(self, found: [Finding]) -> List<Finding> {
  claim every finding in result { found.has(finding) and @is_shown_in(finding) }
  claim every finding in found {
    if @is_shown_in(finding) { result.has(finding) }
  }

  claim if @is_covered_by(found) { @is_covered_by(result) }

  found.filter(finding => {
    finding.cyrillic.any(at => @cyrillic.has(at)) or finding.latin.any(at => @latin.has(at))
  })
}
