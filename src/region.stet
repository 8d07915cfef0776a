// Says which entries and findings are one regional office's.
import ./findings { Finding }
import ./pairing { Inputs }

// A region's entries, by their positions.
pub data Region { cyrillic: Set<Size>, latin: Set<Size> }

// They're the Cyrillic place `top`, each Latin entry that a finding shows beside it, and everything
// below any of these.
pub fn Region.new(inputs: Inputs, found: [Finding], top: Size) -> Region {
  beside = found.filter(finding => finding.cyrillic.has(top)).flat_map(finding => finding.latin)
  Region {
    cyrillic: inputs.cyrillic.with_all_below(Set.of([top])),
    latin: inputs.latin.with_all_below(Set.of(beside)),
  }
}

pub fn Region.keeps(self, finding: Finding) -> Bool {
  finding.cyrillic.any(at => @cyrillic.has(at)) or finding.latin.any(at => @latin.has(at))
}
