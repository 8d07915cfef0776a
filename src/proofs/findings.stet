// The terms that the proofs of findings.stet use along the way.
part of findings

// The findings so far are true, and each entry has an outcome in them or is one of these.
spec fn Leftovers.accounts_for_rest(
  self,
  findings: [Finding],
  inputs: Inputs,
  pairs: Pairing,
) -> Bool {
  (every finding in findings { finding.is_true(inputs, pairs) })
    and (every c in @cyrillic {
      c < inputs.cyrillic.places.size and not pairs.of_cyrillic.has(c)
    })
    and (every l in @latin { l < inputs.latin.places.size and not pairs.of_latin.has(l) })
    and (every c, _ in inputs.cyrillic.places {
      @cyrillic.has(c)
        or any finding in findings { finding.kind.is_outcome and finding.cyrillic.has(c) }
    })
    and (every l, _ in inputs.latin.places {
      @latin.has(l) or any finding in findings { finding.kind.is_outcome and finding.latin.has(l) }
    })
}

// Whether the findings are all of one kind and were taken from `before`, which left these.
spec fn Leftovers.is_left_by(self, before: Leftovers, findings: [Finding], kind: Kind) -> Bool {
  @is_rest_of(before, findings)
    and every finding in findings { finding.kind == kind and before.has_all(finding) }
}

spec fn Leftovers.has_all(self, finding: Finding) -> Bool {
  (every c in finding.cyrillic { @cyrillic.has(c) }) and every l in finding.latin { @latin.has(l) }
}

spec fn Leftovers.has_side_of(self, finding: Finding) -> Bool {
  (every c in finding.cyrillic { @cyrillic.has(c) }) or every l in finding.latin { @latin.has(l) }
}

spec fn Finding.is_part_of(self, whole: Finding) -> Bool {
  @kind == whole.kind
    and (every c in @cyrillic { whole.cyrillic.has(c) })
    and every l in @latin { whole.latin.has(l) }
}

// Whether these are the entries of `before` that aren't in the findings.
spec fn Leftovers.is_rest_of(self, before: Leftovers, findings: [Finding]) -> Bool {
  (every finding in findings {
    (every c in finding.cyrillic { not @cyrillic.has(c) })
      and every l in finding.latin { not @latin.has(l) }
  })
    and (every c in @cyrillic { before.cyrillic.has(c) })
    and (every l in @latin { before.latin.has(l) })
    and (every c in before.cyrillic {
      @cyrillic.has(c) or any finding in findings { finding.cyrillic.has(c) }
    })
    and every l in before.latin {
      @latin.has(l) or any finding in findings { finding.latin.has(l) }
    }
}

// Whether `numbers` has the number of each of these keys.
spec fn are_numbered<K: Key + Copy + Owned>(
  number_of: Map<K, Size>,
  keys: [K],
  numbers: [Size],
) -> Bool {
  every key in keys { number_of.get(key) is some(number) and numbers.has(number) }
}

// Whether the Cyrillic entry `c` is a holder of each of these keys that has a number.
spec fn are_held<K: Key + Copy + Owned>(
  number_of: Map<K, Size>,
  holders: [Set<Size>],
  keys: [K],
  c: Size,
) -> Bool {
  every key in keys {
    if number_of.get(key) is some(number) { holders.get(number) is some(holder) and holder.has(c) }
  }
}

// Whether each set of holders is as it was, except that it may have gained `at`.
spec fn only_gain(holders: [Set<Size>], before: [Set<Size>], at: Size) -> Bool {
  holders.size == before.size and every number, holder in holders {
    (every c in holder { c == at or before[number].has(c) })
      and every c in before[number] { holder.has(c) }
  }
}

spec fn holds_any(holders: [Set<Size>], numbers: [Size], c: Size) -> Bool {
  any number in numbers { holders.get(number) is some(holder) and holder.has(c) }
}

// Whether the Cyrillic entry `c` is at this meeting.
spec fn Meeting.has_holder(self, holders: [Set<Size>], c: Size) -> Bool {
  holders.get(@number) is some(holder) and holder.has(c) and not holds_any(holders, @earlier, c)
}

// Whether each holder of one of these numbers is at some meeting with the Latin entry `l`.
spec fn is_filed(
  groups: Map<Meeting, List<Size>>,
  holders: [Set<Size>],
  l: Size,
  numbers: [Size],
) -> Bool {
  every c: Size {
    if holds_any(holders, numbers, c) {
      any meeting, group in groups { group.has(l) and meeting.has_holder(holders, c) }
    }
  }
}

spec fn are_drawn_from(groups: Map<Meeting, List<Size>>, latin: [Numbered]) -> Bool {
  every _, group in groups {
    every l in group {
      any entry in latin { entry.at == l }
    }
  }
}

spec fn Finding.is_about(self, side: Alphabet, at: Int) -> Bool {
  match side {
    :cyrillic => @cyrillic is [c] and c == at and @latin is []
    :latin => @latin is [l] and l == at and @cyrillic is []
  }
}

// Of the first `count` places, each group has just those that become its key.
spec fn are_sharers(
  sharers: Map<(Size?, Text), Set<Size>>,
  inputs: Inputs,
  pairs: Pairing,
  count: Int,
) -> Bool {
  every c: Size, key: (Size?, Text) {
    (sharers.get(key) is some(group) and group.has(c))
      == (c < count and becomes(inputs, pairs, c, key))
  }
}

// An entry that isn't compared has an unpaired ancestor that is, and that one is a problem.
proof fn no_problem_hides(findings: [Finding], inputs: Inputs, pairs: Pairing) {
  require covers_all(findings, inputs) and has_every_move(findings, inputs, pairs)
  require every finding in findings {
    finding.is_true(inputs, pairs) and not finding.kind.is_problem
  }

  claim registers_agree(inputs, pairs)

  all_paired(inputs, pairs, inputs.cyrillic.places.size + inputs.latin.places.size)
}

proof fn all_paired(inputs: Inputs, pairs: Pairing, count: Int) {
  require every c, place in inputs.cyrillic.places {
    pairs.of_cyrillic.has(c) or not pairs.is_compared(place)
  }

  require every l, place in inputs.latin.places {
    pairs.of_latin.has(l) or is_cut_off(place, pairs)
  }

  decreases max(count, 0)
  claim every c: Size {
    c >= min(count, inputs.cyrillic.places.size) or pairs.of_cyrillic.has(c)
  }

  claim every l: Size {
    l >= min(count, inputs.latin.places.size) or pairs.of_latin.has(l)
  }

  if count > 0 { all_paired(inputs, pairs, count - 1) }
}
