// The lemmas that take the draft's claims to those of `pair`, once the crossed pairs are undone.
part of pairing

// Undoing changes nothing of what fits under the parents that keep their partners.
proof fn siblings_still_fit(drafted: Pairing, made: Pairing, inputs: Inputs) {
  require made.is_uncrossed(drafted, inputs)
  claim every c: Size, l: Size, source: Source {
    if made.fits(inputs, c, l, source) { drafted.fits(inputs, c, l, source) }
  }

  claim every a: Size, b: Size, l: Size, one: Source, other: Source {
    if made.fits(inputs, a, l, one) and drafted.fits(inputs, b, l, other) {
      made.fits(inputs, b, l, other)
    }
  }

  claim every c: Size, a: Size, b: Size, one: Source, other: Source {
    if made.fits(inputs, c, a, one) and drafted.fits(inputs, c, b, other) {
      made.fits(inputs, c, b, other)
    }
  }
}

proof fn undoing_keeps_fits(
  drafted: Pairing,
  made: Pairing,
  inputs: Inputs,
  slots: Map<Slot, Occupants>,
) {
  require drafted.has_sure_pairs(inputs, slots) and made.is_uncrossed(drafted, inputs)
  claim made.has_sure_pairs(inputs, slots)
  claim every l, holder in made.of_latin { drafted.of_latin.get(l) == holder }
  claim every c: Size, l: Size {
    if made.fits(inputs, c, l, :exception) {
      drafted.fits(inputs, c, l, :exception) and not made.is_hidden(inputs, c)
    }
  }
}

// An entry there loses its partner only by a crossing, and still fits it.
proof fn lost_pairs_still_fit(
  drafted: Pairing,
  made: Pairing,
  inputs: Inputs,
  slots: Map<Slot, Occupants>,
  c: Size,
  l: Size,
) {
  require drafted.has_sure_pairs(inputs, slots) and made.is_uncrossed(drafted, inputs)
  claim if made.could_pair(inputs, c, l)
      and drafted.of_cyrillic.get(c) is some(lost)
      and not made.of_cyrillic.has(c) {
    not made.of_latin.has(lost.at) and made.could_pair(inputs, c, lost.at)
  }

  claim if made.could_pair(inputs, c, l)
      and drafted.of_latin.get(l) is some(lost)
      and not made.of_latin.has(l) {
    not made.of_cyrillic.has(lost)
      and made.could_pair(inputs, lost, l)
      and drafted.is_crossed(inputs, lost)
  }

  if made.could_pair(inputs, c, l) {
    if drafted.of_cyrillic.get(c) is some(lost) {
      prove lost.basis is :spelling(source) and made.fits(inputs, c, lost.at, source)
    }

    if drafted.of_latin.get(l) is some(lost) {
      prove drafted.of_cyrillic.get(lost)?.basis is some(:spelling(source))
        and made.fits(inputs, lost, l, source)
    }
  }
}

// So an entry that's stranded was unpaired in the draft too.
proof fn undoing_strands_nothing(
  drafted: Pairing,
  made: Pairing,
  inputs: Inputs,
  slots: Map<Slot, Occupants>,
) {
  require drafted.has_sure_pairs(inputs, slots) and made.is_uncrossed(drafted, inputs)
  claim made.mixes_up_nothing(inputs)

  prove every c: Size, l: Size {
    if made.could_pair(inputs, c, l) {
      drafted.could_pair(inputs, c, l)
        and not (made.strands_cyrillic(inputs, c) and drafted.of_cyrillic.has(c))
        and not (made.strands_latin(inputs, l) and drafted.of_latin.has(l))
    }
  } by {
    siblings_still_fit(drafted, made, inputs)
    lost_pairs_still_fit(drafted, made, inputs, slots, c, l)
  }
}

proof fn tie_stays_real(
  drafted: Draft,
  made: Pairing,
  inputs: Inputs,
  slots: Map<Slot, Occupants>,
  c: Size,
  tie: Partner,
) {
  require drafted.pairs.has_sure_pairs(inputs, slots) and made.is_uncrossed(drafted.pairs, inputs)
  require made.has_best_ties(inputs, inputs.cyrillic.places.size) and made.tied_for.get(c) == tie
  require drafted.has_fair_ties(inputs)
  claim made.is_real_tie(inputs, c, tie)

  siblings_still_fit(drafted.pairs, made, inputs)
  undoing_keeps_fits(drafted.pairs, made, inputs, slots)
  prove made.could_pair(inputs, c, tie.at)
  lost_pairs_still_fit(drafted.pairs, made, inputs, slots, c, tie.at)
  if drafted.pairs.of_latin.get(tie.at) is some(lost) {
    // The entry is sought by the partner that it lost, and by the place that crossed them.
    prove any other: Size {
      other != lost and not made.of_cyrillic.has(other) and made.could_pair(inputs, other, tie.at)
    }

    prove made.is_real_tie(inputs, c, tie)
  } else if tie.basis is :spelling(source) {
    // The draft had this tie too.
    prove drafted.pairs.fits(inputs, c, tie.at, source)
    prove drafted.pairs.has_had_turn(inputs, c, source)
    prove drafted.pairs.pick(c) is some(first)
      and first.basis is :spelling(best)
      and best.rank() <= source.rank()
      and made.fits(inputs, c, first.at, best)
      and not made.of_latin.has(first.at)
    prove drafted.pairs.pick(c)?.basis == tie.basis
    if drafted.pairs.tied_for.get(c) is some(first) {
      rival_stays(drafted, made, inputs, c, tie, first)
    }

    prove not drafted.pairs.of_cyrillic.has(c)
  }
}

proof fn rival_stays(
  drafted: Draft,
  made: Pairing,
  inputs: Inputs,
  c: Size,
  tie: Partner,
  first: Partner,
) {
  require made.is_uncrossed(drafted.pairs, inputs)
    and every other, _ in drafted.pairs.tied_for { not drafted.pairs.of_cyrillic.has(other) }
  require first.basis == tie.basis
    and tie.basis is :spelling(source)
    and made.fits(inputs, c, tie.at, source)
    and made.fits(inputs, c, first.at, source)
  require (any l: Size {
    l != first.at and drafted.pairs.supports(inputs, c, l, first.basis)
  }) or drafted.is_contested(inputs, c, first)

  claim made.is_real_tie(inputs, c, tie)

  prove every other: Size, basis: Basis {
    if drafted.contests(inputs, other, first.at, basis) {
      not made.of_cyrillic.has(other) and made.could_pair(inputs, other, first.at)
    }
  }
}

proof fn undoing_leaves_real_ties(
  drafted: Draft,
  made: Pairing,
  inputs: Inputs,
  slots: Map<Slot, Occupants>,
) {
  require drafted.pairs.has_sure_pairs(inputs, slots) and made.is_uncrossed(drafted.pairs, inputs)
  require made.has_best_ties(inputs, inputs.cyrillic.places.size) and drafted.has_fair_ties(inputs)
  claim every c, tie in made.tied_for { made.is_real_tie(inputs, c, tie) } by {
    tie_stays_real(drafted, made, inputs, slots, c, tie)
  }
}
