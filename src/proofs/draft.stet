// What holds between one turn of the draft and the next.
part of pairing

// Whether the slots hold just the unlinked ones among the first `count` Latin entries.
spec fn indexes(slots: Map<Slot, Occupants>, inputs: Inputs, count: Int) -> Bool {
  places = inputs.latin.places[..]
  (every slot, occupants in slots {
    occupants.first <= occupants.last < count <= places.size
      and occupants.count >= 1
      and (occupants.count == 1) == (occupants.first == occupants.last)
      and slot_of(places[occupants.first]) == slot
      and slot_of(places[occupants.last]) == slot
      and inputs.link_of_latin(occupants.first) is none
      and inputs.link_of_latin(occupants.last) is none
  })
    and every at, place in places {
      at >= count
        or inputs.link_of_latin(at) is not none
        or (slots.get(slot_of(place)) is some(occupants)
          and occupants.first <= at <= occupants.last)
    }
}

// Families are numbered in the order that they're paired in.
spec fn family_of(inputs: Inputs, c: Size) -> Int {
  if inputs.cyrillic.places.get(c)?.parent is some(parent) { parent + 1 } else { 0 }
}

// Whether this entry's turn on this basis comes in the given round, or before it.
spec fn is_by(inputs: Inputs, c: Size, basis: Basis, family: Int, rank: Int) -> Bool {
  family_of(inputs, c) < family or (family_of(inputs, c) == family and basis.rank() <= rank)
}

spec fn has_namesake(inputs: Inputs, slots: Map<Slot, Occupants>, l: Size) -> Bool {
  inputs.latin.places.get(l) is some(place)
    and slots.get(slot_of(place)) is some(occupants)
    and occupants.first != occupants.last
}

// Whether the first `count` places have their linked partners, and nothing else has happened.
spec fn Pairing.has_only_links(self, inputs: Inputs, count: Int) -> Bool {
  @tied_for.is_empty()
    and (every c, partner in @of_cyrillic {
      c < count and partner.basis is :link and inputs.are_linked(c, partner.at)
    })
    and @keeps_links(inputs, count)
}

spec fn Pairing.keeps_links(self, inputs: Inputs, count: Int) -> Bool {
  every c: Size, l: Size {
    if c < count and inputs.are_linked(c, l) {
      @of_cyrillic.get(c) == Partner { at: l, basis: :link }
    }
  }
}

spec fn Draft.is_sound(
  self,
  inputs: Inputs,
  slots: Map<Slot, Occupants>,
  family: Int,
  rank: Int,
) -> Bool {
  @pairs.keeps_links(inputs, inputs.cyrillic.places.size)
    and @do_picks_fit(inputs, slots, family, rank)
    and @are_ties_real(inputs, slots)
    and @are_suitors_real(inputs, family, rank)
}

spec fn Draft.do_picks_fit(
  self,
  inputs: Inputs,
  slots: Map<Slot, Occupants>,
  family: Int,
  rank: Int,
) -> Bool {
  (every c, partner in @pairs.of_cyrillic {
    @pairs.supports(inputs, c, partner.at, partner.basis)
      and (partner.basis is :link
        or (is_by(inputs, c, partner.basis, family, rank)
          and not has_namesake(inputs, slots, partner.at)))
      and not @suitors.has(partner.at)
      and not @pairs.tied_for.has(c)
  })
    and (every c, tie in @pairs.tied_for {
      @pairs.supports(inputs, c, tie.at, tie.basis)
        and tie.basis is not :link
        and is_by(inputs, c, tie.basis, family, rank)
        and @is_suitor(c, tie.at)
    })
}

// A tie for a single Latin entry has a rival, so either may lose it.
spec fn Draft.are_ties_real(self, inputs: Inputs, slots: Map<Slot, Occupants>) -> Bool {
  every c, tie in @pairs.tied_for {
    has_namesake(inputs, slots, tie.at) or (@crowded.has(tie) and @is_contested(inputs, c, tie))
  }
}

spec fn Draft.are_suitors_real(self, inputs: Inputs, family: Int, rank: Int) -> Bool {
  every l, _ in @suitors {
    any c: Size, basis: Basis {
      @is_suitor(c, l) and @contests(inputs, c, l, basis) and is_by(inputs, c, basis, family, rank)
    }
  }
}

// An entry that may lose an earlier tie lets no other take a Latin one that it fits by this source.
spec fn Draft.stays_rival(
  self,
  inputs: Inputs,
  slots: Map<Slot, Occupants>,
  c: Size,
  source: Source,
) -> Bool {
  every l: Size {
    if @pairs.fits(inputs, c, l, source)
        and @may_lose_tie(c)
        and @pairs.has_picked_by(c, source.rank() - 1) {
      has_namesake(inputs, slots, l)
        or @suitors.has(l)
        or (@pairs.of_latin.get(l) is some(holder)
          and @pairs.of_cyrillic.get(holder) is some(won)
          and won.basis.rank() < source.rank())
    }
  }
}

spec fn Draft.is_complete(
  self,
  inputs: Inputs,
  slots: Map<Slot, Occupants>,
  family: Int,
  rank: Int,
) -> Bool {
  every c: Size, source: Source {
    if is_by(inputs, c, :spelling(source), family, rank - 1) {
      @pairs.has_had_turn(inputs, c, source) and @stays_rival(inputs, slots, c, source)
    }
  }
}

spec fn Draft.may_bid(self, at: Size, wanted: Partner) -> Bool {
  not @pairs.of_cyrillic.has(at)
    and (not @pairs.tied_for.has(at) or @may_lose_tie(at))
    and match @pairs.of_latin.get(wanted.at) {
      none => true
      some(holder) => @pairs.of_cyrillic.get(holder) == wanted and not @pairs.tied_for.has(holder)
    }
}

spec fn Draft.is_suitor(self, c: Size, l: Size) -> Bool {
  @suitors.get(l) is some(rivals) and rivals.has(c)
}

// A bid changes nothing but who has, or is tied for, the entry that's wanted.
spec fn Draft.follows_bid(self, before: Draft, at: Size, wanted: Partner, room: Int) -> Bool {
  @pairs.pick(at) == (before.pairs.pick(at) else wanted)
    and (every c: Size { c == at or @pairs.pick(c) == before.pairs.pick(c) })
    and (every c: Size {
      c == at
        or before.pairs.of_latin.get(wanted.at) == c
        or (@pairs.of_cyrillic.get(c) == before.pairs.of_cyrillic.get(c)
          and @pairs.tied_for.get(c) == before.pairs.tied_for.get(c))
    })
    and (every l: Size {
      l == wanted.at
        or (@pairs.of_latin.get(l) == before.pairs.of_latin.get(l)
          and @suitors.has(l) == before.suitors.has(l))
    })
    and (every c, tie in before.pairs.tied_for { @pairs.tied_for.get(c) == tie })
    and (every c, tie in @pairs.tied_for { before.pairs.tied_for.has(c) or tie == wanted })
    and (every tie in before.crowded { @crowded.has(tie) })
    and (every tie in @crowded { tie == wanted or before.crowded.has(tie) })
    and (every c: Size, l: Size {
      if before.is_suitor(c, l) { @is_suitor(c, l) }
    })
    and @pairs.tied_for.has(at)
      == (room > 1
        or before.pairs.of_latin.has(wanted.at)
        or before.suitors.has(wanted.at)
        or before.pairs.tied_for.has(at))
    and @pairs.tied_for.has(at) != @pairs.of_cyrillic.has(at)
    and @pairs.tied_for.has(at) == @suitors.has(wanted.at)
    and @pairs.tied_for.has(at) == @is_suitor(at, wanted.at)
    and every c: Size {
      (before.pairs.of_latin.get(wanted.at) != c
          or (not @pairs.of_cyrillic.has(c) and @is_suitor(c, wanted.at)))
        and (room != 1
          or c == at
          or not (before.pairs.of_latin.get(wanted.at) == c or before.is_suitor(c, wanted.at))
          or @crowded.has(wanted))
    }
}

// What fits a place depends only on its parent's partner, which its own family's turns leave alone.
spec fn Pairing.fits_as(self, before: Pairing, inputs: Inputs, family: Int) -> Bool {
  every c: Size, l: Size, source: Source {
    if family_of(inputs, c) <= family {
      @fits(inputs, c, l, source) == before.fits(inputs, c, l, source)
    }
  }
}

proof fn bid_is_sound(
  before: Draft,
  after: Draft,
  inputs: Inputs,
  slots: Map<Slot, Occupants>,
  at: Size,
  wanted: Partner,
  room: Int,
) {
  require before.may_bid(at, wanted) and after.follows_bid(before, at, wanted, room)
  require wanted.basis is not :link and before.pairs.supports(inputs, at, wanted.at, wanted.basis)
  require after.pairs.fits_as(before.pairs, inputs, family_of(inputs, at))
  require room >= 1 and has_namesake(inputs, slots, wanted.at) == (room > 1)
  require before.is_sound(inputs, slots, family_of(inputs, at), wanted.basis.rank())
  claim after.pairs.keeps_links(inputs, inputs.cyrillic.places.size)
  claim after.do_picks_fit(inputs, slots, family_of(inputs, at), wanted.basis.rank())
  claim after.are_ties_real(inputs, slots)
  claim after.are_suitors_real(inputs, family_of(inputs, at), wanted.basis.rank())

  // The earlier ties keep their rivals.
  prove every c: Size, l: Size, basis: Basis {
    if family_of(inputs, c) <= family_of(inputs, at) and before.contests(inputs, c, l, basis) {
      after.contests(inputs, c, l, basis)
    }
  }

  rivals_are_siblings(before.pairs, inputs)
  prove every c, tie in before.pairs.tied_for {
    if before.is_contested(inputs, c, tie) { after.is_contested(inputs, c, tie) }
  }

  prove if after.pairs.tied_for.has(at) { after.contests(inputs, at, wanted.at, wanted.basis) }
  prove every c, tie in after.pairs.tied_for {
    before.pairs.tied_for.get(c) == tie
      or (tie == wanted and (c == at or before.pairs.of_latin.get(wanted.at) == c))
  }

  earlier_ties_stay_real(before, after, inputs, slots)

  // Each contested entry keeps its suitors, and a new one has the bidder.
  prove every l, _ in before.suitors {
    any c: Size, basis: Basis {
      after.is_suitor(c, l)
        and after.contests(inputs, c, l, basis)
        and is_by(inputs, c, basis, family_of(inputs, at), wanted.basis.rank())
    }
  }

  prove every l, _ in after.suitors {
    before.suitors.has(l) or (l == wanted.at and after.pairs.tied_for.has(at))
  }

  prove if after.pairs.tied_for.has(at) {
    after.is_suitor(at, wanted.at)
      and is_by(inputs, at, wanted.basis, family_of(inputs, at), wanted.basis.rank())
  }

  prove after.are_suitors_real(inputs, family_of(inputs, at), wanted.basis.rank())

  // Each pair is the bidder's, or one that the bid didn't touch.
  prove every c, partner in after.pairs.of_cyrillic {
    if c == at { partner == wanted } else { before.pairs.of_latin.get(wanted.at) != c }
  }

  prove every c, partner in after.pairs.of_cyrillic {
    c == at or (before.pairs.of_cyrillic.get(c) == partner and partner.at != wanted.at)
  }

  prove every c, partner in after.pairs.of_cyrillic {
    after.pairs.supports(inputs, c, partner.at, partner.basis)
  }

  prove every c, partner in after.pairs.of_cyrillic {
    not after.suitors.has(partner.at) and not after.pairs.tied_for.has(c)
  }

  prove after.do_picks_fit(inputs, slots, family_of(inputs, at), wanted.basis.rank())

  // A new tie's rival is the entry's last holder, or an earlier suitor.
  if before.pairs.of_latin.get(wanted.at) is some(holder) {
    prove holder != at and after.crowded.has(wanted)
    prove after.contests(inputs, holder, wanted.at, wanted.basis)
    prove after.is_contested(inputs, at, wanted)
    prove after.is_contested(inputs, holder, wanted)
  } else if before.suitors.has(wanted.at) and not before.pairs.tied_for.has(at) and room == 1 {
    prove before.is_contested(inputs, at, wanted)
    prove after.crowded.has(wanted)
    prove after.is_contested(inputs, at, wanted)
  }
}

proof fn earlier_ties_stay_real(
  before: Draft,
  after: Draft,
  inputs: Inputs,
  slots: Map<Slot, Occupants>,
) {
  require before.are_ties_real(inputs, slots)
  require every tie in before.crowded { after.crowded.has(tie) }
  require every c, tie in before.pairs.tied_for { after.pairs.tied_for.get(c) == tie }
  require every c, tie in before.pairs.tied_for {
    if before.is_contested(inputs, c, tie) { after.is_contested(inputs, c, tie) }
  }

  claim every c, tie in after.pairs.tied_for {
    if before.pairs.tied_for.has(c) and not has_namesake(inputs, slots, tie.at) {
      after.crowded.has(tie) and after.is_contested(inputs, c, tie)
    }
  }
}

proof fn bid_undoes_no_turn(
  before: Draft,
  after: Draft,
  inputs: Inputs,
  slots: Map<Slot, Occupants>,
  at: Size,
  wanted: Partner,
  room: Int,
) {
  require before.may_bid(at, wanted) and after.follows_bid(before, at, wanted, room)
  require wanted.basis is not :link and before.pairs.supports(inputs, at, wanted.at, wanted.basis)
  require after.pairs.fits_as(before.pairs, inputs, family_of(inputs, at))
  require before.do_picks_fit(inputs, slots, family_of(inputs, at), wanted.basis.rank())
  claim every c: Size, source: Source {
    if is_by(inputs, c, :spelling(source), family_of(inputs, at), wanted.basis.rank())
        and before.pairs.has_had_turn(inputs, c, source) {
      after.pairs.has_had_turn(inputs, c, source)
    }
  }

  claim every c: Size, source: Source {
    if is_by(inputs, c, :spelling(source), family_of(inputs, at), wanted.basis.rank())
        and before.stays_rival(inputs, slots, c, source) {
      after.stays_rival(inputs, slots, c, source)
    }
  }

  rivals_are_siblings(before.pairs, inputs)
  prove every c: Size, source: Source {
    if is_by(inputs, c, :spelling(source), family_of(inputs, at), wanted.basis.rank())
        and after.may_lose_tie(c)
        and after.pairs.has_picked_by(c, source.rank() - 1) {
      before.may_lose_tie(c) and before.pairs.has_picked_by(c, source.rank() - 1)
    }
  }
}

proof fn rivals_are_siblings(pairs: Pairing, inputs: Inputs) {
  claim every a: Size, b: Size, l: Size, one: Basis, other: Basis {
    if pairs.supports(inputs, a, l, one) and pairs.supports(inputs, b, l, other) {
      family_of(inputs, a) == family_of(inputs, b)
    }
  }
}
