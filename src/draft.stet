// Drafts the pairs, round by round.
//
// The linked entries are paired first, and take no further part. Then, under each pair of parents,
// there's a round for each source of spellings, in order of priority. A round pairs two entries
// only if neither has a rival in it. A place that may lose its tie is still a rival in later
// rounds.
part of pairing

// The pairs and ties so far, and what the rounds have to remember about each tie. A place keeps the
// first tie that it meets, since a later round has weaker evidence.
type Draft {
  pairs: Pairing,
  suitors: Map<Size, Set<Size>> = Map(),  // the places that contest a slot, by its first entry
  crowded: Set<Partner> = Set(),          // the ties that have more suitors than Latin entries
}

// Whether this Cyrillic entry's tie has too few Latin entries to go around, so that its own may be
// spelled another way.
fn Draft.may_lose_tie(self, at: Size) -> Bool {
  @pairs.tied_for.get(at) is some(tie) and @crowded.has(tie)
}

// An entry passes over a Latin one that fits it only if a better source has paired that one.
spec fn Pairing.has_had_turn(self, inputs: Inputs, c: Size, source: Source) -> Bool {
  every l: Size {
    if @fits(inputs, c, l, source) {
      @has_picked_by(c, source.rank())
        or (@of_latin.get(l) is some(holder)
          and @of_cyrillic.get(holder) is some(won)
          and won.basis.rank() < source.rank())
    }
  }
}

// Whether either entry also fits some other one, by this source or a better one.
spec fn Pairing.has_rival(self, inputs: Inputs, c: Size, l: Size, source: Source) -> Bool {
  any other: Size, better: Source {
    better.rank() <= source.rank()
      and ((other != l and @fits(inputs, c, other, better))
        or (other != c and @fits(inputs, other, l, better)))
  }
}

// Whether another place is tied for this Latin entry, or may lose its own tie and fits this one, by
// a source that's at least as good.
spec fn Draft.is_contested(self, inputs: Inputs, c: Size, tie: Partner) -> Bool {
  any other: Size, basis: Basis {
    other != c and basis.rank() <= tie.basis.rank() and @contests(inputs, other, tie.at, basis)
  }
}

spec fn Draft.contests(self, inputs: Inputs, c: Size, l: Size, basis: Basis) -> Bool {
  @pairs.supports(inputs, c, l, basis) and (@pairs.tied_for.get(c)?.at == l or @may_lose_tie(c))
}

// Whether each place has had its turns, and each tie is over a namesake or is contested.
spec fn Draft.has_fair_ties(self, inputs: Inputs) -> Bool {
  (every c: Size, source: Source { @pairs.has_had_turn(inputs, c, source) })
    and every c, tie in @pairs.tied_for {
      @pairs.supports(inputs, c, tie.at, tie.basis)
        and not @pairs.of_cyrillic.has(c)
        and not @pairs.of_latin.has(tie.at)
        and ((any l: Size { l != tie.at and @pairs.supports(inputs, c, l, tie.basis) })
          or @is_contested(inputs, c, tie))
    }
}

// Whether the links are kept, and each other pair fits and has no namesake.
spec fn Pairing.has_sure_pairs(self, inputs: Inputs, slots: Map<Slot, Occupants>) -> Bool {
  indexes(slots, inputs, inputs.latin.places.size)
    and @keeps_links(inputs, inputs.cyrillic.places.size)
    and every c, partner in @of_cyrillic {
      @supports(inputs, c, partner.at, partner.basis)
        and (partner.basis is :link or not has_namesake(inputs, slots, partner.at))
    }
}

// Pairs the entries round by round, whether or not a pair turns out to be crossed.
fn draft(inputs: Inputs, slots: Map<Slot, Occupants>) -> Draft {
  proved require indexes(slots, inputs, inputs.latin.places.size)

  // The links are kept, and any other partners fit.
  claim result.pairs.has_sure_pairs(inputs, slots)

  // Entries that fit and have no rival are paired.
  claim every c: Size, l: Size, source: Source {
    if result.pairs.fits(inputs, c, l, source)
        and not result.pairs.has_rival(inputs, c, l, source) {
      result.pairs.of_latin.get(l) == c
    }
  }

  // So are any others that fit, unless one has a better pick or they're in a real tie: the Latin
  // entry has a namesake, or another place contests it by a source that's at least as good.
  claim result.has_fair_ties(inputs)

  // No tie is guessed. A partner has no namesake, and any other place that fits it as well or
  // better had already picked another name, which it can't lose.
  claim every c, partner in result.pairs.of_cyrillic {
    every l: Size {
      if result.pairs.supports(inputs, c, l, partner.basis) { l == partner.at }
    }
  }

  claim every c, partner in result.pairs.of_cyrillic {
    every other: Size, source: Source {
      if other != c
          and source.rank() <= partner.basis.rank()
          and result.pairs.fits(inputs, other, partner.at, source) {
        result.pairs.has_picked_by(other, source.rank() - 1) and not result.may_lose_tie(other)
      }
    }
  }

  // Nor is such a place passed over when all it has is a share in a single Latin entry.
  claim every _, partner in result.pairs.of_cyrillic {
    every other, tie in result.pairs.tied_for {
      every source: Source {
        if source.rank() <= partner.basis.rank()
            and result.pairs.fits(inputs, other, partner.at, source) {
          any l: Size {
            l != tie.at and result.pairs.supports(inputs, other, l, tie.basis)
          }
        }
      }
    }
  }

  // Where a place's approved spelling is in the Latin register, no table pairs either entry.
  claim every c: Size, l: Size {
    if result.pairs.fits(inputs, c, l, :exception) {
      result.pairs.of_cyrillic.get(c) == Partner { at: l, basis: :spelling(:exception) }
        or not (result.pairs.of_cyrillic.has(c) or result.pairs.of_latin.has(l))
    }
  }

  families = inputs.cyrillic.families()
  var drafted = Draft { pairs: pair_linked(inputs) }

  // The places at the top come first, and then each place's children. A parent comes before its
  // children, so by then it has the partner that it will keep.
  for number in 0..inputs.cyrillic.places.size {
    invariant drafted.is_sound(inputs, slots, number, 0)
    invariant drafted.is_complete(inputs, slots, number, 0)

    siblings = families.get(Size.of(number - 1)) else continue
    for rank, source in inputs.rules.sources() {
      invariant drafted.is_sound(inputs, slots, number, rank)
      invariant drafted.is_complete(inputs, slots, number, rank)

      drafted.run_round(siblings, source, slots, inputs, proof_only(number))
    }
  }

  drafted
}

fn pair_linked(inputs: Inputs) -> Pairing {
  claim result.has_only_links(inputs, inputs.cyrillic.places.size)

  var pairing = Pairing { of_cyrillic: Map(), of_latin: Map() }
  for at in 0..inputs.cyrillic.places.size {
    invariant pairing.has_only_links(inputs, at)

    if inputs.link_of_cyrillic(at) is some(latin) {
      pairing.join(at, Partner { at: latin, basis: :link })
    }
  }

  pairing
}

fn Draft.run_round(
  edit self,
  siblings: [Size],
  source: Source,
  slots: Map<Slot, Occupants>,
  inputs: Inputs,
  family: ProofOnly<Int>,
) {
  proved require indexes(slots, inputs, inputs.latin.places.size)
  proved require source.rank() < inputs.rules.source_count()
  proved require every c in siblings {
    c < inputs.cyrillic.places.size and family_of(inputs, c) == family
  }

  proved require every c: Size {
    if c < inputs.cyrillic.places.size and family_of(inputs, c) == family { siblings.has(c) }
  }

  proved require @is_sound(inputs, slots, family, source.rank())
  proved require @is_complete(inputs, slots, family, source.rank())
  claim @is_sound(inputs, slots, family, source.rank())
  claim @is_complete(inputs, slots, family, source.rank() + 1)

  for done, at in siblings {
    invariant @is_complete(inputs, slots, family, source.rank())
    invariant every c in siblings[..done] {
      @pairs.has_had_turn(inputs, c, source) and @stays_rival(inputs, slots, c, source)
    }

    @take_turn(at, source, slots, inputs)
  }
}

fn Draft.take_turn(
  edit self,
  at: Size,
  source: Source,
  slots: Map<Slot, Occupants>,
  inputs: Inputs,
) {
  spec family = family_of(inputs, at)
  proved require indexes(slots, inputs, inputs.latin.places.size)
  proved require at < inputs.cyrillic.places.size and source.rank() < inputs.rules.source_count()
  proved require @is_sound(inputs, slots, family, source.rank())
  claim @is_sound(inputs, slots, family, source.rank())
  claim @pairs.has_had_turn(inputs, at, source)
  claim every c: Size, earlier: Source {
    if is_by(inputs, c, :spelling(earlier), family, source.rank())
        and (old self).pairs.has_had_turn(inputs, c, earlier) {
      @pairs.has_had_turn(inputs, c, earlier)
    }
  }

  claim @stays_rival(inputs, slots, at, source)
  claim every c: Size, earlier: Source {
    if is_by(inputs, c, :spelling(earlier), family, source.rank())
        and (old self).stays_rival(inputs, slots, c, earlier) {
      @stays_rival(inputs, slots, c, earlier)
    }
  }

  if @pairs.pick(at) is not none and not @may_lose_tie(at) { return }
  occupants = @pairs.occupants_for(at, source, inputs, slots) else return
  wanted = Partner { at: occupants.first, basis: :spelling(source) }

  // A better source has won it, unless it was taken in this same round.
  if @pairs.of_latin.get(wanted.at) is some(holder)
      and @pairs.of_cyrillic[holder].basis != wanted.basis {
    return
  }

  spec before = self
  prove @pairs.fits(inputs, at, wanted.at, source)
  prove has_namesake(inputs, slots, wanted.at) == (occupants.count > 1)
  prove every l: Size {
    if @pairs.fits(inputs, at, l, source) { l == wanted.at or has_namesake(inputs, slots, l) }
  }

  @bid(at, wanted, occupants.count)
  prove @pairs.fits_as(before.pairs, inputs, family)
  proof bid_is_sound(before, self, inputs, slots, at, wanted, occupants.count)
  proof bid_undoes_no_turn(before, self, inputs, slots, at, wanted, occupants.count)
}

// Pairs the entry with the Latin one that it wants, unless that's a tie. `room` counts the Latin
// entries in that one's slot.
fn Draft.bid(edit self, at: Size, wanted: Partner, room: Int) {
  proved require @may_bid(at, wanted)
  claim @follows_bid(old self, at, wanted, room)

  if @pairs.of_latin.get(wanted.at) is some(holder) {
    @pairs.separate(holder)
    @tie(holder, wanted, room)
    @tie(at, wanted, room)
  } else if room > 1 or @suitors.has(wanted.at) or @pairs.tied_for.has(at) {
    @tie(at, wanted, room)
  } else {
    @pairs.join(at, wanted)
  }
}

fn Draft.tie(edit self, at: Size, wanted: Partner, room: Int) {
  claim if room == 1
      and (old @suitors).get(wanted.at) is some(earlier)
      and any other in earlier { other != at } {
    @crowded.has(wanted)
  }

  if not @pairs.tied_for.has(at) { @pairs.tied_for[at] = wanted }

  edit rivals = @suitors.get_or_insert(wanted.at, Set())
  rivals.add(at)
  if rivals.size > room { @crowded.add(wanted) }
}
