// Undoes the pairs that may be two places mixed up. Туран gets `Turan` by the current table, but if
// that leaves Тұран and `Týran` unpaired, both villages may as well be spelled by an older one.
part of pairing

// Whether a table made this place's pair, and each of its entries also fits one that's unpaired.
spec fn Pairing.is_crossed(self, inputs: Inputs, c: Size) -> Bool {
  @of_cyrillic.get(c) is some(partner)
    and partner.basis is :spelling(:current | :older(_))
    and (any l: Size { not @of_latin.has(l) and @could_pair(inputs, c, l) })
    and any other: Size {
      not @of_cyrillic.has(other) and @could_pair(inputs, other, partner.at)
    }
}

// Whether the place is unlinked, and its parent has no partner.
spec fn Pairing.is_hidden(self, inputs: Inputs, c: Size) -> Bool {
  inputs.cyrillic.places.get(c) is some(place)
    and inputs.link_of_cyrillic(c) is none
    and not @is_compared(place)
}

// Whether these are the draft's pairs, but for those that are crossed in it and what they hide.
spec fn Pairing.is_uncrossed(self, drafted: Pairing, inputs: Inputs) -> Bool {
  every c: Size {
    if drafted.is_crossed(inputs, c) or @is_hidden(inputs, c) {
      not @of_cyrillic.has(c)
    } else {
      @of_cyrillic.get(c) == drafted.of_cyrillic.get(c)
    }
  }
}

// Whether this place is unpaired, and fits no unpaired entry, so that it may be called missing.
spec fn Pairing.strands_cyrillic(self, inputs: Inputs, c: Size) -> Bool {
  not @of_cyrillic.has(c) and every l: Size { @of_latin.has(l) or not @could_pair(inputs, c, l) }
}

// The same for a Latin entry, which may be called extra.
spec fn Pairing.strands_latin(self, inputs: Inputs, l: Size) -> Bool {
  not @of_latin.has(l) and every c: Size { @of_cyrillic.has(c) or not @could_pair(inputs, c, l) }
}

// Whether no table's pair leaves both a place and an entry stranded that each fit one of its two.
spec fn Pairing.mixes_up_nothing(self, inputs: Inputs) -> Bool {
  every c, partner in @of_cyrillic {
    every other: Size, l: Size {
      if partner.basis is :spelling(:current | :older(_))
          and @could_pair(inputs, c, l)
          and @could_pair(inputs, other, partner.at) {
        not (@strands_cyrillic(inputs, other) and @strands_latin(inputs, l))
      }
    }
  }
}

// Whether each tie is between unpaired entries that fit, and each of the first `count` places that
// could have one does, by the best source that gives any.
spec fn Pairing.has_best_ties(self, inputs: Inputs, count: Int) -> Bool {
  (every c, tie in @tied_for {
    @supports(inputs, c, tie.at, tie.basis)
      and not @of_cyrillic.has(c)
      and not @of_latin.has(tie.at)
  })
    and every c: Size, l: Size, source: Source {
      if c < count
          and @fits(inputs, c, l, source)
          and not @of_cyrillic.has(c)
          and not @of_latin.has(l) {
        @has_picked_by(c, source.rank())
      }
    }
}

// Whether the Latin entry has a namesake, or another unpaired place fits it.
spec fn Pairing.is_real_tie(self, inputs: Inputs, c: Size, tie: Partner) -> Bool {
  (any l: Size { l != tie.at and @supports(inputs, c, l, tie.basis) }) or any other: Size {
    other != c and not @of_cyrillic.has(other) and @could_pair(inputs, other, tie.at)
  }
}

// Turns the draft's pairs and ties into the final ones.
fn Pairing.uncross(edit self, inputs: Inputs, slots: Map<Slot, Occupants>) {
  proved require @has_sure_pairs(inputs, slots)
  proved require @has_best_ties(inputs, inputs.cyrillic.places.size)
  claim @is_uncrossed(old self, inputs)
  claim @has_best_ties(inputs, inputs.cyrillic.places.size)

  crossed = @crossed(inputs, slots)
  if not crossed.is_empty() {
    @undo(crossed, inputs)
    @renew_ties(inputs, slots)
  }
}

// Returns the Cyrillic entries whose pairs are crossed.
fn Pairing.crossed(self, inputs: Inputs, slots: Map<Slot, Occupants>) -> Set<Size> {
  proved require @has_sure_pairs(inputs, slots)
  claim every c: Size { result.has(c) == @is_crossed(inputs, c) }

  sought = @sought(inputs, slots)
  var crossed = Set<Size>()
  for at in 0..inputs.cyrillic.places.size {
    invariant every c: Size { crossed.has(c) == (c < at and @is_crossed(inputs, c)) }

    if @of_cyrillic.get(at) is some(partner)
        and partner.basis is :spelling(:current | :older(_))
        and sought.has(partner.at)
        and @best_unpaired_fit(at, inputs, slots) is not none {
      crossed.add(at)
    }
  }

  crossed
}

// Whether an unpaired place fits each of these Latin entries, and they include all that one of the
// first `count` places fits, apart from namesakes.
spec fn Pairing.are_sought(
  self,
  sought: Set<Size>,
  inputs: Inputs,
  slots: Map<Slot, Occupants>,
  count: Int,
) -> Bool {
  (every l in sought {
    any c: Size { not @of_cyrillic.has(c) and @could_pair(inputs, c, l) }
  })
    and every c: Size, l: Size, source: Source {
      if c < count and not @of_cyrillic.has(c) and @fits(inputs, c, l, source) {
        sought.has(l) or has_namesake(inputs, slots, l)
      }
    }
}

// Returns the first Latin entry of each slot that an unpaired place fits.
fn Pairing.sought(self, inputs: Inputs, slots: Map<Slot, Occupants>) -> Set<Size> {
  proved require @has_sure_pairs(inputs, slots)
  claim @are_sought(result, inputs, slots, inputs.cyrillic.places.size)

  sources = inputs.rules.sources()
  var sought = Set<Size>()
  for at in 0..inputs.cyrillic.places.size {
    invariant @are_sought(sought, inputs, slots, at)

    if @of_cyrillic.has(at) { continue }

    for rank, source in sources {
      invariant @are_sought(sought, inputs, slots, at)
      invariant every l: Size, better: Source {
        if better.rank() < rank and @fits(inputs, at, l, better) {
          sought.has(l) or has_namesake(inputs, slots, l)
        }
      }

      if @occupants_for(at, source, inputs, slots) is some(found) { sought.add(found.first) }
    }
  }

  sought
}

// Whether just the crossed and the hidden ones among the first `count` places have lost a partner.
spec fn Pairing.is_undone_from(
  self,
  before: Pairing,
  crossed: Set<Size>,
  inputs: Inputs,
  count: Int,
) -> Bool {
  every c: Size {
    if c < count and (crossed.has(c) or @is_hidden(inputs, c)) {
      not @of_cyrillic.has(c)
    } else {
      @of_cyrillic.get(c) == before.of_cyrillic.get(c)
    }
  }
}

// Separates these places from their partners, and so each unlinked one below them.
fn Pairing.undo(edit self, crossed: Set<Size>, inputs: Inputs) {
  claim @is_undone_from(old self, crossed, inputs, inputs.cyrillic.places.size)

  for at, place in inputs.cyrillic.places {
    invariant @is_undone_from(old self, crossed, inputs, at)

    if crossed.has(at) or (not @is_compared(place) and inputs.link_of_cyrillic(at) is none) {
      @separate(at)
    }
  }
}

// An entry that has lost its partner may be a better fit than the one that a place was tied for.
fn Pairing.renew_ties(edit self, inputs: Inputs, slots: Map<Slot, Occupants>) {
  proved require @has_sure_pairs(inputs, slots)
  claim @has_best_ties(inputs, inputs.cyrillic.places.size)

  @tied_for = Map()
  for at in 0..inputs.cyrillic.places.size {
    invariant @has_best_ties(inputs, at) and every c, _ in @tied_for { c < at }

    if not @of_cyrillic.has(at) and @best_unpaired_fit(at, inputs, slots) is some(tie) {
      @tied_for[at] = tie
    }
  }
}

fn Pairing.best_unpaired_fit(
  self,
  at: Size,
  inputs: Inputs,
  slots: Map<Slot, Occupants>,
) -> Partner? {
  proved require @has_sure_pairs(inputs, slots)
  proved require at < inputs.cyrillic.places.size and inputs.link_of_cyrillic(at) is none
  claim if result is some(best) {
    best.basis is :spelling(source)
      and @fits(inputs, at, best.at, source)
      and not @of_latin.has(best.at)
  }

  claim every l: Size, source: Source {
    if @fits(inputs, at, l, source) and not @of_latin.has(l) {
      result is some(best) and best.basis.rank() <= source.rank()
    }
  }

  for rank, source in inputs.rules.sources() {
    invariant every l: Size, better: Source {
      if better.rank() < rank and @fits(inputs, at, l, better) { @of_latin.has(l) }
    }

    if @occupants_for(at, source, inputs, slots) is some(found) and not @of_latin.has(found.first) {
      return Partner { at: found.first, basis: :spelling(source) }
    }
  }

  none
}
