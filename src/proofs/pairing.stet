// What holds between one turn of the pairing and the next.
part of pairing

spec fn indexes(slots: Map<Slot, Occupants>, places: [Place]) -> Bool {
  (every slot, occupants in slots {
    occupants.first <= occupants.last < places.size
      and slot_of(places[occupants.first]) == slot
      and slot_of(places[occupants.last]) == slot
  })
    and every at, place in places {
      slots.get(slot_of(place)) is some(occupants) and occupants.first <= at <= occupants.last
    }
}

// Families are numbered in the order that they're paired in.
spec fn family_of(inputs: Inputs, c: Size) -> Int {
  if inputs.cyrillic.places.get(c)?.parent is some(parent) { parent + 1 } else { 0 }
}

// Whether this entry's turn with this source comes in the given round, or before it.
spec fn is_by(inputs: Inputs, c: Size, source: Source, family: Int, rank: Int) -> Bool {
  family_of(inputs, c) < family or (family_of(inputs, c) == family and source.rank() <= rank)
}

spec fn has_namesake(inputs: Inputs, slots: Map<Slot, Occupants>, l: Size) -> Bool {
  inputs.latin.places.get(l) is some(place)
    and slots.get(slot_of(place)) is some(occupants)
    and occupants.first != occupants.last
}

spec fn Pairing.is_sound(
  self,
  inputs: Inputs,
  slots: Map<Slot, Occupants>,
  family: Int,
  rank: Int,
) -> Bool {
  (every c, partner in @of_cyrillic {
    @fits(inputs, c, partner.at, partner.source)
      and is_by(inputs, c, partner.source, family, rank)
      and not has_namesake(inputs, slots, partner.at)
      and not @contested.has(partner.at)
      and not @tied_for.has(c)
  })
    and (every c, tie in @tied_for {
      @fits(inputs, c, tie.at, tie.source)
        and is_by(inputs, c, tie.source, family, rank)
        and @contested.has(tie.at)
    })
    and (every c, tie in @tied_for {
      has_namesake(inputs, slots, tie.at) or any other, rival in @tied_for {
        other != c and rival.at == tie.at and rival.source.rank() <= tie.source.rank()
      }
    })
    and every l in @contested {
      any _, tie in @tied_for { tie.at == l }
    }
}

spec fn Pairing.is_complete(self, inputs: Inputs, family: Int, rank: Int) -> Bool {
  every c: Size, source: Source {
    if is_by(inputs, c, source, family, rank - 1) { @has_had_turn(inputs, c, source) }
  }
}
