// Pairs the two registers' entries, from the top down. Entries are named by their positions.
//
// There are two stages. draft.stet gives each Latin name to the place that fits it best, unless
// that's a tie. crossings.stet then undoes the pairs that may be two places mixed up.
part draft, crossings, proofs/draft, proofs/crossings

import ./alphabet { Alphabet }
import ./register { Place, Register }
import ./rulebook { Rulebook, Source }

pub data Inputs { cyrillic: Register, latin: Register, rules: Rulebook }

// Whether an approved link has the ids of these two entries.
pub spec fn Inputs.are_linked(self, c: Size, l: Size) -> Bool {
  @cyrillic.places.get(c) is some(cyrillic)
    and @latin.places.get(l) is some(latin)
    and @rules.links.of_cyrillic.get(cyrillic.id) == latin.id
}

// Returns the Latin entry that this Cyrillic one is linked to. An unused link gives none.
pub fn Inputs.link_of_cyrillic(self, at: Size) -> Size? {
  claim every l: Size { (result == l) == @are_linked(at, l) }

  @latin.position_of(try @rules.links.of_cyrillic.get(@cyrillic.places[at].id))
}

pub fn Inputs.link_of_latin(self, at: Size) -> Size? {
  claim every c: Size { (result == c) == @are_linked(c, at) }

  @cyrillic.position_of(try @rules.links.of_latin.get(@latin.places[at].id))
}

// All that can tell one Latin entry from another, since the ids mean nothing across the registers.
pub data Slot { parent: Size?, kind: Text, name: Text }

pub fn slot_of(place: Place) -> Slot {
  Slot { parent: place.parent, kind: place.kind, name: place.name }
}

// The first and the last unlinked Latin entry in a slot. They differ if it holds namesakes.
data Occupants { first: Size, last: Size, count: Int }

fn index_slots(inputs: Inputs) -> Map<Slot, Occupants> {
  claim indexes(result, inputs, inputs.latin.places.size)

  var slots = Map<Slot, Occupants>()
  for at, place in inputs.latin.places {
    invariant indexes(slots, inputs, at)

    if inputs.link_of_latin(at) is not none { continue }

    edit occupants =
      slots.get_or_insert(slot_of(place), Occupants { first: at, last: at, count: 0 })
    occupants.last = at
    occupants.count += 1
  }

  slots
}

// Why two entries belong together: the ministry says so, or a source gives the Latin one's name.
pub type Basis = link | spelling(Source)

// A link comes before every source.
pub spec fn Basis.rank(self) -> Int {
  match self {
    :link => -1
    :spelling(source) => source.rank()
  }
}

// A Cyrillic entry's partner.
pub data Partner { at: Size, basis: Basis }

pub type Pairing {
  pub readonly of_cyrillic: Map<Size, Partner>,
  pub readonly of_latin: Map<Size, Size>,

  // For each unpaired place that fits an unpaired Latin entry, the one that it fits by the best
  // source. If that one has namesakes, it's the first of them.
  pub readonly tied_for: Map<Size, Partner> = Map(),
}
  // Each entry is its partner's only partner.
  claim every cyrillic, partner in @of_cyrillic { @of_latin.get(partner.at) == cyrillic }
  claim every latin, cyrillic in @of_latin { @of_cyrillic.get(cyrillic)?.at == latin }

// Returns the Latin entry that this Cyrillic one is paired with, or else is tied for.
pub fn Pairing.pick(self, at: Size) -> Partner? { @of_cyrillic.get(at) else @tied_for.get(at) }

// Returns the name that the Latin register has for this Cyrillic entry, even if it's shared.
pub fn Pairing.found_name(self, at: Size, latin: Register) -> Text? {
  latin.places[(try @pick(at)).at].name
}

// Whether this Cyrillic place is at the top, or has a parent with a partner.
pub fn Pairing.is_compared(self, place: Place) -> Bool {
  @of_cyrillic.has(place.parent else return true)
}

// Returns the parent that this Cyrillic place's partner must have, which is none at the top.
pub fn Pairing.latin_parent(self, place: Place) -> Size? {
  require @is_compared(place)

  @of_cyrillic[try place.parent].at
}

// Returns where this source says that the place's partner is, or none if its parent has no partner
// or the source can't spell its name.
pub fn Pairing.slot_for(self, place: Place, source: Source, rules: Rulebook) -> Slot? {
  if not @is_compared(place) { return none }
  Slot { parent: @latin_parent(place), kind: place.kind, name: try rules.spell(place, source) }
}

// Returns the Latin entries that this unlinked place fits by the source, which share a slot.
inline fn Pairing.occupants_for(
  self,
  at: Size,
  source: Source,
  inputs: Inputs,
  slots: Map<Slot, Occupants>,
) -> Occupants? {
  proved require indexes(slots, inputs, inputs.latin.places.size)
  proved require at < inputs.cyrillic.places.size and inputs.link_of_cyrillic(at) is none
  proved require source.rank() < inputs.rules.source_count()
  claim if result is some(found) {
    @fits(inputs, at, found.first, source)
      and found.count >= 1
      and has_namesake(inputs, slots, found.first) == (found.count > 1)
  }

  claim every l: Size {
    if @fits(inputs, at, l, source) {
      result is some(found)
        and (l == found.first or (found.count > 1 and has_namesake(inputs, slots, l)))
    }
  }

  slots.get(try @slot_for(inputs.cyrillic.places[at], source, inputs.rules))
}

// Two unlinked entries fit by a source if they're of one kind, both are at the top or their parents
// are partners, and the Latin name is, character for character, what that source gives.
pub spec fn Pairing.fits(self, inputs: Inputs, c: Size, l: Size, source: Source) -> Bool {
  inputs.cyrillic.places.get(c) is some(cyrillic)
    and inputs.latin.places.get(l) is some(latin)
    and inputs.link_of_cyrillic(c) is none
    and inputs.link_of_latin(l) is none
    and source.rank() < inputs.rules.source_count()
    and cyrillic.kind == latin.kind
    and inputs.rules.spell(cyrillic, source) == latin.name
    and match cyrillic.parent {
      none => latin.parent is none
      some(parent) => @of_cyrillic.get(parent) is some(above) and latin.parent == above.at
    }
}

// Whether these two entries fit, by any source.
spec fn Pairing.could_pair(self, inputs: Inputs, c: Size, l: Size) -> Bool {
  any source: Source { @fits(inputs, c, l, source) }
}

// Whether the entries are linked, or fit, as this basis says.
pub spec fn Pairing.supports(self, inputs: Inputs, c: Size, l: Size, basis: Basis) -> Bool {
  match basis {
    :link => inputs.are_linked(c, l)
    :spelling(source) => @fits(inputs, c, l, source)
  }
}

// Whether the entry got its pick from the source of this rank, or from a better one.
pub spec fn Pairing.has_picked_by(self, c: Size, rank: Int) -> Bool {
  @pick(c) is some(picked) and picked.basis.rank() <= rank
}

pub fn pair(inputs: Inputs) -> Pairing {
  // An approved link whose ids both exist always pairs those two entries.
  claim every c: Size, l: Size {
    if inputs.are_linked(c, l) { result.of_cyrillic.get(c) == Partner { at: l, basis: :link } }
  }

  // Partners are linked, or else they fit.
  claim every c, partner in result.of_cyrillic {
    result.supports(inputs, c, partner.at, partner.basis)
  }

  // Only a link pairs a Latin name that has a look-alike, or is half-converted. Only a link or an
  // exception pairs a Cyrillic name that has another alphabet in it.
  claim every c, partner in result.of_cyrillic {
    if not inputs.are_linked(c, partner.at) {
      Alphabet.latin.writes(inputs.latin.places[partner.at].name)
        and (partner.basis is :spelling(:exception)
          or Alphabet.cyrillic.writes(inputs.cyrillic.places[c].name))
    }
  }

  // Where a place's approved spelling is in the Latin register, no table pairs either entry.
  claim every c: Size, l: Size {
    if result.fits(inputs, c, l, :exception) {
      result.of_cyrillic.get(c) == Partner { at: l, basis: :spelling(:exception) }
        or not (result.of_cyrillic.has(c) or result.of_latin.has(l))
    }
  }

  // The pairs are the draft's, but for those that are crossed in it and what they hide.
  spec drafted = draft(inputs, index_slots(inputs))
  claim result.is_uncrossed(drafted.pairs, inputs)

  // A table's pair never leaves one place missing and one entry extra that could each have been
  // paired with one of its two.
  claim result.mixes_up_nothing(inputs)

  // An unpaired place that fits an unpaired entry is tied for the best of those, and the tie is
  // real.
  claim result.has_best_ties(inputs, inputs.cyrillic.places.size)
  claim every c, tie in result.tied_for { result.is_real_tie(inputs, c, tie) }

  slots = index_slots(inputs)
  var pairing = draft(inputs, slots).pairs
  pairing.uncross(inputs, slots)

  proof undoing_keeps_fits(drafted.pairs, pairing, inputs, slots)
  proof undoing_strands_nothing(drafted.pairs, pairing, inputs, slots)
  proof undoing_leaves_real_ties(drafted, pairing, inputs, slots)
  pairing
}

fn Pairing.join(edit self, at: Size, partner: Partner) {
  proved require not @of_cyrillic.has(at) and not @of_latin.has(partner.at)

  @of_cyrillic[at] = partner
  @of_latin[partner.at] = at
}

fn Pairing.separate(edit self, at: Size) {
  if @of_cyrillic.swap_remove(at) is some(partner) { _ = @of_latin.swap_remove(partner.at) }
}
