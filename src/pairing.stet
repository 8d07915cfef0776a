// Pairs the two registers' entries, from the top down. Entries are named by their positions.
//
// Under each pair of parents there's a round for each source of spellings, in order of priority. A
// round pairs two entries only if neither has a rival in it.
import ./alphabet { Alphabet }
import ./register { Place, Register }
import ./rulebook { Rulebook, Source }

pub data Inputs { cyrillic: Register, latin: Register, rules: Rulebook }

// All that can tell one Latin entry from another, since the ids mean nothing across the registers.
pub data Slot { parent: Size?, kind: Text, name: Text }

pub fn slot_of(place: Place) -> Slot {
  Slot { parent: place.parent, kind: place.kind, name: place.name }
}

// Returns the Latin entries that are in each slot.
fn index_slots(latin: Register) -> Map<Slot, List<Size>> {
  claim indexes(result, latin)

  latin.positions().group_by(at => slot_of(latin.places[at]))
}

spec fn indexes(slots: Map<Slot, List<Size>>, latin: Register) -> Bool {
  every slot, entries in slots {
    every at in entries { at < latin.places.size and slot_of(latin.places[at]) == slot }
  }
}

// A Cyrillic entry's partner, and the source that explains the partner's name.
pub data Partner { at: Size, source: Source }

pub type Pairing {
  pub readonly of_cyrillic: Map<Size, Partner>,
  pub readonly of_latin: Map<Size, Size>,

  // The Cyrillic entries that met a tie, and the slots that they met it in. A later round can't
  // settle a tie, since it has weaker evidence.
  tied_for: Map<Size, Slot> = Map(),
  contested: Set<Slot> = Set(),
}
  // Each entry is its partner's only partner.
  claim every cyrillic, partner in @of_cyrillic { @of_latin.get(partner.at) == cyrillic }
  claim every latin, cyrillic in @of_latin { @of_cyrillic.get(cyrillic)?.at == latin }

// Returns the name that the Latin register has for this Cyrillic entry, even if it's shared.
pub fn Pairing.found_name(self, at: Size, latin: Register) -> Text? {
  if @of_cyrillic.get(at) is some(partner) { return latin.places[partner.at].name }
  @tied_for.get(at)?.name
}

// Whether this Cyrillic place is at the top, or has a parent with a partner.
pub fn Pairing.is_compared(self, place: Place) -> Bool {
  @of_cyrillic.has(place.parent else return true)
}

// Returns the parent that this Cyrillic place's partner must have, which is none at the top.
pub fn Pairing.latin_parent(self, place: Place) -> Size? {
  require @is_compared(place)

  @of_cyrillic[try place.parent].at
}

// Returns where this source says that the place's partner is, or none if its parent has no partner
// or the source can't spell its name.
pub fn Pairing.slot_for(self, place: Place, source: Source, rules: Rulebook) -> Slot? {
  if not @is_compared(place) { return none }
  Slot { parent: @latin_parent(place), kind: place.kind, name: try rules.spell(place, source) }
}

// Partners are of one kind, and either both are at the top or their parents are partners.
spec fn follows_parents(pairing: Pairing, inputs: Inputs) -> Bool {
  every at, partner in pairing.of_cyrillic {
    inputs.cyrillic.places.get(at) is some(cyrillic)
      and inputs.latin.places.get(partner.at) is some(latin)
      and cyrillic.kind == latin.kind
      and match cyrillic.parent {
        none => latin.parent is none
        some(parent) => pairing.of_cyrillic.get(parent) is some(above) and latin.parent == above.at
      }
  }
}

// Each partner's name is, character for character, what its source gives.
spec fn is_explained(pairing: Pairing, inputs: Inputs) -> Bool {
  every at, partner in pairing.of_cyrillic {
    inputs.cyrillic.places.get(at) is some(cyrillic)
      and inputs.latin.places.get(partner.at) is some(latin)
      and inputs.rules.spell(cyrillic, partner.source) == latin.name
  }
}

// A Latin name with a look-alike, or that's half-converted, is never paired. Only an exception,
// which gives the name letter for letter, pairs a Cyrillic name with a letter of another alphabet.
spec fn keeps_alphabets_apart(pairing: Pairing, inputs: Inputs) -> Bool {
  every at, partner in pairing.of_cyrillic {
    inputs.cyrillic.places.get(at) is some(cyrillic)
      and inputs.latin.places.get(partner.at) is some(latin)
      and Alphabet.latin.writes(latin.name)
      and (partner.source is :exception or Alphabet.cyrillic.writes(cyrillic.name))
  }
}

pub fn pair(inputs: Inputs) -> Pairing {
  claim follows_parents(result, inputs)
  claim is_explained(result, inputs)
  claim keeps_alphabets_apart(result, inputs)

  slots = index_slots(inputs.latin)
  var pairing = Pairing { of_cyrillic: Map(), of_latin: Map() }

  // A parent comes before its children, so its family does too.
  for _, siblings in inputs.cyrillic.families() {
    for source in inputs.rules.sources() { pairing.run_round(siblings, source, slots, inputs) }
  }

  pairing
}

fn Pairing.run_round(
  edit self,
  siblings: [Size],
  source: Source,
  slots: Map<Slot, List<Size>>,
  inputs: Inputs,
) {
  proved require indexes(slots, inputs.latin)
  proved require follows_parents(self, inputs) and is_explained(self, inputs)
  claim follows_parents(self, inputs) and is_explained(self, inputs)

  var demand = Map<Slot, Int>()
  for at in siblings {
    if @wanted_slot(at, source, inputs) is some(slot) { demand.increment(slot) }
  }

  for at in siblings {
    slot = @wanted_slot(at, source, inputs) else continue
    candidates = slots.get(slot) else continue
    if @of_latin.has(candidates[0]) { continue }

    if demand[slot] == 1 and candidates.size == 1 and not @contested.has(slot) {
      @join(at, Partner { at: candidates[0], source })
    } else {
      @tied_for[at] = slot
      @contested.add(slot)
    }
  }
}

// Returns none if the entry takes no part in this round.
fn Pairing.wanted_slot(self, at: Size, source: Source, inputs: Inputs) -> Slot? {
  if @of_cyrillic.has(at) or @tied_for.has(at) { return none }
  @slot_for(inputs.cyrillic.places[at], source, inputs.rules)
}

fn Pairing.join(edit self, at: Size, partner: Partner) {
  proved require not @of_cyrillic.has(at) and not @of_latin.has(partner.at)

  @of_cyrillic[at] = partner
  @of_latin[partner.at] = at
}
