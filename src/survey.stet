// Says which listings have to be read for a region to get the findings that it has in a run of the
// whole country. What's been read is compared, that shows what to read next, and so on.
//
// An entry's partner depends on its link. If it's unlinked, it depends on its parent's partner, the
// listing under that, and the links of its rivals. A link is *loose* while one of its ids hasn't
// been seen. It counts as unused, but that's only known once the id's register has all been read.
import ./alphabet { Alphabet }
import ./findings { Finding, find }
import ./pairing { Inputs, Pairing, pair }
import ./region { Region }
import ./register { Place }
import ./resemblance { Reading }

// An entry of either register, by its position.
data Entry { side: Alphabet, at: Size }

fn Entry.is_in(self, region: Region) -> Bool {
  if @side is :cyrillic { region.cyrillic.has(@at) } else { region.latin.has(@at) }
}

// The registers as far as they've been read, and their pairs so far.
type Survey { inputs: read Inputs, pairs: Pairing }

// Some listings of each register. Each is named by its parent's position.
pub data Listings { cyrillic: Set<Size>, latin: Set<Size> }

pub fn Listings.is_empty(self) -> Bool { @cyrillic.is_empty() and @latin.is_empty() }

fn Listings.only(self, is_wanted: fn(Entry) -> Bool) -> Listings {
  claim every at in @cyrillic {
    result.cyrillic.has(at) == is_wanted(Entry { side: :cyrillic, at })
  }

  claim every at in @latin {
    result.latin.has(at) == is_wanted(Entry { side: :latin, at })
  }

  Listings {
    cyrillic: Set.of(@cyrillic.keys().filter(at => is_wanted(Entry { side: :cyrillic, at }))),
    latin: Set.of(@latin.keys().filter(at => is_wanted(Entry { side: :latin, at }))),
  }
}

// Whether the entry's listing has been read, and no unread one could have an entry that it's linked
// to.
spec fn Entry.is_read_whole(self, inputs: Inputs, unread: Listings) -> Bool {
  match @side {
    :cyrillic => not unread.cyrillic.has(@at) and (unread.latin.is_empty() or @knows_link(inputs))
    :latin => not unread.latin.has(@at) and (unread.cyrillic.is_empty() or @knows_link(inputs))
  }
}

// Whether the entry has no approved link, or that link's other id has been seen.
spec fn Entry.knows_link(self, inputs: Inputs) -> Bool {
  match @side {
    :cyrillic => inputs.cyrillic.places.get(@at) is some(place)
      and if inputs.rules.links.of_cyrillic.get(place.id) is some(id) { inputs.latin.has_id(id) }
    :latin => inputs.latin.places.get(@at) is some(place)
      and if inputs.rules.links.of_latin.get(place.id) is some(id) { inputs.cyrillic.has_id(id) }
  }
}

// `inputs` has both top listings, and lacks the `unread` ones. Returns those to read next, which
// are none once the findings of the Cyrillic place `top`'s region can no longer change.
pub fn next_listings(inputs: Inputs, top: Size, unread: Listings) -> Listings {
  // No entry of the region goes unread, and no link of one is taken for unused too soon.
  claim if result.is_empty() and not unread.is_empty() {
    every entry: Entry {
      if entry.is_in(Region(inputs, find(inputs), top)) { entry.is_read_whole(inputs, unread) }
    }
  }

  if unread.is_empty() { return unread }

  found = find(inputs)
  region = Region(inputs, found, top)
  survey = Survey { inputs, pairs: pair(inputs) }
  kept = region.select(found)
  shown = survey.shown_or_hidden(kept)
  prove every entry: Entry {
    if entry.is_in(region) { shown.has(entry) }
  }

  judged =
    survey.with_parents(shown.keys() + survey.far_parents(region) + survey.may_collide_with(top))
  prove every entry in shown { judged.has(entry) }

  // These come before any search, since they may have the ids that it would look for.
  needed = survey.needed(region, shown, judged, unread)
  if needed.is_empty() { survey.search(judged, unread) } else { needed }
}

// Returns the listings under the region's entries, and those that say what the `shown` ones hide or
// who the `judged` ones' partners are.
fn Survey.needed(
  self,
  region: Region,
  shown: Set<Entry>,
  judged: Set<Entry>,
  unread: Listings,
) -> Listings {
  claim if result.is_empty() {
    every c in region.cyrillic { not unread.cyrillic.has(c) }
  }

  claim if result.is_empty() {
    every l in region.latin { not unread.latin.has(l) }
  }

  compared = Set.of(judged.keys().filter_map(entry => @counterpart_listing(entry)))
  unread.only(entry => {
    entry.is_in(region) or compared.has(entry) or (shown.has(entry) and @partner(entry) is none)
  })
}

// Returns the next level of each register that may have the other id of a loose link that matters.
fn Survey.search(self, judged: Set<Entry>, unread: Listings) -> Listings {
  claim every entry in judged {
    if result.is_empty() and not entry.knows_link(@inputs) {
      if entry.side is :cyrillic { unread.latin.is_empty() } else { unread.cyrillic.is_empty() }
    }
  }

  loose = @with_rivals(judged).keys().filter(entry => @has_loose_link(entry))
  prove every entry in judged { entry.knows_link(@inputs) or loose.has(entry) }
  Listings {
    cyrillic: if loose.any(entry => entry.side is :latin) { unread.cyrillic } else { Set() },
    latin: if loose.any(entry => entry.side is :cyrillic) { unread.latin } else { Set() },
  }
}

// ---- Which entries the region's findings depend on

spec fn is_among(finding: Finding, entries: Set<Entry>) -> Bool {
  (every at in finding.cyrillic { entries.has(Entry { side: :cyrillic, at }) })
    and every at in finding.latin { entries.has(Entry { side: :latin, at }) }
}

// Returns the entries that these findings show, and those that decide how many they hide.
fn Survey.shown_or_hidden(self, kept: [Finding]) -> Set<Entry> {
  claim every finding in kept { is_among(finding, result) }

  var shown = Set<Entry>()
  for done, finding in kept {
    invariant every earlier in kept[..done] { is_among(earlier, shown) }

    shown.extend(finding.cyrillic.map(at => Entry { side: :cyrillic, at }))
    shown.extend(finding.latin.map(at => Entry { side: :latin, at }))
  }

  for entry in @entries() {
    if @parent(entry) is some(parent) and shown.has(parent) and @partner(parent) is none {
      shown.add(entry)
    }
  }

  shown
}

// If one of a linked pair has an unpaired parent, whether they've moved depends on the other's.
fn Survey.far_parents(self, region: Region) -> List<Entry> {
  @entries()
    .filter(entry => entry.is_in(region) and @has_unpaired_parent(entry))
    .filter_map(entry => @parent(try @partner(entry)))
}

// Returns the Cyrillic top places that may get a Latin name of this one's. A link may give any.
fn Survey.may_collide_with(self, top: Size) -> List<Entry> {
  names = [
    @inputs.rules.required(@inputs.cyrillic.places[top]),
    @pairs.found_name(top, @inputs.latin),
  ].filter_map(name => name)

  @entries().filter(entry => {
    entry.side is :cyrillic and @parent(entry) is none and names.any(name => {
      @has_loose_link(entry) or @inputs.rules.source_of(@place(entry), name) is not none
    })
  })
}

// Adds the parent of each unlinked entry, and so on up.
fn Survey.with_parents(self, entries: [Entry]) -> Set<Entry> {
  claim every entry in entries { result.has(entry) }

  var reached = Set.of(entries)
  for entry in reverse @entries() {
    if reached.has(entry) and not @is_linked(entry) and @parent(entry) is some(parent) {
      reached.add(parent)
    }
  }

  reached
}

// Adds the entries that fit or nearly fit any of these, and so on, since to take one of them away
// could change how the rest are paired or set side by side.
fn Survey.with_rivals(self, entries: Set<Entry>) -> Set<Entry> {
  claim every entry in entries { result.has(entry) }

  var holders = Map<(Alphabet, Reading), List<Entry>>()
  for entry in @entries() {
    for reading in @readings(entry) { holders.get_or_insert((entry.side, reading), []).push(entry) }
  }

  var reached = entries, waiting = entries.keys()
  while waiting.pop() is some(entry) {
    for reading in @readings(entry) {
      rivals = holders.swap_remove((entry.side.other(), reading)) else continue
      for rival in rivals {
        if reached.add(rival) { waiting.push(rival) }
      }
    }
  }

  reached
}

// Entries that fit have a reading in common, as do those that nearly fit.
fn Survey.readings(self, entry: Entry) -> List<Reading> {
  if @is_linked(entry) or @has_unpaired_parent(entry) { return [] }

  place = @place(entry)
  match entry.side {
    :cyrillic => resemblance.cyrillic_readings(place, @pairs.latin_parent(place), @inputs.rules)
    :latin => resemblance.latin_readings(place, @inputs.rules)
  }
}

// ---- Looking up an entry of either register

// A parent comes before its children.
fn Survey.entries(self) -> List<Entry> {
  @inputs.cyrillic.positions().map(at => Entry { side: :cyrillic, at })
    + @inputs.latin.positions().map(at => Entry { side: :latin, at })
}

fn Survey.place(self, entry: Entry) -> read Place {
  match entry.side {
    :cyrillic => @inputs.cyrillic.places[entry.at]
    :latin => @inputs.latin.places[entry.at]
  }
}

fn Survey.parent(self, entry: Entry) -> Entry? { Entry { ..entry, at: try @place(entry).parent } }

fn Survey.partner(self, entry: Entry) -> Entry? {
  match entry.side {
    :cyrillic => Entry { side: :latin, at: (try @pairs.of_cyrillic.get(entry.at)).at }
    :latin => Entry { side: :cyrillic, at: try @pairs.of_latin.get(entry.at) }
  }
}

fn Survey.is_linked(self, entry: Entry) -> Bool {
  match entry.side {
    :cyrillic => @inputs.link_of_cyrillic(entry.at) is not none
    :latin => @inputs.link_of_latin(entry.at) is not none
  }
}

fn Survey.has_loose_link(self, entry: Entry) -> Bool {
  claim result or entry.knows_link(@inputs)

  not @is_linked(entry) and match entry.side {
    :cyrillic => @inputs.rules.links.of_cyrillic.has(@place(entry).id)
    :latin => @inputs.rules.links.of_latin.has(@place(entry).id)
  }
}

fn Survey.has_unpaired_parent(self, entry: Entry) -> Bool {
  @parent(entry) is some(parent) and @partner(parent) is none
}

// Returns the parent of the listing in which an unlinked entry looks for its partner.
fn Survey.counterpart_listing(self, entry: Entry) -> Entry? {
  if @is_linked(entry) { none } else { @partner(try @parent(entry)) }
}
