// Says which listings have to be read for a region to get the findings that it has in a run of the
// whole country. What's been read is compared, that shows what to read next, and so on.
//
// An entry's partner depends on its link. If it's unlinked, it depends on its parent's partner, the
// listing under that, and the links of its rivals. A link is *loose* while one of its ids hasn't
// been seen. It counts as unused, but that's only known once the id's register has all been read.
import ./alphabet { Alphabet }
import ./findings { Finding, find }
import ./pairing { Inputs, Pairing, pair }
import ./region { Region }
import ./register { Place }
import ./resemblance { Reading }

// Each is named by its parent's position.
pub data Listings { cyrillic: Set<Size>, latin: Set<Size> }

pub fn Listings.is_empty(self) -> Bool { @cyrillic.is_empty() and @latin.is_empty() }

fn Listings.only(self, is_wanted: fn(Entry) -> Bool) -> Listings {
  Listings {
    cyrillic: Set.of(@cyrillic.keys().filter(at => is_wanted(Entry { side: :cyrillic, at }))),
    latin: Set.of(@latin.keys().filter(at => is_wanted(Entry { side: :latin, at }))),
  }
}

// `inputs` has both top listings, and lacks the `unread` ones. Returns those to read next, which
// are none once the findings of the Cyrillic place `top`'s region can no longer change.
pub fn next_listings(inputs: Inputs, top: Size, unread: Listings) -> Listings {
  if unread.is_empty() { return unread }

  found = find(inputs)
  region = Region(inputs, found, top)
  survey = Survey { inputs, pairs: pair(inputs) }
  shown = survey.shown_or_hidden(found.filter(finding => region.keeps(finding)))
  judged =
    survey.with_parents(shown.keys() + survey.far_parents(region) + survey.may_collide_with(top))
  compared = Set.of(judged.keys().filter_map(entry => survey.counterpart_listing(entry)))
  needed = unread.only(entry => {
    entry.is_in(region)
      or compared.has(entry)
      or (shown.has(entry) and survey.partner(entry) is none)
  })

  // These come before any search, since they may have the ids that it would look for.
  if not needed.is_empty() { return needed }

  loose = survey.with_rivals(judged).keys().filter(entry => survey.has_loose_link(entry))
  searched = Set.of(loose.map(entry => entry.side.other()))
  unread.only(entry => searched.has(entry.side))
}

data Entry { side: Alphabet, at: Size }

fn Entry.is_in(self, region: Region) -> Bool {
  if @side is :cyrillic { region.cyrillic.has(@at) } else { region.latin.has(@at) }
}

// The registers as far as they've been read, and their pairs so far.
type Survey { inputs: read Inputs, pairs: Pairing }

// A parent comes before its children.
fn Survey.entries(self) -> List<Entry> {
  @inputs.cyrillic.positions().map(at => Entry { side: :cyrillic, at })
    + @inputs.latin.positions().map(at => Entry { side: :latin, at })
}

fn Survey.place(self, entry: Entry) -> read Place {
  match entry.side {
    :cyrillic => @inputs.cyrillic.places[entry.at]
    :latin => @inputs.latin.places[entry.at]
  }
}

fn Survey.parent(self, entry: Entry) -> Entry? { Entry { ..entry, at: try @place(entry).parent } }

fn Survey.partner(self, entry: Entry) -> Entry? {
  match entry.side {
    :cyrillic => Entry { side: :latin, at: (try @pairs.of_cyrillic.get(entry.at)).at }
    :latin => Entry { side: :cyrillic, at: try @pairs.of_latin.get(entry.at) }
  }
}

fn Survey.is_linked(self, entry: Entry) -> Bool {
  match entry.side {
    :cyrillic => @inputs.link_of_cyrillic(entry.at) is not none
    :latin => @inputs.link_of_latin(entry.at) is not none
  }
}

fn Survey.has_loose_link(self, entry: Entry) -> Bool {
  not @is_linked(entry) and match entry.side {
    :cyrillic => @inputs.rules.links.of_cyrillic.has(@place(entry).id)
    :latin => @inputs.rules.links.of_latin.has(@place(entry).id)
  }
}

fn Survey.has_unpaired_parent(self, entry: Entry) -> Bool {
  @parent(entry) is some(parent) and @partner(parent) is none
}

// Returns the parent of the listing in which an unlinked entry looks for its partner.
fn Survey.counterpart_listing(self, entry: Entry) -> Entry? {
  if @is_linked(entry) { none } else { @partner(try @parent(entry)) }
}

// Returns the entries that these findings show, and those that decide how many they hide.
fn Survey.shown_or_hidden(self, kept: [Finding]) -> Set<Entry> {
  var shown = Set<Entry>()
  for finding in kept {
    shown.extend(finding.cyrillic.map(at => Entry { side: :cyrillic, at }))
    shown.extend(finding.latin.map(at => Entry { side: :latin, at }))
  }

  for entry in @entries() {
    if @parent(entry) is some(parent) and shown.has(parent) and @partner(parent) is none {
      shown.add(entry)
    }
  }

  shown
}

// If one of a linked pair has an unpaired parent, whether they've moved depends on the other's.
fn Survey.far_parents(self, region: Region) -> List<Entry> {
  @entries()
    .filter(entry => entry.is_in(region) and @has_unpaired_parent(entry))
    .filter_map(entry => @parent(try @partner(entry)))
}

// Returns the Cyrillic top places that may get a Latin name of this one's. A link may give any.
fn Survey.may_collide_with(self, top: Size) -> List<Entry> {
  names = [
    @inputs.rules.required(@inputs.cyrillic.places[top]),
    @pairs.found_name(top, @inputs.latin),
  ].filter_map(name => name)

  @entries().filter(entry => {
    entry.side is :cyrillic and @parent(entry) is none and names.any(name => {
      @has_loose_link(entry) or @inputs.rules.source_of(@place(entry), name) is not none
    })
  })
}

// Adds the parent of each unlinked entry, and so on up.
fn Survey.with_parents(self, entries: [Entry]) -> Set<Entry> {
  var reached = Set.of(entries)
  for entry in reverse @entries() {
    if reached.has(entry) and not @is_linked(entry) and @parent(entry) is some(parent) {
      reached.add(parent)
    }
  }

  reached
}

// Adds the entries that fit or nearly fit any of these, and so on, since to take one of them away
// could change how the rest are paired or set side by side.
fn Survey.with_rivals(self, entries: Set<Entry>) -> Set<Entry> {
  var holders = Map<(Alphabet, Reading), List<Entry>>()
  for entry in @entries() {
    for reading in @readings(entry) { holders.get_or_insert((entry.side, reading), []).push(entry) }
  }

  var reached = entries, waiting = entries.keys()
  while waiting.pop() is some(entry) {
    for reading in @readings(entry) {
      rivals = holders.swap_remove((entry.side.other(), reading)) else continue
      for rival in rivals {
        if reached.add(rival) { waiting.push(rival) }
      }
    }
  }

  reached
}

// Entries that fit have a reading in common, as do those that nearly fit.
fn Survey.readings(self, entry: Entry) -> List<Reading> {
  if @is_linked(entry) or @has_unpaired_parent(entry) { return [] }

  place = @place(entry)
  match entry.side {
    :cyrillic => resemblance.readings_for(place, @pairs.latin_parent(place), @inputs.rules)
    :latin => resemblance.readings_of(place, @inputs.rules)
  }
}
