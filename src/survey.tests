import random { Rng }
import ./api { Excerpt, ListedPlace }
import ./register { Register }
import ./report { Report }
import ./samples { crossing_country, inputs_of, rules_with }

// Stands in for the server of `whole`, and adds the listings under these of the known places.
fn read_more(edit known: Excerpt, whole: Register, parents: [Size?]) {
  listings = parents.map(parent => {
    id = parent.map(at => known.found.places[at].id)
    whole.places
      .filter(place => place.parent.map(at => whole.places[at].id) == id)
      .map(place => ListedPlace { id: place.id, name: place.name, kind: place.kind })
  })

  known.add(parents, listings)
}

fn top_of(whole: Register) -> Excerpt {
  var known = Excerpt()
  read_more(edit known, whole, [none])
  known
}

// Returns the register as the country's run reads it.
fn walked(whole: Register) -> Register {
  var known = top_of(whole)
  while not known.unread.is_empty() {
    read_more(edit known, whole, known.unread.map(at => some(at)))
  }

  known.found
}

// Checks that the report of this top place's region is the same as if all had been read. Returns
// the listings that were asked for, which doesn't count the top ones.
fn listings_for(whole: Inputs, top: Size = 0) -> Text {
  var asked = List<Text>(), cyrillic = top_of(whole.cyrillic), latin = top_of(whole.latin)
  loop {
    inputs = Inputs { cyrillic: cyrillic.found, latin: latin.found, rules: whole.rules }
    next = next_listings(inputs, top, Listings { cyrillic: cyrillic.unread, latin: latin.unread })
    if next.is_empty() {
      all = Inputs { ..inputs, cyrillic: walked(whole.cyrillic), latin: walked(whole.latin) }
      expect Report(inputs, true, top).as_text() == Report(all, true, top).as_text()
      return asked.sorted().join(" ")
    }

    asked += next.cyrillic.keys().map(at => inputs.cyrillic.places[at].id)
    asked += next.latin.keys().map(at => inputs.latin.places[at].id)
    read_more(edit cyrillic, whole.cyrillic, next.cyrillic.map(at => some(at)))
    read_more(edit latin, whole.latin, next.latin.map(at => some(at)))
  }
}

// Both registers have the regions 1 and 4, the villages 2 and 5, and the streets 3 and 6.
fn listings_with(links: Str) -> Text {
  listings_for(
    inputs_of(
      "Абай, >Шу, >>Мир, Ақсу, >Қапал, >>Мир",
      "Abai, >Şu, >>Mir, Aqsu, >Qapal, >>Mir",
      links: links,
    )
  )
}

test "no other region is read for a link that can't change the findings" {
  links = each("", "c1-l1 c3-l3", "c2-l3", "c4-l4 c5-l6", "c5-l9 c9-l5", "c9-l4", "c5-l4", "c2-l5?")
  expect listings_with(links) == "c1 c2 l1 l2"
}

test "a link out of the region is followed until its other id turns up" {
  expect listings_with("c3-l5") == "c1 c2 l1 l2 l4"
  expect listings_with("c5-l3") == "c1 c2 c4 l1 l2"
  expect listings_with("c3-l6") == "c1 c2 l1 l2 l4 l5"
}

test "a link is taken for unused only when all of its register has been read" {
  expect listings_with(each("c1-l9", "c3-l9")) == "c1 c2 l1 l2 l4 l5"
  expect listings_with(each("c9-l1", "c9-l3")) == "c1 c2 c4 c5 l1 l2"
}

test "what's below a linked entry is compared with what's below its partner in another region" {
  expect listings_with("c2-l5") == "c1 c2 l1 l2 l4 l5"
  expect listings_with("c5-l2") == "c1 c2 c4 c5 l1 l2"
}

test "a linked top place's Latin entries are its partner's, and not its namesake's" {
  inputs =
    inputs_of("Абай, >Шу, Ақсу, >Қапал", "Abai, >Şu, Aqsu, >Qapal, Astana, >Şu", links: "c1-l5")
  expect listings_for(inputs) == "c1 c2 l5 l6"
}

test "a top place's link is followed, since its partner's name may make a collision" {
  inputs = inputs_of("Абай, Ақсу", "Abai, Şu, >Abai, >>Mir", links: "c2-l3")
  expect listings_for(inputs) == "c1 l1 l2"
  expect Report(inputs, false, 0).as_text().starts_with("collision")
}

test "what another region's place hides is counted, if a finding shows it" {
  expect listings_for(inputs_of("Хан, Һан, >Шу, >>Мир, Абай", "")) == "c1 c2 c3"
  expect listings_for(inputs_of("Хан, Һан, >Шу, >>Мир", "Abai, >Şu", links: "c3-l1")) == "c1 c2"
  expect listings_for(inputs_of("Хан, Һан, >Шу", "Abai, >Şu", links: "c3-l2")) == "c1 c2 c3 l1"
}

test "a link that takes away a rival's spelling is followed" {
  // Шү is Shu's rival only if its own Şü is taken.
  inputs = inputs_of("Шу, Шү, Абай, >Ақсу", "Shu, Şü", links: "c4-l2")
  expect listings_for(inputs) == "c1 c2 c3 l1"
}

test "so is one that sends a rival to the entry that the top place nearly fits" {
  inputs = inputs_of("КАРА, Қара, Абай, >Ақсу", "Kara, Qara", links: "c4-l2")
  expect listings_for(inputs) == "c1 c2 c3 l1"
  expect Report(inputs, false, 0).as_text().starts_with("missing")
}

test "so is one that leaves another place a spelling of the top place's" {
  (top, partner) = each(("Кара", "Astana"), ("Мир", "Kara"))
  inputs = inputs_of("{top}, Қара, Абай, >Ақсу", "{partner}, Qara, Kara", links: "c1-l1 c4-l2")
  expect listings_for(inputs) == "c1 c2 c3 l1"
  expect Report(inputs, false, 0).as_text().contains("each becomes Kara")
}

test "whether a pair has moved may depend on a parent in another region" {
  inputs = inputs_of("Абай, >Шу, Ақсу, >Қапал", "Aqsu, >Qapal, >>Şu:village", links: "c2-l3")
  expect listings_for(inputs) == "c1 c2 c3 l1 l2"
  expect Report(inputs, false, 0).as_text().contains("moved")
}

test "that parent is paired from the top down" {
  inputs = inputs_of(
    "Абай, >Шу, Ақсу, >Қапал, >>Хан:village",
    "Aqsu, >Qapal, >>Han:village, >>>Şu:village",
    links: "c2-l4",
  )
  expect listings_for(inputs) == "c1 c2 c3 c4 l1 l2 l3"
  expect Report(inputs, false, 0).as_text().contains("moved")
}

// Each is a Cyrillic name, and Latin ones that fit or nearly fit it. Many fit another's too.
const spellings: List<List<Text>> = [
  ["Шу", "Şu", "Shu", "Shý"],
  ["Шү", "Şü", "Shu", "Shú"],
  ["Қара", "Qara", "Kara", "Q\u{430}ra"],
  ["Кара", "Kara", "Kara", "KARA"],
  ["Хан", "Han", "Khan", "Хан"],
  ["Һан", "Han", "Han", "Astana"],
  ["Абай", "Abai", "Abai", "Abay"],
  ["Мир", "Mir", "Mir", "Mır"],
]

// Grows both registers alike, so that there are pairs at every level, with a place left out of one
// now and then.
fn grow(edit inputs: Inputs, edit rng: Rng, depth: Int, parents: (Size?, Size?)) {
  for _ in 0..if depth == 0 { rng.between(2, 4) } else { rng.below(4 - depth) } {
    names = spellings[rng.below(spellings.size)]
    kind = if depth > 0 and rng.chance(0.2) { "street" } else { "village" }
    (c, l) = (inputs.cyrillic.places.size, inputs.latin.places.size)
    (has_cyrillic, has_latin) = (c == 0 or rng.chance(0.9), rng.chance(0.9))
    if has_cyrillic {
      inputs.cyrillic.add(Place { id: "c{c}", name: names[0], kind, parent: parents.0 })
    }

    if has_latin {
      name = names[rng.between(1, 3)]
      inputs.latin.add(Place { id: "l{l}", name, kind, parent: parents.1 })
    }

    if kind != "street" and depth < 3 {
      below = (if has_cyrillic { c } else { parents.0 }, if has_latin { l } else { parents.1 })
      grow(edit inputs, edit rng, depth + 1, below)
    }
  }
}

test "in drawn countries, each region's report is the same as if all had been read" (seed: u64) {
  set_time_limit(120s)
  var rng = random.new(seed)
  var inputs = inputs_of("", "")
  grow(edit inputs, edit rng, 0, (none, none))

  // Some of the ids are past their register's last.
  cyrillic = rng.sample(List.filled_by(inputs.cyrillic.places.size + 3, at => at), 3)
  latin = rng.sample(List.filled_by(inputs.latin.places.size + 3, at => at), 3)
  links = List.filled_by(rng.below(4), at => "c{cyrillic[at]}-l{latin[at]}")
  inputs.rules = rules_with([], links.join(" "))

  for top in 0..inputs.cyrillic.places.count(place => place.parent is none) {
    _ = listings_for(inputs, top)
  }
}

test "so it is where the tables' spellings cross" (seed: u64) {
  set_time_limit(120s)
  inputs = crossing_country(seed)
  for top in 0..inputs.cyrillic.places.count(place => place.parent is none) {
    _ = listings_for(inputs, top)
  }
}
