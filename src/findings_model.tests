// Compares the findings with a slow, plain model, on drawn registers and links.
import ./findings { Finding, Kind, find }
import ./pairing { Inputs }
import ./register { Place }
import ./samples { DrawnLinks, World, bare, crossing_country, inputs_of, linked_entries }

// The Cyrillic names that each drawn Latin name nearly fits, worked out by hand.
fn names_near(latin: Str) -> List<Text> {
  match latin {
    "Qara" | "Q\u{430}ra" => ["Қара"]
    "Kara" | "Қara" | "Ka\u{440}a" => ["Қара", "Кара"]
    "Han" | "\u{425}an" => ["Хан", "Һан"]
    "Khan" => ["Хан"]
    "Şu" | "Shu" | "Шү" => ["Шу", "Шү", "Ш\u{79}"]
    "Turin" | "Turın" | "Tūrin" | "Tūrın" => ["Турин", "Турін", "Тұрин", "Тұрін"]
    "Týrin" | "Týrın" => ["Турин", "Турін"]
    else => panic("no drawn register has this name")
  }
}

// Whether an exception joins a World's two names, once their look-alikes are mended.
fn is_near_exception(inputs: Inputs, place: Place, latin: Str) -> Bool {
  ["\u{443}", "\u{4af}"].any(twin => {
    mended = Place { ..place, name: place.name.replace("\u{79}", twin) }
    approved = inputs.rules.exception(place) else inputs.rules.exception(mended)
    approved is some(name) and bare(name) == bare(latin.replace("\u{430}", "a"))
  })
}

test "leftovers are set side by side once if they nearly fit, and otherwise never" (world: World) {
  inputs = world.inputs()
  pairs = pairing.pair(inputs)
  outcomes = find(inputs)
  settled = outcomes.filter(finding => finding.kind is :correct | :outdated | :exception_ignored)
  ties = outcomes.filter(finding => finding.kind is :ambiguous)

  for c, place in inputs.cyrillic.places {
    for l, entry in inputs.latin.places {
      is_near = not settled.any(finding => finding.cyrillic.has(c) or finding.latin.has(l))
        and not (ties.any(tie => tie.cyrillic.has(c)) and ties.any(tie => tie.latin.has(l)))
        and pairs.is_compared(place)
        and pairs.latin_parent(place) == entry.parent
        and (names_near(entry.name).has(place.name) or is_near_exception(inputs, place, entry.name))
      times = outcomes.count(
        finding => finding.kind is :near_miss and finding.cyrillic.has(c) and finding.latin.has(l)
      )
      expect times == if is_near { 1 } else { 0 }
    }
  }
}

// The plain way to say what became of each entry: compare it with every other. It takes just the
// pairs from the program, and pairing.tests has a model of those.
type Model { inputs: Inputs, partners: Map<Size, Size> }

fn Model.new(inputs: Inputs) -> Model {
  partners = pairing.pair(inputs).of_cyrillic.map((c, partner) => (c, partner.at))
  Model { inputs, partners: Map.of_pairs(partners) }
}

fn Model.is_taken(self, l: Size) -> Bool { @partners.values().has(l) }

// Whether both entries are unpaired, and are at the top or under partners.
fn Model.are_left_together(self, c: Size, l: Size) -> Bool {
  if @partners.has(c) or @is_taken(l) { return false }

  match (@inputs.cyrillic.places[c].parent, @inputs.latin.places[l].parent) {
    (none, none) => true
    (some(parent), some(latin_parent)) => @partners.get(parent) == latin_parent
    else => false
  }
}

// The unpaired Latin entries that this unpaired place's spellings fit, the best source's first.
fn Model.tied_with(self, c: Size) -> List<Size> {
  (place, latin) = (@inputs.cyrillic.places[c], @inputs.latin.places[..])
  @inputs.rules.sources().flat_map(source => @inputs.latin.positions().filter(l => {
    @are_left_together(c, l)
      and place.kind == latin[l].kind
      and @inputs.rules.spell(place, source) == latin[l].name
  }))
}

fn Model.is_contested(self, l: Size) -> Bool {
  @inputs.cyrillic.positions().any(c => @tied_with(c).has(l))
}

fn Model.is_near(self, c: Size, l: Size) -> Bool {
  (place, name) = (@inputs.cyrillic.places[c], @inputs.latin.places[l].name[..])
  @are_left_together(c, l)
    and (names_near(name).has(place.name) or is_near_exception(@inputs, place, name))
    and (@tied_with(c).is_empty() or not @is_contested(l))
}

fn Model.required(self, c: Size) -> Text? {
  place = @inputs.cyrillic.places[c]
  @inputs.rules.spell(place, :exception) else @inputs.rules.spell(place, :current)
}

fn Model.cyrillic_outcome(self, c: Size) -> Kind {
  place = @inputs.cyrillic.places[c]
  if @partners.get(c) is some(l) {
    latin = @inputs.latin.places[l]
    is_spelled =
      @inputs.rules.sources().any(source => @inputs.rules.spell(place, source) == latin.name)
    if place.kind != latin.kind or not is_spelled { return :mismatch }
    if @required(c) == latin.name { return :correct }
    return if @inputs.rules.spell(place, :exception) is none {
      :outdated
    } else {
      :exception_ignored
    }
  }

  if place.parent is some(parent) and not @partners.has(parent) { return :not_compared }
  if not @tied_with(c).is_empty() { return :ambiguous }
  if @inputs.latin.positions().any(l => @is_near(c, l)) { return :near_miss }
  if @required(c) is none { :unconvertible } else { :missing }
}

fn Model.latin_outcome(self, l: Size) -> Kind {
  for c, partner in @partners {
    if partner == l { return @cyrillic_outcome(c) }
  }

  if @inputs.latin.places[l].parent is some(parent) and not @is_taken(parent) {
    return :not_compared
  }

  if @is_contested(l) { return :ambiguous }
  if @inputs.cyrillic.positions().any(c => @is_near(c, l)) { :near_miss } else { :extra }
}

fn Model.has_moved(self, c: Size, l: Size) -> Bool {
  (parent, latin_parent) = (@inputs.cyrillic.places[c].parent, @inputs.latin.places[l].parent)
  (parent is none) != (latin_parent is none)
    or @partners.any((above, latin_above) => (parent == above) != (latin_parent == latin_above))
}

// The Latin names that this place ought to have, and that it has.
fn Model.spellings(self, c: Size) -> List<Text> {
  found_at = @partners.get(c) else @tied_with(c).first()
  [@required(c), found_at.map(l => @inputs.latin.places[l].name)].filter_map(name => name)
}

// Each collision's places and its note.
fn Model.collisions(self) -> Set<(List<Size>, List<Text>)> {
  places = @inputs.cyrillic.places[..]
  spellings = @inputs.cyrillic.positions().map(c => @spellings(c))
  var all = Set<(List<Size>, List<Text>)>()
  for c, place in places {
    for spelling in spellings[c] {
      sharers = @inputs.cyrillic.positions()
        .filter(other => places[other].parent == place.parent and spellings[other].has(spelling))
      if sharers.any(other => places[other].name != place.name) {
        all.add((sharers, ["each becomes {spelling}"]))
      }
    }
  }

  all
}

fn pairs_in(findings: [Finding]) -> List<(Size, Size)> {
  findings.map(finding => (finding.cyrillic[0], finding.latin[0])).sorted()
}

fn expect_as_modeled(inputs: Inputs) {
  model = Model(inputs)
  all = find(inputs)
  outcomes = all.filter(finding => finding.kind.is_outcome)
  for c in inputs.cyrillic.positions() {
    kinds = outcomes.filter(finding => finding.cyrillic.has(c)).map(finding => finding.kind)
    var expected = Set.of([model.cyrillic_outcome(c)])
    if inputs.latin.positions().any(l => model.is_near(c, l)) { expected.add(:near_miss) }
    expect Set.of(kinds) == expected
  }

  for l in inputs.latin.positions() {
    kinds = outcomes.filter(finding => finding.latin.has(l)).map(finding => finding.kind)
    var expected = Set.of([model.latin_outcome(l)])
    if inputs.cyrillic.positions().any(c => model.is_near(c, l)) { expected.add(:near_miss) }
    expect Set.of(kinds) == expected
  }

  collided = all
    .filter(finding => finding.kind is :collision)
    .map(finding => (finding.cyrillic, finding.notes))
  expect collided.sorted() == model.collisions().keys().sorted()

  links = linked_entries(inputs)
  expect pairs_in(all.filter(finding => finding.notes.has("linked"))) == links
  expect pairs_in(all.filter(finding => finding.kind is :moved))
    == links.filter(((c, l)) => model.has_moved(c, l))
}

test "each entry's outcome and each collision is as a plain model says" (world: World) {
  expect_as_modeled(world.inputs())
}

test "they're as the model says in every small family, and in the one below it" {
  cyrillic: [Str] = ["Шу", "Шү", "Қара", "Кара"]
  latin: [Str] = ["Şu", "Shu", "Kara", "Шү"]
  expect_as_modeled(
    inputs_of(
      "Хан, >{each(cyrillic)}, >{each(cyrillic)}, >>Шу, >>Шү, >>Шї",
      "Han, >{each(latin)}, >{each(latin)}, >>Shu, >>Qara",
    )
  )
}

test "they're as the model says with any links, and so are the moves" (
  world: World,
  links: DrawnLinks,
) {
  expect_as_modeled(world.inputs(links))
}

test "they're as the model says whichever two entries are linked" {
  expect_as_modeled(
    inputs_of(
      "Хан, >Шу, >>Қара, >Шү, Кара, >Шу, >>Шї",
      "Han, >Shu, >>Қara, >Шү, Qara, >Şu, >>Kara",
      links: "c{each(1..=8)}-l{each(1..=8)}",
    )
  )
}

test "they're as the model says where the tables' spellings cross" (seed: u64) {
  expect_as_modeled(crossing_country(seed))
}
