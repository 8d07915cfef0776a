import ./samples {
  DrawnLinks, World, baikonur, bare, crossing_country, inputs_by, inputs_of, linked_entries,
}
import ./rulebook { Rulebook }
import ./summaries { in_brief, in_full }

test "a pair is correct, outdated or against an exception" {
  expect in_brief(inputs_of("Шу, Ақсу, Байқоңыр", "Şu, Aqsý, Baiqoñyr", [baikonur]))
    == "exception_ignored c3 l3, outdated c2 l2, correct c1 l1"
  expect find(inputs_of("Ақсу", "Aqsý")).has(Finding {
    kind: :outdated,
    cyrillic: [0],
    latin: [0],
    explained_by: "table 2018",
    expected: "Aqsu",
  })
}

test "a place that has moved is missing from one parent and extra in the other" {
  expect in_brief(inputs_of("Абай, >Шу, >>Мир, Алматы", "Abai, Almaty, >Şu, >>Mir"))
    == "missing c2, extra l3, not_compared l4, not_compared c3, correct c1 l1, correct c4 l2"
}

test "a name that the rules can't spell isn't called missing" {
  expect find(inputs_of("Київ", ""))
    == [Finding { kind: :unconvertible, cyrillic: [0], notes: ["no rule for ї (U+0457)"] }]
}

test "an unconvertible name's notes give just the letters that stop the table" {
  rules = Rulebook.parse(
    `{"current": {"name": "t", "letters": {"л": "l", "ия": "ia"}, "word_start": {"е": "ye"}}}`
  )
  expect find(inputs_by(rules, "Ле, Лияю", "")).map(finding => finding.notes.join(", "))
    == ["no rule for е (U+0435)", "no rule for ю (U+044E)"]
}

test "namesakes are ambiguous, and not missing or extra" {
  expect in_brief(inputs_of("Шу, Шу", "Şu")) == "ambiguous c1 c2 l1"
  expect in_brief(inputs_of("Шу", "Şu, Şu, Shu")) == "ambiguous c1 l1 l2, ambiguous c1 l3"
}

// Leaves out the near misses that a tied entry is in, since those are other entries' outcomes.
fn own_kinds(outcomes: [Finding]) -> List<Kind> {
  kinds = outcomes.map(finding => finding.kind)
  kinds.filter(kind => kind is not :near_miss or not kinds.has(:ambiguous))
}

test "every entry has exactly one kind of outcome" (world: World) {
  inputs = world.inputs()
  outcomes = find(inputs).filter(finding => finding.kind.is_outcome)
  for at in inputs.latin.positions() {
    kinds = own_kinds(outcomes.filter(finding => finding.latin.has(at)))
    expect Set.of(kinds).size == 1
    expect kinds.size == 1 or kinds[0] is :near_miss
    expect kinds.size == 1 or not Alphabet.latin.strays(inputs.latin.places[at].name).is_empty()
  }

  for at in inputs.cyrillic.positions() {
    kinds = own_kinds(outcomes.filter(finding => finding.cyrillic.has(at)))
    expect Set.of(kinds).size == 1
    expect kinds.size == 1 or kinds[0] is :ambiguous | :near_miss
  }
}

test "a look-alike is reported in either register, even under a parent with no partner" {
  expect in_brief(inputs_of("Абай, >Ш\u{79}", ""))
    == "missing c1, mixed_alphabets c2, not_compared c2"
  expect find(inputs_of("", "Ab\u{430}i")).has(Finding {
    kind: :mixed_alphabets,
    latin: [0],
    notes: ["character 3 is cyrillic а (U+0430)"],
  })
}

test "distinct names that the current table spells alike collide" {
  expect in_brief(inputs_of("Хан, Һан", "Han, Han")) == "collision c1 c2, ambiguous c1 c2 l1 l2"
  expect in_brief(inputs_of("Хан, Һан", "")) == "missing c1, missing c2, collision c1 c2"
}

test "an older table's collision counts only where that table was used" {
  expect in_brief(inputs_of("Шу, Шү", "Shu, Shu")) == "collision c1 c2, ambiguous c1 c2 l1 l2"
  expect in_brief(inputs_of("Қара, Кара", "Qara, Kara")) == "correct c1 l1, correct c2 l2"
  expect not in_brief(inputs_of("Қара, Қара, Кара, Кара", "Qara, Qara, Kara, Kara"))
    .contains("collision")
}

test "names under different parents don't collide" {
  expect in_brief(inputs_of("Абай, >Хан, Шу, >Һан", "Abai, >Han, Şu, >Han"))
    == "correct c1 l1, correct c2 l2, correct c3 l3, correct c4 l4"
}

test "an exception can end a collision, or cause one" {
  exception = `{"cyrillic": "Хан", "latin": "Kan", "approved": true}`
  expect in_brief(inputs_of("Хан, Һан", "Han, Kan", [exception])) == "correct c1 l2, correct c2 l1"
  expect find(inputs_of("Хан, Кан", "", [exception]))
    .has(Finding { kind: :collision, cyrillic: [0, 1], notes: ["each becomes Kan"] })
}

test "a place is shown beside each name that nearly fits it" {
  expect in_brief(inputs_of("Хан", "HAN, KHAN")) == "near_miss c1 l1, near_miss c1 l2"
}

test "nothing is missing or extra just because the entry that it nearly fits is in a tie" {
  expect in_brief(inputs_of("Ақтөбе, Ақтобе", "Aqtobe, Aqtobe"))
    == "near_miss c1 l1 l2, ambiguous c2 l1 l2"
  expect in_brief(inputs_of("Ақтөбе, Ақтөбе", "Aqtöbe, Aqtөbe"))
    == "near_miss c1 c2 l2, mixed_alphabets l2, ambiguous c1 c2 l1"
}

test "an approved exception that fits no place is reported" {
  exceptions: [Str] = [
    `{"cyrillic": "Ш\u0079", "latin": "Chu", "approved": true}`,
    `{"cyrillic": "Шу", "id": "c9", "latin": "Chu", "approved": true}`,
    `{"cyrillic": "Шу", "id": "c1", "latin": "Chu", "approved": true}`,
  ]
  expect find(inputs_of("Шу", "Chu", exceptions))
      .filter(finding => finding.kind is :unused_exception)
      .map(finding => finding.notes.join(": "))
    == [
      "no place is named Шy: character 2 is latin y (U+0079)",
      "no place with the id c9 is named Шу",
    ]
}

test "a link pairs a renamed region, and then what's below it is compared" {
  (cyrillic, latin) = ("Ақмола, >Шу, >>Абай", "Astana, >Shý, >>Abai")
  expect in_full(inputs_of(cyrillic, latin, links: each("", "c1-l1?"))) == [
    "missing c1 expects Aqmola",
    "extra l1",
    "not_compared l2",
    "not_compared l3",
    "not_compared c2",
    "not_compared c3",
  ]

  (villages, streets) = ("outdated c2 l2 by table 2018 expects Şu", "correct c3 l3 by table 2021")
  expect in_full(inputs_of(cyrillic, latin, links: "c1-l1"))
    == ["mismatch c1 l1 expects Aqmola (linked)", villages, streets]

  exception = `{"cyrillic": "Ақмола", "latin": "Astana", "approved": true}`
  expect in_full(inputs_of(cyrillic, latin, [exception], "c1-l1"))
    == [villages, "correct c1 l1 by exception (linked)", streets]
}

test "linking one of two namesakes leaves the other to be paired by name" {
  cyrillic = "Абай:village, >Достық:street, Абай:village, >Жастар:street"
  latin = "Abai:village, >Jastar:street, Abai:village, >Dostyq:street"
  expect in_full(inputs_of(cyrillic, latin))[0] == "ambiguous c1 c3 l1 l3"
  expect in_full(inputs_of(cyrillic, latin, links: "c1-l3")) == [
    "correct c1 l3 by table 2021 (linked)",
    "correct c2 l4 by table 2021",
    "correct c3 l1 by table 2021",
    "correct c4 l2 by table 2021",
  ]
}

test "a linked pair's spelling is still judged" {
  cyrillic = "Шиелі:village, Байқоңыр:village, Ақтөбе:village, Шу:village, Абай IV:village"
  latin = "Shıeli:village, Baiqoñyr:village, Aqtөbe:village, Şu:city, Abai IV:village, "
    + "Baikonur:village"
  expect in_full(inputs_of(cyrillic, latin, [baikonur], "c1-l1 c2-l2 c3-l3 c4-l4 c5-l5")) == [
    "extra l6",
    "mismatch c3 l3 expects Aqtöbe (linked)",
    "mismatch c4 l4 expects Şu (linked) (the kinds differ)",
    "mismatch c5 l5 (linked)",
    "mixed_alphabets l3 (character 4 is cyrillic ө (U+04E9))",
    "mixed_alphabets c5 (character 6 is latin I (U+0049)) (character 7 is latin V (U+0056))",
    "exception_ignored c2 l2 by table 2021 expects Baikonur (linked)",
    "outdated c1 l1 by table 2018 expects Şielı (linked)",
  ]
}

test "a link pairs places below unpaired parents" {
  expect in_full(inputs_of("Ақмола, >Шу, >>Абай, >Қапал", "Astana, >Şu, >>Abai", links: "c2-l2"))
    == [
      "missing c1 expects Aqmola",
      "extra l1",
      "not_compared c4",
      "correct c2 l2 by table 2021 (linked)",
      "correct c3 l3 by table 2021",
    ]
}

test "a move comes on top of a linked pair's outcome" {
  cyrillic = "Алматы, >Ақсу:district, >>Қапал:village, Жетісу"
  latin = "Jetısu, >Aqsu:district, >>Qapal:village, Almaty"
  expected: List<Text> = [
    "moved c2 l2",
    "correct c1 l4 by table 2021",
    "correct c2 l2 by table 2021 (linked)",
    "correct c3 l3 by table 2021",
    "correct c4 l1 by table 2021",
  ]
  expect in_full(inputs_of(cyrillic, latin, links: "c2-l2")) == expected
  expect in_full(inputs_of(cyrillic, "{latin}, >Aqsu:district", links: "c2-l2"))
    == ["extra l5"] + expected
}

fn moves_among(cyrillic: Str, latin: Str, links: Str) -> Text {
  in_full(inputs_of(cyrillic, latin, links: links))
    .filter(line => line.starts_with("moved"))
    .join(", ")
}

test moves_among {
  "Шу", "Astana", "c1-l1"                   => ""
  "Шу", "Astana, >Şu", "c1-l2"              => "moved c1 l2"
  "Ақмола, >Шу", "Şu", "c2-l1"              => "moved c2 l1"
  "Абай, >Шу", "Astana, >Şu", "c2-l2"       => ""
  "Абай, >Шу", "Astana, >Şu", "c2-l2 c1-l1" => ""
  "Абай, >Шу", "Astana, >Şu, Abai", "c2-l2" => "moved c2 l2"
  "Ақмола, >Шу, Абай", "Abai, >Şu", "c2-l2" => "moved c2 l2"
  "Абай, >Шу", "Şu, >Abai", "c1-l2 c2-l1"   => "moved c1 l2, moved c2 l1"
}

test "a linked entry is in no near miss" {
  expect in_full(inputs_of("Ақтөбе, Ақтобе", "Aqtobe", links: "c1-l1")) == [
    "missing c2 expects Aqtobe",
    "mismatch c1 l1 expects Aqtöbe (linked)",
    "collision c1 c2 (each becomes Aqtobe)",
  ]
}

test "a linked place collides by its partner's spelling, even in a mismatch" {
  expect in_full(inputs_of("Хан:village, Һан:village", "Han:village, Han:village", links: "c1-l2"))
    == [
      "collision c1 c2 (each becomes Han)",
      "correct c1 l2 by table 2021 (linked)",
      "correct c2 l1 by table 2021",
    ]
  expect in_full(inputs_of("Абай, Шу", "Şu, Şu", links: "c1-l1")) == [
    "mismatch c1 l1 expects Abai (linked)",
    "collision c1 c2 (each becomes Şu)",
    "correct c2 l2 by table 2021",
  ]
}

test "a link with an id that its register lacks is reported once, and affects no entry" {
  expect in_full(inputs_of("Абай:village", "Abai:village", links: "c1-l9 c8-l8 c1-l9")) == [
    "unused_link (no Latin entry has the id l9)",
    "unused_link (no Cyrillic entry has the id c8) (no Latin entry has the id l8)",
    "correct c1 l1 by table 2021",
  ]
}

test "unused links are in the rules' order, and each register has its own ids" {
  expect in_full(inputs_of("Абай", "Abai", links: "l1-l1 c7-l7? c1-c1")) == [
    "unused_link (no Cyrillic entry has the id l1)",
    "unused_link (no Latin entry has the id c1)",
    "correct c1 l1 by table 2021",
  ]
}

test "a link or an exception settles spellings that cross" {
  cyrillic = "Тұран:village, >Абай:street, Туран:village, >Достық:street"
  latin = "Turan:village, >Abai:street, Týran:village, >Dostyq:street"
  expect in_full(inputs_of(cyrillic, latin, links: "c1-l1")) == [
    "collision c1 c3 (each becomes Turan)",
    "outdated c1 l1 by table 2018 expects Tūran (linked)",
    "outdated c3 l3 by table 2018 expects Turan",
    "correct c2 l2 by table 2021",
    "correct c4 l4 by table 2021",
  ]

  exception = `{"cyrillic": "Туран", "latin": "Turan", "approved": true}`
  expect in_full(inputs_of("Тұран, Туран", "Turan, Týran", [exception]))
    == ["missing c1 expects Tūran", "extra l2", "correct c2 l1 by exception"]
}

test "a pair isn't crossed unless each of its entries fits an unpaired one" {
  expect in_full(inputs_of("Тұран, Туран", "Turan"))
    == ["missing c1 expects Tūran", "correct c2 l1 by table 2021"]
  expect in_full(inputs_of("Туран", "Turan, Týran")) == ["extra l2", "correct c1 l1 by table 2021"]
  expect in_full(inputs_of("Бірлік, Бирлик", "Birlik, Bırlık"))
    == ["correct c1 l2 by table 2021", "correct c2 l1 by table 2021"]
}

// The Cyrillic names that each drawn Latin name nearly fits, worked out by hand.
fn names_near(latin: Str) -> List<Text> {
  match latin {
    "Qara" | "Q\u{430}ra" => ["Қара"]
    "Kara" | "Қara" | "Ka\u{440}a" => ["Қара", "Кара"]
    "Han" | "\u{425}an" => ["Хан", "Һан"]
    "Khan" => ["Хан"]
    "Şu" | "Shu" | "Шү" => ["Шу", "Шү", "Ш\u{79}"]
    "Turin" | "Turın" | "Tūrin" | "Tūrın" => ["Турин", "Турін", "Тұрин", "Тұрін"]
    "Týrin" | "Týrın" => ["Турин", "Турін"]
    else => panic("no drawn register has this name")
  }
}

// Whether an exception joins a World's two names, once their look-alikes are mended.
fn is_near_exception(inputs: Inputs, place: Place, latin: Str) -> Bool {
  ["\u{443}", "\u{4af}"].any(twin => {
    mended = Place { ..place, name: place.name.replace("\u{79}", twin) }
    approved = inputs.rules.exception(place) else inputs.rules.exception(mended)
    approved is some(name) and bare(name) == bare(latin.replace("\u{430}", "a"))
  })
}

test "leftovers are set side by side once if they nearly fit, and otherwise never" (world: World) {
  inputs = world.inputs()
  pairs = pairing.pair(inputs)
  outcomes = find(inputs)
  settled = outcomes.filter(finding => finding.kind is :correct | :outdated | :exception_ignored)
  ties = outcomes.filter(finding => finding.kind is :ambiguous)

  for c, place in inputs.cyrillic.places {
    for l, entry in inputs.latin.places {
      is_near = not settled.any(finding => finding.cyrillic.has(c) or finding.latin.has(l))
        and not (ties.any(tie => tie.cyrillic.has(c)) and ties.any(tie => tie.latin.has(l)))
        and pairs.is_compared(place)
        and pairs.latin_parent(place) == entry.parent
        and (names_near(entry.name).has(place.name) or is_near_exception(inputs, place, entry.name))
      times = outcomes.count(
        finding => finding.kind is :near_miss and finding.cyrillic.has(c) and finding.latin.has(l)
      )
      expect times == if is_near { 1 } else { 0 }
    }
  }
}

// The plain way to say what became of each entry: compare it with every other. It takes just the
// pairs from the program, and pairing.tests has a model of those.
type Model { inputs: Inputs, partners: Map<Size, Size> }

fn Model.new(inputs: Inputs) -> Model {
  partners = pairing.pair(inputs).of_cyrillic.map((c, partner) => (c, partner.at))
  Model { inputs, partners: Map.of_pairs(partners) }
}

fn Model.is_taken(self, l: Size) -> Bool { @partners.values().has(l) }

// Whether both entries are unpaired, and are at the top or under partners.
fn Model.are_left_together(self, c: Size, l: Size) -> Bool {
  if @partners.has(c) or @is_taken(l) { return false }

  match (@inputs.cyrillic.places[c].parent, @inputs.latin.places[l].parent) {
    (none, none) => true
    (some(parent), some(latin_parent)) => @partners.get(parent) == latin_parent
    else => false
  }
}

// The unpaired Latin entries that this unpaired place's spellings fit, the best source's first.
fn Model.tied_with(self, c: Size) -> List<Size> {
  (place, latin) = (@inputs.cyrillic.places[c], @inputs.latin.places[..])
  @inputs.rules.sources().flat_map(source => @inputs.latin.positions().filter(l => {
    @are_left_together(c, l)
      and place.kind == latin[l].kind
      and @inputs.rules.spell(place, source) == latin[l].name
  }))
}

fn Model.is_contested(self, l: Size) -> Bool {
  @inputs.cyrillic.positions().any(c => @tied_with(c).has(l))
}

fn Model.is_near(self, c: Size, l: Size) -> Bool {
  (place, name) = (@inputs.cyrillic.places[c], @inputs.latin.places[l].name[..])
  @are_left_together(c, l)
    and (names_near(name).has(place.name) or is_near_exception(@inputs, place, name))
    and (@tied_with(c).is_empty() or not @is_contested(l))
}

fn Model.required(self, c: Size) -> Text? {
  place = @inputs.cyrillic.places[c]
  @inputs.rules.spell(place, :exception) else @inputs.rules.spell(place, :current)
}

fn Model.cyrillic_outcome(self, c: Size) -> Kind {
  place = @inputs.cyrillic.places[c]
  if @partners.get(c) is some(l) {
    latin = @inputs.latin.places[l]
    is_spelled =
      @inputs.rules.sources().any(source => @inputs.rules.spell(place, source) == latin.name)
    if place.kind != latin.kind or not is_spelled { return :mismatch }
    if @required(c) == latin.name { return :correct }
    return if @inputs.rules.spell(place, :exception) is none {
      :outdated
    } else {
      :exception_ignored
    }
  }

  if place.parent is some(parent) and not @partners.has(parent) { return :not_compared }
  if not @tied_with(c).is_empty() { return :ambiguous }
  if @inputs.latin.positions().any(l => @is_near(c, l)) { return :near_miss }
  if @required(c) is none { :unconvertible } else { :missing }
}

fn Model.latin_outcome(self, l: Size) -> Kind {
  for c, partner in @partners {
    if partner == l { return @cyrillic_outcome(c) }
  }

  if @inputs.latin.places[l].parent is some(parent) and not @is_taken(parent) {
    return :not_compared
  }

  if @is_contested(l) { return :ambiguous }
  if @inputs.cyrillic.positions().any(c => @is_near(c, l)) { :near_miss } else { :extra }
}

fn Model.has_moved(self, c: Size, l: Size) -> Bool {
  (parent, latin_parent) = (@inputs.cyrillic.places[c].parent, @inputs.latin.places[l].parent)
  (parent is none) != (latin_parent is none)
    or @partners.any((above, latin_above) => (parent == above) != (latin_parent == latin_above))
}

// The Latin names that this place ought to have, and that it has.
fn Model.spellings(self, c: Size) -> List<Text> {
  found_at = @partners.get(c) else @tied_with(c).first()
  [@required(c), found_at.map(l => @inputs.latin.places[l].name)].filter_map(name => name)
}

// Each collision's places and its note.
fn Model.collisions(self) -> Set<(List<Size>, List<Text>)> {
  places = @inputs.cyrillic.places[..]
  spellings = @inputs.cyrillic.positions().map(c => @spellings(c))
  var all = Set<(List<Size>, List<Text>)>()
  for c, place in places {
    for spelling in spellings[c] {
      sharers = @inputs.cyrillic.positions()
        .filter(other => places[other].parent == place.parent and spellings[other].has(spelling))
      if sharers.any(other => places[other].name != place.name) {
        all.add((sharers, ["each becomes {spelling}"]))
      }
    }
  }

  all
}

fn pairs_in(findings: [Finding]) -> List<(Size, Size)> {
  findings.map(finding => (finding.cyrillic[0], finding.latin[0])).sorted()
}

fn expect_as_modeled(inputs: Inputs) {
  model = Model(inputs)
  all = find(inputs)
  outcomes = all.filter(finding => finding.kind.is_outcome)
  for c in inputs.cyrillic.positions() {
    kinds = outcomes.filter(finding => finding.cyrillic.has(c)).map(finding => finding.kind)
    var expected = Set.of([model.cyrillic_outcome(c)])
    if inputs.latin.positions().any(l => model.is_near(c, l)) { expected.add(:near_miss) }
    expect Set.of(kinds) == expected
  }

  for l in inputs.latin.positions() {
    kinds = outcomes.filter(finding => finding.latin.has(l)).map(finding => finding.kind)
    var expected = Set.of([model.latin_outcome(l)])
    if inputs.cyrillic.positions().any(c => model.is_near(c, l)) { expected.add(:near_miss) }
    expect Set.of(kinds) == expected
  }

  collided = all
    .filter(finding => finding.kind is :collision)
    .map(finding => (finding.cyrillic, finding.notes))
  expect collided.sorted() == model.collisions().keys().sorted()

  links = linked_entries(inputs)
  expect pairs_in(all.filter(finding => finding.notes.has("linked"))) == links
  expect pairs_in(all.filter(finding => finding.kind is :moved))
    == links.filter(((c, l)) => model.has_moved(c, l))
}

test "each entry's outcome and each collision is as a plain model says" (world: World) {
  expect_as_modeled(world.inputs())
}

test "they're as the model says in every small family, and in the one below it" {
  cyrillic: [Str] = ["Шу", "Шү", "Қара", "Кара"]
  latin: [Str] = ["Şu", "Shu", "Kara", "Шү"]
  expect_as_modeled(
    inputs_of(
      "Хан, >{each(cyrillic)}, >{each(cyrillic)}, >>Шу, >>Шү, >>Шї",
      "Han, >{each(latin)}, >{each(latin)}, >>Shu, >>Qara",
    )
  )
}

test "they're as the model says with any links, and so are the moves" (
  world: World,
  links: DrawnLinks,
) {
  expect_as_modeled(world.inputs(links))
}

test "they're as the model says whichever two entries are linked" {
  expect_as_modeled(
    inputs_of(
      "Хан, >Шу, >>Қара, >Шү, Кара, >Шу, >>Шї",
      "Han, >Shu, >>Қara, >Шү, Qara, >Şu, >>Kara",
      links: "c{each(1..=8)}-l{each(1..=8)}",
    )
  )
}

test "they're as the model says where the tables' spellings cross" (seed: u64) {
  expect_as_modeled(crossing_country(seed))
}
