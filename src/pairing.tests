import ./samples { DrawnLinks, World, baikonur, crossing_country, inputs_of, linked_entries }
import ./summaries { in_full }

fn title(inputs: Inputs, basis: Basis) -> Text {
  if basis is :spelling(source) { inputs.rules.title(source) } else { "link" }
}

fn describe_pairs(inputs: Inputs) -> Text {
  pair(inputs).of_cyrillic
    .map((at, partner) => "c{at + 1}=l{partner.at + 1} {title(inputs, partner.basis)}")
    .sorted()
    .join(", ")
}

fn pairs(cyrillic: Str, latin: Str) -> Text {
  describe_pairs(inputs_of(cyrillic, latin, [baikonur]))
}

// ---- Sources, ties and links

test "each pair names the best source that explains it" {
  expect pairs("Шу, Ақсу, Қызылорда, Байқоңыр, Алматы", "Almaty, Baikonur, Kyzylorda, Aqsý, Şu")
    == "c1=l5 table 2021, c2=l4 table 2018, c3=l3 table passport, c4=l2 exception, c5=l1 table 2021"
}

test "places are paired only under paired parents" {
  expect pairs("Абай, >Шу, Алматы", "Abai, Almaty, >Şu") == "c1=l1 table 2021, c3=l2 table 2021"
  expect pairs("Абай, >Шу", "Almaty, >Şu") == ""
}

test "a look-alike on either side is never paired" {
  expect pairs("Алматы", "\u{410}lmaty") == ""
  expect pairs("\u{41}лматы", "Almaty") == ""
  expect pairs("\u{410}\u{422}\u{410}", "\u{410}\u{422}\u{410}") == ""
}

test "a tie is left alone, even if an older spelling is free" {
  expect pairs("Шу, Шу", "Şu") == ""
  expect pairs("Шу", "Şu, Şu, Shu") == ""
  expect pairs("Хан, Һан", "Han, Khan") == ""
}

test "a better source wins a spelling, and the loser may still find its own" {
  expect pairs("Қара, Кара", "Kara") == "c2=l1 table 2021"

  exception = `{"cyrillic": "Абай", "latin": "Şu", "approved": true}`
  expect describe_pairs(inputs_of("Шу, Абай", "Şu, Shu, Abai", [exception]))
    == "c1=l2 table passport, c2=l1 exception"
}

test "a place that may lose its tie is still a rival for an older spelling" {
  // Only one Шу can be Şu, so Shu may as well be the other as be Шү.
  expect pairs("Шу, Шу, Шү", "Şu, Shu") == ""
  expect pairs("Шү, Шу, Шу, Шу", "Şu, Şu, Shu") == ""
}

test "a tie with a name for each of its places leaves their other spellings free" {
  exception = `{"cyrillic": "Хан", "latin": "Khan", "approved": true}`
  expect describe_pairs(inputs_of("Хан, Хан, Һан", "Khan, Khan, Han", [exception]))
    == "c3=l3 table 2021"
}

test "a link comes before an exception, and leaves its entries' names to their siblings" {
  expect describe_pairs(inputs_of("Байқоңыр, Шу", "Baikonur, Şu, Şu", [baikonur], "c1-l2"))
    == "c1=l2 link, c2=l3 table 2021"
  expect describe_pairs(inputs_of("Байқоңыр, Шу", "Baikonur, Baiqoñyr", [baikonur], "c2-l1"))
    == "c1=l2 table 2021, c2=l1 link"
}

// ---- Crossings

test "a crossed pair isn't made, even if the entries that it leaves unpaired are tied" {
  expect pairs("Тұран, Туран", "Turan, Týran") == ""
  expect pairs("Тұран, Туран, Тұран", "Turan, Týran, Týran, Tūran") == ""
}

test "undoing one pair crosses no other" {
  // Тұрін and Týrın cross Турин's pair, which frees Turin. Тұрин fits the other pair's Turın, and
  // its Турін fits Turin.
  expect pairs("Турин, Тұрін, Турін, Тұрин", "Turin, Týrın, Turın") == "c3=l3 table 2021"
}

test "after a crossing, each place is tied for the best unpaired entry that it fits" {
  inputs = inputs_of(
    "Тұрин:village, Тұрин:village, Турін:village",
    "Turın:village, Turin:village, Týrin:village",
  )
  expect in_full(inputs) == [
    "collision c1 c2 c3 (each becomes Turın)",
    "ambiguous c1 c2 c3 l1",
    "ambiguous c1 c2 c3 l2",
    "ambiguous c3 l3",
  ]
}

test "only a link pairs what's below a crossed pair" {
  (cyrillic, latin) =
    ("Тұран, Туран, >Байқоңыр, >Шу, >>Абай", "Turan, >Baikonur, >Şu, >>Abai, Týran")
  expect describe_pairs(inputs_of(cyrillic, latin, [baikonur])) == ""
  expect describe_pairs(inputs_of(cyrillic, latin, [baikonur], "c4-l3"))
    == "c4=l3 link, c5=l4 table 2021"
}

test "a link or an exception settles spellings that cross" {
  cyrillic = "Тұран:village, >Абай:street, Туран:village, >Достық:street"
  latin = "Turan:village, >Abai:street, Týran:village, >Dostyq:street"
  expect in_full(inputs_of(cyrillic, latin, links: "c1-l1")) == [
    "collision c1 c3 (each becomes Turan)",
    "outdated c1 l1 by table 2018 expects Tūran (linked)",
    "outdated c3 l3 by table 2018 expects Turan",
    "correct c2 l2 by table 2021",
    "correct c4 l4 by table 2021",
  ]

  exception = `{"cyrillic": "Туран", "latin": "Turan", "approved": true}`
  expect in_full(inputs_of("Тұран, Туран", "Turan, Týran", [exception]))
    == ["missing c1 expects Tūran", "extra l2", "correct c2 l1 by exception"]
}

test "a pair isn't crossed unless each of its entries fits an unpaired one" {
  expect in_full(inputs_of("Тұран, Туран", "Turan"))
    == ["missing c1 expects Tūran", "correct c2 l1 by table 2021"]
  expect in_full(inputs_of("Туран", "Turan, Týran")) == ["extra l2", "correct c1 l1 by table 2021"]
  expect in_full(inputs_of("Бірлік, Бирлик", "Birlik, Bırlık"))
    == ["correct c1 l2 by table 2021", "correct c2 l1 by table 2021"]
}

// ---- A plain model

// The plain way: compare every entry with every other, and then descend into each pair.
fn model(inputs: Inputs, cyrillic_parent: Size?, latin_parent: Size?) -> List<(Size, Partner)> {
  (cyrillic, latin) = (inputs.cyrillic.places[..], inputs.latin.places[..])
  var waiting = inputs.cyrillic.positions().filter(c => cyrillic[c].parent == cyrillic_parent)
  var free = inputs.latin.positions().filter(l => latin[l].parent == latin_parent)
  var fits = List<(Size, Size)>(), found = List<(Size, Partner)>()
  for (c, l) in linked_entries(inputs) {
    waiting.retain(other => other != c)
    free.retain(other => other != l)
  }

  unlinked = copy waiting
  for source in inputs.rules.sources() {
    earlier = fits.size
    for c in waiting {
      for l in free {
        if is_spelled_by(inputs, c, l, source) { fits.push((c, l)) }
      }
    }

    for (c, l) in fits[earlier..] {
      // A place goes on looking if the first name that it fits has too few entries to go around.
      suitors = Set.of(fits.filter(fit => fit.1 == l)).size
      if not fits[..earlier].any(fit => fit.0 == c) and suitors <= fits.count(fit => fit.0 == c) {
        waiting.retain(other => other != c)
      }

      if fits.count(fit => fit.0 == c or fit.1 == l) == 1 {
        free.retain(other => other != l)
        found.push((c, Partner { at: l, basis: :spelling(source) }))
      }
    }
  }

  // A table's pair isn't made if each of its entries also fits one that's left unpaired.
  unpaired = unlinked.filter(c => not found.any(made => made.0 == c))
  found.retain(((c, partner)) => {
    partner.basis is :spelling(:exception)
      or not (free.any(l => is_spelled(inputs, c, l))
        and unpaired.any(other => is_spelled(inputs, other, partner.at)))
  })

  found + found.flat_map(((c, partner)) => model(inputs, c, partner.at))
}

fn is_spelled_by(inputs: Inputs, c: Size, l: Size, source: Source) -> Bool {
  (place, entry) = (inputs.cyrillic.places[c], inputs.latin.places[l])
  place.kind == entry.kind and inputs.rules.spell(place, source) == entry.name
}

fn is_spelled(inputs: Inputs, c: Size, l: Size) -> Bool {
  inputs.rules.sources().any(source => is_spelled_by(inputs, c, l, source))
}

test "matches a plain model" (world: World) {
  inputs = world.inputs()
  expect pair(inputs).of_cyrillic == Map.of_pairs(model(inputs, none, none))
}

test "matches the model in every small family" {
  cyrillic: [Str] = ["Қара", "Кара", "Ғара", "Гара"]
  latin: [Str] = ["Qara", "Kara", "Gara"]
  exception = `{"cyrillic": "Ғара", "latin": "Kara", "approved": true}`
  inputs = inputs_of(
    "Шу, >{each(cyrillic)}, >{each(cyrillic)}, >{each(cyrillic)}, >>Абай",
    "Şu, >{each(latin)}, >{each(latin)}, >>Abai",
    [exception],
  )
  expect pair(inputs).of_cyrillic == Map.of_pairs(model(inputs, none, none))
}

test "matches the model however many places and entries share each name" {
  exception = `{"cyrillic": "Шү", "latin": "Şu", "approved": true}`
  cyrillic = "Шұ, ".repeat(each(0..2)) + "Шу, ".repeat(each(0..4)) + "Шү, ".repeat(each(0..3))
  latin = "Şu, ".repeat(each(0..3)) + "Şü, ".repeat(each(0..2)) + "Shu, ".repeat(each(0..3))
  inputs = inputs_of("{cyrillic}Абай", "{latin}Abai", [exception][..each(0..2)])
  expect pair(inputs).of_cyrillic == Map.of_pairs(model(inputs, none, none))
}

fn model_with_links(inputs: Inputs) -> Map<Size, Partner> {
  var found = model(inputs, none, none)
  for (c, l) in linked_entries(inputs) {
    found.push((c, Partner { at: l, basis: :link }))
    found.append(model(inputs, c, l))
  }

  Map.of_pairs(found)
}

test "matches the model with any links" (world: World, links: DrawnLinks) {
  inputs = world.inputs(links)
  expect pair(inputs).of_cyrillic == model_with_links(inputs)
}

test "matches the model whichever two entries of a crowded family are linked" {
  inputs = inputs_of(
    "Шу, >Хан, >Һан, Шу, >Хан, Шү",
    "Şu, >Han, Shu, >Han, >Khan, {each("Şu", "Shu", "Şü")}",
    links: "c{each(1..=7)}-l{each(1..=7)}",
  )
  expect pair(inputs).of_cyrillic == model_with_links(inputs)
}

test "matches the model where the tables' spellings cross" (seed: u64) {
  inputs = crossing_country(seed)
  expect pair(inputs).of_cyrillic == model_with_links(inputs)
}
