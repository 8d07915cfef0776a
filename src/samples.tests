// Builds the values that several modules' tests need.
import json { Json }
import random
import unicode
import ./conversion { TableFile }
import ./pairing { Inputs }
import ./register { Place, Register }
import ./rulebook { Rulebook }

pub const example_rules: Str = embed "../example/rules.json"

pub const baikonur = `{"cyrillic": "Байқоңыр", "latin": "Baikonur", "approved": true}`

// The example's tables, with these exceptions and links in place of its own. The links are written
// as in "c1-l1 c2-l3?", where a ? marks one that isn't approved.
pub fn rules_text(exceptions: [Str], links: Str = "") -> Text {
  (tables, _) = example_rules.cut_text(`"exceptions"`)
  items = links.words().map(link => link_text(link))
  "{tables}\"exceptions\": [{exceptions.join(",")}], \"links\": [{items.join(",")}]\}"
}

fn link_text(link: Str) -> Text {
  (cyrillic, some(latin)) = link.trim_suffix("?").cut('-') else panic("a link has two ids")
  json.object()
    .put("cyrillic_id", cyrillic)
    .put("latin_id", latin)
    .put("approved", not link.ends_with("?"))
    .finish()
}

pub fn rules_with(exceptions: [Str], links: Str = "") -> Rulebook {
  Rulebook.parse(rules_text(exceptions, links))
}

pub data WrittenTables is Json { current: TableFile, older: List<TableFile> }

pub fn example_tables() -> WrittenTables { json.decode<WrittenTables>(example_rules) }

// Rules that have just this one table.
pub fn rules_of(written: TableFile) -> Rulebook {
  Rulebook.parse(json.encode(WrittenTables { current: written, older: [] }))
}

const kinds: List<Text> = ["region", "village", "street"]

// Reads an outline such as "Абай, >Ақсу, >>Мир, Ұлытау", where each > is a level down: regions,
// then villages, then streets, unless a kind is given, as in "Шу:city". The ids are the prefix and
// 1, 2, 3 and so on, unless an item ends with its own number, as in "Шу:city#7".
pub fn register_of(id_prefix: Str, outline: Str) -> Register {
  var built = Register(), ancestors = List<Size>()
  if outline.is_empty() { return built }

  for at, item in outline.split_text(", ").list() {
    depth = item.count(">")
    ancestors.truncate(depth)
    (described, number) = item[depth..].cut('#')
    (name, kind) = described.cut(':')
    place = Place {
      id: "{id_prefix}{number?.to_int() else (at + 1)}",
      name,
      kind: kind else kinds[depth],
      parent: ancestors.last(),
    }

    built.add(place) catch _ { panic("the outline gives no number twice") }
    ancestors.push(at)
  }

  built
}

pub fn inputs_by(take rules: Rulebook, cyrillic: Str, latin: Str) -> Inputs {
  Inputs { cyrillic: register_of("c", cyrillic), latin: register_of("l", latin), rules }
}

// Two outlines' registers, with the example's tables.
pub fn inputs_of(cyrillic: Str, latin: Str, exceptions: [Str] = [], links: Str = "") -> Inputs {
  inputs_by(rules_with(exceptions, links), cyrillic, latin)
}

// Leaves out a name's case, accents, spaces and punctuation.
pub fn bare(name: Str) -> List<Char> {
  unicode.upper(unicode.nfd(name)).char_list().filter(c => unicode.is_letter(c) or c.is_digit())
}

// Few names, whose spellings overlap from one source to the next, so that generated registers are
// full of ties and rivals. The seventh of each has a look-alike, and the Latin ones after it are
// half-converted or unconverted. No table can spell the last Cyrillic one.
const cyrillic_names: List<Text> = ["Қара", "Кара", "Хан", "Һан", "Шу", "Шү", "Ш\u{79}", "Шї"]

const latin_names: List<Text> = [
  "Qara",
  "Kara",
  "Han",
  "Khan",
  "Şu",
  "Shu",
  "Q\u{430}ra",
  "Қara",
  "Ka\u{440}a",
  "\u{425}an",
  "Шү",
]

pub type NameChoice = Int where 0 <= it < 8
pub data Draw { name: u8, is_city: Bool, parent: u8 }

pub data World {
  cyrillic: List<Draw>,
  latin: List<Draw>,
  exception: (NameChoice, NameChoice)?,
  exception_for_first: NameChoice?,  // a Latin name that's approved just for the first place
}

pub data DrawnLink { cyrillic: u8, latin: u8 }

// Few, so that there are entries left to pair by name.
pub type DrawnLinks = List<DrawnLink> where 1 <= it.size <= 4

// An id may be just past its register's last. A link that disagrees with an earlier one would have
// the rules refused, so it isn't approved.
fn World.links_text(self, drawn: [DrawnLink]) -> Text {
  ids = drawn.map(
    link => (Int(link.cyrillic) % (@cyrillic.size + 1), Int(link.latin) % (@latin.size + 1))
  )
  var text = ""
  for at, (c, l) in ids {
    disagrees = ids[..at].any(earlier => (earlier.0 == c) != (earlier.1 == l))
    text.add(if disagrees { "{c}-{l}? " } else { "{c}-{l} " })
  }

  text
}

// The plain way to find the linked entries: try every two against the links.
pub fn linked_entries(inputs: Inputs) -> List<(Size, Size)> {
  var found = List<(Size, Size)>()
  for c, cyrillic in inputs.cyrillic.places {
    for l, latin in inputs.latin.places {
      if inputs.rules.links.of_cyrillic.get(cyrillic.id) == latin.id { found.push((c, l)) }
    }
  }

  found
}

pub fn World.inputs(self, links: [DrawnLink] = []) -> Inputs {
  cyrillic = drawn_register(@cyrillic, cyrillic_names)
  var exceptions = List<Text>()

  // An exception whose Latin name has a Cyrillic letter would be refused.
  if @exception is some((name, latin)) and latin < 6 {
    exceptions.push(approval(cyrillic_names[name], none, latin_names[latin]))
  }

  if @exception_for_first is some(latin) and latin < 6 and cyrillic.places.first() is some(first) {
    exceptions.push(approval(first.name, first.id, latin_names[latin]))
  }

  Inputs {
    cyrillic,
    latin: drawn_register(@latin, latin_names),
    rules: rules_with(exceptions.map(entry => entry[..]), @links_text(links)),
  }
}

fn approval(cyrillic: Str, id: Text?, latin: Str) -> Text {
  json.object()
    .put("cyrillic", cyrillic)
    .put("id", id)
    .put("latin", latin)
    .put("approved", true)
    .finish()
}

fn drawn_register(draws: [Draw], names: [Text]) -> Register {
  var built = Register()
  for at, draw in draws {
    kind = if draw.is_city { "city" } else { "village" }
    parent = Size.of(Int(draw.parent) % min(at + 1, 4) - 1)
    built.add(Place {
      id: "{at}",
      name: names[Int(draw.name) % names.size],
      kind,
      parent,
    }) catch _ {
      panic("the ids are numbered")
    }
  }

  built
}

// Each is a Cyrillic name and its spellings by the three tables, most of which are another's too.
const crossing_names: List<List<Text>> = [
  ["Турин", "Turin", "Týrın", "Turin"],
  ["Турін", "Turın", "Týrin", "Turin"],
  ["Тұрин", "Tūrin", "Turın", "Turin"],
  ["Тұрін", "Tūrın", "Turin", "Turin"],
]

// Draws two levels of those names, each spelled by any table and now and then left out of one
// register. There may be an exception, and a link.
pub fn crossing_country(seed: u64) -> Inputs {
  var rng = random.new(seed), cyrillic = List<Text>(), latin = List<Text>()
  for _ in 0..rng.between(2, 4) {
    for at in 0..=rng.below(4) {
      (names, depth) = (crossing_names[rng.below(4)], if at == 0 { "" } else { ">" })
      spelling = names[if rng.chance(0.5) { 2 } else { rng.between(1, 3) }]
      if at == 0 or rng.chance(0.9) { cyrillic.push("{depth}{names[0]}") }
      if at == 0 or rng.chance(0.9) { latin.push("{depth}{spelling}") }
    }
  }

  exception = approval(crossing_names[rng.below(4)][0], none, crossing_names[rng.below(4)][2])
  link = "c{rng.between(1, cyrillic.size + 1)}-l{rng.between(1, latin.size + 1)}"
  inputs_of(
    cyrillic.join(", "),
    latin.join(", "),
    [exception[..]][..if rng.chance(0.2) { 1 } else { 0 }],
    if rng.chance(0.5) { link[..] } else { "" },
  )
}
