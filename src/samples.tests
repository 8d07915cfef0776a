// Builds the values that several modules' tests need.
import json
import ./pairing { Inputs }
import ./register { Place, Register }
import ./rulebook { Rulebook }

pub const example_rules: Str = embed "../example/rules.json"

pub const baikonur = `{"cyrillic": "Байқоңыр", "latin": "Baikonur", "approved": true}`

// The example's tables, with these exceptions and links in place of its own. The links are written
// as in "c1-l1 c2-l3?", where a ? marks one that isn't approved.
pub fn rules_text(exceptions: [Str], links: Str = "") -> Text {
  (tables, _) = example_rules.cut_text(`"exceptions"`)
  items = links.words().map(link => link_text(link))
  "{tables}\"exceptions\": [{exceptions.join(",")}], \"links\": [{items.join(",")}]\}"
}

fn link_text(link: Str) -> Text {
  (cyrillic, some(latin)) = link.trim_suffix("?").cut('-') else panic("a link has two ids")
  json.object()
    .put("cyrillic_id", cyrillic)
    .put("latin_id", latin)
    .put("approved", not link.ends_with("?"))
    .finish()
}

pub fn rules_with(exceptions: [Str], links: Str = "") -> Rulebook {
  Rulebook.parse(rules_text(exceptions, links))
}

const kinds: List<Text> = ["region", "village", "street"]

// Reads an outline such as "Абай, >Ақсу, >>Мир, Ұлытау", where each > is a level down: regions,
// then villages, then streets, unless a kind is given, as in "Шу:city". The ids are the prefix and
// 1, 2, 3 and so on.
pub fn register_of(id_prefix: Str, outline: Str) -> Register {
  var built = Register(), ancestors = List<Size>()
  if outline.is_empty() { return built }

  for at, item in outline.split_text(", ").list() {
    depth = item.count(">")
    ancestors.truncate(depth)
    (name, kind) = item[depth..].cut(':')
    place = Place {
      id: "{id_prefix}{at + 1}",
      name,
      kind: kind else kinds[depth],
      parent: ancestors.last(),
    }

    built.add(place) catch _ { panic("the ids are numbered") }
    ancestors.push(at)
  }

  built
}

pub fn inputs_of(cyrillic: Str, latin: Str, exceptions: [Str] = [], links: Str = "") -> Inputs {
  Inputs {
    cyrillic: register_of("c", cyrillic),
    latin: register_of("l", latin),
    rules: rules_with(exceptions, links),
  }
}

// Few names, whose spellings overlap from one source to the next, so that generated registers are
// full of ties and rivals. The seventh of each has a look-alike, and the Latin ones after it are
// half-converted or unconverted. No table can spell the last Cyrillic one.
const cyrillic_names: List<Text> = ["Қара", "Кара", "Хан", "Һан", "Шу", "Шү", "Ш\u{79}", "Шї"]

const latin_names: List<Text> = [
  "Qara",
  "Kara",
  "Han",
  "Khan",
  "Şu",
  "Shu",
  "Q\u{430}ra",
  "Қara",
  "Ka\u{440}a",
  "\u{425}an",
  "Шү",
]

pub type NameChoice = Int where 0 <= it < 8
pub data Draw { name: u8, is_city: Bool, parent: u8 }

pub data World {
  cyrillic: List<Draw>,
  latin: List<Draw>,
  exception: (NameChoice, NameChoice)?,
  exception_for_first: NameChoice?,  // a Latin name that's approved just for the first place
}

pub fn World.inputs(self) -> Inputs {
  cyrillic = drawn_register(@cyrillic, cyrillic_names)
  var exceptions = List<Text>()

  // An exception whose Latin name has a Cyrillic letter would be refused.
  if @exception is some((name, latin)) and latin < 6 {
    exceptions.push(approval(cyrillic_names[name], none, latin_names[latin]))
  }

  if @exception_for_first is some(latin) and latin < 6 and cyrillic.places.first() is some(first) {
    exceptions.push(approval(first.name, first.id, latin_names[latin]))
  }

  Inputs {
    cyrillic,
    latin: drawn_register(@latin, latin_names),
    rules: rules_with(exceptions.map(entry => entry[..])),
  }
}

fn approval(cyrillic: Str, id: Text?, latin: Str) -> Text {
  json.object()
    .put("cyrillic", cyrillic)
    .put("id", id)
    .put("latin", latin)
    .put("approved", true)
    .finish()
}

fn drawn_register(draws: [Draw], names: [Text]) -> Register {
  var built = Register()
  for at, draw in draws {
    kind = if draw.is_city { "city" } else { "village" }
    parent = Size.of(Int(draw.parent) % min(at + 1, 4) - 1)
    built.add(Place {
      id: "{at}",
      name: names[Int(draw.name) % names.size],
      kind,
      parent,
    }) catch _ {
      panic("the ids are numbered")
    }
  }

  built
}
