// Builds the values that several modules' tests need.
import ./pairing { Inputs }
import ./register { Place, Register }
import ./rulebook { Rulebook }

pub const example_rules: Str = embed "../example/rules.json"

// The example's rules, with these exceptions added.
pub fn rules_with(exceptions: [Str]) -> Rulebook {
  added = exceptions.map(entry => "{entry},").join("")
  Rulebook.parse(example_rules.replace(`"exceptions": [`, `"exceptions": [` + added))
}

const kinds: List<Text> = ["region", "village", "street"]

// Reads an outline such as "Абай, >Ақсу, >>Мир, Ұлытау", where each > is a level down: regions,
// then villages, then streets. The ids are the prefix and 1, 2, 3 and so on.
pub fn register_of(id_prefix: Str, outline: Str) -> Register {
  var built = Register(), ancestors = List<Size>()
  if outline.is_empty() { return built }

  for at, item in outline.split_text(", ").list() {
    depth = item.count(">")
    ancestors.truncate(depth)
    place = Place {
      id: "{id_prefix}{at + 1}",
      name: item[depth..],
      kind: kinds[depth],
      parent: ancestors.last(),
    }

    built.add(place) catch _ { panic("the ids are numbered") }
    ancestors.push(at)
  }

  built
}

pub fn inputs_of(cyrillic: Str, latin: Str, exceptions: [Str] = []) -> Inputs {
  Inputs {
    cyrillic: register_of("c", cyrillic),
    latin: register_of("l", latin),
    rules: rules_with(exceptions),
  }
}
