import ./drawn_tables { DrawnLetter, DrawnTable, name_of, pieces_of }
import ./samples { baikonur, example_rules, rules_with }

fn village(id: Str, name: Str) -> Place { Place { id, name, kind: "village", parent: none } }

test "the sources come in order of priority, and each has its spelling" {
  rules = Rulebook.parse(example_rules)
  place = village("c1", "Байқоңыр")
  expect rules.sources()
      .map(source => "{rules.title(source)}: {rules.spell(place, source) else "none"}")
    == [
      "exception: Baikonur",
      "table 2021: Baiqoñyr",
      "table 2018: Baıqońyr",
      "table passport: Baykonyr",
    ]
}

test "an approved exception beats every table" {
  place = village("c1", "Байқоңыр")
  expect Rulebook.parse(example_rules).judge(place, "Baikonur") == :correct
  expect Rulebook.parse(example_rules).judge(place, each("Baiqoñyr", "Baykonyr"))
    == :exception_ignored
}

test "an exception that isn't approved counts for nothing" {
  place = village("c1", "Семей")
  expect Rulebook.parse(example_rules).required(place) == "Semei"
  expect Rulebook.parse(example_rules).judge(place, "Semey") == :outdated
}

test "an exception for one place beats one for its name, and lapses if the place is renamed" {
  rules = rules_with([
    `{"cyrillic": "Шу", "latin": "Chu", "approved": true}`,
    `{"cyrillic": "Шу", "id": "c2", "latin": "Shoo", "approved": true}`,
  ])
  expect rules.required(village("c1", "Шу")) == "Chu"
  expect rules.required(village("c2", "Шу")) == "Shoo"
  expect rules.required(village("c2", "Ақсу")) == "Aqsu"
}

test "the letters that are lacking are those that no rule reaches, in a drawn table with gaps" (
  drawn: DrawnTable,
  letters: List<DrawnLetter>,
) {
  var written = drawn.written()
  _ = written.letters.swap_remove(each("е", "и", "я", "ь"))
  name = name_of(letters)

  // The model copies a letter that it has no rule for.
  copied = pieces_of(name, written).filter(piece => not Alphabet.latin.writes(piece.latin))
  rules = Rulebook.parse(json.encode(RulesFile { current: written }))
  expect rules.letters_lacking(name)
    == Set.of(copied.flat_map(piece => piece.cyrillic.char_list())).keys()
  expect copied.is_empty() == (rules.required(village("c1", name)) is not none)
}

// Returns why the example's rules are refused after one edit.
fn refusal(before: Str, after: Str) -> Text? {
  _ = Rulebook.parse(example_rules.replace(before, after)) catch e { return e.message }
  none
}

test refusal {
  `"2018"`, `"2021"`               => "two tables are named 2021"
  `"2018"`, `""`                   => "a table has no name"
  "Baikonur", " "                  => "exception 1: the Latin name is blank"
  "Baikonur", "\u{412}ai"          => `exception 1: "Вai" isn't Latin: character 1 is cyrillic В (U+0412)`
  `, "approved": true`, ""         => `"exceptions[0].approved": is needed`
  `"exceptions"`, `"exception"`    => "line 39: exception isn't allowed here. Did you mean exceptions?"
  `"б": "b"`, `"б": "b", "б": "p"` => `"current.letters.*, line 5": appears twice`
}

test "two approved exceptions can't disagree" {
  expect rules_with([
    `{"cyrillic": "Байқоңыр", "latin": "Leninsk", "approved": true}`,
    baikonur,
  ]) fails InvalidRules { message: `exception 2: "Байқоңыр" is already approved as "Leninsk"` }
}
