import ./rulebook { Rulebook }
import ./samples { World, baikonur, inputs_by, inputs_of }
import ./summaries { in_brief, in_full }

// ---- Outcomes and mixed alphabets

test "a pair is correct, outdated or against an exception" {
  expect in_brief(inputs_of("Шу, Ақсу, Байқоңыр", "Şu, Aqsý, Baiqoñyr", [baikonur]))
    == "exception_ignored c3 l3, outdated c2 l2, correct c1 l1"
  expect find(inputs_of("Ақсу", "Aqsý")).has(Finding {
    kind: :outdated,
    cyrillic: [0],
    latin: [0],
    explained_by: "table 2018",
    expected: "Aqsu",
  })
}

test "an exception covers just the name that it gives" {
  inputs = inputs_of("Байқоңыр:village, БАЙҚОҢЫР:village", "Baikonur:village, BAIKONUR:village", [
    baikonur,
  ])
  expect in_full(inputs)
    == ["missing c2 expects BAİQOÑYR", "extra l2", "correct c1 l1 by exception"]
}

test "a name by two tables, or with a Cyrillic numeral, needs a link or an exception" {
  cyrillic = "Шоқан Уәлиханов:village, \u{425}\u{425} партсъезд:village"
  latin = "Shoqan Uälihanov:village, XX partsezd:village"
  expect in_full(inputs_of(cyrillic, latin)) == [
    "missing c1 expects Şoqan Uälihanov",
    "missing c2 expects HH partsezd",
    "extra l1",
    "extra l2",
  ]

  exception = `{"cyrillic": "\u0425\u0425 партсъезд", "latin": "XX partsezd", "approved": true}`
  expect in_full(inputs_of(cyrillic, latin, [exception], "c1-l1"))
    == ["mismatch c1 l1 expects Şoqan Uälihanov (linked)", "correct c2 l2 by exception"]
}

test "a place that has moved is missing from one parent and extra in the other" {
  expect in_brief(inputs_of("Абай, >Шу, >>Мир, Алматы", "Abai, Almaty, >Şu, >>Mir"))
    == "missing c2, extra l3, not_compared l4, not_compared c3, correct c1 l1, correct c4 l2"
}

test "a name that the rules can't spell isn't called missing" {
  expect find(inputs_of("Київ", ""))
    == [Finding { kind: :unconvertible, cyrillic: [0], notes: ["no rule for ї (U+0457)"] }]
}

test "an unconvertible name's notes give just the letters that stop the table" {
  rules = Rulebook.parse(
    `{"current": {"name": "t", "letters": {"л": "l", "ия": "ia"}, "word_start": {"е": "ye"}}}`
  )
  expect find(inputs_by(rules, "Ле, Лияю", "")).map(finding => finding.notes.join(", "))
    == ["no rule for е (U+0435)", "no rule for ю (U+044E)"]
}

// Leaves out the near misses that a tied entry is in, since those are other entries' outcomes.
fn own_kinds(outcomes: [Finding]) -> List<Kind> {
  kinds = outcomes.map(finding => finding.kind)
  kinds.filter(kind => kind is not :near_miss or not kinds.has(:ambiguous))
}

test "every entry has exactly one kind of outcome" (world: World) {
  inputs = world.inputs()
  outcomes = find(inputs).filter(finding => finding.kind.is_outcome)
  for at in inputs.latin.positions() {
    kinds = own_kinds(outcomes.filter(finding => finding.latin.has(at)))
    expect Set.of(kinds).size == 1
    expect kinds.size == 1 or kinds[0] is :near_miss
    expect kinds.size == 1 or not Alphabet.latin.strays(inputs.latin.places[at].name).is_empty()
  }

  for at in inputs.cyrillic.positions() {
    kinds = own_kinds(outcomes.filter(finding => finding.cyrillic.has(at)))
    expect Set.of(kinds).size == 1
    expect kinds.size == 1 or kinds[0] is :ambiguous | :near_miss
  }
}

test "a look-alike is reported in either register, even under a parent with no partner" {
  expect in_brief(inputs_of("Абай, >Ш\u{79}", ""))
    == "missing c1, mixed_alphabets c2, not_compared c2"
  expect find(inputs_of("", "Ab\u{430}i")).has(Finding {
    kind: :mixed_alphabets,
    latin: [0],
    notes: ["character 3 is cyrillic а (U+0430)"],
  })
}

// ---- Ties and near misses, side by side

test "namesakes are ambiguous, and not missing or extra" {
  expect in_brief(inputs_of("Шу, Шу", "Şu")) == "ambiguous c1 c2 l1"
  expect in_brief(inputs_of("Шу", "Şu, Şu, Shu")) == "ambiguous c1 l1 l2, ambiguous c1 l3"
}

test "a place is shown beside each name that nearly fits it" {
  expect in_brief(inputs_of("Хан", "HAN, KHAN")) == "near_miss c1 l1, near_miss c1 l2"
}

test "nothing is missing or extra just because the entry that it nearly fits is in a tie" {
  expect in_brief(inputs_of("Ақтөбе, Ақтобе", "Aqtobe, Aqtobe"))
    == "near_miss c1 l1 l2, ambiguous c2 l1 l2"
  expect in_brief(inputs_of("Ақтөбе, Ақтөбе", "Aqtöbe, Aqtөbe"))
    == "near_miss c1 c2 l2, mixed_alphabets l2, ambiguous c1 c2 l1"
}

test "a linked entry is in no near miss" {
  expect in_full(inputs_of("Ақтөбе, Ақтобе", "Aqtobe", links: "c1-l1")) == [
    "missing c2 expects Aqtobe",
    "mismatch c1 l1 expects Aqtöbe (linked)",
    "collision c1 c2 (each becomes Aqtobe)",
  ]
}

// ---- Collisions

test "distinct names that the current table spells alike collide" {
  expect in_brief(inputs_of("Хан, Һан", "Han, Han")) == "collision c1 c2, ambiguous c1 c2 l1 l2"
  expect in_brief(inputs_of("Хан, Һан", "")) == "missing c1, missing c2, collision c1 c2"
}

test "an older table's collision counts only where that table was used" {
  expect in_brief(inputs_of("Шу, Шү", "Shu, Shu")) == "collision c1 c2, ambiguous c1 c2 l1 l2"
  expect in_brief(inputs_of("Қара, Кара", "Qara, Kara")) == "correct c1 l1, correct c2 l2"
  expect not in_brief(inputs_of("Қара, Қара, Кара, Кара", "Qara, Qara, Kara, Kara"))
    .contains("collision")
}

test "names under different parents don't collide" {
  expect in_brief(inputs_of("Абай, >Хан, Шу, >Һан", "Abai, >Han, Şu, >Han"))
    == "correct c1 l1, correct c2 l2, correct c3 l3, correct c4 l4"
}

test "an exception can end a collision, or cause one" {
  exception = `{"cyrillic": "Хан", "latin": "Kan", "approved": true}`
  expect in_brief(inputs_of("Хан, Һан", "Han, Kan", [exception])) == "correct c1 l2, correct c2 l1"
  expect find(inputs_of("Хан, Кан", "", [exception]))
    .has(Finding { kind: :collision, cyrillic: [0, 1], notes: ["each becomes Kan"] })
}

test "a linked place collides by its partner's spelling, even in a mismatch" {
  expect in_full(inputs_of("Хан:village, Һан:village", "Han:village, Han:village", links: "c1-l2"))
    == [
      "collision c1 c2 (each becomes Han)",
      "correct c1 l2 by table 2021 (linked)",
      "correct c2 l1 by table 2021",
    ]
  expect in_full(inputs_of("Абай, Шу", "Şu, Şu", links: "c1-l1")) == [
    "mismatch c1 l1 expects Abai (linked)",
    "collision c1 c2 (each becomes Şu)",
    "correct c2 l2 by table 2021",
  ]
}

// ---- Links and moves

test "a link pairs a renamed region, and then what's below it is compared" {
  (cyrillic, latin) = ("Ақмола, >Шу, >>Абай", "Astana, >Shý, >>Abai")
  expect in_full(inputs_of(cyrillic, latin, links: each("", "c1-l1?"))) == [
    "missing c1 expects Aqmola",
    "extra l1",
    "not_compared l2",
    "not_compared l3",
    "not_compared c2",
    "not_compared c3",
  ]

  (villages, streets) = ("outdated c2 l2 by table 2018 expects Şu", "correct c3 l3 by table 2021")
  expect in_full(inputs_of(cyrillic, latin, links: "c1-l1"))
    == ["mismatch c1 l1 expects Aqmola (linked)", villages, streets]

  exception = `{"cyrillic": "Ақмола", "latin": "Astana", "approved": true}`
  expect in_full(inputs_of(cyrillic, latin, [exception], "c1-l1"))
    == [villages, "correct c1 l1 by exception (linked)", streets]
}

test "linking one of two namesakes leaves the other to be paired by name" {
  cyrillic = "Абай:village, >Достық:street, Абай:village, >Жастар:street"
  latin = "Abai:village, >Jastar:street, Abai:village, >Dostyq:street"
  expect in_full(inputs_of(cyrillic, latin))[0] == "ambiguous c1 c3 l1 l3"
  expect in_full(inputs_of(cyrillic, latin, links: "c1-l3")) == [
    "correct c1 l3 by table 2021 (linked)",
    "correct c2 l4 by table 2021",
    "correct c3 l1 by table 2021",
    "correct c4 l2 by table 2021",
  ]
}

test "a linked pair's spelling is still judged" {
  cyrillic = "Шиелі:village, Байқоңыр:village, Ақтөбе:village, Шу:village, Абай IV:village"
  latin = "Shıeli:village, Baiqoñyr:village, Aqtөbe:village, Şu:city, Abai IV:village, "
    + "Baikonur:village"
  expect in_full(inputs_of(cyrillic, latin, [baikonur], "c1-l1 c2-l2 c3-l3 c4-l4 c5-l5")) == [
    "extra l6",
    "mismatch c3 l3 expects Aqtöbe (linked)",
    "mismatch c4 l4 expects Şu (linked) (the kinds differ)",
    "mismatch c5 l5 (linked)",
    "mixed_alphabets l3 (character 4 is cyrillic ө (U+04E9))",
    "mixed_alphabets c5 (character 6 is latin I (U+0049)) (character 7 is latin V (U+0056))",
    "exception_ignored c2 l2 by table 2021 expects Baikonur (linked)",
    "outdated c1 l1 by table 2018 expects Şielı (linked)",
  ]
}

test "a link pairs places below unpaired parents" {
  expect in_full(inputs_of("Ақмола, >Шу, >>Абай, >Қапал", "Astana, >Şu, >>Abai", links: "c2-l2"))
    == [
      "missing c1 expects Aqmola",
      "extra l1",
      "not_compared c4",
      "correct c2 l2 by table 2021 (linked)",
      "correct c3 l3 by table 2021",
    ]
}

test "a move comes on top of a linked pair's outcome" {
  cyrillic = "Алматы, >Ақсу:district, >>Қапал:village, Жетісу"
  latin = "Jetısu, >Aqsu:district, >>Qapal:village, Almaty"
  expected: List<Text> = [
    "moved c2 l2",
    "correct c1 l4 by table 2021",
    "correct c2 l2 by table 2021 (linked)",
    "correct c3 l3 by table 2021",
    "correct c4 l1 by table 2021",
  ]
  expect in_full(inputs_of(cyrillic, latin, links: "c2-l2")) == expected
  expect in_full(inputs_of(cyrillic, "{latin}, >Aqsu:district", links: "c2-l2"))
    == ["extra l5"] + expected
}

fn moves_among(cyrillic: Str, latin: Str, links: Str) -> Text {
  in_full(inputs_of(cyrillic, latin, links: links))
    .filter(line => line.starts_with("moved"))
    .join(", ")
}

test moves_among {
  "Шу", "Astana", "c1-l1"                   => ""
  "Шу", "Astana, >Şu", "c1-l2"              => "moved c1 l2"
  "Ақмола, >Шу", "Şu", "c2-l1"              => "moved c2 l1"
  "Абай, >Шу", "Astana, >Şu", "c2-l2"       => ""
  "Абай, >Шу", "Astana, >Şu", "c2-l2 c1-l1" => ""
  "Абай, >Шу", "Astana, >Şu, Abai", "c2-l2" => "moved c2 l2"
  "Ақмола, >Шу, Абай", "Abai, >Şu", "c2-l2" => "moved c2 l2"
  "Абай, >Шу", "Şu, >Abai", "c1-l2 c2-l1"   => "moved c1 l2, moved c2 l1"
}

// ---- Unused exceptions and links

test "an approved exception that fits no place is reported" {
  exceptions: [Str] = [
    `{"cyrillic": "Ш\u0079", "latin": "Chu", "approved": true}`,
    `{"cyrillic": "Шу", "id": "c9", "latin": "Chu", "approved": true}`,
    `{"cyrillic": "Шу", "id": "c1", "latin": "Chu", "approved": true}`,
  ]
  expect find(inputs_of("Шу", "Chu", exceptions))
      .filter(finding => finding.kind is :unused_exception)
      .map(finding => finding.notes.join(": "))
    == [
      "no place is named Шy: character 2 is latin y (U+0079)",
      "no place with the id c9 is named Шу",
    ]
}

test "a link with an id that its register lacks is reported once, and affects no entry" {
  expect in_full(inputs_of("Абай:village", "Abai:village", links: "c1-l9 c8-l8 c1-l9")) == [
    "unused_link (no Latin entry has the id l9)",
    "unused_link (no Cyrillic entry has the id c8) (no Latin entry has the id l8)",
    "correct c1 l1 by table 2021",
  ]
}

test "unused links are in the rules' order, and each register has its own ids" {
  expect in_full(inputs_of("Абай", "Abai", links: "l1-l1 c7-l7? c1-c1")) == [
    "unused_link (no Cyrillic entry has the id l1)",
    "unused_link (no Latin entry has the id c1)",
    "correct c1 l1 by table 2021",
  ]
}
