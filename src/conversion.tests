import ./drawn_tables { DrawnLetter, DrawnTable, name_of, pieces_of }

fn table_of(fields: Str) -> Table {
  Table(json.decode<TableFile>("\{\"name\": \"t\", {fields}\}"))
}

fn small_table() -> Table {
  table_of(
    `"letters": {"а": "a", "е": "e", "и": "i", "і": "ı", "л": "l", "у": "u", "ш": "sh", "ь": "", `
      + `"я": "ia", "ия": "ia"}, "word_start": {"е": "ye"}, "capitals": {"i": "İ"}`
  )
}

// ---- Exact spellings

fn spelled(name: Str) -> Text? { small_table().spell(name) }

test spelled {
  ""          => ""
  "Шу"        => "Shu"
  "ШУ"        => "SHU"
  "Ш. Аль-2"  => "Sh. Al-2"
  "Іле Или"   => "Ile İli"
  "Алия"      => "Alia"
  "АЛИЯ"      => "ALİA"
  "Еле ел"    => "Yele yel"
  "Шу\u{301}" => "Sh\u{fa}"
  "Шар"       => none
  "Ш\u{79}"   => none
}

test "a stress accent doesn't end a word" {
  expect spelled("Ала\u{301}ели") == "Al\u{e1}eli"
  expect spelled("АЛА\u{301}Ш") == "AL\u{c1}SH"
  expect completed("Al\u{430}\u{301}ели") == ["Ala\u{301}eli"]
  expect completed("\u{430}\u{301}еli") == ["a\u{301}eli"]
}

test "a soft hyphen doesn't end a word" { expect spelled("Ала\u{ad}ели") == "Ala\u{ad}eli" }

test "no invisible formatting character ends a word, apart from the zero-width space" {
  for code in 0..0x10000 {
    c = Char.of(u32(code)) else continue
    if unicode.category(c).label != "Cf" or not alphabet.is_neutral(c) { continue }

    expect spelled("ла{c}ел") == if c == '\u{200b}' { "la{c}yel" } else { "la{c}el" }
  }
}

test "a capital isn't lost on an apostrophe, or with a silent letter" {
  marked = table_of(`"letters": {"а": "a", "н": "n", "ғ": "'g", "һ": ""}`)
  expect marked.spell("Ған") == "'Gan"
  expect marked.spell("Һан") == "An"
  expect marked.spell("Һ ан") == " an"
}

test "a drawn table spells a name as a plain model does" (
  drawn: DrawnTable,
  letters: List<DrawnLetter>,
) {
  (written, name) = (drawn.written(), name_of(letters))
  expected = pieces_of(name, written).map(piece => piece.latin).join("")
  expect Table(written).spell(name) == unicode.nfc(expected)
}

test "a word that begins with a capital still does, by any drawn table" (
  drawn: DrawnTable,
  letters: List<DrawnLetter>,
) {
  by_drawn = Table(drawn.written())
  for word in name_of(letters).char_list().chunks_by(c => unicode.is_letter(c)) {
    latin = by_drawn.spell(word.map(c => "{c}").join("")) else panic("it has every letter")
    if unicode.is_upper(word[0])
        and latin.chars.first_where(c => unicode.is_letter(c)) is some(first) {
      expect unicode.is_upper(first)
    }
  }
}

test "a spelling is wholly Latin, and comes from a name that's wholly Cyrillic" (name: Text) {
  if spelled(name) is some(latin) {
    expect Alphabet.latin.strays(latin).is_empty() and Alphabet.cyrillic.strays(name).is_empty()
  }
}

test "there's no spelling where NFC would make a Greek letter of it" {
  marked = table_of(`"letters": {"л": "l", "ь": "\u00a8"}`)
  expect marked.spell("ль") == "l\u{a8}"
  expect marked.spell("ль\u{342}") is none
}

// ---- Tables that are refused

fn refusal(fields: Str) -> Text? {
  _ = table_of(fields) catch InvalidRules(e) { return e.message }
  none
}

test refusal {
  `"letters": {"\u0061": "a"}`              => `table t: "a" isn't Cyrillic: character 1 is latin a (U+0061)`
  `"letters": {"а": "\u0430"}`              => `table t: "а" isn't Latin: character 1 is cyrillic а (U+0430)`
  `"letters": {"м": "\u00b5"}`              => `table t: "µ" isn't Latin in capitals`
  `"letters": {"": "a"}`                    => `table t: "" must be one or more small letters`
  `"letters": {"Б": "b"}`                   => `table t: "Б" must be one or more small letters`
  `"letters": {"б": "B"}`                   => `table t: "B" must have no capitals`
  `"letters": {"и\u0306": "i", "й": "y"}`   => `table t: "й" is there twice`
  `"letters": {}, "capitals": {"İ": "i"}`   => `table t: "İ" must be a small letter`
  `"letters": {}, "capitals": {"sh": "SH"}` => `table t: "sh" must be one letter`
}

test "a table's capitals are accepted just if each gives one small letter one capital" {
  letters: [Str] = ["i", "ı", "a\u{301}", "I", "İ", "'"]
  (small, capital) = (each(letters), each(letters))
  is_valid = (small is "i" | "ı") and (capital is "I" | "İ")
  capitals = `{"á": "Á", "small": "capital"}`.replace("small", small).replace("capital", capital)
  expect (refusal(`"letters": {}, "capitals": ` + capitals) is none) == is_valid
}

// ---- Completions

fn completed(name: Str) -> List<Text> { small_table().completions(name) }

test completed {
  "Шu-2"                     => ["Shu-2"]
  "Alия"                     => ["Alia", "Aliia"]  // The second is for Алиья.
  "Alь"                      => ["Al"]
  "\u{415}l\u{435} \u{435}l" => ["Yele yel"]
  "Shaң"                     => []
}

test "an apostrophe that the table writes may or may not end a word" {
  marked = table_of(`"letters": {"е": "e", "л": "l", "ш": "s'"}, "word_start": {"е": "ye"}`)
  expect marked.spell("Шел") == "S'el"
  expect marked.completions("S'ел") == ["S'yel", "S'el"]
  expect marked.completions("S' ел") == ["S' yel"]

  // Each may go its own way, up to six of them. After that they all go together.
  expect marked.completions("S'ел'ел").has(marked.spell("Шел'ел") else panic("it has them all"))
  expect marked.completions("s'е".repeat(6)).size == 64
  expect marked.completions("s'е".repeat(7)) == ["s'ye".repeat(7), "s'e".repeat(7)]
}
