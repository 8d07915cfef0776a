// Which names nearly fit. A near miss only shows in the findings, so that's where these tests look.
import json
import ./conversion { Table, TableFile }
import ./drawn_tables { DrawnLetter, DrawnTable, name_of, pieces_of }
import ./findings { Finding, find }
import ./samples { baikonur, bare, example_tables, inputs_by, inputs_of, rules_of, rules_with }
import ./summaries { in_brief, in_full }

type ShortName = List<DrawnLetter> where it.size <= 7

test skeleton {
  "\u{410}qsý-2" => "AQSY2"
  "İle  Bı'"     => "ILEBI"
}

// ---- Case, accents, punctuation and kinds

test "a name that lost its accents, or was never converted, is a near miss" {
  expect find(inputs_of("Ақтөбе", "AQ-TOBE"))
    == [Finding { kind: :near_miss, cyrillic: [0], latin: [0], expected: "Aqtöbe" }]
  expect in_brief(inputs_of("Шу", "Шу")) == "near_miss c1 l1, mixed_alphabets l1"
}

test "a change of kind is a near miss" {
  var inputs = inputs_of("Алматы", "")
  inputs.latin.add(Place { id: "l1", name: "Almaty", kind: "city", parent: none })
  expect in_brief(inputs) == "near_miss c1 l1"
}

test "different numbers aren't a near miss" {
  expect in_brief(inputs_of("Шу-1", "Şu-2")) == "missing c1, extra l1"
}

// ---- Look-alikes

test "a look-alike makes a near miss, and neither a pair nor an omission" {
  expect in_brief(inputs_of("Абай, >Шу", "\u{410}bai, >Şu"))
    == "near_miss c1 l1, mixed_alphabets l1, not_compared l2, not_compared c2"
  expect in_brief(inputs_of("\u{43}емей", "Semei")) == "near_miss c1 l1, mixed_alphabets c1"
}

test "a Cyrillic Ј is a look-alike of J" {
  expect in_full(inputs_of("Жамбыл", "\u{408}ambyl"))
    == ["near_miss c1 l1 expects Jambyl", "mixed_alphabets l1 (character 1 is cyrillic Ј (U+0408))"]
}

test "a look-alike is found even if it has an accent, or has two twins" {
  expect in_brief(inputs_of("Ақтөбе", "Aqt\u{4e7}be")) == "near_miss c1 l1, mixed_alphabets l1"
  expect in_brief(inputs_of("Қызыл", "Q\u{4af}zyl")) == "near_miss c1 l1, mixed_alphabets l1"
  expect in_brief(inputs_of("Байқоңыр", "Bai\u{43a}onur", [baikonur]))
    == "near_miss c1 l1, mixed_alphabets l1"
  expect in_brief(inputs_of("Ал\u{e1}тау", "Alatau")) == "near_miss c1 l1, mixed_alphabets c1"
  expect in_brief(inputs_of("ША\u{48}А\u{48}", "ŞAHAN")) == "near_miss c1 l1, mixed_alphabets c1"

  of_2018 = example_tables().older[0]
  expect in_brief(inputs_by(rules_of(of_2018), "\u{59}штөбе", "Úshtóbe"))
    == "near_miss c1 l1, mixed_alphabets c1"
}

test "a stand-in for a Kazakh letter makes a near miss" {
  cyrillic = "Ақт\u{275}бе, \u{19f}скемен, С\u{1dd}тбаев, Fабит"
  expect in_brief(inputs_of(cyrillic, "Aqtöbe, Öskemen, Sätbaev, Ğabit"))
    == "near_miss c1 l1, near_miss c2 l2, near_miss c3 l3, near_miss c4 l4, "
      + "mixed_alphabets c1, mixed_alphabets c2, mixed_alphabets c3, mixed_alphabets c4"
}

// Each is a Cyrillic letter, and then the Latin one that it looks like.
const known_twins = "АA аa ӘƏ әə ВB ЕE еe ЁË ёë ІI іi КK МM НH ОO оo РP рp СC сc ТT УY уy ҮY ХX хx "
  + "үy ҺH һh ЈJ јj ЅS ѕs ԚQ ԛq"

// The same, for those that only count in a Cyrillic name.
const known_stand_ins = "ө\u{275} Ө\u{19f} ә\u{1dd} ҒF"

test "every look-alike makes a near miss, in either register" {
  [cyrillic, latin] =
    each(known_twins.words().list()).char_list() else panic("each has two letters")

  // No table gives this spelling, so only the letter's shape can explain it.
  exception = `{"cyrillic": "Шу", "latin": "D_", "approved": true}`.replace("_", "{latin}")
  expect in_brief(inputs_of("Шу", "D{cyrillic}", [exception]))
    == "near_miss c1 l1, mixed_alphabets l1"

  place = Place { id: "c1", name: "Д{cyrillic}", kind: "region", parent: none }
  if rules_with([]).required(place) is some(spelling) {
    expect in_brief(inputs_of("Д{latin}", spelling)) == "near_miss c1 l1, mixed_alphabets c1"
  }
}

const accents: List<Text> = ["", "\u{300}", "\u{301}", "\u{304}", "\u{306}", "\u{308}"]

test "every look-alike in a Latin name makes a near miss, with any accent and in either case" {
  exception = `{"cyrillic": "Шу", "latin": "D_", "approved": true}`
  for twins in known_twins.words() {
    [cyrillic, latin] = twins.char_list() else panic("each has two letters")
    for accent in accents {
      name = "D{cyrillic}{accent}"
      for typed in [unicode.lower(name), unicode.upper(name)] {
        expect (
          typed,
          in_brief(inputs_of("Шу", typed, [exception.replace("_", "{latin}{accent}")])),
        ) == (typed, "near_miss c1 l1, mixed_alphabets l1")
      }
    }
  }
}

test "every look-alike in a Cyrillic name is found beside an unconverted or an approved name" {
  for twins in "{known_twins} {known_stand_ins}".words() {
    [cyrillic, latin] = twins.char_list() else panic("each has two letters")
    for accent in ["", "\u{307}"] {
      (meant, typed) = ("Д{cyrillic}{accent}", "Д{latin}{accent}")
      exception = `{"cyrillic": "_", "latin": "Chu", "approved": true}`.replace("_", meant)
      expect (typed, in_brief(inputs_of(typed, meant)))
        == (typed, "near_miss c1 l1, mixed_alphabets l1, mixed_alphabets c1")
      expect (typed, in_brief(inputs_of(typed, "Chu", [exception])))
        == (typed, "near_miss c1 l1, mixed_alphabets c1, unused_exception")
    }
  }
}

test "a stand-in isn't a look-alike in a Latin name" {
  [cyrillic, latin] =
    each(known_stand_ins.words().list()).char_list() else panic("each has two letters")
  exception = `{"cyrillic": "Шу", "latin": "D_", "approved": true}`.replace("_", "{latin}")
  expect in_brief(inputs_of("Шу", "D{cyrillic}", [exception]))
    == "missing c1, extra l1, mixed_alphabets l1"
  expect in_brief(inputs_of("Д{cyrillic}", "Д{latin}"))
    == "missing c1, extra l1, mixed_alphabets l1"
}

data DrawnTwin { choice: u8, accent: u8 }
type FewTwins = List<DrawnTwin> where 1 <= it.size <= 3

test "any look-alikes in a Cyrillic name make a near miss, by each table alone" (drawn: FewTwins) {
  twins = "{known_twins} {known_stand_ins}".words().map(word => word.char_list())
  var meant = "д", typed = "д"
  for draw in drawn {
    [cyrillic, latin] = twins[Int(draw.choice) % twins.size] else panic("each has two letters")
    accent = accents[Int(draw.accent) % accents.size]
    meant.add("{cyrillic}{accent}")
    typed.add("{latin}{accent}")
  }

  tables = example_tables()
  for written in [tables.current] + tables.older {
    for spelling in [meant, unicode.nfc(meant)].filter_map(name => Table(written).spell(name)) {
      expect in_brief(inputs_by(rules_of(written), typed, spelling))
        == "near_miss c1 l1, mixed_alphabets c1"
    }
  }
}

// ---- Half-converted Latin names

test "a half-converted name is a near miss, and has mixed alphabets" {
  expect in_full(inputs_of("Ақтөбе", "Aqtөbe"))
    == ["near_miss c1 l1 expects Aqtöbe", "mixed_alphabets l1 (character 4 is cyrillic ө (U+04E9))"]
  expect in_full(inputs_of("Қарағанды, >Абай", "Қaraғandy, >Abai")) == [
    "near_miss c1 l1 expects Qarağandy",
    "mixed_alphabets l1 (character 1 is cyrillic Қ (U+049A)) (character 5 is cyrillic ғ (U+0493))",
    "not_compared l2",
    "not_compared c2",
  ]
  expect in_full(inputs_of("Жаңаөзен", "Zhaңaөz\u{435}n")) == [
    "near_miss c1 l1 expects Jañaözen",
    "mixed_alphabets l1 (character 4 is cyrillic ң (U+04A3)) "
      + "(character 6 is cyrillic ө (U+04E9)) (character 8 is cyrillic е (U+0435))",
  ]
}

test "a look-alike may be read by a table or by its shape" {
  expect in_full(inputs_of("Семей", "\u{421}emei"))
    == ["near_miss c1 l1 expects Semei", "mixed_alphabets l1 (character 1 is cyrillic С (U+0421))"]
  expect in_full(inputs_of("Павлодар", "\u{420}avlodar")) == [
    "near_miss c1 l1 expects Pavlodar",
    "mixed_alphabets l1 (character 1 is cyrillic Р (U+0420))",
  ]
}

test "a half-converted name is extra if it fits no unpaired place" {
  expect in_full(inputs_of("Ақтөбе", "Aqkөl")) == [
    "missing c1 expects Aqtöbe",
    "extra l1",
    "mixed_alphabets l1 (character 4 is cyrillic ө (U+04E9))",
  ]
  expect in_full(inputs_of("Ақтөбе", "Aqtöbe, Aqtөbe")) == [
    "extra l2",
    "mixed_alphabets l2 (character 4 is cyrillic ө (U+04E9))",
    "correct c1 l1 by table 2021",
  ]
}

test "a half-converted name is shown beside each place that it nearly fits" {
  expect in_full(inputs_of("Парк, Рарк", "\u{420}ark")) == [
    "near_miss c1 l1 expects Park",
    "near_miss c2 l1 expects Rark",
    "mixed_alphabets l1 (character 1 is cyrillic Р (U+0420))",
  ]
  expect in_full(inputs_of("Қара, Кара", "Қara")) == [
    "near_miss c1 l1 expects Qara",
    "near_miss c2 l1 expects Kara",
    "mixed_alphabets l1 (character 1 is cyrillic Қ (U+049A))",
  ]
}

test "the table that completes a name has to be the one that spells the place" {
  // The passport table completes it as Qarakum, but spells the place Karakum.
  expect in_brief(inputs_of("Қаракүм", "Qaraқum")) == "missing c1, extra l1, mixed_alphabets l1"
}

test "a half-converted name is expected to have its place's approved spelling" {
  expect find(inputs_of("Байқоңыр", "Baiқoңyr", [baikonur]))
    .has(Finding { kind: :near_miss, cyrillic: [0], latin: [0], expected: "Baikonur" })
}

data DrawnConversion { choice: u8, is_capital: Bool, is_converted: Bool, ends_word: Bool }

// Returns a Cyrillic name, and that name with just some of its letters converted by the table.
fn half_convert(written: TableFile, drawn: [DrawnConversion]) -> (Text, Text) {
  letters = written.letters.keys()
  var name = "", half = "", starts_word = true
  for draw in drawn {
    letter = letters[Int(draw.choice) % letters.size]
    opening = if starts_word { written.word_start.get(letter) } else { none }
    latin = opening else written.letters[letter]
    if starts_word and latin.is_empty() { continue }  // No word begins with ъ or ь.

    shown = if draw.is_converted { latin } else { letter }
    gap = if draw.ends_word { "-" } else { "" }
    name.add(letter + gap)
    half.add(if draw.is_capital { unicode.upper(shown + gap) } else { shown + gap })
    starts_word = draw.ends_word
  }

  (name, half)
}

test "no place is missing, whichever of its letters a table has converted" (
  drawn: List<DrawnConversion>,
) {
  tables = example_tables()
  for written in [tables.current] + tables.older {
    (name, half) = half_convert(written, drawn)
    if not Alphabet.latin.strays(half).is_empty() {
      expect in_brief(inputs_of("Абай, >{name}", "Abai, >{half}"))
        == "near_miss c2 l2, mixed_alphabets l2, correct c1 l1"
    }
  }
}

const half_converted = "near_miss c1 l1, mixed_alphabets l1"

test "no place is missing, whichever of its runs a drawn table has converted" (
  drawn: DrawnTable,
  letters: ShortName,
) {
  (written, name) = (drawn.written(), name_of(letters))
  if name.char_list().chunks_by(c => signs.ends_word(c)).any(word => word[0] is 'ь' | 'Ь') {
    return  // No word begins with ь. The next test shows what comes of one that does.
  }

  pieces = pieces_of(name, written)
  runs = List.filled_by(pieces.size, at => at).filter(at => pieces[at].cyrillic != pieces[at].latin)
  for converted in 0..(1 << runs.size) - 1 {
    var parts = pieces.map(piece => piece.cyrillic)
    for bit, at in runs {
      if (converted >> bit) & 1 == 1 { parts[at] = pieces[at].latin }
    }

    expect (name, parts.join(""), in_brief(inputs_by(rules_of(written), name, parts.join(""))))
      == (name, parts.join(""), half_converted)
  }
}

test "a converted letter that left a mark, or nothing, doesn't hide a half-converted name" {
  written = json.decode<TableFile>(
    `{"name": "t", "word_start": {"е": "ye"}, "letters": {"ь": "", "һ": "", "ғ": "'", "ш": "s'", `
      + `"е": "e", "л": "l", "н": "n", "г": "g", "нг": "ŋ"}}`
  )
  expect in_brief(inputs_by(rules_of(written), "Шел'ел", "S'ел'ел")) == half_converted
  expect in_brief(inputs_by(rules_of(written), "Ғел", "'ел")) == half_converted
  expect in_brief(inputs_by(rules_of(written), "Леньге", "Leнгe")) == half_converted
  expect in_brief(inputs_by(rules_of(written), "Һел", "\u{415}l")) == half_converted
}

test "a word is never taken to have lost a ь from its start" {
  // Otherwise this table would read every Е that starts a word as an Э too.
  passport = example_tables().older[1]
  expect in_brief(inputs_by(rules_of(passport), "Ьеш", "\u{415}ш"))
    == "missing c1, extra l1, mixed_alphabets l1"
}

// ---- Latin letters that were copied

test "a name whose Latin letters were copied is a near miss" {
  expect in_brief(
    inputs_of("Абай IV, Абай VI, XX партсъезд, Шу V", "Abai IV, Abai VII, XX partsezd, SHU-V")
  )
    == "extra l2, near_miss c1 l1, near_miss c3 l3, near_miss c4 l4, mixed_alphabets c1, "
      + "mixed_alphabets c2, mixed_alphabets c3, mixed_alphabets c4, unconvertible c2"
}

test "only an exception pairs a name whose Latin letters were copied" {
  (cyrillic, latin) = ("Абай IV, >Достық", "Abai IV, >Dostyq")
  expect in_brief(inputs_of(cyrillic, latin))
    == "near_miss c1 l1, mixed_alphabets c1, not_compared l2, not_compared c2"

  exception = `{"cyrillic": "Абай IV", "latin": "Abai IV", "approved": true}`
  expect in_brief(inputs_of(cyrillic, latin, [exception]))
    == "mixed_alphabets c1, correct c1 l1, correct c2 l2"
}

const nearly_fits = "near_miss c1 l1, mixed_alphabets c1"

test "any Latin letter may have been copied, beside a name that any table has converted" {
  spelling = each("Şuşa", "Shýsha", "Shusha")
  for code in 0..0x250 {
    letter = Char.of(u32(code)) else panic("surrogates come later")
    if Alphabet.cyrillic.allows(letter) { continue }

    expect (letter, in_brief(inputs_of("Шуша {letter}", "{spelling} {letter}")))
      == (letter, nearly_fits)
  }
}

test "a name with copied letters nearly fits just what a drawn table makes of it" (
  drawn: DrawnTable,
  before: ShortName,
  after: ShortName,
) {
  set_time_limit(120s)
  written = drawn.written()
  for copied in ["V", "z", "XIV", " Lé "] {
    name = name_of(before) + copied + name_of(after)
    spelling = pieces_of(name, written).map(piece => piece.latin).join("")
    unstressed = pieces_of(name.replace("\u{301}", ""), written).map(piece => piece.latin).join("")

    // These take a word to end at the copied letters, leave them out, or break one of the runs.
    others = ["-{copied}-", ""].map(middle => {
      pieces_of(name_of(before) + middle + name_of(after), written)
        .map(piece => piece.latin)
        .join("")
    }) + Table(written).completions(name)

    // Any name nearly fits its own look-alikes too.
    shape =
      unicode.upper(name).replace("\u{410}", "A").replace("\u{415}", "E").replace("\u{41d}", "H")
    for latin in [spelling, unstressed] + others {
      expect (name, latin, in_brief(inputs_by(rules_of(written), name, latin)) == nearly_fits)
        == (name, latin, [bare(spelling), bare(unstressed), bare(shape)].has(bare(latin)))
    }
  }
}

test "a name with copied letters follows the other rules for near misses" {
  // The entry has a look-alike, is half-converted or is unconverted.
  latin = each("Abai \u{406}V", "Abaй IV", "Абай IV")
  exception = `{"cyrillic": "Абай IV", "latin": "Abai 4", "approved": true}`
  expected = "near_miss c1 l1, mixed_alphabets l1, mixed_alphabets c1"
  expect in_brief(inputs_of("Абай IV", latin)) == expected
  expect in_brief(inputs_of("Абай IV", latin, [exception])) == expected

  expect in_brief(inputs_of("\u{43}емей", "Semei, Cemei"))
    == "near_miss c1 l1, near_miss c1 l2, mixed_alphabets c1"
  expect in_brief(inputs_of("Шу, >Абай IV", "Şu, Abai IV"))
    == "extra l2, mixed_alphabets c2, unconvertible c2, correct c1 l1"
}

// ---- Stress accents and invisible signs

// The example's rules, where the current table also has the run ия.
fn rules_with_run() -> Rulebook {
  Rulebook.parse(samples.rules_text([]).replace(`"я": "ia"`, `"я": "ia", "ия": "ia"`))
}

test "a stress accent or a soft hyphen inside a run doesn't make a place missing" {
  expect in_full(
    inputs_by(rules_with_run(), "Мари\u{301}я, Нази\u{301}я, Али\u{ad}я", "Maria, Alia, Nadia")
  )
    == [
      "missing c2 expects Nazíia",
      "extra l3",
      "near_miss c1 l1 expects Maríia",
      "near_miss c3 l2 expects Ali\u{ad}ia",
    ]
  expect in_full(inputs_by(rules_with_run(), "Мари\u{301}я, Семе\u{301}й", "María, Seméi"))
    == ["near_miss c1 l1 expects Maríia", "correct c2 l2 by table 2021"]
}

test "a grave accent on е or и leaves a name without a spelling, but not without a near miss" {
  expect in_full(inputs_of("Семе\u{300}й, Ми\u{300}р, Іле\u{300}", "Semèi, Mir"))
    == ["near_miss c1 l1", "near_miss c2 l2", "unconvertible c3 (no rule for ѐ (U+0450))"]
}

// The stress accents, a soft hyphen, a zero-width space, a joiner and a variation selector.
const some_signs: List<Char> = "\u{301}\u{300}\u{ad}\u{200b}\u{200d}\u{fe0f}".char_list()

data DrawnSign { choice: u8, after: u8 }
type FewSigns = List<DrawnSign> where 1 <= it.size <= 3

test "whatever a name fits or nearly fits by a drawn table, it does with any signs in it" (
  drawn: DrawnTable,
  letters: ShortName,
  has_numeral: Bool,
  added: FewSigns,
) {
  written = drawn.written()
  plain = name_of(letters).replace("\u{301}", "") + if has_numeral { "ия V" } else { "ия" }
  var chars = plain.char_list()
  for sign in added {
    chars.insert(Int(sign.after) % (chars.size + 1), some_signs[Int(sign.choice) % some_signs.size])
  }

  // These are converted from the start up to each piece in turn.
  (marked, pieces) = (chars.map(c => "{c}").join(""), pieces_of(plain, written))
  for count in 0..=pieces.size {
    latin = pieces[..count].map(piece => piece.latin).join("")
      + pieces[count..].map(piece => piece.cyrillic).join("")
    if in_brief(inputs_by(rules_of(written), plain, latin)).contains("c1 l1") {
      is_spelled = Table(written).spell(unicode.nfc(marked)) == unicode.nfc(latin)
      expect (marked, latin, in_brief(inputs_by(rules_of(written), marked, latin)).cut(',').0)
        == (marked, latin, if is_spelled { "correct c1 l1" } else { "near_miss c1 l1" })
    }
  }
}

test "no stress accent or invisible sign hides a run, a word's start or an exception" {
  for code in 0..0xe0200 {
    c = Char.of(u32(code)) else continue
    is_invisible = unicode.is_default_ignorable(c) and unicode.category(c).label != "Cn"
    if not (is_invisible or c is '\u{300}' | '\u{301}' | '\u{340}' | '\u{341}') { continue }

    // The variation selectors are all alike.
    if code > 0xe0100 { break }

    expect (
      code,
      in_brief(inputs_by(rules_with_run(), "Али{c}я, Ақ{c}еспе", "Alia, Akespe"))
        .count("near_miss"),
    ) == (code, 2)
    expect (code, in_brief(inputs_of("Байқо{c}ңыр", "Baikonur", [baikonur])).cut(',').0)
      == (code, "near_miss c1 l1")
  }
}

test "a name may have both a look-alike and a sign, but a small f is no look-alike" {
  inputs = inputs_of(
    "\u{43}еме\u{301}й:village, Ақт\u{275}\u{ad}бе:village, Қара\u{66}анды:village",
    "Semei:village, Aqtöbe:village, Qarağandy:village",
  )
  expect in_brief(inputs)
    == "extra l3, near_miss c1 l1, near_miss c2 l2, "
      + "mixed_alphabets c1, mixed_alphabets c2, mixed_alphabets c3, unconvertible c3"
}

test "no other accent is left out, and nor is a sign that can be seen" {
  sign = each("\u{306}", "\u{307}", "\u{308}", "-", " ")
  expect not in_brief(inputs_by(rules_with_run(), "Али{sign}я", "Alia")).contains("near_miss")
}
