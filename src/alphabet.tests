test "every look-alike is a stray in the other alphabet only" {
  cyrillic = "АВЕКМНОРСТХІҮҺӘаеорсухіһә"
  latin = "ABEKMHOPCTXIYHƏaeopcyxihə"
  expect Alphabet.cyrillic.strays(cyrillic).is_empty()
  expect Alphabet.latin.strays(latin).is_empty()
  expect Alphabet.latin.strays(cyrillic).size == 25
  expect Alphabet.cyrillic.strays(latin).size == 25
}

test "digits, punctuation and accents belong to both alphabets" {
  expect each(Alphabet.all).strays("№ 8-1, 'ʼ’ \u{301}").is_empty()
}

test "a stray is described by its position, script and code point" {
  expect Alphabet.latin.strays("Aqt\u{3bf}b\u{435}").map(stray => stray.describe())
    == ["character 4 is greek ο (U+03BF)", "character 6 is cyrillic е (U+0435)"]
}

// The proofs take Unicode's scripts as given, so this goes by the code charts.
test "each letter in the Cyrillic and Latin blocks is in its own alphabet only" {
  for code in 0..0x530 {
    letter = Char.of(u32(code)) else panic("surrogates come later")
    if not unicode.is_letter(letter) or letter == 'µ' or 0x2b0 <= code < 0x400 { continue }

    expect Alphabet.cyrillic.writes("{letter}") == (code >= 0x400)
    expect Alphabet.latin.writes("{letter}") == (code < 0x400)
  }
}
