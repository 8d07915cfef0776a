import ./samples { inputs_of }

fn describe_pairs(inputs: Inputs) -> Text {
  pair(inputs).of_cyrillic
    .map((at, partner) => "c{at + 1}=l{partner.at + 1} {inputs.rules.title(partner.source)}")
    .sorted()
    .join(", ")
}

fn pairs(cyrillic: Str, latin: Str) -> Text { describe_pairs(inputs_of(cyrillic, latin)) }

test "each pair names the best source that explains it" {
  expect pairs("Шу, Ақсу, Қызылорда, Байқоңыр, Алматы", "Almaty, Baikonur, Kyzylorda, Aqsý, Şu")
    == "c1=l5 table 2021, c2=l4 table 2018, c3=l3 table passport, c4=l2 exception, c5=l1 table 2021"
}

test "places are paired only under paired parents" {
  expect pairs("Абай, >Шу, Алматы", "Abai, Almaty, >Şu") == "c1=l1 table 2021, c3=l2 table 2021"
  expect pairs("Абай, >Шу", "Almaty, >Şu") == ""
}

test "a look-alike on either side is never paired" {
  expect pairs("Алматы", "\u{410}lmaty") == ""
  expect pairs("\u{41}лматы", "Almaty") == ""
  expect pairs("\u{410}\u{422}\u{410}", "\u{410}\u{422}\u{410}") == ""
}

test "a tie is left alone, even if an older spelling is free" {
  expect pairs("Шу, Шу", "Şu") == ""
  expect pairs("Шу", "Şu, Şu, Shu") == ""
  expect pairs("Хан, Һан", "Han, Khan") == ""
}

test "a better source wins a spelling, and the loser may still find its own" {
  expect pairs("Қара, Кара", "Kara") == "c2=l1 table 2021"

  exception = `{"cyrillic": "Абай", "latin": "Şu", "approved": true}`
  expect describe_pairs(inputs_of("Шу, Абай", "Şu, Shu, Abai", [exception]))
    == "c1=l2 table passport, c2=l1 exception"
}
