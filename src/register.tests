import ./samples { register_of }

test "a place knows what's above it" {
  places = register_of("c", "Абай, >Ақсу, >>Мир, >Шу, Ұлытау")
  expect places.path(2) == ["Абай", "Ақсу", "Мир"]
}

test "an id can't be used twice" {
  var places = register_of("c", "Абай")
  expect places.add(Place { id: "c1", name: "Шу", kind: "village", parent: 0 }) fails RepeatedId {
    id: "c1",
  }
}

test "a letter typed as two characters is stored as one" {
  expect register_of("c", "Абаи\u{306}").places[0].name == "Аба\u{439}"
}
