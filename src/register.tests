import ./samples { register_of }

test "a place knows what's above it" {
  places = register_of("c", "Абай, >Ақсу, >>Мир, >Шу, Ұлытау")
  expect places.path(2) == ["Абай", "Ақсу", "Мир"]
}

test "places can be put level by level, each under its own parent" {
  sorted = register_of("c", "Абай, >Ақсу, >>Мир, >Шу, Ұлытау, >Қапал").by_level()
  expect sorted.places.map(place => place.id).join(" ") == "c1 c5 c2 c4 c6 c3"
  expect sorted.places.map(place => place.parent) == [none, none, 0, 0, 1, 2]
}

test "an id can't be used twice" {
  var places = register_of("c", "Абай")
  expect places.add(Place { id: "c1", name: "Шу", kind: "village", parent: 0 }) fails RepeatedId {
    id: "c1",
  }
}

test "a letter typed as two characters is stored as one" {
  expect register_of("c", "Абаи\u{306}").places[0].name == "Аба\u{439}"
}
