import ./rulebook { Rulebook }
import ./samples { rules_text, rules_with }

test "only approved links count, and a repeated one counts once" {
  expect rules_with([], "c1-l9? c8-l8 c1-l1 c8-l8 c2-l1?").links.of_cyrillic
      .map((cyrillic, latin) => "{cyrillic}-{latin}")
    == ["c8-l8", "c1-l1"]
}

fn refusal(text: Str) -> Text? {
  _ = Rulebook.parse(text) catch e { return e.message }
  none
}

fn disagreement(links: Str) -> Text? { refusal(rules_text([], links)) }

test disagreement {
  "41-42 42-41"        => none
  "41-42 42-42?"       => none
  "41-42 42-42"        => `link 2: the Latin id "42" is already linked to "41"`
  "c1-l1 c2-l2? c1-l2" => `link 3: the Cyrillic id "c1" is already linked to "l1"`
}

// Returns why a link that isn't approved is refused after one edit.
fn flaw(before: Str, after: Str) -> Text? {
  refusal(rules_text([], "c1-l1?").replace(before, after))
}

test flaw {
  "c1", ""                  => `"links[0].cyrillic_id": can't be empty`
  "l1", ""                  => `"links[0].latin_id": can't be empty`
  `"cyrillic_id":"c1",`, "" => `"links[0].cyrillic_id": is needed`
  `"latin_id":"l1",`, ""    => `"links[0].latin_id": is needed`
  `,"approved":false`, ""   => `"links[0].approved": is needed`
}
