import ./samples { DrawnLinks, World, inputs_of, linked_entries }

test visible {
  "Töle bi"       => "Töle bi"
  "Töle\u{a0}bi " => "Töle<U+00A0>bi<U+0020>"
  "Ş\u{200b}u"    => "Ş<U+200B>u"
  "a\n\u{1b}[2J"  => "a<U+000A><U+001B>[2J"
}

// Lists the report's lines that say what an entry hides.
fn hiding_lines(inputs: Inputs) -> List<Text> {
  text = Report(inputs, true).as_text()
  text.lines().filter(line => line.contains("hides")).map(line => copy line)
}

test "an unpaired entry hides all that's below it" {
  expect hiding_lines(inputs_of("Ақмола, >Шу, >>Абай", "Astana, >Shý, >>Abai")) == [
    "  Cyrillic: Ақмола (region c1), hides 2",
    "  Latin: Astana (region l1), hides 2",
    "  Latin: Astana / Shý (village l2), hides 1",
    "  Cyrillic: Ақмола / Шу (village c2), hides 1",
  ]
}

test "an ambiguous entry hides its children" {
  expect hiding_lines(inputs_of("Абай, >Достық, Абай, >Жастар", "Abai, >Jastar, Abai, >Dostyq"))
    == [
      "  Cyrillic: Абай (region c1), hides 1",
      "  Cyrillic: Абай (region c3), hides 1",
      "  Latin: Abai (region l1), hides 1",
      "  Latin: Abai (region l3), hides 1",
    ]
}

test "a linked entry hides nothing and isn't hidden, unless its link is unused" {
  (cyrillic, latin) = ("Ақмола, >Шу, >>Абай, >Қапал", "Astana, >Şu, >>Abai")
  expect hiding_lines(inputs_of(cyrillic, latin, links: "c1-l1")).is_empty()
  expect hiding_lines(inputs_of(cyrillic, latin, links: "c2-l2"))
    == ["  Cyrillic: Ақмола (region c1), hides 1"]
  expect hiding_lines(inputs_of(cyrillic, latin, links: "c2-l9 c9-l2"))
    == hiding_lines(inputs_of(cyrillic, latin))
}

// The plain way: from the top down, by the pairs and not by the findings.
fn modeled_hides(source: Register, id: Str, paired: [Size], linked: [Size]) -> Int {
  at = source.places.find_where(place => place.id == id) else panic("the entry is in its register")
  if paired.has(at) { return 0 }

  source.positions()
    .filter(child => source.places[child].parent == at and not linked.has(child))
    .sum(child => 1 + modeled_hides(source, source.places[child].id, paired, linked))
}

test "every entry in the report hides what a plain model says" (world: World, links: DrawnLinks) {
  expect_hides_as_modeled(world.inputs())
  expect_hides_as_modeled(world.inputs(links))
}

fn expect_hides_as_modeled(inputs: Inputs) {
  (pairs, links) = (pair(inputs), linked_entries(inputs))
  for item in Report(inputs, true).findings {
    for entry in item.cyrillic {
      expect entry.hides == modeled_hides(
        inputs.cyrillic,
        entry.id,
        pairs.of_cyrillic.keys(),
        links.map(link => link.0),
      )
    }

    for entry in item.latin {
      expect entry.hides
        == modeled_hides(inputs.latin, entry.id, pairs.of_latin.keys(), links.map(link => link.1))
    }
  }
}

// Returns the report of the first Cyrillic place's region, with a line for each finding.
fn first_region(inputs: Inputs) -> List<Text> {
  report = Report(inputs, true, 0)
  lines = report.findings.map(item => {
    "{item.kind.name} {(item.cyrillic + item.latin).map(entry => entry.id).join(" ")}"
  })

  lines + ["{report.problems} in {report.cyrillic_entries} and {report.latin_entries}"]
}

test "a region has each Latin entry that's shown beside its top place" {
  expect first_region(inputs_of("Абай, Шу", "Abai, >Mir, Şu, Abai, ABAI, >Aqsu, Astana")) == [
    "near_miss c1 l5",
    "ambiguous c1 l1 l4",
    "not_compared l2",
    "not_compared l6",
    "2 in 1 and 5",
  ]
}

test "a pair that a link takes out of the region is shown, and only its own side is counted" {
  inputs = inputs_of("Абай, >Шу, >>Мир, Ақсу", "Abai, Aqsu, >Şu, >>Mir, >>Han", links: "c2-l3")
  expect first_region(inputs)
    == ["moved c2 l3", "correct c1 l1", "correct c2 l3", "correct c3 l4", "1 in 3 and 1"]
}

test "unused exceptions and links are no region's" {
  expect first_region(inputs_of("Абай", "Abai", [samples.baikonur], "c1-l9"))
    == ["correct c1 l1", "0 in 1 and 1"]
}

// The plain way: from the entry up.
fn is_at_or_below(source: Register, id: Str, roots: [Text]) -> Bool {
  place = source.places.first_where(place => place.id == id) else panic("it's in its register")
  roots.has(place.id)
    or (place.parent is some(parent) and is_at_or_below(source, source.places[parent].id, roots))
}

test "a region's report is cut from the country's as a plain model says" (
  world: World,
  links: DrawnLinks,
) {
  inputs = world.inputs(links)
  whole = Report(inputs, true).findings
  for top, place in inputs.cyrillic.places {
    if place.parent is not none { continue }

    beside = whole
      .filter(item => item.cyrillic.any(entry => entry.id == place.id))
      .flat_map(item => item.latin.map(entry => entry.id))
    cyrillic = inputs.cyrillic.places
      .map(each => each.id)
      .filter(id => is_at_or_below(inputs.cyrillic, id, [place.id]))
    latin = inputs.latin.places
      .map(each => each.id)
      .filter(id => is_at_or_below(inputs.latin, id, beside))
    kept = whole.filter(item => {
      item.cyrillic.any(entry => cyrillic.has(entry.id))
        or item.latin.any(entry => latin.has(entry.id))
    })

    report = Report(inputs, true, top)
    expect report.findings == kept
    expect (report.cyrillic_entries, report.latin_entries) == (cyrillic.size, latin.size)
    expect report.problems == kept.count(item => item.kind.is_problem)
    for kind in Kind.all {
      expect report.counts.get(kind.name) == kept.count(item => item.kind == kind)
    }
  }
}
