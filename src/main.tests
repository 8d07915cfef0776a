// These tests run the real main against two fake registers, on a simulated network and clock.
import json
import server/scenarios {
  Behavior, CommandResult, FakeResponse, PeerRequest, Peers, peer_address, run_command, set_peer,
  set_peer_behavior, start_command, write_file,
}
import ./samples { baikonur, register_of, rules_text }

with scenarios

shared type Registers {
  cyrillic: Register,
  latin: Register,
  bodies: Map<Text, Text> = Map(),  // what to send in place of the true listing, by the parent's id
  lost: Text? = none,  // the id whose listing has status 404
  refusals: Map<Text, Int> = Map(),  // how many more calls get status 503, by the parent's id
  tokenless: Text? = none,  // the register whose calls have no token
  asked: List<Text> = [],  // each listing that was begun, by the parent's id or the register's name
}

fn registers(cyrillic: Str, latin: Str) -> Registers {
  Registers { cyrillic: register_of("c", cyrillic), latin: register_of("l", latin) }
}

fn Registers.answer_under(edit self, id: Str, body: Str) { @bodies[id] = body }

fn Registers.serve(edit self, cyrillic: Str, latin: Str) {
  (@cyrillic, @latin) = (register_of("c", cyrillic), register_of("l", latin))
}

fn Registers.expect_no_token(edit self, peer: Str) { @tokenless = peer }

fn Registers.lose(edit self, listing: Str) { @lost = listing }

fn Registers.refuse(edit self, listing: Str, times: Int) { @refusals[listing] = times }

// Returns the listings that were asked for since the last call.
fn Registers.take_asked(edit self) -> Text { replace(edit @asked, []).sorted().join(" ") }

Registers is Peers {
  fn respond(edit self, request: PeerRequest) -> FakeResponse {
    // Nothing is ever written, and neither server sees the other's token.
    expect request.route == ["GET", "places"]
    token: Text? = if request.peer == @tokenless {
      none
    } else {
      "Bearer {request.peer}-placeholder"
    }

    expect request.header("authorization") == token
    listing: Text = request.query.get("parent") else request.peer
    if not request.query.has("page") { @asked.push(listing) }
    if listing == @lost { return FakeResponse { status: 404 } }
    if edit @refusals.get(listing) is some(left) and left > 0 {
      left -= 1
      return FakeResponse { status: 503 }
    }

    if request.query.get("parent") is some(id) and @bodies.get(id) is some(body) {
      return FakeResponse { body }
    }

    if request.peer == "cyrillic" { page_of(@cyrillic, request) } else { page_of(@latin, request) }
  }
}

// Each page has one place.
fn page_of(served: Register, request: PeerRequest) -> FakeResponse {
  children = served.places.filter(
    place => place.parent.map(at => served.places[at].id) == request.query.get("parent")
  )
  start = request.query.get("page")?.to_int() else 0
  places = children[start..].first_items(1)
    .map(place => api.ListedPlace { id: place.id, name: place.name, kind: place.kind })
  next: Text? = if start + 1 < children.size { "{start + 1}" } else { none }
  FakeResponse { body: json.encode(api.Page { places, next }) }
}

with Peers = registers("Абай, >Шу, >>Мир, >Ақсу", "Abai, >Aqsu, >Şu, >>Mir")

const all_correct = "0 problems in 4 Cyrillic and 4 Latin entries\n  correct: 4\n"

// Runs the scene with all four variables set, but for those that are named.
fn with_tool_lacking(unset: [Str], scene: fn()) {
  variables: [Str] = [
    "CYRILLIC_URL={peer_address("cyrillic")}",
    "LATIN_URL={peer_address("latin")}",
    "CYRILLIC_TOKEN=cyrillic-placeholder",
    "LATIN_TOKEN=latin-placeholder",
  ]
  scenarios.run(
    main,
    autostart: false,
    settings: variables.filter(variable => not unset.has(variable.cut('=').0)),
    files: [("rules.json", rules_text([]))],
    scene,
  )
}

fn with_tool(scene: fn()) { with_tool_lacking([], scene) }

// ---- The report

test "registers that agree have only a summary, unless every pair is asked for" {
  with_tool(() => {
    expect run_command("rules.json") == CommandResult { stdout: all_correct }
    expect run_command("rules.json --all").stdout.contains(
      "correct\n  Cyrillic: Абай / Шу / Мир (street c3)\n  Latin: Abai / Şu / Mir (street l4)\n"
    )
  })
}

test "problems are listed, and the exit code is 1"
    with Peers = registers("Абай, >Шу, >>Мир, >Ақсу", "Abai, >Aqsý") {
  expected = """
    missing
      Cyrillic: Абай / Шу (village c2), hides 1
      expected: Şu

    outdated
      Cyrillic: Абай / Ақсу (village c4)
      Latin: Abai / Aqsý (village l2)
      explained by: table 2018
      expected: Aqsu

    2 problems in 4 Cyrillic and 2 Latin entries
      missing: 1
      outdated: 1
      not compared: 1
      correct: 1

    """
  with_tool(() => {
    expect run_command("rules.json") == CommandResult { exit_code: 1, stdout: expected }
  })
}

test "a half-converted name is printed beside its place"
    with Peers = registers("Ақтөбе", "Aqtөbe") {
  expected = """
    near miss
      Cyrillic: Ақтөбе (region c1)
      Latin: Aqtөbe (region l1)
      expected: Aqtöbe

    mixed alphabets
      Latin: Aqtөbe (region l1)
      character 4 is cyrillic ө (U+04E9)

    2 problems in 1 Cyrillic and 1 Latin entries
      near miss: 1
      mixed alphabets: 1

    """
  with_tool(() => {
    expect run_command("rules.json") == CommandResult { exit_code: 1, stdout: expected }
  })
}

test "a finding shows each of its entries, and spells out what a reader couldn't see"
    with Peers = registers("Абай, >Хан, >Һан", "Abai, >Han, >Han, >Mir\u{a0}") {
  expected = """
    extra
      Latin: Abai / Mir<U+00A0> (village l4)

    collision
      Cyrillic: Абай / Хан (village c2)
      Cyrillic: Абай / Һан (village c3)
      each becomes Han

    ambiguous
      Cyrillic: Абай / Хан (village c2)
      Cyrillic: Абай / Һан (village c3)
      Latin: Abai / Han (village l2)
      Latin: Abai / Han (village l3)

    3 problems in 3 Cyrillic and 4 Latin entries
      extra: 1
      collision: 1
      ambiguous: 1
      correct: 1

    """
  with_tool(() => {
    expect run_command("rules.json") == CommandResult { exit_code: 1, stdout: expected }
  })
}

test "a mismatch, a move and an unused link are printed"
    with Peers = registers("Ақмола, >Шу, >>Абай, >Қапал", "Şu:city, >Abai:street") {
  expected = """
    missing
      Cyrillic: Ақмола (region c1), hides 1
      expected: Aqmola

    mismatch
      Cyrillic: Ақмола / Шу (village c2)
      Latin: Şu (city l1)
      expected: Şu
      linked
      the kinds differ

    moved
      Cyrillic: Ақмола / Шу (village c2)
      Latin: Şu (city l1)

    unused link
      no Latin entry has the id l9

    4 problems in 4 Cyrillic and 2 Latin entries
      missing: 1
      mismatch: 1
      moved: 1
      unused link: 1
      not compared: 1
      correct: 1

    """
  with_tool(() => {
    write_file("x", rules_text([], "c2-l1 c4-l9"))
    expect run_command("x") == CommandResult { exit_code: 1, stdout: expected }
    expect json.parse(run_command("x --json").stdout).at("counts").json()
      == `{"missing":1,"extra":0,"near_miss":0,"mismatch":1,"moved":1,"mixed_alphabets":0,`
        + `"unconvertible":0,"collision":0,"ambiguous":0,"exception_ignored":0,"outdated":0,`
        + `"unused_exception":0,"unused_link":1,"not_compared":1,"correct":1}`
  })
}

test "the report can be JSON" with Peers = registers("Шу", "Shu") {
  with_tool(() => {
    ended = run_command("rules.json --json")
    printed = json.parse(ended.stdout)
    expect ended.exit_code == 1 and printed.at("counts").at("outdated").int() == 1
    expect printed.at("findings").json()
      == `[{"kind":"outdated","cyrillic":[{"id":"c1","kind":"region","path":["Шу"],"hides":0}],`
        + `"latin":[{"id":"l1","kind":"region","path":["Shu"],"hides":0}],`
        + `"explained_by":"table passport","expected":"Şu","notes":[]}]`
  })
}

test "a report that can't be written ends the run with 4" {
  with_tool(() => {
    process = start_command("rules.json")
    process.close_output()
    expect process.wait_for_exit(1m) == 4
  })
}

// ---- Reading the registers

test "whatever goes wrong with the calls, the report is right or there's none" {
  with_tool(() => {
    set_peer(each("cyrillic", "latin"), :flaky(50))
    ended = simulate(only: [], () => run_command("rules.json"))
    expect (ended.exit_code, ended.stdout) == (0, all_correct)
      or (ended.exit_code, ended.stdout) == (3, "")
  })
}

test "a server that refuses, or whose reply is cut off, isn't an empty register" {
  with_tool(() => {
    set_peer_behavior(
      "latin",
      each(
        Behavior { response: :status(401) },
        Behavior { response: :status(404) },
        Behavior { response: :status(503) },
        Behavior { body: `{"places": [` },
      ),
    )
    ended = run_command("rules.json")
    expect ended.exit_code == 3 and ended.stdout.is_empty()
    expect ended.stderr.contains("can't read the Latin register: the top places")
  })
}

test "a listing that's unfinished or partial isn't believed" with Peers = registers("Абай", "") {
  with_tool(() => {
    status = each(202, 206)
    set_peer_behavior("latin", Behavior { response: :status(status), body: `{"places": []}` })
    expect run_command("rules.json") == CommandResult {
      exit_code: 3,
      stderr: "place-names: can't read the Latin register: the top places: "
        + "the status is {status}, and not 200\n",
    }

    set_peer_behavior("latin", Behavior { response: :status(200), body: `{"places": []}` })
    ended = run_command("rules.json")
    expect ended.exit_code == 1 and ended.stdout.starts_with("missing\n  Cyrillic: Абай")
  })
}

test "a listing that has an error isn't believed" with Peers = registers("Абай", "Abai") {
  with_tool(() => {
    Peers.answer_under("c1", `{"places": [], "error": "database is down"}`)
    expect run_command("rules.json") == CommandResult {
      exit_code: 3,
      stderr: "place-names: can't read the Cyrillic register: the places under c1: "
        + "the server reports an error: database is down\n",
    }

    Peers.answer_under("c1", `{"places": [], "error": null}`)
    expect run_command("rules.json").exit_code == 0
  })
}

fn one_street() -> Registers {
  registers("Абай:village, >Мир:street", "Abai:village, >Mir:street")
}

const two_correct = "0 problems in 2 Cyrillic and 2 Latin entries\n  correct: 2\n"

test "no other field marks a page as failed" with Peers = one_street() {
  with_tool(() => {
    Peers.answer_under("l1", `{"places": [], "partial": true}`)
    ended = run_command("rules.json")
    expect ended.exit_code == 1 and ended.stdout.starts_with("missing\n  Cyrillic: Абай / Мир")
  })
}

test "an empty Cyrillic register is unreadable, and an empty Latin one is compared" {
  with_tool(() => {
    Peers.serve("", each("", "Abai"))
    expect run_command("rules.json") == CommandResult {
      exit_code: 3,
      stderr: "place-names: can't read the Cyrillic register: it's empty\n",
    }

    Peers.serve("Абай", "")
    ended = run_command("rules.json")
    expect ended.exit_code == 1 and ended.stdout.starts_with("missing\n  Cyrillic: Абай")
  })
}

// The Latin top listing has its one place on page 5,000, and every page before `last` has a `next`.
shared type LongListing { last: Int, pages_asked: Int = 0 }

LongListing is Peers {
  fn respond(edit self, request: PeerRequest) -> FakeResponse {
    if request.peer == "cyrillic" { return page_of(register_of("c", "Абай"), request) }
    if request.query.has("parent") { return FakeResponse { body: `{"places": []}` } }

    @pages_asked += 1
    number = request.query.get("page")?.to_int() else 1
    var page = api.Page { places: [], next: if number < @last { "{number + 1}" } else { none } }
    if number == 5000 {
      page.places.push(api.ListedPlace { id: "l1", name: "Abai", kind: "region" })
    }

    FakeResponse { body: json.encode(page) }
  }
}

test "a listing of 5,000 pages is read" with Peers = LongListing { last: 5000 } {
  with_tool(() => { expect run_command("rules.json").exit_code == 0 })
}

test "a listing is given up after 5,000 pages" with Peers = LongListing { last: 5001 } {
  with_tool(() => {
    expect run_command("rules.json") == CommandResult {
      exit_code: 3,
      stderr: "place-names: can't read the Latin register: the top places: "
        + "there are more than 5,000 pages\n",
    }

    expect Peers.pages_asked == 5000
  })
}

// Both registers have this many villages. Under each `nth` Latin one, the first calls are refused.
shared type Busy {
  villages: Int = 2000,
  nth: Int = 4,
  refusals: Int,
  status: Int = 503,
  calls: Map<Int, Int> = Map(),
}

Busy is Peers {
  fn respond(edit self, request: PeerRequest) -> FakeResponse {
    is_latin = request.peer == "latin"
    village = request.query.get("parent")?.to_int() else {
      name = if is_latin { "Abai" } else { "Абай" }
      places = List.filled_by(@villages, at => api.ListedPlace {
        id: "{at + 1}",
        name: "{name} {at + 1}",
        kind: "village",
      })

      return FakeResponse { body: json.encode(api.Page { places, next: none }) }
    }

    if is_latin and village % @nth == 0 {
      @calls.increment(village)
      if @calls[village] <= @refusals { return FakeResponse { status: @status } }
    }

    FakeResponse { body: `{"places": []}` }
  }
}

test "a long run gets its report from a busy server" with Peers = Busy { refusals: 1 } {
  set_time_limit(120s)
  with_tool(() => {
    expect run_command("rules.json") == CommandResult {
      stdout: "0 problems in 2000 Cyrillic and 2000 Latin entries\n  correct: 2000\n",
    }
  })
}

test "a listing that's always busy ends the run after four calls"
    with Peers = Busy { refusals: 99 } {
  with_tool(() => {
    ended = run_command("rules.json")
    expect ended.exit_code == 3 and ended.stdout.is_empty()
    expect Peers.calls.values().max() == 4
  })
}

test "each call has its four tries, however many others have failed"
    with Peers = Busy { villages: 600, nth: 1, refusals: each(1..4), status: each(0, 429, 500) } {
  set_time_limit(120s)
  with_tool(() => {
    ended = run_command("rules.json")
    expect (ended.exit_code, ended.stdout)
      == (0, "0 problems in 600 Cyrillic and 600 Latin entries\n  correct: 600\n")
  })
}

// ---- Options, settings and rules

test "rules that can't be used end the run with 2" {
  with_tool(() => {
    expect run_command("x")
      == CommandResult { exit_code: 2, stderr: "place-names: \"x\": no such file or folder\n" }

    write_file("x", rules_text([]).replace("2018", "2021"))
    expect run_command("x") == CommandResult {
      exit_code: 2,
      stderr: "place-names: in the rules: two tables are named 2021\n",
    }
  })
}

test "links that disagree end the run with 2"
    with Peers = Registers {
      cyrillic: register_of("", "Абай:village#41, Шу:village#42"),
      latin: register_of("", "Şu:village#41, Abai:village#42"),
    } {
  with_tool(() => {
    write_file("x", rules_text([], each("41-42 42-41", "41-42 42-42?")))
    expect run_command("x").exit_code == 0

    write_file("x", rules_text([], "41-42 42-42"))
    expect run_command("x") == CommandResult {
      exit_code: 2,
      stderr: `place-names: in the rules: link 2: the Latin id "42" is already linked to "41"`
        + "\n",
    }
  })
}

test "the rules may begin with a byte-order mark" {
  with_tool(() => {
    write_file("x", "\u{feff}{rules_text([])}")
    expect run_command("x") == CommandResult { stdout: all_correct }
  })
}

test "a missing address ends the run with 2" {
  scenarios.run(main, autostart: false, files: [("rules.json", rules_text([]))], () => {
    expect run_command("rules.json")
      == CommandResult { exit_code: 2, stderr: "place-names: CYRILLIC_URL isn't set\n" }
  })
}

test "so does a missing Latin address, before any call" with Peers = one_street() {
  with_tool_lacking(["LATIN_URL"], () => {
    expect run_command("rules.json")
      == CommandResult { exit_code: 2, stderr: "place-names: LATIN_URL isn't set\n" }
    expect Peers.take_asked() == ""
  })
}

test "one server may have a token while the other has none" with Peers = one_street() {
  with_tool_lacking(["CYRILLIC_TOKEN"], () => {
    Peers.expect_no_token("cyrillic")
    expect run_command("rules.json") == CommandResult { stdout: two_correct }
  })
}

test "a second region is refused before any call, and a second flag is harmless"
    with Peers = registers("Шу:village, Қапал:village", "Shý:village, Qapal:village") {
  with_tool(() => {
    ended = run_command("rules.json {each("--region c1 --region c2", "--region=c1 --region=c1")}")
    expect ended.exit_code == 2 and ended.stdout.is_empty() and ended.stderr.contains("--region")
    expect Peers.take_asked() == ""

    usual = run_command("rules.json --all --json")
    expect usual.exit_code == 1 and run_command("rules.json --all --all --json --json") == usual
  })
}

// ---- One region

// `first` is the first Latin region's name, and `more` goes on from the Latin outline's end.
fn two_regions(first: Str = "Almaty", more: Str = "") -> Registers {
  registers(
    "Алматы#1, >Шу#3, >>Абай#4, Жетісу#2, >Қапал#5",
    "{first}#1, >Shý#3, >>Abai#4, Jetısu#2, >Qapal#5{more}",
  )
}

const almaty_listings = "c1 c3 cyrillic l1 l3 latin"

const almaty_report = """
  outdated
    Cyrillic: Алматы / Шу (village c3)
    Latin: Almaty / Shý (village l3)
    explained by: table 2018
    expected: Şu

  1 problem in 3 Cyrillic and 3 Latin entries
    outdated: 1
    correct: 2

  """

test "each region gets its own report, from its own listings" with Peers = two_regions() {
  with_tool(() => {
    expect run_command("rules.json --region c1")
      == CommandResult { exit_code: 1, stdout: almaty_report }
    expect Peers.take_asked() == almaty_listings

    expect run_command("rules.json --region c2")
      == CommandResult { stdout: "0 problems in 2 Cyrillic and 2 Latin entries\n  correct: 2\n" }
    expect Peers.take_asked() == "c2 c5 cyrillic l2 l5 latin"
  })
}

test "a region has the extras below it, and not those at the top"
    with Peers = two_regions(more: ", >Aqsu#6, Astana#7") {
  with_tool(() => {
    ended = run_command("rules.json --region c2 --json")
    printed = json.parse(ended.stdout)
    expect ended.exit_code == 1
    expect ["problems", "cyrillic_entries", "latin_entries"].map(key => printed.at(key).int())
      == [1, 2, 3]
    expect printed.at("findings").json()
      == `[{"kind":"extra","cyrillic":[],`
        + `"latin":[{"id":"l6","kind":"village","path":["Jetısu","Aqsu"],"hides":0}],`
        + `"notes":[]}]`
  })
}

test "a mistyped region has the Latin entries that it nearly fits"
    with Peers = two_regions("\u{410}lmaty") {
  expected = """
    near miss
      Cyrillic: Алматы (region c1), hides 2
      Latin: \u{410}lmaty (region l1), hides 2
      expected: Almaty

    mixed alphabets
      Latin: \u{410}lmaty (region l1), hides 2
      character 1 is cyrillic А (U+0410)

    not compared
      Latin: \u{410}lmaty / Shý (village l3), hides 1

    not compared
      Latin: \u{410}lmaty / Shý / Abai (street l4)

    not compared
      Cyrillic: Алматы / Шу (village c3), hides 1

    not compared
      Cyrillic: Алматы / Шу / Абай (street c4)

    2 problems in 3 Cyrillic and 3 Latin entries
      near miss: 1
      mixed alphabets: 1
      not compared: 4

    """
  with_tool(() => {
    expect run_command("rules.json --region c1 --all")
      == CommandResult { exit_code: 1, stdout: expected }
  })
}

test "a renamed region has no Latin entries until it's linked" with Peers = two_regions("Astana") {
  unlinked = """
    missing
      Cyrillic: Алматы (region c1), hides 2
      expected: Almaty

    1 problem in 3 Cyrillic and 0 Latin entries
      missing: 1
      not compared: 2

    """
  with_tool(() => {
    write_file("x", rules_text([baikonur]))
    expect run_command("x --region c1") == CommandResult { exit_code: 1, stdout: unlinked }
    expect Peers.take_asked() == "c1 c3 cyrillic latin"

    write_file("x", rules_text([baikonur], "c1-l1 c8-l8"))
    ended = run_command("x --region c1")
    expect ended.exit_code == 1
      and ended.stdout.ends_with(
        "\n2 problems in 3 Cyrillic and 3 Latin entries\n  mismatch: 1\n  outdated: 1\n  correct: 1\n"
      )
    expect Peers.take_asked() == almaty_listings
    expect run_command("x").stdout.contains("\n4 problems in 5 Cyrillic and 5 Latin entries\n")
  })
}

test "a listing that fails stops just the regions that need it" with Peers = two_regions() {
  with_tool(() => {
    Peers.lose("l5")
    expect run_command("rules.json --region c1")
      == CommandResult { exit_code: 1, stdout: almaty_report }
    expect Peers.take_asked() == almaty_listings

    ended = run_command("rules.json --region c2")
    expect ended.exit_code == 3 and ended.stdout.is_empty()
    expect ended.stderr.contains("can't read the Latin register: the places under l5")

    // The Latin entry that this links to might be in that listing.
    write_file("x", rules_text([], "c4-l9"))
    ended_too = run_command("x --region c1")
    expect ended_too.exit_code == 3 and ended_too.stdout.is_empty()
  })
}

test "a region's listing has four tries, and no fifth" with Peers = one_street() {
  with_tool(() => {
    Peers.refuse("l1", 3)
    expect run_command("rules.json --region c1") == CommandResult { stdout: two_correct }
    expect Peers.take_asked() == "c1 cyrillic l1 l1 l1 l1 latin"

    Peers.refuse("l1", 4)
    ended = run_command("rules.json --region c1")
    expect ended.exit_code == 3 and ended.stdout.is_empty()
    expect Peers.take_asked() == "c1 cyrillic l1 l1 l1 l1 latin"
  })
}

test "an id that's in two regions stops only the country's run"
    with Peers = registers(
      "Абай:village#1, >Мир:street#3, Шу:village#2, >Мир:street#4",
      "Abai:village, Şu:village",
    ) {
  with_tool(() => {
    for id in ["l1", "l2"] {
      Peers.answer_under(id, `{"places": [{"id": "l3", "name": "Mir", "kind": "street"}]}`)
    }

    expect run_command("rules.json") == CommandResult {
      exit_code: 3,
      stderr: "place-names: can't read the Latin register: the id l3 is listed twice\n",
    }

    expect run_command("rules.json --region {each("c1", "c2")}")
      == CommandResult { stdout: two_correct }
  })
}

test "an id that's no Cyrillic top place's ends the run with 2" with Peers = two_regions() {
  with_tool(() => {
    id = each("c3", "l1", "C1")
    expect run_command("rules.json --region {id}") == CommandResult {
      exit_code: 2,
      stderr: "place-names: no Cyrillic top place has the id \"{id}\"\n",
    }

    expect Peers.take_asked() == "cyrillic latin"
  })
}

test "an unreadable or empty register comes before an unknown region" {
  with_tool(() => {
    Peers.serve("", "Abai")
    expect run_command("rules.json --region c9") == CommandResult {
      exit_code: 3,
      stderr: "place-names: can't read the Cyrillic register: it's empty\n",
    }

    Peers.serve("Абай", "Abai")
    Peers.lose(each("cyrillic", "latin"))
    ended = run_command("rules.json --region c9")
    expect ended.exit_code == 3 and ended.stdout.is_empty()
  })
}

test "a finding is whole, even if it shows another region's place"
    with Peers = registers("Хан, Һан, >Шу", "") {
  expected = """
    missing
      Cyrillic: Хан (region c1)
      expected: Han

    collision
      Cyrillic: Хан (region c1)
      Cyrillic: Һан (region c2), hides 1
      each becomes Han

    2 problems in 1 Cyrillic and 0 Latin entries
      missing: 1
      collision: 1

    """
  with_tool(() => {
    expect run_command("rules.json --region c1") == CommandResult { exit_code: 1, stdout: expected }
  })
}

test "a street at the top is a region too"
    with Peers = registers("Мир:street, Шу", "Şu, Mir:street") {
  with_tool(() => {
    expect run_command("rules.json --region c1")
      == CommandResult { stdout: "0 problems in 1 Cyrillic and 1 Latin entries\n  correct: 1\n" }
    expect Peers.take_asked() == "cyrillic latin"
  })
}

test "whatever goes wrong with a region's calls, its report is right or there's none"
    with Peers = two_regions() {
  with_tool(() => {
    set_peer(each("cyrillic", "latin"), :flaky(50))
    ended = simulate(only: [], () => run_command("rules.json --region c1"))
    expect (ended.exit_code, ended.stdout) == (1, almaty_report)
      or (ended.exit_code, ended.stdout) == (3, "")
  })
}

test "villages whose spellings cross are ambiguous, in the country and in each region"
    with Peers = registers(
      "Тұран:village#1, >Абай:street#3, Туран:village#2, >Достық:street#4",
      "Turan:village#1, >Abai:street#3, Týran:village#2, >Dostyq:street#4",
    ) {
  first = """
    collision
      Cyrillic: Тұран (village c1), hides 1
      Cyrillic: Туран (village c2), hides 1
      each becomes Turan

    ambiguous
      Cyrillic: Тұран (village c1), hides 1
      Cyrillic: Туран (village c2), hides 1
      Latin: Turan (village l1), hides 1

    """
  second = """
    ambiguous
      Cyrillic: Туран (village c2), hides 1
      Latin: Týran (village l2), hides 1

    """
  with_tool(() => {
    expect run_command("rules.json") == CommandResult {
      exit_code: 1,
      stdout: "{first}\n{second}\n3 problems in 4 Cyrillic and 4 Latin entries\n"
        + "  collision: 1\n  ambiguous: 2\n  not compared: 4\n",
    }

    expect run_command("rules.json --region c1") == CommandResult {
      exit_code: 1,
      stdout: "{first}\n2 problems in 2 Cyrillic and 2 Latin entries\n"
        + "  collision: 1\n  ambiguous: 1\n  not compared: 2\n",
    }

    expect run_command("rules.json --region c2") == CommandResult {
      exit_code: 1,
      stdout: "{first}\n{second}\n3 problems in 2 Cyrillic and 4 Latin entries\n"
        + "  collision: 1\n  ambiguous: 2\n  not compared: 3\n",
    }
  })
}

test "a link from another region may end a crossing"
    with Peers = registers(
      "Тұран:village, Туран:village, Абай:village, >Шу:street",
      "Turan:village, Týran:village, Abai:village",
    ) {
  with_tool(() => {
    ended = run_command("rules.json --region c2")
    expect ended.exit_code == 1
      and ended.stdout.ends_with(
        "\n3 problems in 1 Cyrillic and 2 Latin entries\n  collision: 1\n  ambiguous: 2\n"
      )

    expected = """
      correct
        Cyrillic: Туран (village c2)
        Latin: Turan (village l1)
        explained by: table 2021

      0 problems in 1 Cyrillic and 1 Latin entries
        correct: 1

      """
    write_file("x", rules_text([], "c4-l2"))
    expect run_command("x --region c2 --all") == CommandResult { stdout: expected }
  })
}
