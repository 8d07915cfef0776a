const abai = `{"id": "a&b", "name": "Абай", "kind": "region"}`
const mir = `{"id": "2", "name": "Мир", "kind": "street", "postcode": "070000"}`

fn page_of(items: Str, next: Str = "null") -> Text { "\{\"places\": [{items}], \"next\": {next}\}" }

fn answering(bodies: List<Text>) -> web.FakeHttp {
  web.FakeHttp { replies: bodies.map(body => web.reply(200, body)) }
}

fn read_from(edit http: web.FakeHttp) -> Register {
  with Http = edit http {
    Server("https://register.example/v1", none).read_more(Excerpt(), [none], :all_levels).found
  }
}

test "the walk follows pages, and stops at streets" {
  var http = answering([page_of("", `"p"`), page_of(abai), page_of(mir, `"p"`), page_of("")])
  expect read_from(edit http).path(1) == ["Абай", "Мир"]
  expect http.sent.map(call => "{call.url}".replace("https://register.example", "")) == [
    "/v1/places", "/v1/places?page=p", "/v1/places?parent=a%26b", "/v1/places?parent=a%26b&page=p",
  ]
}

fn refusal(bodies: List<Text>) -> Text? {
  var http = answering(bodies)
  _ = read_from(edit http) catch Unreadable(e) { return e.message }
  none
}

test "a place that's its own parent is refused" {
  expect refusal([page_of(abai), page_of(abai)]) == "the id a&b is listed twice"
}

test "pages that never end are refused" {
  expect refusal([page_of("", `"p"`), page_of("", `"p"`)])
    == "the top places: the pages go in a circle"
}

test "each listing has 5,000 pages of its own, whether or not they're empty" {
  (has_places, last_next) = (each(false, true), each("null", `"fresh"`, `"top0"`))
  var pages = List<Text>()
  for listing in ["top", "under"] {
    for n in 0..4999 {
      id = "{listing}{n}"
      var page = Page { places: [], next: id }
      if has_places {
        page.places.push(ListedPlace { id, name: "Мир", kind: street })
      }

      pages.push(json.encode(page))
    }

    pages.push(if listing == "top" { page_of(abai) } else { page_of(mir, last_next) })
  }

  if last_next == "null" {
    expect refusal(pages) is none
  } else {
    expect refusal(pages) == "the places under a&b: there are more than 5,000 pages"
  }
}

test "a server that sends the same page with a new cursor each time is refused" {
  expect refusal(List.filled_by(50, n => page_of(mir, "\"{n}\""))) == "the id 2 is listed twice"
}

test "a listing ends at the first page that repeats one of its ids, or one from a level above" {
  (depth, streets) = (each(0..4), each(1..4))
  repeated = each(0..depth + streets)
  var pages = List<Text>()
  for at in 0..=depth + streets {
    id = if at < depth + streets { at } else { repeated }
    place = ListedPlace { id: "{id}", name: "Шу", kind: if at < depth { "region" } else { street } }
    pages.push(json.encode(Page { places: [place], next: if at < depth { none } else { "{at}" } }))
  }

  var http = answering(pages)
  expect read_from(edit http) fails Unreadable { .. }
  expect http.sent.size == pages.size
  expect refusal(pages) == "the id {repeated} is listed twice"
}

test "an error sent with status 200 isn't an empty list" {
  expect refusal([page_of(abai), each(`{"error": "busy"}`, `{"places": null, "error": "busy"}`)])
    == "the places under a&b: the server reports an error: busy"
  expect refusal([page_of(abai), `{"message": "busy"}`])
    == "the places under a&b: places: the response isn't the expected JSON: is needed"
}

// Two pages of top places, and two of the places under one.
fn four_pages() -> List<Text> {
  [page_of("", `"p"`), page_of(abai), page_of(mir, `"p"`), page_of("")]
}

// Says why the register is unreadable, if this reply comes in place of one of those pages.
fn refusal_of(reply: web.SendResult, at: Int) -> Text? {
  var http = answering(four_pages())
  http.replies[at] = reply
  _ = read_from(edit http) catch Unreadable(e) {
    (listing, reason) = e.message.cut_text(": ")
    expect listing == if at < 2 { "the top places" } else { "the places under a&b" }
    return reason
  }

  none
}

const retried: List<u16> = [408, 429, 500, 502, 503, 504]

test "no page counts unless its status is 200" {
  for at, body in four_pages() {
    expect refusal_of(web.reply(200, body), at) is none
    for status in 201..600 {
      if retried.has(u16(status)) { continue }  // The next test has these.

      reason = refusal_of(web.reply(u16(status), body), at) else "it's believed"
      expect (status, reason.contains("{status}")) == (status, true)
    }
  }
}

test "any page is tried up to four times, if its failure may pass" {
  (at, status, failures) = (each(0..4), each(retried), each(3, 4))
  var http = answering(four_pages())
  for _ in 0..failures { http.replies.insert(at, web.reply(status, page_of(""))) }

  if failures < 4 {
    expect read_from(edit http).path(1) == ["Абай", "Мир"]
  } else {
    expect read_from(edit http) fails Unreadable { .. }
  }
}

// A reply with status 200 that ends only by the connection closing.
fn until_close(body: [u8]) -> web.SendResult {
  :response(web.Response { status: 200, body, maybe_truncated: true, may_have_dropped: true })
}

// The ways for a try to fail that may pass, whatever else the reply says.
fn passing_failures() -> List<web.SendResult> {
  [
    :lost(:no_response),
    :timed_out,
    :not_sent(:timed_out),
    :truncated(200, :ended_early),
    :truncated(503, :bad_gzip),
    until_close(""),
    until_close(`{"error": "down", "places": [`),
    web.reply(500),
    web.reply(429, headers: [("retry-after", "20")]),
    web.reply(503, headers: [("x-should-retry", "false")]),
  ]
}

type FewFailures = List<u8> where it.size <= 4

test "a page counts just if it arrives within four tries, whatever the others were" (
  drawn: [FewFailures; 4],
) {
  (pages, failures) = (four_pages(), passing_failures())
  var http = web.FakeHttp {}, tries = 0, is_readable = true
  for at, choices in drawn {
    http.replies += choices.map(choice => failures[Int(choice) % failures.size])
    http.replies.push(web.reply(200, pages[at]))
    if is_readable { tries += min(choices.size + 1, 4) }
    if choices.size == 4 { is_readable = false }
  }

  if is_readable {
    expect read_from(edit http).path(1) == ["Абай", "Мир"]
  } else {
    expect read_from(edit http) fails Unreadable { .. }
  }

  expect http.sent.size == tries
}

test "a page with no length is tried again wherever it's cut, and only then" {
  // It may have a byte-order mark, and a field that's skipped may be repeated or deeply nested.
  start =
    each(`{`, "\u{feff} \{", `{"x": 1, "x": 2, `, "\{\"x\": {"[".repeat(120)}{"]".repeat(120)}, ")
  body = start + page_of(mir).trim_prefix(`{`)
  for size in 0..=body.size {
    var http = web.FakeHttp {
      replies: [until_close(body.bytes[..size]), web.reply(200, page_of(""))],
    }

    is_whole = size == body.size
    expect (size, read_from(edit http).places.size) == (size, if is_whole { 1 } else { 0 })
    expect http.sent.size == if is_whole { 1 } else { 2 }
  }
}

test "a bad page isn't tried again, if it's complete JSON or has a length" {
  reply = each(until_close("[]"), until_close(`{"error": "down"}`), web.reply(200, `{"places": [`))
  var http = web.FakeHttp { replies: [reply, web.reply(200, page_of(""))] }
  expect read_from(edit http) fails Unreadable { .. }
  expect http.sent.size == 1
}

test "a long Retry-After, or a page of over 16 MiB, makes a register unreadable" {
  expect refusal_of(web.reply(429, headers: [("retry-after", "300")]), 0) == "the peer is busy: 429"
  expect refusal_of(web.reply(200, page_of("") + " ".repeat(16 << 20)), 0)
    == "the response was too large, because its body is over the call's max_body"
}

test "no page counts if it has an error of any type, however little that says" {
  at = each(0..4)
  value = each("null", `"down"`, `""`, `"null"`, "true", "false", "0", "[]", `{}`, `{"code":7}`)
  fields = four_pages()[at].trim_prefix(`{`).trim_suffix(`}`)
  body = each("\{\"error\": {value} , {fields}\}", "\{{fields}, \"error\":{value}\}")
  expect refusal_of(web.reply(200, body), at)
    == if value == "null" { none } else { "the server reports an error: {value.trim_chars("\"")}" }
}

fn one_place(id: Str, kind: Str) -> Text {
  json.object().put("id", id).put("name", "Шу").put("kind", kind).finish()
}

// Reads the top places, and then each round's listings.
fn read_in_rounds(bodies: List<Text>, rounds: [List<Size?>]) -> Excerpt {
  var http = answering(bodies)
  with Http = edit http {
    server = Server("https://register.example/v1", none)
    var known = server.read_more(Excerpt(), [none], :one_level)
    for parents in rounds { known = server.read_more(known, parents, :one_level) }
    known
  }
}

test "an excerpt is in the order of a whole walk, and knows which listings it lacks" {
  top = page_of(["a", "b", "c"].map(id => one_place(id, "region")).join(","))
  under = [one_place("b1", "village"), one_place("b2", street), one_place("a1", "village")]
  known = read_in_rounds([top] + under.map(item => page_of(item)), [[1], [], [3], [0]])
  expect known.found.places.map(place => place.id).join(" ") == "a b c a1 b1 b2"
  expect known.found.places[5].parent == 4
  expect known.unread.keys() == [2, 3]
}

test "an excerpt is refused if two of its listings have the same id" {
  top = page_of(["a", "b"].map(id => one_place(id, "region")).join(","))
  rounds = each<List<List<Size?>>>([[0, 1]], [[0], [1]])
  expect read_in_rounds([top, page_of(mir), page_of(mir)], rounds) fails Unreadable {
    message: "the id 2 is listed twice",
  }
}
