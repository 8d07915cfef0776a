// Reads a register from its server, whole or in part. README.md describes the API.
import error
import json { Json }
import tasks
import web
import ./register { Id, Place, Register }

const max_calls_at_once = 8
const max_pages = 5000  // in one listing

// Reading changes nothing, so a call that fails can be made again.
const retry = web.Retry {
  max_attempts: 4,
  statuses: [408, 429, 500, 502, 503, 504],
  first_delay: 500ms,
  retry_truncated: true,
}

// The one kind of place that has nothing below it.
const street = "street"

// `places` has no default, so that an error sent with status 200 isn't taken for an empty list.
pub data Page is Json { places: List<Item>, next: Text? }
pub data Item { id: Id, name: Text, kind: Text }

// Any JSON value but null is an error, and it may come with or without a page.
data Notice is Json { error: json.Tree = :null }

// Whether the server gave this response as a success, finished and whole.
spec fn is_vouched_for(response: web.Response) -> Bool {
  response.status == 200
    and not response.truncated
    and (response.body.strip_prefix("\u{feff}") else response.body).utf8() is some(text)
    and json.try_decode<Notice>(text) is some(notice)
    and notice.error is :null
}

pub data Unreadable { message: Text }

fn listed_twice(id: Str) -> Unreadable { Unreadable { message: "the id {id} is listed twice" } }

pub type Server { client: web.Client }
  claim @client.retry is none  // So each `send` is one try.

pub fn Server.new(url: Url, take auth: web.Auth?) -> Server {
  Server { client: web.Client { site: web.site(url), auth } }
}

// Walks down a level at a time. It fails unless it reads everything, since a gap would be reported
// as missing places.
pub fn Server.read_register(self) -> Register {
  claim if succeeds { Server.page never failed }
  claim if succeeds {
    every Server.get(_, _) returned response { is_vouched_for(response) }
  }

  claim never uses web.Http except [Server.get]

  var found = Register()
  var parents: List<Size?> = [none]
  while not parents.is_empty() {
    families = @families(parents, found)

    var next_parents = List<Size?>()
    for at, family in families {
      for item in family {
        if item.kind != street { next_parents.push(found.places.size) }
        add_item(edit found, item, parents[at])
      }
    }

    parents = next_parents
  }

  found
}

fn add_item(edit found: Register, item: Item, parent: Size?) {
  found.add(Place { id: item.id, name: item.name, kind: item.kind, parent }) catch e {
    fail listed_twice(e.id)
  }
}

// The part of a register that has been read. Its places are in the order of a whole walk, since
// that's the order of the report, so their positions change as more is read.
pub type Excerpt {
  listings: Map<Text?, List<Item>>,  // by the parent's id
  pub readonly found: Register,
  pub readonly unread: Set<Size>,  // the places whose listings haven't been read
}

pub fn Excerpt.empty() -> Excerpt {
  Excerpt { listings: Map(), found: Register(), unread: Set() }
}

pub fn Excerpt.new(take listings: Map<Text?, List<Item>>) -> Excerpt {
  var found = Register(), unread = Set<Size>()
  for item in listings.get(none) else panic("the top places are read first") {
    add_item(edit found, item, none)
  }

  var at: Size = 0
  while at < found.places.size {
    if listings.get(found.places[at].id) is some(family) {
      for item in family { add_item(edit found, item, at) }
    } else if found.places[at].kind != street {
      unread.add(at)
    }

    at += 1
  }

  Excerpt { listings, found, unread }
}

// Returns what's known, with the listings under these of its places, where none is the top.
pub fn Server.read_more(self, known: Excerpt, parents: [Size?]) -> Excerpt {
  claim if succeeds { Server.page never failed }
  claim if succeeds {
    every Server.get(_, _) returned response { is_vouched_for(response) }
  }

  claim never uses web.Http except [Server.get]

  if parents.is_empty() { return known }

  var listings = known.listings
  for at, family in @families(parents, known.found) {
    listings[parents[at].map(parent => known.found.places[parent].id)] = family
  }

  Excerpt(listings)
}

fn Server.families(self, parents: [Size?], found: Register) -> List<List<Item>> {
  ids = parents.map(parent => parent.map(at => found.places[at].id))
  tasks.map(ids, max_tasks: max_calls_at_once, id => @children(id, found))
}

// Stops at a repeated id, since a server that ignores `page` or `parent` might go on without end.
fn Server.children(self, parent: Text?, above: Register) -> List<Item> {
  claim Server.page.calls.size <= 5000

  listing = if parent is some(id) { "the places under {id}" } else { "the top places" }
  var items = List<Item>(), cursor: Text? = none, cursors_seen = Set<Text>(), ids = Set<Text>()
  var pages = 0
  loop {
    invariant Server.page.calls.size == pages and pages < max_pages

    page = @page(parent, cursor) catch e {
      reason = match e {
        error.Error(failure) => failure.operator_message()
        Unreadable(refusal) => refusal.message
      }

      fail Unreadable { message: "{listing}: {reason}" }
    }

    for item in page.places {
      if above.has_id(item.id) or not ids.add(item.id) { fail listed_twice(item.id) }
      items.push(item)
    }

    next = page.next else return items
    pages += 1
    if pages == max_pages {
      fail Unreadable { message: "{listing}: there are more than {max_pages.with_commas()} pages" }
    }

    if not cursors_seen.add(next) {
      fail Unreadable { message: "{listing}: the pages go in a circle" }
    }

    cursor = next
  }
}

fn Server.page(self, parent: Text?, cursor: Text?) -> Page {
  claim web.Client.send.calls.size <= 4
  claim if succeeds {
    Server.get returned _ and web.Response.parse_json<Page> returned _
  }

  claim if succeeds {
    every Server.get(_, _) returned response { is_vouched_for(response) }
  }

  response = match (parent, cursor) {
    (none, none) => @get("/places")
    (none, some(page)) => @get("/places?page={page}")
    (some(id), none) => @get("/places?parent={id}")
    (some(id), some(page)) => @get("/places?parent={id}&page={page}")
  }

  if response.status != 200 {
    fail Unreadable { message: "the status is {response.status}, and not 200" }
  }

  reported = response.parse_json<Notice>().error
  if reported is not :null {
    words: Text = reported.as_text() else reported.json()
    fail Unreadable { message: "the server reports an error: {words}" }
  }

  response.parse_json<Page>()
}

// Makes up to four tries. A client's own retries would share a budget with its other calls.
fn Server.get(self, path: Url) -> web.Response {
  claim web.Client.send.calls.size <= 4

  // A whole page is one that the server sent.
  claim if succeeds and result.status == 200 and not result.truncated {
    any web.Client.send(_, _, _) returned :response(sent) {
      sent.status == result.status and sent.body == result.body
    }
  }

  // A page needs no length, and `truncate_body` keeps the Retry-After of an error that's cut off.
  call = web.Request {
    headers: [("accept", "application/json")],
    timeout: 30s,
    decompress: true,
    allow_close_delimited: true,
    truncate_body: true,
  }

  web.with_retries(call, retry, () => as_try(@client.send(path, call))).require_success(call)
}

// Says what a try came to, in the terms that decide whether there's another.
fn as_try(take sent: web.SendResult) -> web.SendResult {
  // Nothing in a busy server's reply but its Retry-After can cost the call its other tries.
  if sent.status() is some(status) and retry.statuses.has(status) {
    var busy = web.Response { status }
    if sent is :response(response) and response.header("retry-after") is some(wait) {
      busy.headers = web.Headers.of([("retry-after", wait)])
    }

    return :response(busy)
  }

  if edit sent is :response(response) and response.status == 200 {
    if response.truncated { return :too_large(200, :body) }

    // With no length, only the JSON can show whether the body is whole.
    if response.maybe_truncated {
      if not is_complete_json(response.body) { return :truncated(200, :ended_early) }
      (response.maybe_truncated, response.may_have_dropped) = (false, false)
    }
  }

  sent
}

// This allows all that a page may have in the fields that are skipped.
fn is_complete_json(body: [u8]) -> Bool {
  options = json.Options { allow_duplicates: true, keep_deeper_raw: true }
  _ = json.parse_with(body, options) catch _ { return false }
  true
}
