// Reads a register from its server, whole or in part. README.md describes the API.
//
// This file reads one listing, page by page. walk.stet puts the listings together, and tries.stet
// makes the call for one page.
part tries, walk

import error
import json { Json }
import tasks
import web
import ./register { Id, Place, Register }

const max_pages = 5000  // in one listing

// `places` has no default, so that an error sent with status 200 isn't taken for an empty list.
pub data Page is Json { places: List<ListedPlace>, next: Text? }
pub data ListedPlace { id: Id, name: Text, kind: Text }

// Any JSON value but null is an error, and it may come with or without a page.
data Notice is Json { error: json.Tree = :null }

// Whether the server gave this response as a success, finished and whole.
spec fn is_vouched_for(response: web.Response) -> Bool {
  response.status == 200
    and not response.truncated
    and (response.body.strip_prefix("\u{feff}") else response.body).utf8() is some(text)
    and json.try_decode<Notice>(text) is some(notice)
    and notice.error is :null
}

pub data Unreadable { message: Text }

fn listed_twice(id: Str) -> Unreadable { Unreadable { message: "the id {id} is listed twice" } }

pub type Server { client: web.Client }
  claim @client.retry is none  // So each `send` is one try.

pub fn Server.new(url: Url, take auth: web.Auth?) -> Server {
  Server { client: web.Client { site: web.site(url), auth } }
}

// Stops at a repeated id, since a server that ignores `page` or `parent` might go on without end.
fn Server.listing(self, parent: Text?, known: Register) -> List<ListedPlace> {
  claim Server.page.calls.size <= 5000

  title = if parent is some(id) { "the places under {id}" } else { "the top places" }
  var places = List<ListedPlace>(), ids = Set<Text>()
  var cursor: Text? = none, cursors_seen = Set<Text>(), pages = 0
  loop {
    invariant Server.page.calls.size == pages and pages < max_pages

    page = @page(parent, cursor) catch e {
      reason = match e {
        error.Error(failure) => failure.operator_message()
        Unreadable(refusal) => refusal.message
      }

      fail Unreadable { message: "{title}: {reason}" }
    }

    for place in page.places {
      if known.has_id(place.id) or not ids.add(place.id) { fail listed_twice(place.id) }
      places.push(place)
    }

    next = page.next else return places
    pages += 1
    if pages == max_pages {
      fail Unreadable { message: "{title}: there are more than {max_pages.with_commas()} pages" }
    }

    if not cursors_seen.add(next) {
      fail Unreadable { message: "{title}: the pages go in a circle" }
    }

    cursor = next
  }
}

fn Server.page(self, parent: Text?, cursor: Text?) -> Page {
  claim web.Client.send.calls.size <= 4
  claim if succeeds {
    Server.get returned _ and web.Response.parse_json<Page> returned _
  }

  claim if succeeds {
    every Server.get(_, _) returned response { is_vouched_for(response) }
  }

  response = match (parent, cursor) {
    (none, none) => @get("/places")
    (none, some(page)) => @get("/places?page={page}")
    (some(id), none) => @get("/places?parent={id}")
    (some(id), some(page)) => @get("/places?parent={id}&page={page}")
  }

  if response.status != 200 {
    fail Unreadable { message: "the status is {response.status}, and not 200" }
  }

  reported = response.parse_json<Notice>().error
  if reported is not :null {
    words: Text = reported.as_text() else reported.json()
    fail Unreadable { message: "the server reports an error: {words}" }
  }

  response.parse_json<Page>()
}
