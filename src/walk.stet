// Walks down a register, a level at a time.
part of api

const max_calls_at_once = 8

// The one kind of place that has nothing below it.
const street = "street"

// Walks down a level at a time. It fails unless it reads everything, since a gap would be reported
// as missing places.
pub fn Server.read_register(self) -> Register {
  claim if succeeds { Server.page never failed }
  claim if succeeds {
    every Server.get(_, _) returned response { is_vouched_for(response) }
  }

  claim never uses web.Http except [Server.get]

  var found = Register()
  var parents: List<Size?> = [none]
  while not parents.is_empty() {
    families = @families(parents, found)

    var next_parents = List<Size?>()
    for at, family in families {
      for item in family {
        if item.kind != street { next_parents.push(found.places.size) }
        add_item(edit found, item, parents[at])
      }
    }

    parents = next_parents
  }

  found
}

fn add_item(edit found: Register, item: ListedPlace, parent: Size?) {
  found.add(Place { id: item.id, name: item.name, kind: item.kind, parent }) catch e {
    fail listed_twice(e.id)
  }
}

// The part of a register that has been read. Its places are in the order of a whole walk, since
// that's the order of the report, so their positions change as more is read.
pub type Excerpt {
  listings: Map<Text?, List<ListedPlace>>,  // by the parent's id
  pub readonly found: Register,
  pub readonly unread: Set<Size>,  // the places whose listings haven't been read
}

pub fn Excerpt.empty() -> Excerpt {
  Excerpt { listings: Map(), found: Register(), unread: Set() }
}

pub fn Excerpt.new(take listings: Map<Text?, List<ListedPlace>>) -> Excerpt {
  var found = Register(), unread = Set<Size>()
  for item in listings.get(none) else panic("the top places are read first") {
    add_item(edit found, item, none)
  }

  var at: Size = 0
  while at < found.places.size {
    if listings.get(found.places[at].id) is some(family) {
      for item in family { add_item(edit found, item, at) }
    } else if found.places[at].kind != street {
      unread.add(at)
    }

    at += 1
  }

  Excerpt { listings, found, unread }
}

// Returns what's known, with the listings under these of its places, where none is the top.
pub fn Server.read_more(self, known: Excerpt, parents: [Size?]) -> Excerpt {
  claim if succeeds { Server.page never failed }
  claim if succeeds {
    every Server.get(_, _) returned response { is_vouched_for(response) }
  }

  claim never uses web.Http except [Server.get]

  if parents.is_empty() { return known }

  var listings = known.listings
  for at, family in @families(parents, known.found) {
    listings[parents[at].map(parent => known.found.places[parent].id)] = family
  }

  Excerpt(listings)
}

fn Server.families(self, parents: [Size?], found: Register) -> List<List<ListedPlace>> {
  ids = parents.map(parent => parent.map(at => found.places[at].id))
  tasks.map(ids, max_tasks: max_calls_at_once, id => @children(id, found))
}
