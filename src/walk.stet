// Walks down a register, a level at a time. The country's run goes to the bottom at once, and a
// region's run asks for a few listings at a time.
part of api

const max_calls_at_once = 8

// The one kind of place that has nothing below it.
const street = "street"

// As much of a register as has been read, which may be all of it. Its places are level by level, as
// the report shows them, so their positions may change as more is read.
pub type Excerpt {
  pub readonly found: Register,
  pub readonly unread: Set<Size>,  // the places whose listings haven't been read, in their order
}

pub fn Excerpt.new() -> Excerpt { Excerpt { found: Register(), unread: Set() } }

// Whether to stop at the listings that were asked for, or to go on until none is unread.
pub type Depth = one_level | all_levels

// Returns what's known, with the listings under these of its places, where none is the top. It
// fails unless it reads them all, since a gap would be reported as missing places.
pub fn Server.read_more(self, take known: Excerpt, parents: [Size?], depth: Depth) -> Excerpt {
  claim if succeeds { Server.page never failed }
  claim if succeeds {
    every Server.get(_, _) returned response { is_vouched_for(response) }
  }

  claim never uses web.Http except [Server.get]

  var level = copy parents
  while not level.is_empty() {
    known.add(level, @listings(level, known.found))
    level = if depth is :all_levels { known.unread.map(at => some(at)) } else { [] }
  }

  known
}

fn Server.listings(self, parents: [Size?], found: Register) -> List<List<ListedPlace>> {
  ids = parents.map(parent => parent.map(at => found.places[at].id))
  tasks.map(ids, max_tasks: max_calls_at_once, id => @listing(id, found))
}

// Adds the listing under each of these parents.
pub fn Excerpt.add(edit self, parents: [Size?], listings: [List<ListedPlace>]) {
  now_read = Set.of(parents)
  @unread.retain(at => not now_read.has(at))

  var is_in_order = true
  for at, listing in listings {
    parent = parents[at]
    if (parent else -1) < (@found.places.last()?.parent else -1) { is_in_order = false }

    for listed in listing {
      if listed.kind != street { @unread.add(@found.places.size) }
      @found.add(Place { id: listed.id, name: listed.name, kind: listed.kind, parent }) catch e {
        fail listed_twice(e.id)
      }
    }
  }

  // A region's report has to be in the country's order, whichever listings were read first.
  if not is_in_order { @sort_by_level() }
}

fn Excerpt.sort_by_level(edit self) {
  sorted = @found.by_level()
  positions = @unread.map(
    at => sorted.position_of(@found.places[at].id) else panic("sorting keeps every place")
  )
  (@found, @unread) = (sorted, Set.of(positions.sorted()))
}
