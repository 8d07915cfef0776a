// One register, held in memory: a tree of places, from regions down to streets.
import unicode

pub type Id = Text where not it.is_empty(), "can't be empty"

// `parent` is a position in the register's `places`, and is none for a place at the top.
pub data Place { id: Text, name: Text, kind: Text, parent: Size? }

pub type Register { pub readonly places: List<Place>, by_id: Map<Text, Size> }
  // A parent comes before its children, so the places form a tree.
  claim every at, place in @places {
    if place.parent is some(parent) { parent < at }
  }

  // An id names just one place.
  claim every at, place in @places { @by_id.get(place.id) == at }
  claim every id, at in @by_id { at < @places.size and @places[at].id == id }

pub data RepeatedId { id: Text }

pub fn Register.new() -> Register { Register { places: [], by_id: Map() } }

// Names are kept in NFC, so й is the same letter whether it was typed as one character or two.
pub fn Register.add(edit self, place: Place) {
  require if place.parent is some(parent) { parent < @places.size }

  if @has_id(place.id) { fail RepeatedId { id: place.id } }
  @by_id[place.id] = @places.size
  @places.push(Place { ..place, name: unicode.nfc(place.name) })
}

pub fn Register.has_id(self, id: Str) -> Bool { @by_id.has(id) }

pub fn Register.position_of(self, id: Str) -> Size? { @by_id.get(id) }

// Returns the names from the top down to this place.
pub fn Register.path(self, at: Size) -> List<Text> {
  claim result.last() == @places[at].name

  var names = List<Text>(), next: Size? = at
  while next is some(current) {
    invariant if names.is_empty() { next == at } else { names[0] == @places[at].name }

    names.push(@places[current].name)
    next = @places[current].parent
  }

  names.reversed()
}

pub fn Register.positions(self) -> List<Size> { List.filled_by(@places.size, at => Size(at)) }

// Returns the children of each parent.
pub fn Register.families(self) -> Map<Size?, List<Size>> {
  claim every at, place in @places { result.get(place.parent) is some(family) and family.has(at) }
  claim every parent, family in result {
    every at in family { at < @places.size and @places[at].parent == parent }
  }

  @positions().group_by(at => @places[at].parent)
}

// Returns the same places with the top ones first, then the first one's children, then the
// second's, and so on. Siblings keep their order.
pub fn Register.by_level(self) -> Register {
  families = @families()
  var sorted = Register(), waiting = Deque<(Size?, Size?)>()
  waiting.push_back((none, none))
  while waiting.pop_front() is some((old_parent, parent)) {
    family = families.get(old_parent) else continue
    for at in family {
      waiting.push_back((at, sorted.places.size))
      sorted.add(Place { ..@places[at], parent }) catch _ { panic("an id names just one place") }
    }
  }

  sorted
}

// Whether this place's parent is one of those.
pub spec fn Register.is_under(self, at: Size, parents: Set<Size>) -> Bool {
  @places.get(at) is some(place) and place.parent is some(parent) and parents.has(parent)
}

// Returns these places, and everything below any of them.
pub fn Register.with_all_below(self, roots: Set<Size>) -> Set<Size> {
  claim every at: Size {
    result.has(at) == (roots.has(at) and at < @places.size or @is_under(at, result))
  }

  var found = Set<Size>()
  for at, place in @places {
    invariant every done: Size {
      found.has(done) == (done < at and (roots.has(done) or @is_under(done, found)))
    }

    if roots.has(at) or (place.parent is some(parent) and found.has(parent)) { found.add(at) }
  }

  found
}

// Counts, for each place, its children that are `hidden`, and all that those hide in turn.
pub fn Register.count_hidden(self, hidden: Set<Size>) -> List<Int> {
  var counts = List.filled(@places.size, 0)

  // Children come after their parent, so a count is complete before it's passed up.
  for at, place in reverse @places {
    if place.parent is some(parent) and hidden.has(at) { counts[parent] += 1 + counts[at] }
  }

  counts
}
