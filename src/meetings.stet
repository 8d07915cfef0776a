// Groups the two registers' entries by the keys that they share, such as slots or readings, in time
// that doesn't grow with the square of their number.
//
// Each of the Latin entries' keys is given a number. From then on there are only numbers, and
// `holders[number]` is the set of Cyrillic entries that have that key.
part of findings

// A Latin entry, with the number of each of its keys.
data Numbered { at: Size, numbers: List<Size> }

// Where Latin entries meet the holders of a number, apart from those that they've met at the
// `earlier` numbers.
data Meeting { number: Size, earlier: List<Size> }

// Sets side by side the entries that share a key. Two that share several meet only at the first of
// those in `latin_keys`.
fn Leftovers.grouped_by<K: Key + Copy + Owned>(
  self,
  kind: Kind,
  cyrillic_keys: fn(Size) -> List<K>,
  latin_keys: fn(Size) -> List<K>,
) -> List<Finding> {
  claim every finding in result { finding.kind == kind and @has_all(finding) }
  claim every c in @cyrillic {
    every l in @latin {
      if any key in cyrillic_keys(c) { latin_keys(l).has(key) } {
        any finding in result { finding.cyrillic.has(c) and finding.latin.has(l) }
      }
    }
  }

  var number_of = Map<K, Size>(), latin = List<Numbered>()
  for done, at in @latin {
    invariant latin.size == done
    invariant every i, entry in latin {
      entry.at == @latin[i] and are_numbered(number_of, latin_keys(entry.at), entry.numbers)
    }

    latin.push(Numbered { at, numbers: number_keys(edit number_of, latin_keys(at)) })
  }

  var holders = List.filled(number_of.size, Set<Size>())
  for done, at in @cyrillic {
    invariant every holder in holders {
      every c in holder { @cyrillic.has(c) }
    }

    invariant every c in @cyrillic[..done] { are_held(number_of, holders, cyrillic_keys(c), c) }

    add_holder(edit holders, at, cyrillic_keys(at), number_of)
  }

  meetings(kind, holders, latin)
}

// Returns the number of each of these keys, and gives the next one to any that's new.
fn number_keys<K: Key + Copy + Owned>(edit number_of: Map<K, Size>, keys: [K]) -> List<Size> {
  claim are_numbered(number_of, keys, result)
  claim every key, number in old number_of { number_of.get(key) == number }

  var numbers = List<Size>()
  for key in keys { numbers.push(number_of.get_or_insert(key, number_of.size)) }

  numbers
}

// Makes a Cyrillic entry a holder of each of its keys, apart from those that no Latin entry has.
fn add_holder<K: Key + Copy + Owned>(
  edit holders: [Set<Size>],
  at: Size,
  keys: [K],
  number_of: Map<K, Size>,
) {
  claim are_held(number_of, holders, keys, at)
  claim only_gain(holders, old holders, at)

  for key in keys {
    if number_of.get(key) is some(number) { holders[number].add(at) }
  }
}

// Returns a finding for each meeting that has entries of both registers.
fn meetings(kind: Kind, holders: [Set<Size>], latin: [Numbered]) -> List<Finding> {
  claim every finding in result {
    finding.kind == kind
      and (every c in finding.cyrillic {
        any holder in holders { holder.has(c) }
      })
      and every l in finding.latin {
        any entry in latin { entry.at == l }
      }
  }

  claim every entry in latin {
    every c: Size {
      if holds_any(holders, entry.numbers, c) {
        any finding in result { finding.cyrillic.has(c) and finding.latin.has(entry.at) }
      }
    }
  }

  // Latin entries that come to a number after the same earlier ones meet the same Cyrillic entries
  // there. They share a finding, or the report would grow with the square of the namesakes.
  var groups = Map<Meeting, List<Size>>()
  for done, entry in latin {
    held = entry.numbers.filter(number => not holders[number].is_empty())
    for rank, number in held {
      invariant every filed in latin[..done] { is_filed(groups, holders, filed.at, filed.numbers) }
      invariant is_filed(groups, holders, entry.at, held[..rank])
      invariant are_drawn_from(groups, latin)

      groups.get_or_insert(Meeting { number, earlier: copy held[..rank] }, []).push(entry.at)
    }
  }

  var findings = List<Finding>()
  for meeting, group in groups {
    invariant every past, members in groups {
      every c: Size {
        if not _rest.has(past) and past.has_holder(holders, c) {
          any finding in findings { finding.cyrillic.has(c) and finding.latin == members }
        }
      }
    }

    cyrillic = holders[meeting.number].keys()
      .filter(at => not meeting.earlier.any(number => holders[number].has(at)))
    if not cyrillic.is_empty() { findings.push(Finding { kind, cyrillic, latin: group }) }
  }

  findings
}
