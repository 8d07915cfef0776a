// The pairs that the ministry has approved by hand. Entries are named by their ids.
import ./alphabet { Alphabet }
import ./conversion { InvalidRules }
import ./register { Id }

// `approved` has no default, so that a proposal can't take effect by an oversight.
pub data LinkEntry { cyrillic_id: Id, latin_id: Id, approved: Bool }

// Each id's partner, in the rules' order. The registers may lack either id.
pub type Links { pub readonly of_cyrillic: Map<Text, Text>, pub readonly of_latin: Map<Text, Text> }
  // Each id is its partner's only partner.
  claim every cyrillic, latin in @of_cyrillic { @of_latin.get(latin) == cyrillic }
  claim every latin, cyrillic in @of_latin { @of_cyrillic.get(cyrillic) == latin }

spec fn Links.are_approved_in(self, entries: [LinkEntry]) -> Bool {
  (every entry in entries {
    if entry.approved { @of_cyrillic.get(entry.cyrillic_id) == entry.latin_id }
  })
    and every cyrillic, latin in @of_cyrillic {
      any entry in entries {
        entry.approved and entry.cyrillic_id == cyrillic and entry.latin_id == latin
      }
    }
}

// Whether both are approved, and give one id different partners.
spec fn disagree(a: LinkEntry, b: LinkEntry) -> Bool {
  a.approved and b.approved and (a.cyrillic_id == b.cyrillic_id) != (a.latin_id == b.latin_id)
}

pub fn Links.new(entries: [LinkEntry]) -> Links {
  // Every approved link counts, and no other does.
  claim if succeeds { result.are_approved_in(entries) }
  claim fails == any a in entries {
    any b in entries { disagree(a, b) }
  }

  var links = Links { of_cyrillic: Map(), of_latin: Map() }
  for at, entry in entries {
    invariant links.are_approved_in(entries[..at])

    if not entry.approved { continue }

    if links.of_cyrillic.get(entry.cyrillic_id) is some(earlier) and earlier != entry.latin_id {
      fail already_linked(at, :cyrillic, entry.cyrillic_id, earlier)
    }

    if links.of_latin.get(entry.latin_id) is some(earlier) and earlier != entry.cyrillic_id {
      fail already_linked(at, :latin, entry.latin_id, earlier)
    }

    links.of_cyrillic[entry.cyrillic_id] = entry.latin_id
    links.of_latin[entry.latin_id] = entry.cyrillic_id
  }

  links
}

fn already_linked(at: Size, side: Alphabet, id: Str, partner: Str) -> InvalidRules {
  InvalidRules {
    message: "link {at + 1}: the {side.title} id \"{id}\" is already linked to \"{partner}\"",
  }
}
