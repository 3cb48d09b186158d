// Why a ledger reads back as the changes that were written to it.
part of layout

spec data History { changes: List<Change> }

spec fn entries(changes: [Change]) -> [u8] { changes.flat_map(change => bytes.written(change)) }

spec fn is_ledger_of(ledger: [u8], changes: [Change]) -> Bool {
  ledger == entries(changes) and every change in changes { bytes.fits(change) }
}

// Whether the leg was painted in the survey that now has this name, and hasn't been erased since.
spec fn is_recorded(changes: [Change], name: Text, leg: Leg) -> Bool {
  last = changes.last() else return false
  was_recorded = is_recorded(changes[..changes.size - 1], name, leg)
  match last {
    :paint(survey, added) | :traverse(survey, added, _) =>
      was_recorded or (name == survey and added.has(leg))
    :erase(survey) => was_recorded and name != survey
    :rename(from, to) => (was_recorded and name != from)
      or (name == to and is_recorded(changes[..changes.size - 1], from, leg))
  }
}

// The same for a station that the survey's notes named, which also goes by the name that it has
// now.
spec fn is_named(changes: [Change], name: Text, station: Station) -> Bool {
  last = changes.last() else return false
  was_named = is_named(changes[..changes.size - 1], name, station)
  match last {
    :paint(_, _) => was_named
    :traverse(survey, _, named) => was_named or (name == survey and named.has(station))
    :erase(survey) => was_named and name != survey
    :rename(from, to) => any earlier: Station {
      stations.is_renamed(earlier, from, to, station)
        and ((is_named(changes[..changes.size - 1], name, earlier) and name != from)
          or (name == to and is_named(changes[..changes.size - 1], from, earlier)))
    }
  }
}

// Whether no rename made a station's name too long for a Text, when `is_named` would drop it.
spec fn has_room_for_names(changes: [Change]) -> Bool {
  last = changes.last() else return true
  earlier = changes[..changes.size - 1]
  has_room_for_names(earlier)
    and if last is :rename(from, to) {
      every name: Text, station: Station {
        if is_named(earlier, name, station) { stations.has_new_name(station, from, to) }
      }
    }
}

spec fn leaves(changes: [Change], all: Surveys) -> Bool {
  (every name: Text, leg: Leg { has_leg(all, name, leg) == is_recorded(changes, name, leg) })
    and has_room_for_names(changes)
    and every name: Text, station: Station {
      has_station(all, name, station) == is_named(changes, name, station)
    }
}

// After `done` entries, the ledger either ends or goes on with the next change.
proof fn next_entry(ledger: [u8], done: Int) {
  claim every history: History {
    changes = history.changes
    if is_ledger_of(ledger, changes) and 0 <= done < changes.size {
      (at, end) = (entries(changes[..done]).size, entries(changes[..done + 1]).size)
      at < end <= ledger.size and ledger[at..end] == bytes.written(changes[done])
    }
  }
}
