// The commands that change a cave in place. Each one locks its tiles, writes them, and then records
// the change in the ledger. If it stops before that, the seals on the tiles that it wrote don't
// match the ledger, so nobody believes them, and nothing has changed.
import file_details
import io
import ./cave { Cave }
import ./disk_space
import ./editor { Editor, Held }
import ./legs { Leg }
import ./locks
import ./notes { Notes }
import ./placing { Miss, Plan }
import ./refusals { Refusal }
import ./replacement { Replaced }
import ./space { Cell }
import ./stations { NewWord, Places, Station }
import ./surveys { Name, Surveys }
import ./tile_index
import ./tiles

spec fn has_locked(position: Cell) -> Bool {
  any locks.acquire_tiles(_, _, positions) returned _ { positions.has(position) }
}

// Whether this is the file whose room it holds, which keeps a tidy from replacing it.
spec fn has_entered(file: io.File) -> Bool {
  any open_to_change(_) returned opened { identical(opened, file) }
}

pub fn paint(path: Path, survey: Name, given: [Leg]) {
  claim before io.File.write_at(file, _, _) { has_entered(file) }
  claim before Cave.read(_) { locks.acquire_tiles returned _ }
  claim before Editor.write_tile(_, tile, _) { has_locked(tile.position) }
  claim if succeeds { Editor.record returned _ }

  // What it records is all of its legs that the survey lacks.
  claim before Editor.record(_, change) {
    change is :paint(name, added)
      and name == survey
      and any Cave.read returned current {
        every leg: Leg {
          added.has(leg) == (given.has(leg) and not surveys.has_leg(current.surveys, survey, leg))
        }
      }
  }

  // It's refused before it locks or writes a tile, if any leg is outside the cave.
  claim before locks.acquire_tiles(_, header, _) {
    every leg in given { header.has_room_for(leg) }
  }

  claim if fails Refusal.outside(leg, header) { given.has(leg) and not header.has_room_for(leg) }

  // A list of tiles can be too large for memory, so the disk's room has to come first.
  claim before tile_index.of_legs(_, _) { Disk.free_space called }

  // Until its last step, it only keeps other painters out of the tiles that its legs touch.
  claim before locks.enter(_, mode) { mode is :shared }
  claim before locks.acquire_survey(_, name, mode) { name == survey and mode is :shared }
  claim before locks.acquire(_, lock, mode) {
    mode is :shared
      or lock is :ledger
      or (lock is :header and locks.acquire(_, :ledger, _) returned _)
  }

  claim before locks.acquire_tiles(_, _, positions) {
    locks.acquire_survey returned _ and every position in positions {
      any leg in given { tiles.touches(leg, position) }
    }
  }

  claim before Editor.write_tile(_, _, _) { locks.acquire(_, :ledger, _) never called }
  claim never uses Disk.lock except [
    locks.acquire,
    locks.release,
    locks.acquire_survey,
    locks.acquire_tiles,
  ]

  // It keeps its tiles and the room to the end.
  claim before locks.release(_, lock) { lock is :door | :header }

  file = open_to_change(path)
  header = cave.read_header(file)
  if given.first_where(leg => not header.has_room_for(leg)) is some(leg) {
    fail Refusal.outside(leg, header)
  }

  disk_space.check_not_vast(file, header, given)
  positions = tile_index.tiles_touched(given, header.tiles())
  if positions.is_empty() { fail Refusal.no_legs }
  locks.acquire_survey(file, survey, :shared)
  locks.acquire_tiles(file, header, positions)

  // Nobody else can change the legs in these tiles now.
  current = Cave.read(file)
  if (current.header.from, current.header.to) != (header.from, header.to) { fail Replaced {} }
  fresh = current.surveys.unrecorded(survey, given)
  var editing = Editor(path, current, Held { names: [survey] })
  editing.carve_tiles(positions, fresh)
  editing.take_turn()
  editing.record(:paint(survey, fresh))
}

// Stations have no locks, since a large trip would take far longer to lock them than to paint.
// Instead, a traverse is only recorded if its stations are still as it found them, and otherwise it
// starts again. Returns its misses.
pub fn traverse(path: Path, trip: Notes, allowed: Int) -> List<Miss> {
  claim before io.File.write_at(file, _, _) { has_entered(file) }
  claim before locks.enter(_, mode) { mode is :shared }
  claim before locks.acquire_survey(_, name, mode) { name == trip.survey and mode is :shared }
  claim before try_plan(_, survey, _, _) {
    survey == trip.survey and locks.acquire_survey returned _
  }

  claim before locks.release(_, lock) { lock is not :room }
  claim if succeeds { last try_plan returned true }

  if trip.fixes.is_empty() and trip.shots.is_empty() { fail Refusal.no_legs }
  file = open_to_change(path)
  locks.acquire_survey(file, trip.survey, :shared)
  var editing = Editor(path, Cave.read(file), Held { names: [trip.survey] })
  names = trip.names()
  var known = editing.surveys().places_of(names)
  loop {
    plan = placing.plan(trip, known, editing.header(), allowed)
    if try_plan(edit editing, trip.survey, plan, known) { return plan.misses }
    editing.release_tiles()

    // Others can't keep it starting again. Its survey can't be erased meanwhile, so each of that
    // survey's stations can only go once and come once. Another survey's can only have moved by
    // leaving the cave, and then it's taken to be gone, which refuses the traverse.
    var latest = editing.surveys().places_of(names)
    latest.retain(
      (name, place) => stations.is_of_survey(name, trip.survey) or known.get(name) == place
    )
    known = latest
  }
}

// Returns false, with the cave as it was, if the plan's stations are no longer as `known`.
fn try_plan(edit editing: Editor, survey: Name, plan: Plan, known: Places) -> Bool {
  proved require placing.keeps(plan, known) and placing.fits(plan, editing.header())
  claim identical(editing.current.file, old editing.current.file)
  claim before io.File.write_at(file, _, _) { identical(file, old editing.current.file) }
  claim before Editor.write_tile(_, tile, _) { has_locked(tile.position) }
  claim before Cave.catch_up(_) { locks.acquire_tiles returned _ }
  claim before tile_index.of_legs(_, _) { Disk.free_space called }
  claim before locks.acquire_tiles(_, _, positions) {
    every position in positions {
      any leg in plan.legs { tiles.touches(leg, position) }
    }
  }

  claim if succeeds {
    if result { Editor.record returned _ } else { Editor.record never called }
  }

  // One change has all of the plan's legs and stations that the survey lacks, and moves no station.
  claim before Editor.record(_, change) {
    change is :traverse(name, added, placed)
      and name == survey
      and (any Surveys.unrecorded(earlier, _, _) returned _ {
        every leg: Leg {
          added.has(leg) == (plan.legs.has(leg) and not surveys.has_leg(earlier, survey, leg))
        }
      })
      and last Surveys.unnamed(latest, _, _) returned _
      and (every station: Station {
        placed.has(station)
          == (plan.stations.has(station) and not surveys.has_station(latest, survey, station))
      })
      and if surveys.has_one_place_each(latest) { surveys.moves_none(latest, plan.stations) }
  }

  // It has the ledger from before its second look at it until it's recorded.
  claim before Surveys.places_of(_, _) {
    Surveys.places_of.calls.size == 0 or Editor.take_turn returned _
  }

  claim before Editor.record(_, _) {
    Surveys.places_of.calls.size == 2 and locks.release(_, :ledger) never called
  }

  names = Set.of(plan.stations.map(station => station.name))
  header = editing.header()
  disk_space.check_not_vast(editing.current.file, header, plan.legs)
  positions = tile_index.tiles_touched(plan.legs, header.tiles())
  editing.acquire_tiles(positions)
  if editing.surveys().places_of(names) != known { return false }

  fresh = editing.surveys().unrecorded(survey, plan.legs)
  editing.carve_tiles(positions, fresh)

  // It keeps the ledger from this last look until it's recorded, so no station can change between.
  editing.take_turn()
  if editing.surveys().places_of(names) != known {
    editing.give_up_turn()
    editing.redraw_tiles(positions, editing.surveys())
    return false
  }

  named = editing.surveys().unnamed(survey, plan.stations)
  editing.record(:traverse(survey, fresh, named))
  true
}

pub fn erase(path: Path, survey: Name) {
  claim before io.File.write_at(file, _, _) { has_entered(file) }
  claim before Editor.redraw_tiles(_, _, _) {
    after locks.acquire_tiles(_, _, _) returned _ { Cave.catch_up returned _ }
  }

  claim before Editor.write_tile(_, tile, _) { has_locked(tile.position) }
  claim before cave.read_header(_) { locks.acquire_survey(_, survey, :exclusive) returned _ }

  claim before locks.acquire_tiles(_, _, _) {
    locks.acquire_survey(_, survey, :exclusive) returned _
  }

  claim before locks.release(_, lock) { lock is :door | :header }
  claim before Editor.record(_, change) { change == :erase(survey) }
  claim if succeeds { Editor.record returned _ }

  file = open_to_change(path)
  locks.acquire_survey(file, survey, :exclusive)
  var editing = Editor(path, Cave.read(file), Held { names: [survey], is_alone: true })
  positions = tile_index.tiles_touched(editing.surveys().legs_of(survey), editing.header().tiles())
  editing.acquire_tiles(positions)
  var remaining = copy editing.surveys()
  remaining.apply(:erase(survey))
  editing.redraw_tiles(positions, remaining)

  // This is recorded even if there's no such survey. The erase that removed it may have stopped
  // before its last sync, and a power cut mustn't bring back a survey that's reported as gone.
  editing.take_turn()
  editing.record(:erase(survey))
  if not editing.surveys().by_name.has(survey) { fail Refusal.no_survey(survey) }
}

// A seal doesn't cover the names of its legs' surveys, so a rename needs no tiles.
pub fn rename(path: Path, from: Name, to: NewWord) {
  claim before io.File.write_at(file, _, _) { has_entered(file) }
  claim before Cave.read(_) { locks.acquire_both_surveys(_, from, to) returned _ }
  claim before locks.release(_, lock) { lock is :door | :header }
  claim Editor.write_tile never called

  // It's one change, which is only refused for a reason.
  claim Editor.record.calls.size <= 1 and if succeeds { Editor.record returned _ }
  claim before Editor.record(_, change) {
    change == :rename(from, to)
      and any Cave.read returned current { may_rename(current.surveys, from, to) }
  }

  claim if fails Refusal(_) {
    Editor.record never called
      and any Cave.read returned current { not may_rename(current.surveys, from, to) }
  }

  // It only keeps others out of its two surveys, the ledger and the header.
  claim before locks.acquire_survey(_, name, _) { name == from or name == to }
  claim before locks.acquire(_, lock, mode) { mode is :shared or lock is :ledger | :header }
  claim never uses Disk.lock except [locks.acquire, locks.release, locks.acquire_survey]

  file = open_to_change(path)
  locks.acquire_both_surveys(file, from, to)

  // Now neither survey can come or go, and no new station can be placed under either name. So what
  // this finds is still true in its turn at the ledger, and others needn't wait while it looks.
  var editing = Editor(path, Cave.read(file), Held { names: [from, to], is_alone: true })
  check_rename(editing.surveys(), from, to) catch refusal {
    // The reason may be this same rename, which stopped before its last sync. A power cut mustn't
    // bring back a name that's reported as gone.
    editing.save_header_again()
    fail refusal
  }

  editing.take_turn()
  editing.record(:rename(from, to))
}

spec fn may_rename(all: Surveys, from: Text, to: Text) -> Bool {
  all.by_name.has(from) and not all.by_name.has(to) and surveys.has_no_clash(all, from, to)
}

fn check_rename(all: Surveys, from: Name, to: Name) {
  claim succeeds == may_rename(all, from, to)

  if not all.by_name.has(from) { fail Refusal.no_survey(from) }
  if all.by_name.has(to) { fail Refusal.survey_exists(to) }
  if all.find_clash(from, to) is some(name) { fail Refusal.station_exists(name) }
}

fn open_to_change(path: Path) -> io.File {
  claim if succeeds {
    any locks.enter(_, mode) returned entered { mode is :shared and identical(entered, result) }
  }

  claim locks.acquire(_, :ledger, _) never called
  claim after locks.enter(_, _) returned _ { fails or io.sync_parent returned _ }

  file = locks.enter(path, :shared)

  // A tidy may have been killed before it synced the new file's name. A power cut would then bring
  // back the old file, without this change.
  io.sync_parent(file_details.resolve_link(path))
  file
}
