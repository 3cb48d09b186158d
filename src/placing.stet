// Works out where a trip's stations are, and how far its loops are from closing.
import ./layout { Header }
import ./legs { Leg }
import ./notes { Fix, Notes, Offset, Shot }
import ./space { Coordinate, Point }
import ./stations { Places, Station }

// What a traverse adds to the cave. It has a leg for each shot, and each station once.
pub data Plan { legs: List<Leg>, stations: List<Station>, misses: List<Miss> }

pub data Miss { line: Int, from: Text, to: Text, centimetres: Int }

// Why notes can't be placed, and the line that shows it.
pub data Fault { line: Int, problem: Problem }

pub type Problem =
  | unknown(name: Text)
  | placed_elsewhere(Station)
  | adrift(from: Text, to: Text)
  | station_outside(name: Text, header: Header)
  | leg_outside(leg: Leg, header: Header)
  | too_far(miss: Miss, allowed: Int)

// Whether each of the plan's stations has one place, which is the known one if there is one.
pub spec fn keeps(planned: Plan, known: Places) -> Bool {
  stations.agree(planned.stations, planned.stations) and every station in planned.stations {
    if known.get(station.name) is some(place) { place == station.place }
  }
}

// Whether a paint would accept each of the plan's legs.
pub spec fn fits(planned: Plan, header: Header) -> Bool {
  every leg in planned.legs { leg.width <= 10_000 and header.has_room_for(leg) }
}

// `known` has those of the notes' stations that are in the cave already.
pub fn plan(trip: Notes, known: Places, header: Header, allowed: Int) -> Plan {
  claim if succeeds { keeps(result, known) and fits(result, header) }
  claim if succeeds {
    every fix in trip.fixes { result.stations.has(fix.station) }
  }

  // Each leg runs between its two stations, and none misses by more than is allowed.
  claim if succeeds {
    result.legs.size == trip.shots.size and every at, shot in trip.shots {
      leg = result.legs[at]
      result.stations.has(Station { name: shot.from, place: leg.from })
        and result.stations.has(Station { name: shot.to, place: leg.to })
        and leg.width == shot.width
        and miss_of(leg.from, shot.offset, leg.to) <= allowed
    }
  }

  check_names(trip, known)
  var places = copy known
  place_fixed(trip.fixes, header, edit places)
  follow_shots(trip.shots, header, edit places)

  // A shot that placed a station misses by 0, so a repeat, which places none, reports the same.
  var all = List<Leg>(), misses = List<Miss>()
  for done, shot in trip.shots {
    invariant all.size == done and every at in 0..done {
      (leg, measured) = (all[at], trip.shots[at])
      places.get(measured.from) == leg.from
        and places.get(measured.to) == leg.to
        and leg.width == measured.width
        and header.has_room_for(leg)
        and miss_of(leg.from, measured.offset, leg.to) <= allowed
    }

    (some(from), some(to)) = (places.get(shot.from), places.get(shot.to))
      else fail Fault { line: shot.line, problem: :adrift(shot.from, shot.to) }
    miss = Miss {
      line: shot.line,
      from: shot.from,
      to: shot.to,
      centimetres: miss_of(from, shot.offset, to),
    }

    if miss.centimetres > allowed {
      fail Fault { line: shot.line, problem: :too_far(miss, allowed) }
    }

    if miss.centimetres > 0 { misses.push(miss) }
    leg = Leg { from, to, width: shot.width }
    if not header.has_room_for(leg) {
      fail Fault { line: shot.line, problem: :leg_outside(leg, header) }
    }

    all.push(leg)
  }

  Plan { legs: all, stations: places.map((name, place) => Station { name, place }), misses }
}

fn check_names(trip: Notes, known: Places) {
  for fix in trip.fixes { check_name(trip.survey, known, fix.line, fix.station.name) }
  for shot in trip.shots {
    check_name(trip.survey, known, shot.line, shot.from)
    check_name(trip.survey, known, shot.line, shot.to)
  }
}

// Only its own survey's notes can bring a station into the cave.
fn check_name(survey: Str, known: Places, line: Int, name: Text) {
  if not stations.is_of_survey(name, survey) and not known.has(name) {
    fail Fault { line, problem: :unknown(name) }
  }
}

fn place_fixed(fixes: [Fix], header: Header, edit places: Places) {
  claim every name, place in old places { places.get(name) == place }
  claim if succeeds {
    every fix in fixes { places.get(fix.station.name) == fix.station.place }
  }

  for fix in fixes {
    station = fix.station
    if places.get(station.name) is some(place) {
      if place != station.place {
        fail Fault { line: fix.line, problem: :placed_elsewhere(Station { ..station, place }) }
      }
    } else {
      places[station.name] = inside(header, fix.line, station.name, station.place)
    }
  }
}

// Again and again, takes the earliest unused shot that has a placed station.
fn follow_shots(shots: [Shot], header: Header, edit places: Places) {
  claim every name, place in old places { places.get(name) == place }

  var ready = Heap<Int>(), waiting = Map<Text, List<Int>>()
  for index, shot in shots {
    if places.has(shot.from) or places.has(shot.to) {
      ready.push(index, (a, b) => a < b)
    } else {
      waiting.get_or_insert(shot.from, []).push(index)
      waiting.get_or_insert(shot.to, []).push(index)
    }
  }

  while ready.pop((a, b) => a < b) is some(index) {
    shot = shots[index]
    (name, place) = match (places.get(shot.from), places.get(shot.to)) {
      (some(from), none) => (shot.to, moved(from, shot.offset, 1))
      (none, some(to)) => (shot.from, moved(to, shot.offset, -1))
      else => continue
    }

    places[name] = inside(header, shot.line, name, place)
    for next in waiting.get(name) else [] { ready.push(next, (a, b) => a < b) }
  }
}

// Returns a new station's place, unless that's outside the cave.
fn inside(header: Header, line: Int, name: Text, place: Point?) -> Point {
  if place is some(point) and header.voxels().has(point.voxel()) { return point }
  fail Fault { line, problem: :station_outside(name, header) }
}

// Returns none for a place that's beyond any cave.
fn moved(point: Point, offset: Offset, sign: Int) -> Point? {
  Point {
    x: try Coordinate.of(point.x + sign * offset.east),
    y: try Coordinate.of(point.y + sign * offset.north),
    z: try Coordinate.of(point.z + sign * offset.up),
  }
}

// Returns the distance from `from` plus the offset to `to`, to the nearest centimetre.
fn miss_of(from: Point, offset: Offset, to: Point) -> Int {
  claim {
    (east, north, up) =
      (to.x - from.x - offset.east, to.y - from.y - offset.north, to.z - from.z - offset.up)
    is_nearest_root(result, east * east + north * north + up * up)
  }

  (x, y, z) = (from.x + offset.east - to.x, from.y + offset.north - to.y, from.z + offset.up - to.z)
  ((4 * (x * x + y * y + z * z)).isqrt() + 1) / 2
}

// Whether the square root is less than a half from `root`.
spec fn is_nearest_root(root: Int, square: Int) -> Bool {
  root >= 0
    and 4 * square < (2 * root + 1) * (2 * root + 1)
    and (root == 0 or (2 * root - 1) * (2 * root - 1) <= 4 * square)
}
