// A slow and obvious cave, which is a set of open voxels. It's written from README.md, and calls
// none of the program's geometry.
import ./legs { Leg }
import ./notes { Notes }
import ./space { Cell, Point }

// Small legs around a corner where eight tiles meet.
pub type Near = Int where -300 <= it <= 300
pub type Narrow = Int where 1 <= it <= 300
pub data SmallLeg { from: (Near, Near, Near), to: (Near, Near, Near), width: Narrow }

pub fn SmallLeg.leg(self) -> Leg {
  Leg {
    from: Point { x: @from.0, y: @from.1, z: @from.2 },
    to: Point { x: @to.0, y: @to.1, z: @to.2 },
    width: @width,
  }
}

// Legs of up to 500 m, which cross dozens of tiles.
pub type Far = Int where -15_000 <= it <= 15_000
pub data LongLeg { from: (Far, Far, Far), to: (Far, Far, Far), width: Narrow }

pub fn LongLeg.leg(self) -> Leg {
  Leg {
    from: Point { x: @from.0, y: @from.1, z: @from.2 },
    to: Point { x: @to.0, y: @to.1, z: @to.2 },
    width: @width,
  }
}

// Finds the nearest point of the centre line, as a fraction, and measures the distance to it.
pub fn opens(leg: Leg, voxel: Cell) -> Bool {
  axes = [
    (leg.from.x, leg.to.x, voxel.x),
    (leg.from.y, leg.to.y, voxel.y),
    (leg.from.z, leg.to.z, voxel.z),
  ]
  var top = 0, bottom = 0
  for (from, to, index) in axes {
    top += (index * 50 - from) * (to - from)
    bottom += (to - from) * (to - from)
  }

  bottom = max(bottom, 1)
  top = top.clamp(0, bottom)
  var squared: i128 = 0
  for (from, to, index) in axes {
    gap = i128(index * 50 - from) * bottom - i128(top) * (to - from)
    squared += gap * gap
  }

  width = i128(max(leg.width, 87)) * bottom
  4 * squared <= width * width
}

pub fn open_voxels(all: [Leg]) -> Set<Cell> {
  var open = Set<Cell>()
  for leg in all {
    (a, b, margin) = (leg.from, leg.to, leg.width / 100 + 2)
    for x in min(a.x, b.x) / 50 - margin..=max(a.x, b.x) / 50 + margin {
      for y in min(a.y, b.y) / 50 - margin..=max(a.y, b.y) / 50 + margin {
        for z in min(a.z, b.z) / 50 - margin..=max(a.z, b.z) / 50 + margin {
          if opens(leg, Cell { x, y, z }) { open.add(Cell { x, y, z }) }
        }
      }
    }
  }

  open
}

// Returns the open voxels that join the leg's first end, without trying the whole of its box.
pub fn passage_along(leg: Leg) -> Set<Cell> {
  (x, y, z) = (leg.from.x + 25, leg.from.y + 25, leg.from.z + 25)
  start = Cell { x: x.floor_div(50), y: y.floor_div(50), z: z.floor_div(50) }
  reachable_where(voxel => opens(leg, voxel), start)
}

// Returns the open voxels that can be reached from `start` through faces.
pub fn reachable(open: Set<Cell>, start: Cell) -> Set<Cell> {
  reachable_where(voxel => open.has(voxel), start)
}

fn reachable_where(is_open: fn(Cell) -> Bool, start: Cell) -> Set<Cell> {
  var seen = Set<Cell>(), waiting: List<Cell> = [start]
  while waiting.pop() is some(at) {
    if seen.has(at) or not is_open(at) { continue }
    seen.add(at)
    for step in [-1, 1] {
      waiting.push(Cell { ..at, x: at.x + step })
      waiting.push(Cell { ..at, y: at.y + step })
      waiting.push(Cell { ..at, z: at.z + step })
    }
  }

  seen
}

// Makes a leg from a line of a survey.
pub fn leg(line: Str) -> Leg {
  (legs.read_line(line) catch _ { none }) else panic("the test's leg is valid")
}

// Places a trip's stations as README.md says, by searching all of its unused legs again and again.
// Returns the stations' places and each leg's miss, or none if the notes break a rule.
pub fn placed(trip: Notes, in_cave: Map<Text, Point>) -> (Map<Text, Point>, List<Int>)? {
  names =
    trip.fixes.map(fix => fix.station.name) + trip.shots.flat_map(shot => [shot.from, shot.to])
  if names.any(name => not name.starts_with("{trip.survey}:") and not in_cave.has(name)) {
    return none
  }

  var places = copy in_cave
  places.retain((name, _) => names.has(name))
  for fix in trip.fixes {
    if places.get_or_insert(fix.station.name, fix.station.place) != fix.station.place {
      return none
    }
  }

  var unused = List.filled_by(trip.shots.size, n => n), misses = List.filled(trip.shots.size, 0)
  while not unused.is_empty() {
    n = unused.remove(
      try unused.find_where(n => places.has(trip.shots[n].from) or places.has(trip.shots[n].to))
    )
    (shot, step) = (trip.shots[n], trip.shots[n].offset)
    if places.get(shot.from) is some(from) {
      reached = Point { x: from.x + step.east, y: from.y + step.north, z: from.z + step.up }
      to = places.get(shot.to) else reached
      places[shot.to] = to
      squared = [reached.x - to.x, reached.y - to.y, reached.z - to.z].sum(gap => gap * gap)
      misses[n] = try F64(squared).sqrt().round().to_int()
    } else {
      to = try places.get(shot.to)
      places[shot.from] = Point { x: to.x - step.east, y: to.y - step.north, z: to.z - step.up }
    }
  }

  (places, misses)
}
