// A slow and obvious cave, which is a set of open voxels. It's written from README.md, and calls
// none of the program's geometry.
import ./legs { Leg }
import ./space { Cell, Point }

// Small legs around a corner where eight tiles meet.
pub type Near = Int where -300 <= it <= 300
pub type Narrow = Int where 1 <= it <= 300
pub data SmallLeg { from: (Near, Near, Near), to: (Near, Near, Near), width: Narrow }

pub fn SmallLeg.leg(self) -> Leg {
  Leg {
    from: Point { x: @from.0, y: @from.1, z: @from.2 },
    to: Point { x: @to.0, y: @to.1, z: @to.2 },
    width: @width,
  }
}

// Legs of up to 500 m, which cross dozens of tiles.
pub type Far = Int where -15_000 <= it <= 15_000
pub data LongLeg { from: (Far, Far, Far), to: (Far, Far, Far), width: Narrow }

pub fn LongLeg.leg(self) -> Leg {
  Leg {
    from: Point { x: @from.0, y: @from.1, z: @from.2 },
    to: Point { x: @to.0, y: @to.1, z: @to.2 },
    width: @width,
  }
}

// Finds the nearest point of the centre line, as a fraction, and measures the distance to it.
pub fn opens(leg: Leg, voxel: Cell) -> Bool {
  axes = [
    (leg.from.x, leg.to.x, voxel.x),
    (leg.from.y, leg.to.y, voxel.y),
    (leg.from.z, leg.to.z, voxel.z),
  ]
  var top = 0, bottom = 0
  for (from, to, index) in axes {
    top += (index * 50 - from) * (to - from)
    bottom += (to - from) * (to - from)
  }

  bottom = max(bottom, 1)
  top = top.clamp(0, bottom)
  var squared: i128 = 0
  for (from, to, index) in axes {
    gap = i128(index * 50 - from) * bottom - i128(top) * (to - from)
    squared += gap * gap
  }

  width = i128(max(leg.width, 87)) * bottom
  4 * squared <= width * width
}

pub fn open_voxels(all: [Leg]) -> Set<Cell> {
  var open = Set<Cell>()
  for leg in all {
    (a, b, margin) = (leg.from, leg.to, leg.width / 100 + 2)
    for x in min(a.x, b.x) / 50 - margin..=max(a.x, b.x) / 50 + margin {
      for y in min(a.y, b.y) / 50 - margin..=max(a.y, b.y) / 50 + margin {
        for z in min(a.z, b.z) / 50 - margin..=max(a.z, b.z) / 50 + margin {
          if opens(leg, Cell { x, y, z }) { open.add(Cell { x, y, z }) }
        }
      }
    }
  }

  open
}

// Returns the open voxels that join the leg's first end, without trying the whole of its box.
pub fn passage_along(leg: Leg) -> Set<Cell> {
  (x, y, z) = (leg.from.x + 25, leg.from.y + 25, leg.from.z + 25)
  start = Cell { x: x.floor_div(50), y: y.floor_div(50), z: z.floor_div(50) }
  reachable_where(voxel => opens(leg, voxel), start)
}

// Returns the open voxels that can be reached from `start` through faces.
pub fn reachable(open: Set<Cell>, start: Cell) -> Set<Cell> {
  reachable_where(voxel => open.has(voxel), start)
}

fn reachable_where(is_open: fn(Cell) -> Bool, start: Cell) -> Set<Cell> {
  var seen = Set<Cell>(), waiting: List<Cell> = [start]
  while waiting.pop() is some(at) {
    if seen.has(at) or not is_open(at) { continue }
    seen.add(at)
    for step in [-1, 1] {
      waiting.push(Cell { ..at, x: at.x + step })
      waiting.push(Cell { ..at, y: at.y + step })
      waiting.push(Cell { ..at, z: at.z + step })
    }
  }

  seen
}

// Makes a leg from a line of a survey.
pub fn leg(line: Str) -> Leg {
  (legs.read_line(line) catch _ { none }) else panic("the test's leg is valid")
}
