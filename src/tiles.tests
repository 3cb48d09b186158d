import ./model { LongLeg, SmallLeg }
import ./space { Point }

const everywhere = Block {
  low: Cell { x: -20_000, y: -20_000, z: -20_000 },
  high: Cell { x: 20_000, y: 20_000, z: 20_000 },
}

fn tiles_with(open: Set<Cell>) -> Set<Cell> { Set.of(open.map(voxel => position_of(voxel))) }

test "a leg touches exactly the tiles where it opens a voxel" (small: SmallLeg) {
  touched = touched_by(small.leg(), everywhere)
  expected = tiles_with(model.open_voxels([small.leg()]))
  expect Set.of(touched) == expected and touched.size == expected.size
}

test "so does one that crosses many tiles" {
  leg = model.leg(each("-20,-9,3 21,17,-16 0.2", "0,0,0 0,0,0 33", "-14.6,0.2,-20 -14.6,0.2,20 1"))
  expect Set.of(touched_by(leg, everywhere)) == tiles_with(model.open_voxels([leg]))
}

test "so does a long one, in any direction" (long: LongLeg) {
  leg = long.leg()
  expect Set.of(touched_by(leg, everywhere)) == tiles_with(model.passage_along(leg))
}

test "a long leg keeps the tiles whose corners it only clips" {
  leg = model.leg("-60,45,90 90,-75,-30 1")
  passage = model.passage_along(leg)
  expect passage.has(leg.to.voxel())
  expect Set.of(touched_by(leg, everywhere)) == tiles_with(passage)
}

test "a leg of several miles only touches the tiles along it" {
  leg = model.leg("-4000,-4000,-1000 4000,3000,1000 2")
  expect 1000 < touched_by(leg, everywhere).size < 2000
}

// Wide enough to have whole blocks of tiles inside.
type Wide = Int where 1 <= it <= 12_000

test "a count of tiles agrees with their list, up to its limit" (
  drawn: [(LongLeg, Wide); 3],
  limit: u16,
) {
  all = drawn.map(((long, width)) => Leg { ..long.leg(), width })
  within = Block.between(Cell { x: -20, y: -7, z: -12 }, Cell { x: 5, y: 20, z: 12 })
  listed = Set.of(all.flat_map(leg => touched_by(leg, within))).size
  for most in [Int(limit), max(listed - 1, 0), listed + 1] {
    expect count_touched(all, within, most) == min(listed, most)
  }
}

type Place = Int where -12 <= it <= 12
type Corner = (Place, Place, Place)

// One too many could refuse a paint that fits.
test "a rough count is never too high" (drawn: [(LongLeg, Wide); 3], a: Corner, b: Corner) {
  all = drawn.map(((long, width)) => Leg { ..long.leg(), width })
  within = Block.between(Cell { x: a.0, y: a.1, z: a.2 }, Cell { x: b.0, y: b.1, z: b.2 })
  expect count_roughly(all, within, 100_000) <= count_touched(all, within, 100_000)
}

test "that goes for a narrow leg that passes near a corner of eight tiles" (small: SmallLeg) {
  shift = each(0, 1500, -1500)
  [from, to] = [small.from, small.to].map(at => Point {
    x: at.0 + shift,
    y: at.1 + shift,
    z: at.2 + shift,
  }) else panic("there are two")

  leg = Leg { from, to, width: small.width }
  expect count_roughly([leg], everywhere, 100) <= tiles_with(model.open_voxels([leg])).size
}

test "a rough count has most of a wide leg's tiles" {
  leg = model.leg("-900,-700,-100 800,600,300 100")
  expect 2 * count_roughly([leg], everywhere, 100_000) > touched_by(leg, everywhere).size
  expect count_roughly([leg], everywhere, 99) == 99
}

test "a tile has the model's voxels" (a: SmallLeg, b: SmallLeg) {
  open = model.open_voxels([a.leg(), b.leg()])
  for position in tiles_with(open) {
    tile = draw(position, [a.leg(), b.leg()])
    inside = open.filter(voxel => position_of(voxel) == position)
    expect inside.all(voxel => tile.is_open(voxel))
    expect tile.rows.sum(row => row.count_ones()) == inside.size
  }
}
