import ./model { SmallLeg }

test "a line is a leg, a comment or a mistake" {
  expect read_line(" 0,0,0\t1.5,-2,3  0.4 # squeeze")
    == Leg { from: Point { x: 0, y: 0, z: 0 }, to: Point { x: 150, y: -200, z: 300 }, width: 40 }
  expect read_line(each("", "  ", "\u{a0}", "# 0,0,0 1,1,1 1")) is none
  expect read_line("0,0,0 1,1,1") fails :bad_shape
  expect read_line("0,0 1,1,1 1") fails :bad_point
  expect read_line("0,0,0 1,1,1 {each("0", "-1", "wide", "100001")}") fails :bad_width
  expect read_line([0xff]) fails :not_utf8
}

type Centimetres = Int where -100 <= it <= 20_000

test "a line's width is from 0.01 to 100 metres" (drawn: Centimetres, far: space.Coordinate) {
  for width in [drawn, far, 0, 1, 10_000, 10_001] {
    line = "0,0,0 1,1,1 {space.metres(width)}"
    if 1 <= width <= 10_000 {
      expect read_line(line)?.width == width
    } else {
      expect read_line(line) fails :bad_width
    }
  }
}

test "a leg opens the model's voxels, and its extent has them all" (small: SmallLeg) {
  leg = small.leg()
  expected = model.open_voxels([leg])
  expect expected.all(voxel => leg.extent().has(voxel))
  for x in -10..=10 {
    for y in -10..=10 {
      for z in -10..=10 {
        expect leg.opens(Cell { x, y, z }) == expected.has(Cell { x, y, z })
      }
    }
  }
}

test "a leg is all one passage, however narrow it is" (small: SmallLeg) {
  leg = small.leg()
  open = model.open_voxels([leg])
  expect model.reachable(open, leg.from.voxel()).has(leg.to.voxel())
}

type Offset = Int where -10 <= it <= 10

test "a search of a block finds what trying each voxel does" (
  small: SmallLeg,
  a: (Offset, Offset, Offset),
  b: (Offset, Offset, Offset),
) {
  block = Block.between(Cell { x: a.0, y: a.1, z: a.2 }, Cell { x: b.0, y: b.1, z: b.2 })
  expect small.leg().opens_any(block)
    == model.open_voxels([small.leg()]).any(voxel => block.has(voxel))
}

test "a wide block isn't passed over when a leg only grazes its corner" {
  far = each(
    Cell { x: 59, y: 29, z: 29 },
    Cell { x: 5, y: 900, z: 5 },
    Cell { x: 9, y: 9, z: 7000 },
  )
  block = Block.between(Cell { x: 0, y: 0, z: 0 }, far)
  expect model.leg("-9,9,-0.5 9,-9,-0.5 1").may_open_any(block)
  expect model.leg("-9,9,-0.5 9,-9,-0.5 1").opens_any(block)
  expect not model.leg("-9,9,-0.5 9,-9,-0.5 0.99").opens_any(block)
}

test "the largest legs don't overflow" (leg: Leg, voxel: Cell) {
  if leg.opens(voxel) {
    expect leg.extent().has(voxel) and leg.may_open_any(leg.extent())
  }
}

test "a leg across the whole of space is still exact" {
  leg = model.leg("-100000,-100000,-100000 100000,100000,100000 1")
  expect leg.opens(Cell { x: 123_456, y: 123_456, z: 123_457 })
  expect not leg.opens(Cell { x: 123_455, y: 123_456, z: 123_457 })
}
