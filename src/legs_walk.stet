// Why a leg never breaks up: a walk along its centre line goes from each voxel to the next through
// a face, and the leg opens each voxel that the line meets.
part of legs

// On one axis, whether the point at this fraction of the way is in a layer of voxels, or on its
// surface. The layer is between those of the two ends.
spec fn is_in_layer(from: Int, to: Int, index: Int, at: Fraction) -> Bool {
  opaque
  0 <= at.top <= at.bottom
    and at.bottom > 0
    and min(layer_of(from), layer_of(to)) <= index <= max(layer_of(from), layer_of(to))
    and ((index * 50 - from) * at.bottom - at.top * (to - from)).abs() <= 25 * at.bottom
}

spec fn layer_of(centimetres: Int) -> Int { (centimetres + 25).floor_div(50) }

spec fn is_in_voxel(leg: Leg, voxel: Cell, at: Fraction) -> Bool {
  is_in_layer(leg.from.x, leg.to.x, voxel.x, at)
    and is_in_layer(leg.from.y, leg.to.y, voxel.y, at)
    and is_in_layer(leg.from.z, leg.to.z, voxel.z, at)
}

// Whether the leg's centre line meets this voxel.
pub spec fn meets(leg: Leg, voxel: Cell) -> Bool {
  opaque
  any at: Fraction { is_in_voxel(leg, voxel, at) }
}

pub proof fn meets_its_start(leg: Leg) {
  claim meets(leg, leg.from.voxel())

  prove is_in_voxel(leg, leg.from.voxel(), Fraction { top: 0, bottom: 1 })
}

pub proof fn opens_what_it_meets(leg: Leg, voxel: Cell) {
  require meets(leg, voxel)
  claim leg.opens(voxel)

  prove every at: Fraction {
    if is_in_voxel(leg, voxel, at) { is_in_ball(leg, at, centre_of(voxel), max(leg.width, 87)) }
  } by {
    x = (voxel.x * 50 - leg.from.x) * at.bottom - at.top * (leg.to.x - leg.from.x)
    y = (voxel.y * 50 - leg.from.y) * at.bottom - at.top * (leg.to.y - leg.from.y)
    z = (voxel.z * 50 - leg.from.z) * at.bottom - at.top * (leg.to.z - leg.from.z)
    voxel_in_ball(x, y, z, at.bottom, max(leg.width, 87))
  }
}

proof fn voxel_in_ball(x: Int, y: Int, z: Int, scale: Int, width: Int) {
  require x.abs() <= 25 * scale, y.abs() <= 25 * scale, z.abs() <= 25 * scale, width >= 87
  claim is_within_ball(x, y, z, width * scale)

  prove x * x + y * y + z * z <= 1875 * scale * scale
}

// Short of its end, the line goes on into a voxel that's one step nearer to it.
pub proof fn goes_on(leg: Leg, voxel: Cell) {
  require meets(leg, voxel), voxel != leg.to.voxel()
  claim any next: Cell { is_next(leg, voxel, next) }

  (from, to) = (leg.from, leg.to)
  (x, y, z) =
    (exit(from.x, to.x, voxel.x), exit(from.y, to.y, voxel.y), exit(from.z, to.z, voxel.z))
  prove every at: Fraction {
    if is_in_voxel(leg, voxel, at) {
      any next: Cell { is_next(leg, voxel, next) }
    }
  } by {
    leaves_layer(from.x, to.x, voxel.x, at)
    leaves_layer(from.y, to.y, voxel.y, at)
    leaves_layer(from.z, to.z, voxel.z, at)

    // One of the three exits comes first, so the cases below cover every leg.
    one_is_first(x, y, z)
    if is_first(x, y, z) {
      // It crosses a face in x, and stays in its layers of y and z.
      stays_in_layer(from.y, to.y, voxel.y, at, x)
      stays_in_layer(from.z, to.z, voxel.z, at, x)
      next = Cell { ..voxel, x: towards(voxel.x, to.x) }
      prove is_in_voxel(leg, next, x) and is_next(leg, voxel, next)
    } else if is_first(y, x, z) {
      // It crosses a face in y, and stays in its layers of x and z.
      stays_in_layer(from.x, to.x, voxel.x, at, y)
      stays_in_layer(from.z, to.z, voxel.z, at, y)  // As for x.
      next = Cell { ..voxel, y: towards(voxel.y, to.y) }
      prove is_in_voxel(leg, next, y) and is_next(leg, voxel, next)
    } else {
      // It crosses a face in z, and stays in its layers of x and y.
      stays_in_layer(from.x, to.x, voxel.x, at, z)
      stays_in_layer(from.y, to.y, voxel.y, at, z)  // As for x.
      next = Cell { ..voxel, z: towards(voxel.z, to.z) }
      prove is_in_voxel(leg, next, z) and is_next(leg, voxel, next)
    }
  }
}

pub spec fn is_next(leg: Leg, voxel: Cell, next: Cell) -> Bool {
  meets(leg, next)
    and space.steps_between(voxel, next) == 1
    and space.steps_between(next, leg.to.voxel()) < space.steps_between(voxel, leg.to.voxel())
}

spec fn towards(index: Int, to: Int) -> Int {
  if index < layer_of(to) { index + 1 } else { index - 1 }
}

// Where the line leaves a layer. It never leaves the last one, so that's put past its end.
spec fn exit(from: Int, to: Int, index: Int) -> Fraction {
  if index < layer_of(to) {
    return Fraction { top: index * 50 + 25 - from, bottom: to - from }
  }

  if index > layer_of(to) {
    return Fraction { top: from - index * 50 + 25, bottom: from - to }
  }

  Fraction { top: 2, bottom: 1 }
}

spec fn is_no_later(a: Fraction, b: Fraction) -> Bool { a.top * b.bottom <= b.top * a.bottom }

spec fn is_first(a: Fraction, b: Fraction, c: Fraction) -> Bool {
  a.top <= a.bottom and is_no_later(a, b) and is_no_later(a, c)
}

proof fn one_is_first(a: Fraction, b: Fraction, c: Fraction) {
  require a.bottom > 0, b.bottom > 0, c.bottom > 0
  require a.top <= a.bottom or b.top <= b.bottom or c.top <= c.bottom
  claim is_first(a, b, c) or is_first(b, a, c) or is_first(c, a, b)
}

proof fn leaves_layer(from: Int, to: Int, index: Int, at: Fraction) {
  require is_in_layer(from, to, index, at)
  claim exit(from, to, index).bottom > 0 and is_no_later(at, exit(from, to, index))
  claim (exit(from, to, index).top <= exit(from, to, index).bottom) == (index != layer_of(to))
  claim index == layer_of(to) or is_in_layer(from, to, towards(index, to), exit(from, to, index))
}

proof fn stays_in_layer(from: Int, to: Int, index: Int, at: Fraction, later: Fraction) {
  require is_in_layer(from, to, index, at), later.bottom > 0, later.top <= later.bottom
  require is_no_later(at, later), is_no_later(later, exit(from, to, index))
  claim is_in_layer(from, to, index, later)

  end = if index == layer_of(to) { Fraction { top: 1, bottom: 1 } } else { exit(from, to, index) }
  stays_above(index * 50 - 25 - from, to - from, at, later, end)
  stays_above(from - index * 50 - 25, from - to, at, later, end)
}

// A straight line that's above a level at two places is above it in between.
proof fn stays_above(level: Int, slope: Int, a: Fraction, b: Fraction, c: Fraction) {
  require a.bottom > 0, b.bottom > 0, c.bottom > 0, is_no_later(a, b), is_no_later(b, c)
  require level * a.bottom <= slope * a.top, level * c.bottom <= slope * c.top
  claim level * b.bottom <= slope * b.top
}
