// Why the flood reaches exactly the voxels that are joined to its start.
part of flood

spec fn is_waiting(queue: [Front], voxel: Cell) -> Bool {
  any front in queue { front.has(voxel) }
}

spec fn is_reached(cave: Surveys, visits: Visits, voxel: Cell) -> Bool {
  is_loaded(visits, voxel) and is_passage(cave, voxel) and not is_left(visits, voxel)
}

// What's true between the flood's steps.
spec fn is_flood(cave: Surveys, from: Cell, to: Cell, visits: Visits, queue: [Front]) -> Bool {
  opaque
  (every voxel: Cell {
    if is_left(visits, voxel) { is_passage(cave, voxel) }
  })
    and (every voxel: Cell {
      if is_waiting(queue, voxel) and is_passage(cave, voxel) { is_joined(cave, from, voxel) }
    })
    and (every a: Cell, b: Cell {
      if is_reached(cave, visits, a) and is_beside(a, b) and is_passage(cave, b) {
        is_reached(cave, visits, b) or is_waiting(queue, b)
      }
    })
    and (if is_passage(cave, from) { is_reached(cave, visits, from) or is_waiting(queue, from) })
    and not is_reached(cave, visits, to)
}

spec fn is_added(before: Visits, after: Visits, tile: Tile) -> Bool {
  opaque
  every voxel: Cell {
    if tiles.position_of(voxel) == tile.position {
      is_loaded(after, voxel)
        and is_left(after, voxel) == has_bit(tile.rows[tiles.row_of(voxel)], tiles.bit_of(voxel))
    } else {
      is_loaded(after, voxel) == is_loaded(before, voxel)
        and is_left(after, voxel) == is_left(before, voxel)
    }
  }
}

spec fn is_same_row(a: Cell, b: Cell) -> Bool {
  a.y == b.y and a.z == b.z and tiles.position_of(a) == tiles.position_of(b)
}

spec fn is_spread(visits: Visits, front: Front, reached: Front) -> Bool {
  opaque
  reached.start == front.start
    and is_seeded(front.bits, reached.bits)
    and (every voxel: Cell {
      if reached.has(voxel) { is_left(visits, voxel) }
    })
    and (every voxel: Cell {
      if front.has(voxel) and is_left(visits, voxel) { reached.has(voxel) }
    })
    and (every a: Cell, b: Cell {
      if reached.has(a) and is_beside(a, b) and is_same_row(a, b) and is_left(visits, b) {
        reached.has(b)
      }
    })
}

spec fn is_closed(before: Visits, after: Visits, reached: Front) -> Bool {
  opaque
  every voxel: Cell {
    is_loaded(after, voxel) == is_loaded(before, voxel)
      and is_left(after, voxel) == (is_left(before, voxel) and not reached.has(voxel))
  }
}

spec fn is_queued(before: [Front], after: [Front], reached: Front) -> Bool {
  opaque
  every voxel: Cell {
    is_waiting(after, voxel) == (is_waiting(before, voxel) or is_neighbour(reached, voxel))
  }
}

// Whether the voxel is in another row, and beside one of the front's.
spec fn is_neighbour(front: Front, voxel: Cell) -> Bool {
  (bit, rows_apart) =
    (voxel.x - front.start.x, (voxel.y - front.start.y).abs() + (voxel.z - front.start.z).abs())
  if 0 <= bit < side { return rows_apart == 1 and has_bit(front.bits, bit) }
  rows_apart == 0
    and ((bit == -1 and has_bit(front.bits, 0)) or (bit == side and has_bit(front.bits, side - 1)))
}

proof fn row_in_tile(start: Cell) {
  require tiles.bit_of(start) == 0
  claim every voxel: Cell {
    is_inside = voxel.y == start.y and voxel.z == start.z and 0 <= voxel.x - start.x < side
    is_inside
        == (tiles.position_of(voxel) == tiles.position_of(start)
          and tiles.row_of(voxel) == tiles.row_of(start))
      and (if is_inside { tiles.bit_of(voxel) == voxel.x - start.x })
  }
}

proof fn neighbour_is_beside(front: Front, voxel: Cell) {
  require is_neighbour(front, voxel)
  claim any inside: Cell { front.has(inside) and is_beside(inside, voxel) }

  nearest = Cell { ..front.start, x: voxel.x.clamp(front.start.x, front.start.x + side - 1) }
  prove front.has(nearest) and is_beside(nearest, voxel)
}

proof fn beside_is_neighbour(front: Front, inside: Cell, voxel: Cell) {
  require front.has(inside), is_beside(inside, voxel)
  claim is_same_row(inside, voxel) or is_neighbour(front, voxel)
}

// A bit that's added is beside one that was there, and has the same seed.
proof fn widens(seeds: u32, bits: u32, wider: u32) {
  require is_seeded(seeds, bits), (bits & ~wider) == 0
  require (wider & ~(bits | (bits <<% 1) | (bits >> 1))) == 0
  claim is_seeded(seeds, wider)

  prove every bit in 0..32 {
    if has_bit(wider, bit) {
      any seed in 0..32 { has_bit(seeds, seed) and is_run(wider, seed, bit) }
    }
  } by {
    source = if has_bit(bits, bit) {
      bit
    } else if bit > 0 and has_bit(bits, bit - 1) {
      bit - 1
    } else {
      bit + 1
    }

    prove every seed in 0..32 {
      if is_run(bits, seed, source) { is_run(wider, seed, bit) }
    }
  }
}

proof fn begins(from: Cell, to: Cell, visits: Visits, queue: [Front]) {
  require visits.by_position.is_empty(),
    every voxel: Cell { is_waiting(queue, voxel) == (voxel == from) }
  claim every cave: Surveys { is_flood(cave, from, to, visits, queue) } by {
    if is_passage(cave, from) { joins_itself(cave, from) }
  }
}

proof fn loads(
  cave: Surveys,
  from: Cell,
  to: Cell,
  before: Visits,
  after: Visits,
  queue: [Front],
  tile: Tile,
) {
  require is_flood(cave, from, to, before, queue), not before.by_position.has(tile.position)
  require surveys.shows(cave, tile), is_added(before, after, tile)

  about is_flood(cave, from, to, before, queue), is_added(before, after, tile)
  claim is_flood(cave, from, to, after, queue)

  prove every voxel: Cell {
    is_reached(cave, after, voxel) == is_reached(cave, before, voxel)
  }
}

proof fn reached_is_joined(
  cave: Surveys,
  from: Cell,
  to: Cell,
  visits: Visits,
  queue: [Front],
  reached: Front,
  voxel: Cell,
) {
  require is_flood(cave, from, to, visits, queue), queue.size > 0
  require is_spread(visits, queue[0], reached), reached.has(voxel)
  claim is_joined(cave, from, voxel)

  bit = voxel.x - reached.start.x
  prove every seed in 0..32 {
    if has_bit(queue[0].bits, seed) and is_run(reached.bits, seed, bit) {
      is_joined(cave, from, voxel)
    }
  } by {
    prove seed < side
    joins_run(cave, from, reached, seed, bit)
  }
}

proof fn joins_run(cave: Surveys, from: Cell, front: Front, seed: Int, bit: Int) {
  require 0 <= seed < side, 0 <= bit < side, is_run(front.bits, seed, bit)
  require every voxel: Cell {
    if front.has(voxel) { is_passage(cave, voxel) }
  }

  require is_joined(cave, from, Cell { ..front.start, x: front.start.x + seed })
  claim is_joined(cave, from, Cell { ..front.start, x: front.start.x + bit })
  decreases (bit - seed).abs()

  if bit != seed {
    nearer = if bit < seed { bit + 1 } else { bit - 1 }
    joins_run(cave, from, front, seed, nearer)
    voxel = Cell { ..front.start, x: front.start.x + bit }
    joins_beside(cave, from, Cell { ..front.start, x: front.start.x + nearer }, voxel)
  }
}

proof fn reaches(
  cave: Surveys,
  from: Cell,
  to: Cell,
  visits: Visits,
  queue: [Front],
  front: Front,
  reached: Front,
) {
  require is_flood(cave, from, to, visits, queue),
    queue.first() == front,
    is_spread(visits, front, reached)

  about is_flood(cave, from, to, visits, queue), is_spread(visits, front, reached)
  claim every voxel: Cell {
    if reached.has(voxel) { is_joined(cave, from, voxel) }
  } by {
    reached_is_joined(cave, from, to, visits, queue, reached, voxel)
  }
}

proof fn steps(
  cave: Surveys,
  from: Cell,
  to: Cell,
  before: Visits,
  after: Visits,
  queue: [Front],
  front: Front,
  rest: [Front],
  next: [Front],
  reached: Front,
) {
  require is_flood(cave, from, to, before, queue), queue.first() == front, rest == queue[1..]
  require is_spread(before, front, reached), is_closed(before, after, reached)
  require is_loaded(before, front.start), not reached.has(to), is_queued(rest, next, reached)

  about is_flood(cave, from, to, before, queue),
    is_spread(before, front, reached),
    is_closed(before, after, reached),
    is_queued(rest, next, reached)
  claim is_flood(cave, from, to, after, next)

  reaches(cave, from, to, before, queue, front, reached)
  prove every a: Cell, b: Cell {
    if reached.has(a) and is_beside(a, b) { is_same_row(a, b) or is_neighbour(reached, b) }
  } by {
    beside_is_neighbour(reached, a, b)
  }

  prove every voxel: Cell {
    if is_neighbour(reached, voxel) {
      any inside: Cell { reached.has(inside) and is_beside(inside, voxel) }
    }
  } by {
    neighbour_is_beside(reached, voxel)
  }

  prove every a: Cell, b: Cell {
    if is_joined(cave, from, a) and is_beside(a, b) and is_passage(cave, b) {
      is_joined(cave, from, b)
    }
  } by {
    joins_beside(cave, from, a, b)
  }

  prove every voxel: Cell {
    is_waiting(queue, voxel) == (queue[0].has(voxel) or is_waiting(queue[1..], voxel))
  }

  prove every voxel: Cell {
    is_reached(cave, after, voxel) == (is_reached(cave, before, voxel) or reached.has(voxel))
  }

  prove every voxel: Cell {
    if queue[0].has(voxel) and is_passage(cave, voxel) { is_reached(cave, after, voxel) }
  }
}

proof fn ends(cave: Surveys, from: Cell, to: Cell, visits: Visits, queue: [Front]) {
  require is_flood(cave, from, to, visits, queue), queue.is_empty()

  about is_flood(cave, from, to, visits, queue)
  claim not is_joined(cave, from, to)

  prove every route: Route {
    if is_route(cave, route, from, to) { is_reached(cave, visits, to) }
  } by {
    stays_reached(cave, from, to, visits, route, route.voxels.size - 1)
  }
}

proof fn stays_reached(cave: Surveys, from: Cell, to: Cell, visits: Visits, route: Route, at: Int) {
  require is_flood(cave, from, to, visits, []),
    is_route(cave, route, from, to),
    0 <= at < route.voxels.size
  claim is_reached(cave, visits, route.voxels[at])

  if at > 0 { stays_reached(cave, from, to, visits, route, at - 1) }
}

proof fn joins_itself(cave: Surveys, voxel: Cell) {
  require is_passage(cave, voxel)
  claim is_joined(cave, voxel, voxel)

  prove is_route(cave, Route { voxels: [voxel] }, voxel, voxel)
}

proof fn joins_beside(cave: Surveys, from: Cell, a: Cell, b: Cell) {
  require is_joined(cave, from, a), is_beside(a, b), is_passage(cave, b)
  claim is_joined(cave, from, b)

  prove every route: Route {
    if is_route(cave, route, from, a) { is_joined(cave, from, b) }
  } by {
    prove is_route(cave, Route { voxels: route.voxels + [b] }, from, b)
  }
}

proof fn walks_on(cave: Surveys, leg: Leg, voxel: Cell) {
  require surveys.is_measured(cave, leg),
    legs.meets(leg, voxel),
    is_joined(cave, leg.from.voxel(), voxel)
  claim is_joined(cave, leg.from.voxel(), leg.to.voxel())
  decreases space.steps_between(voxel, leg.to.voxel())

  if voxel != leg.to.voxel() {
    legs.goes_on(leg, voxel)
    prove every next: Cell {
      if legs.is_next(leg, voxel, next) { is_joined(cave, leg.from.voxel(), leg.to.voxel()) }
    } by {
      legs.opens_what_it_meets(leg, next)
      joins_beside(cave, leg.from.voxel(), voxel, next)
      walks_on(cave, leg, next)
    }
  }
}
