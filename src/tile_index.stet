// Finds which legs are in each tile.
import ./legs { Leg }
import ./space { Block, Cell }
import ./surveys { Surveys, has_leg, is_measured, is_passage, is_within }
import ./tiles

// The legs that open a voxel in each tile. A tile of solid rock has no entry.
pub type LegsByTile { entries: Map<Cell, List<Leg>> = Map() }
  claim every _, all in @entries { not all.is_empty() }

pub fn LegsByTile.positions(self) -> List<Cell> {
  claim every position: Cell { result.has(position) == not @legs_in(position).is_empty() }

  @entries.keys()
}

pub fn LegsByTile.legs_in(self, position: Cell) -> [Leg] { @entries.get(position) else [] }

// Whether the legs that are listed for each tile open all of the passage there, and no more.
pub spec fn is_index_of(index: LegsByTile, measured: Surveys) -> Bool {
  every voxel: Cell {
    (any leg in index.legs_in(tiles.position_of(voxel)) { leg.opens(voxel) })
      == is_passage(measured, voxel)
  }
}

fn LegsByTile.add(edit self, all: [Leg], within: Block) {
  claim every position: Cell, leg: Leg {
    @legs_in(position).has(leg)
      == ((old self).legs_in(position).has(leg)
        or (all.has(leg) and within.has(position) and tiles.touches(leg, position)))
  }

  for next in all { @add_leg(next, tiles.touched_by(next, within)) }
}

fn LegsByTile.add_leg(edit self, added: Leg, positions: [Cell]) {
  claim every position: Cell, leg: Leg {
    @legs_in(position).has(leg)
      == ((old self).legs_in(position).has(leg) or (leg == added and positions.has(position)))
  }

  for position in positions { @entries.get_or_insert(position, []).push(added) }
}

// Covers just the tiles in `within`.
pub fn of_legs(all: [Leg], within: Block) -> LegsByTile {
  claim every position: Cell, leg: Leg {
    result.legs_in(position).has(leg)
      == (all.has(leg) and within.has(position) and tiles.touches(leg, position))
  }

  var index = LegsByTile {}
  index.add(all, within)
  index
}

// The same, for the legs of every survey.
pub fn of_surveys(measured: Surveys, within: Block) -> LegsByTile {
  claim every position: Cell, leg: Leg {
    result.legs_in(position).has(leg)
      == (is_measured(measured, leg) and within.has(position) and tiles.touches(leg, position))
  }

  claim if is_within(measured, within) { is_index_of(result, measured) }

  var index = LegsByTile {}
  for _, survey in measured.by_name {
    invariant every position: Cell, leg: Leg {
      index.legs_in(position).has(leg)
        == (within.has(position)
          and tiles.touches(leg, position)
          and any name: Text { not _rest.has(name) and has_leg(measured, name, leg) })
    }

    index.add(survey.legs, within)
  }

  index
}

// Returns the positions of the tiles in `within` that any of these legs touch.
pub fn tiles_touched(all: [Leg], within: Block) -> List<Cell> {
  claim every position: Cell {
    result.has(position)
      == (within.has(position) and any leg in all { tiles.touches(leg, position) })
  }

  of_legs(all, within).positions()
}
