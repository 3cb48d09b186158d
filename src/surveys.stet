// What has been measured: each survey's legs. The cave's voxels follow from this alone.
import bytes { Bytes }
import ./legs { Leg }
import ./space { Block, Cell }
import ./tiles

pub type Name = Text where is_name(it), "must be one word, with no control characters"

fn is_name(text: Str) -> Bool {
  not text.is_empty() and text.chars.all(c => not c.is_space() and not c.is_unsafe_to_print())
}

pub type Change = paint(survey: Name, legs: List<Leg>) | erase(survey: Name)
pub Change is Bytes { is_saved = true }

pub type Surveys { pub readonly by_name: Map<Text, List<Leg>> }

pub fn Surveys.new() -> Surveys { Surveys { by_name: Map() } }

pub spec fn has_leg(surveys: Surveys, name: Text, leg: Leg) -> Bool {
  surveys.by_name.get(name) is some(all) and all.has(leg)
}

pub fn Surveys.apply(edit self, change: Change) {
  // A paint adds its legs to its survey, and loses nobody's.
  claim if change is :paint(survey, added) {
    every name: Text, leg: Leg {
      has_leg(self, name, leg)
        == (has_leg(old self, name, leg) or (name == survey and added.has(leg)))
    }
  }

  // An erase removes its own survey's legs, and leaves the same leg in any other survey.
  claim if change is :erase(survey) {
    every name: Text, leg: Leg {
      has_leg(self, name, leg) == (has_leg(old self, name, leg) and name != survey)
    }
  }

  match change {
    :paint(survey, added) => @by_name.get_or_insert(survey, []).extend(added)
    :erase(survey) => { _ = @by_name.swap_remove(survey) }
  }
}

// Returns the legs that the survey doesn't have yet, each once. So it's harmless to repeat a paint.
pub fn Surveys.unrecorded(self, survey: Text, given: [Leg]) -> List<Leg> {
  claim every leg: Leg {
    result.has(leg) == (given.has(leg) and not has_leg(self, survey, leg))
  }

  var fresh = Set.of(given)
  if @by_name.get(survey) is some(recorded) { fresh = fresh.difference(Set.of(recorded)) }
  fresh.keys()
}

// The legs that open a voxel in each tile. A tile of solid rock has no entry.
pub type LegsByTile { entries: Map<Cell, List<Leg>> = Map() }

pub fn LegsByTile.positions(self) -> List<Cell> { @entries.keys() }

pub fn LegsByTile.legs_in(self, position: Cell) -> [Leg] { @entries.get(position) else [] }

fn LegsByTile.add(edit self, all: [Leg], within: Block) {
  for leg in all {
    for position in tiles.touched_by(leg, within) { @entries.get_or_insert(position, []).push(leg) }
  }
}

// Covers just the tiles in `within`.
pub fn legs_by_tile(all: [Leg], within: Block) -> LegsByTile {
  var index = LegsByTile {}
  index.add(all, within)
  index
}

pub fn Surveys.legs_by_tile(self, within: Block) -> LegsByTile {
  var index = LegsByTile {}
  for _, all in @by_name { index.add(all, within) }
  index
}
