// What has been measured: each survey's legs and stations. The cave's voxels follow from the legs.
import bytes { Bytes }
import ./legs { Leg }
import ./space { Block, Cell, Point }
import ./stations { Places, Station, new_name }
import ./tiles { Tile }

pub type Name = Text where is_name(it), "must be one word, with no control characters"

pub fn is_name(text: Str) -> Bool {
  not text.is_empty() and text.chars.all(c => not c.is_space() and not c.is_unsafe_to_print())
}

pub type Change =
  | paint(survey: Name, legs: List<Leg>)
  | erase(survey: Name)
  | traverse(survey: Name, legs: List<Leg>, stations: List<Station>)
  | rename(from: Name, to: Name)

pub Change is Bytes { is_saved = true }

// A survey has its own copy of each station that its notes named, so a station stays until the last
// of those surveys is erased.
//
// It may have one twice, if it named both `OLD:X` and `NEW:X` before a rename. Merging those would
// slow every reading of the ledger, and only a listing can tell, so `Surveys.named_by` does it.
pub data Survey { legs: List<Leg> = [], stations: List<Station> = [] }

// A leg and its backsight count as one. Both are kept, since the seals of their tiles cover both.
pub fn Survey.leg_count(self) -> Size { Set.of(@legs.map(leg => leg.undirected())).size }

pub type Surveys { pub readonly by_name: Map<Text, Survey> }

pub fn Surveys.new() -> Surveys { Surveys { by_name: Map() } }

pub spec fn has_leg(surveys: Surveys, name: Text, leg: Leg) -> Bool {
  surveys.by_name.get(name) is some(survey) and survey.legs.has(leg)
}

pub spec fn has_station(surveys: Surveys, name: Text, station: Station) -> Bool {
  surveys.by_name.get(name) is some(survey) and survey.stations.has(station)
}

// Whether all the surveys that name a station have it in the same place.
pub spec fn has_one_place_each(surveys: Surveys) -> Bool {
  every one: Text, a: Station, other: Text, b: Station {
    if has_station(surveys, one, a) and has_station(surveys, other, b) and a.name == b.name {
      a.place == b.place
    }
  }
}

// Whether these stations each have one place, which is the one that any survey has for them.
pub spec fn moves_none(surveys: Surveys, named: [Station]) -> Bool {
  stations.agree(named, named) and every name: Text, placed: Station {
    if has_station(surveys, name, placed) {
      every station in named { station.name != placed.name or station.place == placed.place }
    }
  }
}

// Whether any two stations that have the same name after this rename are in the same place.
pub spec fn has_no_clash(surveys: Surveys, from: Str, to: Str) -> Bool {
  every one: Text, a: Station, other: Text, b: Station {
    if has_station(surveys, one, a) and has_station(surveys, other, b) {
      new_name(a.name, from, to) != new_name(b.name, from, to) or a.place == b.place
    }
  }
}

pub fn Surveys.legs_of(self, name: Str) -> [Leg] {
  survey = @by_name.get(name) else return []
  survey.legs
}

// Whether any survey has this leg.
pub spec fn is_measured(surveys: Surveys, leg: Leg) -> Bool {
  any name: Text { has_leg(surveys, name, leg) }
}

// Whether a leg of any survey opens this voxel. This is what the cave is, and it ignores tiles.
pub spec fn is_passage(surveys: Surveys, voxel: Cell) -> Bool {
  opaque
  any leg: Leg { is_measured(surveys, leg) and leg.opens(voxel) }
}

// Whether all of the passage is in the tiles at these positions.
pub spec fn is_within(surveys: Surveys, positions: Block) -> Bool {
  every voxel: Cell {
    if is_passage(surveys, voxel) { positions.has(tiles.position_of(voxel)) }
  }
}

// Whether the tile has all of the passage that's there, and no more.
pub spec fn shows(surveys: Surveys, tile: Tile) -> Bool {
  every voxel: Cell {
    if tiles.position_of(voxel) == tile.position {
      tile.is_open(voxel) == is_passage(surveys, voxel)
    }
  }
}

// Whether the surveys are left as this change should leave them.
pub spec fn is_change(before: Surveys, change: Change, after: Surveys) -> Bool {
  changes_legs(before, change, after)
    and changes_stations(before, change, after)
    and if change is :rename(from, to) { has_new_names(before, from, to) }
}

// Whether each station has a name to go to, so that this rename can't lose one.
spec fn has_new_names(surveys: Surveys, from: Str, to: Str) -> Bool {
  every name: Text, station: Station {
    if has_station(surveys, name, station) { stations.has_new_name(station, from, to) }
  }
}

spec fn changes_legs(before: Surveys, change: Change, after: Surveys) -> Bool {
  every name: Text, leg: Leg {
    has_leg(after, name, leg) == match change {
      // A paint adds its legs to its survey, and loses nobody's.
      :paint(survey, added) | :traverse(survey, added, _) =>
        has_leg(before, name, leg) or (name == survey and added.has(leg))

      // An erase removes its own survey's legs, and leaves the same leg in any other survey.
      :erase(survey) => has_leg(before, name, leg) and name != survey

      // A rename moves all of its survey's legs to the new name, and nobody else's.
      :rename(from, to) =>
        (has_leg(before, name, leg) and name != from) or (name == to and has_leg(before, from, leg))
    }
  }
}

spec fn changes_stations(before: Surveys, change: Change, after: Surveys) -> Bool {
  every name: Text, station: Station {
    had = has_station(before, name, station)
    has_station(after, name, station) == match change {
      :paint(_, _) => had
      :traverse(survey, _, named) => had or (name == survey and named.has(station))
      :erase(survey) => had and name != survey
      :rename(from, to) => any earlier: Station {
        stations.is_renamed(earlier, from, to, station)
          and ((has_station(before, name, earlier) and name != from)
            or (name == to and has_station(before, from, earlier)))
      }
    }
  }
}

// Only a traverse that moves a station, or a rename with a clash, could give it a second place.
pub proof fn keeps_one_place_each(before: Surveys, change: Change, after: Surveys) {
  require is_change(before, change, after), has_one_place_each(before)
  require if change is :traverse(_, _, named) { moves_none(before, named) }
  require if change is :rename(from, to) { has_no_clash(before, from, to) }
  claim has_one_place_each(after)
}

pub fn Surveys.apply(edit self, change: Change) {
  claim is_change(old self, change, self)

  // So a paint closes no passage, an erase closes just those that no other survey measured, and a
  // rename changes no voxel.
  claim every voxel: Cell {
    is_passage(self, voxel) == match change {
      :paint(_, added) | :traverse(_, added, _) => is_passage(old self, voxel)
        or any leg in added { leg.opens(voxel) }
      :erase(survey) => any name: Text, leg: Leg {
        name != survey and has_leg(old self, name, leg) and leg.opens(voxel)
      }
      :rename(_, _) => is_passage(old self, voxel)
    }
  }

  match change {
    :paint(survey, added) => @add(survey, Survey { legs: added })
    :traverse(survey, added, named) => @add(survey, Survey { legs: added, stations: named })
    :erase(survey) => { _ = @by_name.swap_remove(survey) }
    :rename(from, to) => {
      @move_survey(from, to)
      @rename_stations(from, to)
    }
  }
}

fn Surveys.move_survey(edit self, from: Text, to: Text) {
  claim every name: Text, leg: Leg {
    has_leg(self, name, leg)
      == ((has_leg(old self, name, leg) and name != from)
        or (name == to and has_leg(old self, from, leg)))
  }

  claim every name: Text, station: Station {
    has_station(self, name, station)
      == ((has_station(old self, name, station) and name != from)
        or (name == to and has_station(old self, from, station)))
  }

  @add(to, @by_name.swap_remove(from) else return)
}

// Adds these legs and stations to the survey, which needn't exist yet.
pub fn Surveys.add(edit self, survey: Text, take more: Survey) {
  claim every name: Text, leg: Leg {
    has_leg(self, name, leg)
      == (has_leg(old self, name, leg) or (name == survey and more.legs.has(leg)))
  }

  claim every name: Text, station: Station {
    has_station(self, name, station)
      == (has_station(old self, name, station) or (name == survey and more.stations.has(station)))
  }

  Survey { legs: measured, stations: named } = take more
  edit grown = @by_name.get_or_insert(survey, Survey {})
  grown.legs.append(measured)
  grown.stations.append(named)
}

fn Surveys.rename_stations(edit self, from: Str, to: Str) {
  claim every name: Text, leg: Leg { has_leg(self, name, leg) == has_leg(old self, name, leg) }
  claim every name: Text, station: Station {
    has_station(self, name, station) == any earlier: Station {
      stations.is_renamed(earlier, from, to, station) and has_station(old self, name, earlier)
    }
  }

  claim has_new_names(old self, from, to)

  for _, edit survey in @by_name { survey.rename_stations(from, to) }
}

fn Survey.rename_stations(edit self, from: Str, to: Str) {
  claim @legs == old @legs
  claim every station in old @stations { stations.has_new_name(station, from, to) }
  claim every station: Station {
    @stations.has(station)
      == any earlier in old @stations { stations.is_renamed(earlier, from, to, station) }
  }

  if not @stations.any(station => stations.is_of_survey(station.name, from)) { return }
  spec before = @stations
  for done, edit station in @stations {
    invariant every at in 0..done { stations.is_renamed(before[at], from, to, @stations[at]) }

    station = station.renamed(from, to)
  }

  prove every station: Station {
    @stations.has(station)
      == any earlier in before { stations.is_renamed(earlier, from, to, station) }
  }
}

// Returns each station once, with the surveys that name it.
pub fn Surveys.named_by(self) -> Map<Station, Set<Text>> {
  var named_by = Map<Station, Set<Text>>()
  for name, survey in @by_name {
    for station in survey.stations { named_by.get_or_insert(station, Set()).add(name) }
  }

  named_by
}

// Returns the legs that the survey doesn't have yet, each once. So it's harmless to repeat a paint.
pub fn Surveys.unrecorded(self, survey: Text, given: [Leg]) -> List<Leg> {
  claim every leg: Leg {
    result.has(leg) == (given.has(leg) and not has_leg(self, survey, leg))
  }

  var fresh = Set.of(given)
  if @by_name.get(survey) is some(recorded) { fresh = fresh.difference(Set.of(recorded.legs)) }
  fresh.keys()
}

// The same, for its stations.
pub fn Surveys.unnamed(self, survey: Text, given: [Station]) -> List<Station> {
  claim every station: Station {
    result.has(station) == (given.has(station) and not has_station(self, survey, station))
  }

  var fresh = Set.of(given)
  if @by_name.get(survey) is some(recorded) { fresh = fresh.difference(Set.of(recorded.stations)) }
  fresh.keys()
}

// Returns the places of those of these stations that are in the cave.
pub fn Surveys.places_of(self, names: Set<Text>) -> Places {
  claim if has_one_place_each(self) {
    every name: Text, station: Station {
      if has_station(self, name, station) and names.has(station.name) {
        result.get(station.name) == station.place
      }
    }
  }

  var places = Map<Text, Point>()
  for _, survey in @by_name {
    invariant if has_one_place_each(self) {
      every name: Text, station: Station {
        if not _rest.has(name) and has_station(self, name, station) and names.has(station.name) {
          places.get(station.name) == station.place
        }
      }
    }

    add_places(survey.stations, names, edit places)
  }

  places
}

fn add_places(all: [Station], names: Set<Text>, edit places: Places) {
  claim every name: Text {
    if names.has(name) and all.any(station => station.name == name) {
      any station in all { station.name == name and places.get(name) == station.place }
    } else {
      places.get(name) == (old places).get(name)
    }
  }

  for station in all {
    if names.has(station.name) { places[station.name] = station.place }
  }
}

// Returns the new name of a station that this rename would give a second place, if there is one.
pub fn Surveys.find_clash(self, from: Str, to: Str) -> Text? {
  claim (result is none) == has_no_clash(self, from, to)

  var places = Map<Text, Point>()
  for _, survey in @by_name {
    invariant every name: Text, station: Station {
      if not _rest.has(name) and has_station(self, name, station) {
        is_listed(places, station, from, to)
      }
    }

    invariant lists_no_other(places, self, from, to)

    spec earlier = places
    for done, station in survey.stations {
      invariant lists_no_other(places, self, from, to)
      invariant every name, place in earlier { places.get(name) == place }
      invariant every seen in survey.stations[..done] { is_listed(places, seen, from, to) }

      name = station.renamed(from, to).name
      if places.get_or_insert(name, station.place) != station.place { return name }
    }
  }

  none
}

// Whether the station's place is there under its new name.
spec fn is_listed(places: Places, station: Station, from: Str, to: Str) -> Bool {
  any name, place in places {
    name.bytes == new_name(station.name, from, to) and place == station.place
  }
}

// Whether each place is that of one of the surveys' stations, under its new name.
spec fn lists_no_other(places: Places, surveys: Surveys, from: Str, to: Str) -> Bool {
  every name, place in places {
    any survey: Text, station: Station {
      has_station(surveys, survey, station)
        and name.bytes == new_name(station.name, from, to)
        and place == station.place
    }
  }
}
