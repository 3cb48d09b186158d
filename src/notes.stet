// A trip's notes: fixed stations, and legs that were measured with a tape, a compass and a clino.
import ./legs { NewWidth }
import ./lines
import ./space { Point }
import ./stations { NewWord, Station }

// Lengths are in centimetres, and angles are in hundredths of a degree.
pub type Tape = Int where 0 <= it <= 100_000
pub type Compass = Int where 0 <= it <= 36_000
pub type Clino = Int where -9000 <= it <= 9000
pub type Declination = Int where -18_000 <= it <= 18_000

// The way from one station to the next.
pub data Offset { east: Reach, north: Reach, up: Reach }
pub type Reach = Int where -100_000 <= it <= 100_000

pub data Fix { line: Int, station: Station }

// A leg as it was measured, before its stations have places. Both names are full ones.
pub data Shot { line: Int, from: Text, to: Text, offset: Offset, width: NewWidth }

// Both lists are in the order of the lines.
pub data Notes { survey: NewWord, fixes: List<Fix> = [], shots: List<Shot> = [] }

pub table Mistake | message: Literal {
  bad_shape       | "expected STATION = X,Y,Z or FROM TO TAPE COMPASS CLINO WIDTH"
  bad_name        | "a station must be NAME or SURVEY:NAME, with no other , : = or control characters"
  hidden_in_name  | "a station's name can't have a format character, such as a zero-width space"
  same_station    | "a leg must be between two different stations"
  bad_tape        | "a tape must be from 0 to 1000 metres, with at most two decimals"
  bad_compass     | "a compass must be from 0 to 360 degrees, with at most two decimals"
  bad_clino       | "a clino must be from -90 to 90 degrees, with at most two decimals"
}

pub fn Notes.add_line(edit self, number: Int, line: [u8], declination: Declination) {
  match lines.words_of(line) {
    [] => {}
    [station, "=", point] => {
      name = full_name(@survey, station)
      place = Point.read(point) else fail legs.Mistake.bad_point
      @fixes.push(Fix { line: number, station: Station { name, place } })
    }
    [first, second, tape, compass, clino, width] => {
      (from, to) = (full_name(@survey, first), full_name(@survey, second))
      if from == to { fail Mistake.same_station }
      offset = read_offset(tape, compass, clino, declination)
      @shots.push(Shot { line: number, from, to, offset, width: legs.read_width(width) })
    }
    else => fail Mistake.bad_shape
  }
}

// Returns the full name of each station in the notes.
pub fn Notes.names(self) -> Set<Text> {
  var names = Set<Text>()
  for fix in @fixes { names.add(fix.station.name) }
  for shot in @shots {
    names.add(shot.from)
    names.add(shot.to)
  }

  names
}

fn full_name(survey: Str, word: Str) -> Text {
  if stations.is_new_word(word) { return "{survey}:{word}" }
  if stations.is_new_full_name(word) { return word }

  // Nobody could see what's wrong with such a name, so it has its own message.
  fail if stations.has_format_character(word) { Mistake.hidden_in_name } else { Mistake.bad_name }
}

fn read_offset(tape: Str, compass: Str, clino: Str, declination: Declination) -> Offset {
  length =
    Tape.of(space.read_hundredths(tape) else fail Mistake.bad_tape) else fail Mistake.bad_tape
  reading = Compass.of(space.read_hundredths(compass) else fail Mistake.bad_compass)
    else fail Mistake.bad_compass
  slope =
    Clino.of(space.read_hundredths(clino) else fail Mistake.bad_clino) else fail Mistake.bad_clino

  // A bearing always gives the same offset, however it's written, even if that has a half in it.
  bearing = radians((reading + declination).floor_mod(36_000))
  level = F64(length) * radians(slope).cos()
  Offset {
    east: nearest(level * bearing.sin()),
    north: nearest(level * bearing.cos()),
    up: nearest(F64(length) * radians(slope).sin()),
  }
}

fn radians(hundredths: Int) -> F64 { (F64(hundredths) / 100.0).to_radians() }

fn nearest(centimetres: F64) -> Reach {
  centimetres.round().to_int(-100_000, 100_000)
    else panic("no part of a leg is longer than its tape")
}
