// The command line. The comments on these types are the text of --help.
import cli
import ./notes { Declination }
import ./space { Axis, Coordinate, Point, read_coordinate, read_hundredths }
import ./stations { NewWord }
import ./surveys { Name }

// Keeps a voxel cave survey in one sparse file. All lengths are in metres.
pub data Options { command: Command }

pub type Command =
  | create(cave: cli.File, Corners)  // make a cave of solid rock
  // add legs, each a line of X,Y,Z X,Y,Z WIDTH
  | paint(cave: cli.File, survey: Name, legs: cli.File?)
  // add a trip's notes, each a line of STATION = X,Y,Z or FROM TO TAPE COMPASS CLINO WIDTH
  | traverse(cave: cli.File, survey: NewWord, notes: cli.File?, Trip)
  | erase(cave: cli.File, survey: Name)  // remove a survey, and keep what others measured
  // give a survey a new name, in its stations too
  | rename(cave: cli.File, old: Name, new: NewWord)
  | slice(cave: cli.File, plane: Layer, Window)  // print a layer, with # for rock and . for passage
  // say whether passage joins two points, each X,Y,Z or SURVEY:STATION
  | connected(cave: cli.File, from: End, to: End)
  | tidy(cave: cli.File)      // give erased space back to the disk
  | check(cave: cli.File)     // count the tiles that a crash left for a tidy to repaint
  | list(cave: cli.File)      // print each survey's name and its number of legs
  | stations(cave: cli.File)  // print each station's name and place, and the surveys that named it

pub fn Command.path(self) -> Path {
  match self {
    :create(cave, _) | :erase(cave, _) => cave.path()
    :paint(cave, _, _) | :rename(cave, _, _) | :traverse(cave, _, _, _) => cave.path()
    :slice(cave, _, _) | :connected(cave, _, _) => cave.path()
    :tidy(cave) | :check(cave) | :list(cave) | :stations(cave) => cave.path()
  }
}

// Unless they're given, the cave is ten miles square and two and a half deep.
pub data Corners {
  from: Place = Place { point: Point { x: -800_000, y: -800_000, z: -200_000 } },  // one corner
  to: Place = Place { point: Point { x: 800_000, y: 800_000, z: 200_000 } },  // the opposite corner
}

pub data Trip {
  declination: Turn = Turn { hundredths: 0 },   // degrees to add to every compass reading
  allow: Length = Length { centimetres: 200 },  // the largest miss that isn't refused
}

pub data Turn { hundredths: Declination }

pub Turn is FromText {
  misfit = "must be from -180 to 180 degrees, with at most two decimals"
  fn read(text: Str) -> Turn? {
    Turn { hundredths: try Declination.of(try read_hundredths(text)) }
  }
}

pub Turn is Shown {
  fn text(self) -> Text { space.metres(@hundredths) }
}

pub data Length { centimetres: Int }

pub Length is FromText {
  misfit = "must be 0 metres or more, with at most two decimals"

  fn read(text: Str) -> Length? {
    centimetres = try read_hundredths(text)
    if centimetres >= 0 { Length { centimetres } } else { none }
  }
}

pub Length is Shown {
  fn text(self) -> Text { space.metres(@centimetres) }
}

// A point on the command line.
pub data Place { point: Point }

pub Place is FromText {
  misfit = "must be X,Y,Z in metres, with at most two decimals and within 100 km of 0"
  fn read(text: Str) -> Place? { Place { point: try Point.read(text) } }
}

pub Place is Shown {
  fn text(self) -> Text { "{@point}" }
}

// One end of a question.
pub type End = point(Point) | station(name: Text)

pub End is FromText {
  misfit =
    "must be X,Y,Z in metres, with at most two decimals and within 100 km of 0, or SURVEY:STATION"

  fn read(text: Str) -> End? {
    if stations.is_full_name(text) { :station(text) } else { :point(try Point.read(text)) }
  }
}

pub End is Shown {
  fn text(self) -> Text {
    match self {
      :point(point) => "{point}"
      :station(name) => name
    }
  }
}

// A layer on the command line.
pub data Layer { axis: Axis, at: Coordinate }

pub Layer is FromText {
  misfit = "must be x, y or z, then = and a number of metres, as in z=-12.5"

  fn read(text: Str) -> Layer? {
    (axis, at) = text.cut('=')
    Layer { axis: try Axis.from_name(axis), at: try read_coordinate(try at) }
  }
}

pub Layer is Shown {
  fn text(self) -> Text { "{@axis}={space.metres(@at)}" }
}

pub data Window {
  from: PagePlace?,  // one corner of the part to print, on the other two axes
  to: PagePlace?,    // the opposite corner
} where (from is none) == (to is none), "--from and --to go together"

pub data PagePlace { right: Coordinate, up: Coordinate }

pub PagePlace is FromText {
  misfit = "must be two numbers of metres, as in -20,5.5"

  fn read(text: Str) -> PagePlace? {
    (right, up) = text.cut(',')
    PagePlace { right: try read_coordinate(right), up: try read_coordinate(try up) }
  }
}

pub PagePlace is Shown {
  fn text(self) -> Text { "{space.metres(@right)},{space.metres(@up)}" }
}

pub Window is cli.Cli { from as "--from A,B", to as "--to A,B" }
pub Trip is cli.Cli { declination as "--declination D", allow as "--allow METRES" }
pub Options is cli.Cli { command as "COMMAND" }
pub Corners is cli.Cli { from as "--from X,Y,Z", to as "--to X,Y,Z" }
