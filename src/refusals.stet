// Why a command that's well formed is refused, given the cave and the disk as they are.
import ./layout { Header }
import ./legs { Leg }
import ./surveys { Name }

pub type Refusal =
  | no_legs
  | outside(leg: Leg, header: Header)
  | no_room(tiles: Int)
  | vast
  | no_survey(Name)
  | survey_exists(Name)
  | no_station(Text)
  | station_exists(Text)
  | hard_linked

pub fn explain(refusal: Refusal) -> Text {
  match refusal {
    :no_legs => "there are no legs to paint"
    :outside(leg, header) => "the leg from {leg.from} to {leg.to} doesn't fit in the cave, which is from {header.from} to {header.to}"
    :no_survey(name) => "there's no survey named {name}"
    :survey_exists(name) => "there's already a survey named {name}"
    :no_station(name) => "there's no station named {name}"
    :station_exists(name) => "there's already a station named {name}, in another place"
    :hard_linked => "the cave has another hard link, which a tidy would split off as a second cave"
    :no_room(count) => "the disk has no room for {count.with_noun("new tile", "new tiles")}"
    :vast => "the disk has no room for so much passage, so check the widths"
  }
}
