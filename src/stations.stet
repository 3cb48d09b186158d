// Stations: the named places that a trip's legs run between.
import unicode
import ./space { Point }
import ./surveys

// The name is a full one, such as entrance:4.
pub data Station { name: Text, place: Point }

// Where some stations are, by their full names.
pub type Places = Map<Text, Point>

// Whether none of these stations is anywhere else among the others.
pub spec fn agree(these: [Station], others: [Station]) -> Bool {
  every a in these, b in others { a.name != b.name or a.place == b.place }
}

// Whether it can be either part of a station's full name, in a cave that any build saved.
fn is_word(text: Str) -> Bool {
  surveys.is_name(text) and not text.bytes.any(byte => byte is ',' | ':' | '=' | '#')
}

pub fn is_full_name(text: Str) -> Bool {
  text.cut(':') is (survey, some(own)) and is_word(survey) and is_word(own)
}

// Either part of a name that notes or a rename give now.
pub type NewWord = Text
  where is_new_word(it),
    "must be one word, with no , : = # or control characters, or format ones such as a soft hyphen"

pub fn is_new_word(text: Str) -> Bool { is_word(text) and not has_format_character(text) }

pub fn is_new_full_name(text: Str) -> Bool {
  text.cut(':') is (survey, some(own)) and is_new_word(survey) and is_new_word(own)
}

// These don't show, so they'd make two names of what seems to be one.
pub fn has_format_character(text: Str) -> Bool {
  text.chars.any(c => unicode.category(c) is :format)
}

pub fn is_of_survey(full_name: Str, survey: Str) -> Bool { full_name.cut(':').0 == survey }

// `from:X` becomes `to:X`, and any other name stays. A survey with a colon has no stations.
pub spec fn new_name(name: [u8], from: [u8], to: [u8]) -> [u8] {
  opaque
  if name.starts_with(from + [':']) and not from.has(':') { to + name[from.size..] } else { name }
}

pub spec fn is_renamed(before: Station, from: Str, to: Str, after: Station) -> Bool {
  after.name.bytes == new_name(before.name, from, to) and after.place == before.place
}

pub spec fn has_new_name(before: Station, from: Str, to: Str) -> Bool {
  any after: Station { is_renamed(before, from, to, after) }
}

// Returns the station as it is once the survey `from` is called `to`.
pub fn Station.renamed(self, from: Str, to: Str) -> Station {
  claim is_renamed(self, from, to, result)

  match @name.cut(':') {
    (survey, some(own)) if survey == from => Station { name: "{to}:{own}", place: @place }
    else => self
  }
}

expect is_full_name("höhle:4.1")

expect ["4", ":4", "a:", "a:b:4", "a:1,2", "a=b:4", "a:#4", "a:\u{a0}"].all(
  text => not is_full_name(text)
)
