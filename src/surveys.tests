import ./model { leg }
import ./tile_index

test "a leg that two surveys measured stays in its tile until both are erased" {
  (shared, own) = (leg("2,2,2 5,2,2 1"), leg("20,2,2 25,2,2 1"))
  (first, second) = (Cell { x: 0, y: 0, z: 0 }, Cell { x: 1, y: 0, z: 0 })
  within = Block.between(first, second)
  var surveys = Surveys.new()
  surveys.apply(:paint("ann", [shared, own]))
  surveys.apply(:paint("bob", [shared]))
  expect tile_index.of_surveys(surveys, within).legs_in(second) == [own]

  surveys.apply(:erase("ann"))
  expect tile_index.of_surveys(surveys, within).positions() == [first]
  surveys.apply(:erase("bob"))
  expect tile_index.of_surveys(surveys, within).positions().is_empty()
}

test "a survey records each leg once" {
  (a, b) = (leg("0,0,0 1,0,0 1"), leg("0,0,0 2,0,0 1"))
  var surveys = Surveys.new()
  surveys.apply(:paint("ann", [a]))
  expect surveys.unrecorded("ann", [b, a, b]) == [b]
  expect surveys.unrecorded("bob", [a]) == [a]
}

test "a survey's stations come and go with its legs, and leave another survey's alone" {
  (a, b) = (leg("0,0,0 1,0,0 1"), leg("1,0,0 2,0,0 1"))
  (first, second) =
    (Station { name: "ann:1", place: a.from }, Station { name: "ann:2", place: a.to })
  var surveys = Surveys.new()
  surveys.apply(:traverse("ann", [a], [first, second]))
  surveys.apply(:paint("ann", [b]))
  surveys.apply(:traverse("bob", [], [second]))
  expect surveys.by_name.get("ann") == Survey { legs: [a, b], stations: [first, second] }

  surveys.apply(:erase("ann"))
  expect surveys.by_name == Map.of_pairs([("bob", Survey { stations: [second] })])
}

fn at_origin(names: [Str]) -> List<Station> {
  names.map(name => Station { name, place: Point { x: 0, y: 0, z: 0 } })
}

test "a rename moves a survey, and renames just its stations, whoever named them" {
  (a, b) = (leg("0,0,0 1,0,0 1"), leg("1,0,0 2,0,0 1"))
  var surveys = Surveys.new()
  surveys.apply(:traverse("ann", [a], at_origin(["ann:1", "ann:ann", "anne:ann"])))
  surveys.apply(:traverse("anne", [b], at_origin(["anne:ann", "ann:1"])))
  surveys.apply(:rename("ann", "cy"))
  expect surveys.by_name == Map.of_pairs([
    ("cy", Survey { legs: [a], stations: at_origin(["cy:1", "cy:ann", "anne:ann"]) }),
    ("anne", Survey { legs: [b], stations: at_origin(["anne:ann", "cy:1"]) }),
  ])
}

test "a survey that named a station under both names is listed for it once after a rename" {
  var surveys = Surveys.new()
  for name in ["ann", "bob"] {
    surveys.apply(:traverse(name, [], at_origin(["ann:1", "cy:1"])))
  }

  surveys.apply(:rename("ann", "cy"))
  named_by = surveys.named_by()
  expect named_by.keys() == at_origin(["cy:1"])
  expect named_by.values()[0].keys().sorted() == ["bob", "cy"]
}

expect is_name("höhle-2") and ["", "a b", "a\n"].all(text => not is_name(text))
