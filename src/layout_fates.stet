// Works out the surveys that a ledger's changes leave. Applying them in turn would look at every
// station for each rename. So this goes backward, and gives each station its last name at once.
part of layout

// What the later changes do to the names of surveys and stations.
type Fates {
  survey_names: Map<Text, Fate> = Map(),
  prefixes: Map<Text, Text> = Map(),  // what replaces `SURVEY:` in a station's name
}

type Fate = called(Text) | erased

// What one paint or traverse adds to the survey that ends up with this name.
data Addition { name: Text, survey: Survey }

fn surveys_after(take changes: List<Change>) -> Surveys {
  claim if has_room_for_names(changes) { leaves(changes, result) }

  var all = Surveys.new(), additions = lasting_additions(changes)
  while additions.pop() is some(addition) {
    invariant every name: Text, leg: Leg {
      is_recorded(old changes, name, leg)
        == (has_leg(all, name, leg) or adds_leg(additions, name, leg))
    }

    invariant if has_room_for_names(old changes) {
      every name: Text, station: Station {
        is_named(old changes, name, station)
          == (has_station(all, name, station) or adds_station(additions, name, station))
      }
    }

    all.add(addition.name, take addition.survey)
  }

  all
}

// Returns the latest first.
fn lasting_additions(take changes: List<Change>) -> List<Addition> {
  claim every name: Text, leg: Leg {
    adds_leg(result, name, leg) == is_recorded(changes, name, leg)
  }

  claim if has_room_for_names(changes) {
    every name: Text, station: Station {
      adds_station(result, name, station) == is_named(changes, name, station)
    }
  }

  var earlier = changes, fates = Fates {}, additions = List<Addition>()
  while earlier.pop() is some(change) {
    invariant every name: Text, leg: Leg {
      is_recorded(old changes, name, leg)
        == (adds_leg(additions, name, leg) or passes_leg(earlier, fates, name, leg))
    }

    invariant if has_room_for_names(old changes) {
      has_room_for_names(earlier) and every name: Text, station: Station {
        is_named(old changes, name, station)
          == (adds_station(additions, name, station)
            or passes_station(earlier, fates, name, station))
      }
    }

    if fates.add_earlier(change) is some(addition) { additions.push(addition) }
  }

  additions
}

// Takes in the change that came before those that it has. Returns what's left of that in the end.
fn Fates.add_earlier(edit self, take change: Change) -> Addition? {
  match take change {
    :paint(survey, added) => if @of(survey) is :called(name) {
      return Addition { name, survey: Survey { legs: added } }
    }
    :traverse(survey, added, named) => if @of(survey) is :called(name) {
      return Addition { name, survey: Survey { legs: added, stations: @renamed(named) } }
    }
    :erase(survey) => @survey_names[survey] = :erased
    :rename(from, to) => @add_earlier_rename(from, to)
  }

  none
}

fn Fates.of(self, survey: Text) -> Fate { @survey_names.get(survey) else :called(survey) }

fn Fates.add_earlier_rename(edit self, from: Text, to: Text) {
  claim every survey: Text, name: Text {
    @calls(survey, name) == (old self).calls(if survey == from { to } else { survey }, name)
  }

  claim every was: Station, next: Station {
    if stations.is_renamed(was, from, to, next) {
      @final_name(was.name) == (old self).final_name(next.name)
    }
  }

  @survey_names[from] = @of(to)
  @prefixes[from] = @last_name("{to}:")
}

fn Fates.renamed(self, take named: List<Station>) -> List<Station> {
  claim every station: Station {
    result.has(station) == any was in named { @turns(was, station) }
  }

  if @prefixes.is_empty() { return named }
  named.map(station => Station { name: @last_name(station.name), place: station.place })
}

fn Fates.last_name(self, name: Str) -> Text {
  claim result.bytes == @final_name(name)

  (survey, some(own)) = name.cut(':') else return name
  prefix = @prefixes.get(survey) else return name
  "{prefix}{own}"
}

spec fn adds_leg(additions: [Addition], name: Text, leg: Leg) -> Bool {
  any addition in additions { addition.name == name and addition.survey.legs.has(leg) }
}

spec fn adds_station(additions: [Addition], name: Text, station: Station) -> Bool {
  any addition in additions {
    addition.name == name and addition.survey.stations.has(station)
  }
}

// Whether the earlier changes leave this leg in a survey that ends up with this name.
spec fn passes_leg(earlier: [Change], fates: Fates, name: Text, leg: Leg) -> Bool {
  any survey: Text {
    fates.calls(survey, name) and is_recorded(earlier, survey, leg)
  }
}

spec fn passes_station(earlier: [Change], fates: Fates, name: Text, station: Station) -> Bool {
  any survey: Text, was: Station {
    fates.calls(survey, name) and fates.turns(was, station) and is_named(earlier, survey, was)
  }
}

spec fn Fates.calls(self, survey: Text, name: Text) -> Bool {
  if @survey_names.get(survey) is some(fate) {
    fate is :called(last) and last == name
  } else {
    survey == name
  }
}

spec fn Fates.turns(self, was: Station, station: Station) -> Bool {
  station.name.bytes == @final_name(was.name) and station.place == was.place
}

spec fn Fates.final_name(self, name: Str) -> [u8] {
  opaque
  (survey, some(own)) = name.cut(':') else return name.bytes
  prefix = @prefixes.get(survey) else return name.bytes
  prefix.bytes + own.bytes
}
