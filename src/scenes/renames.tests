// What a rename does to surveys and stations, and when it's refused.
import server/scenarios { CommandResult, run_command, write_file }
import /src/main { with_machine }
import ./caves {
  Mapper, entrance_notes, loop_notes, loop_report, paint, paint_notes, refusal, rename, with_cave,
  with_loop, with_stations,
}
import ./files { bytes_of }

with scenarios

test "a renamed survey keeps its legs and stations, and later notes carry on from them" {
  with_machine(() => {
    expect run_command("create c --from -15,-30,-15 --to 29,14,14") == CommandResult {}
    paint_notes("ent", "1 = 0,0,0\n1 2 20 090 0 1.5\n")
    paint_notes("ent2", "ent:2 1 5 000 0 1\n")
    rename("ent", "upper")
    if each(false, true) { expect run_command("tidy c").exit_code == 0 }
    expect run_command("rename c upper ent2") == refusal("there's already a survey named ent2")
    expect run_command("traverse c upper", input: "2 3 15 180 0 1\n3 1 25.3 306.87 0 1\n")
      == CommandResult { stdout: "line 2: upper:3 to upper:1 misses by 0.3 m\n" }
    expect run_command("stations c").stdout == """
      ent2:1 20,5,0 ent2
      upper:1 0,0,0 upper
      upper:2 20,0,0 ent2 upper
      upper:3 20,-15,0 upper

      """
    expect run_command("list c").stdout == "ent2 1\nupper 3\n"
  })
}

test "after a rename, the old names are unknown, and free for another survey" {
  with_loop(() => {
    paint("entrance", "0,0,0 0,0,5 1")
    rename("entrance", "upper")
    expect run_command("connected c upper:3 0,0,5").stdout == "connected\n"
    expect run_command("connected c entrance:3 0,0,5")
      == refusal("there's no station named entrance:3")
    expect run_command("traverse c loop loop")
      == refusal("line 1: there's no station named entrance:4")

    // Repeats with the new names add nothing.
    paint("upper", "0,0,0 0,0,5 1")
    paint_notes("upper", entrance_notes)
    write_file("loop", loop_notes.replace("entrance", "upper"))
    expect run_command("traverse c loop loop --declination 2.5").stdout
      == loop_report.replace("entrance", "upper")
    paint_notes("entrance", "1 = 9,9,9")
    expect run_command("list c").stdout == "entrance 0\nloop 2\nupper 4\n"

    expect run_command("erase c upper") == CommandResult {}
    expect run_command("connected c 0,0,5 0,0,5").stdout.ends_with("solid rock\n")
    expect run_command("stations c").stdout == """
      entrance:1 9,9,9 entrance
      loop:1 0,8.53,-11.74 loop
      upper:1 0,0,0 loop
      upper:4 24.92,8.53,-11.74 loop

      """
  })
}

test "any survey can be renamed, with no legs, or with a name that a traverse refuses" {
  with_stations(() => {
    paint("ann:1", "0,0,0 1,0,0 1")
    rename("ann:1", "höhle")
    rename("bob", "al")
    expect run_command("list c").stdout == "al 0\nann 1\nhöhle 1\n"
    expect run_command("stations c").stdout
      == "ann:1 -2,1,1 al ann\nann:2 2,1,1 ann\nann:hall 20,20,1 ann\n"
  })
}

test "a rename that's refused changes nothing" {
  with_stations(() => {
    before = bytes_of("c")
    for (names, message) in [
      ("cy dee", "there's no survey named cy"),
      ("cy ann", "there's no survey named cy"),
      ("cy cy", "there's no survey named cy"),
      ("ann bob", "there's already a survey named bob"),
      ("ann ann", "there's already a survey named ann"),
    ] {
      expect run_command("rename c {names}") == refusal(message)
    }

    for name in ["a:b", "a,b", "a=b", "'a#b'", "'a b'", "''", ""] {
      expect run_command("rename c ann {name}").exit_code == 2
    }

    expect bytes_of("c") == before
  })
}

test "a rename gives no second place to a station that an erased survey left" {
  with_stations(() => {
    paint_notes("wrong", "1 = -2,1,1.01")
    paint_notes("again", "1 = -2,1,1\n2 = 3,3,3")
    paint_notes("bob", "again:1 = -2,1,1\nann:hall = 20,20,1")
    expect run_command("erase c ann") == CommandResult {}
    before = bytes_of("c")
    expect run_command("rename c ann cy") == refusal("there's no survey named ann")
    expect run_command("rename c wrong ann")
      == refusal("there's already a station named ann:1, in another place")
    expect bytes_of("c") == before

    rename("again", "ann")
    expect run_command("stations c").stdout == """
      ann:1 -2,1,1 ann bob
      ann:2 3,3,3 ann
      ann:hall 20,20,1 bob
      wrong:1 -2,1,1.01 wrong

      """
  })
}

// That a survey's notes named the station `owner:number`. There are so few numbers and places that
// stations often meet.
data Mention { survey: Mapper, owner: Mapper, number: Bit, x: Bit }
type Bit = Int where 0 <= it <= 1

fn Mention.station(self) -> Text { "{@owner}:{@number}" }

fn has_two_places(all: [Mention]) -> Bool {
  all.any(a => all.any(b => a.station() == b.station() and a.x != b.x))
}

type Naming = fix(Mention) | erase(Mapper) | rename(Mapper, Mapper) | tidy

fn Naming.run(self) -> CommandResult {
  match self {
    :fix(new) => run_command("traverse c {new.survey}", input: "{new.station()} = {new.x},0,0")
    :erase(survey) => run_command("erase c {survey}")
    :rename(from, to) => run_command("rename c {from} {to}")
    :tidy => run_command("tidy c")
  }
}

// Returns the mentions that README.md says this step leaves, or none if it's refused.
fn Naming.leaves(self, all: [Mention]) -> List<Mention>? {
  var after = copy all
  match self {
    :fix(new) => {
      if new.owner != new.survey and all.all(one => one.station() != new.station()) { return none }
      after.push_unique(new)
    }
    :erase(survey) => {
      if all.all(one => one.survey != survey) { return none }
      after.retain(one => one.survey != survey)
    }
    :rename(from, to) => {
      if all.all(one => one.survey != from) or all.any(one => one.survey == to) { return none }
      for edit one in after {
        if one.survey == from { one.survey = to }
        if one.owner == from { one.owner = to }
      }
    }
    :tidy => {}
  }

  if has_two_places(after) { none } else { Set.of(after).keys() }
}

// Takes the steps, and compares each one's exit code and stations with the model's.
fn expect_stations(steps: [Naming]) {
  var mentions = List<Mention>()
  for step in steps {
    after = step.leaves(mentions)
    expect step.run().exit_code == if after is none { 2 } else { 0 }
    if after is some(left) { mentions = left }
    lines = mentions
      .group_by(one => "{one.station()} {one.x},0,0")
      .map((station, all) => "{station} {all.map(one => "{one.survey}").sorted().join(" ")}\n")
    expect run_command("stations c").stdout == lines.sorted().join("")
  }
}

// It starts with the rare case: Ann's survey is erased, and Bob's still names one of her stations.
test "any fixes, erases, renames and tidies leave the model's stations" (
  x: Bit,
  steps: [Naming; 16],
) {
  first = Mention { survey: :ann, owner: :ann, number: 0, x: 0 }
  start: List<Naming> = [
    :fix(first),
    :fix(Mention { ..first, survey: :bob }),
    :fix(Mention { survey: :bob, owner: :bob, number: 0, x }),
    :erase(:ann),
  ]
  with_cave(() => expect_stations(start + steps))
}
