// Line endings, byte order marks and format characters, in legs, notes and names.
import unicode
import server/scenarios { CommandResult, run_command, write_file }
import /src/main { with_machine }
import ./caves { create_roomy, refusal, with_cave, with_stations }
import ./files { bytes_of }

with scenarios

test "lines that end with a lone CR are refused, and not lost in a comment" {
  with_cave(() => {
    expect run_command("paint c ann", input: "0,0,0 1,0,0 1 # entrance\r1,0,0 9,0,0 1\r")
      == refusal("line 1: a line must end with LF or CR LF, and not with CR alone")
    expect run_command("list c") == CommandResult {}
  })
}

table Ending | text: Str {
  lf         | "\n"
  cr_lf      | "\r\n"
  cr_cr_lf   | "\r\r\n"
  cr         | "\r"
}

data Line { has_leg: Bool, has_comment: Bool, ending: Ending }

test "however its lines end, a paint has every leg or is refused" (lines: [Line; 4]) {
  var input = ""
  for n, line in lines {
    if line.has_leg { input.add("0,0,0 {n},0,0 1") }
    if line.has_comment { input.add(" # station {n}") }
    input.add(line.ending.text)
  }

  count = lines.count(line => line.has_leg)
  with_cave(() => {
    painted = run_command("paint c ann", input: input)
    if count > 0 and lines.all(line => line.ending is not :cr) { expect painted.exit_code == 0 }
    expect (painted.exit_code, run_command("list c").stdout)
      == if painted.exit_code == 0 { (0, "ann {count}\n") } else { (2, "") }
  })
}

const first_page = "\u{feff}1 = 0,0,0\n1 2 20 090 0 1\n2 3 20 000 0 1\n"

test "a byte order mark in joined notes doesn't hide a miss" {
  run_as_written()
  with_machine(() => {
    expect run_command(create_roomy) == CommandResult {}
    expect run_command("traverse c a", input: first_page + "\u{feff}3 1 28.28 045 0 1\n")
      == refusal("line 4: a:3 to a:1 misses by 56.57 m, and the limit is 2 m")
    expect run_command("traverse c a", input: first_page + "\u{feff}3 1 28.5 225 0 1\n")
      == CommandResult { stdout: "line 4: a:3 to a:1 misses by 0.21 m\n" }
    expect run_command("traverse c a", input: "3 4 5 000 0 1\n3\u{200b} 1 28.28 045 0 1\n")
      == refusal(
        "line 2: a station's name can't have a format character, such as a zero-width space"
      )
    expect run_command("rename c a up\u{ad}per").exit_code == 2
    expect run_command("stations c").stdout == "a:1 0,0,0 a\na:2 20,0,0 a\na:3 20,20,0 a\n"
  })
}

// A page may be empty, begin with a heading, or lack its last line's ending.
data Page { has_mark: Bool, heading: Heading, has_leg: Bool, ending: PageEnding }

table Heading | text: Str {
  no_heading  | ""
  comment     | "# a page\n"
  blank       | "\r\n"
  indent      | "\t"
}

table PageEnding | text: Str {
  lf             | "\n"
  cr_lf          | "\r\n"
  blanks         | "\n "
  comment        | " # the end"
  no_ending      | ""
}

test "joined pages give the same cave with and without byte order marks" (pages: [Page; 3]) {
  (command, first) = each(("paint", "0,0,0 1,0,0 1\n"), ("traverse", "0 = 0,0,0\n"))
  with_cave(() => {
    untouched = bytes_of("c")
    [plain, marked] = ["", "\u{feff}"].map(mark => {
      var input = "{mark}{first}"
      for n, page in pages {
        if page.has_mark { input.add(mark) }
        input.add(page.heading.text)
        leg = if command == "paint" { "0,0,0 0,{n},0 1" } else { "0 {n + 1} {n} 0 0 1" }
        if page.has_leg { input.add("{leg}{page.ending.text}") }
      }

      write_file("c", untouched)
      (run_command("{command} c ann", input: input).exit_code, bytes_of("c"))
    }) else panic("there are two")

    expect marked.0 == plain.0
    expect marked.1 == plain.1
  })
}

test "no format character gets into a station's name" {
  run_as_written()
  ranges = unicode.category_ranges("Cf") else panic("it's a category")
  with_stations(() => {
    before = bytes_of("c")
    for range in ranges.chunks(2) {
      for code in range[0]..=range[1] {
        hidden = Char.of(u32(code)) else panic("it's a character")
        for line in ["a{hidden} = 0,0,0", "1 {hidden}2 1 0 0 1", "1 cy{hidden}:2 1 0 0 1"] {
          refused = run_command("traverse c cy", input: "1 = 0,0,0\n{line}")
          expect refused.exit_code == 2 and refused.stderr.starts_with("cave: line 2: a station")
        }

        expect run_command("traverse c {hidden}cy", input: "1 = 0,0,0").exit_code == 2
        expect run_command("rename c ann c{hidden}y").exit_code == 2
      }
    }

    expect bytes_of("c") == before
  })
}
