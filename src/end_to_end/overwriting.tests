// No output replaces an input, a file that looks like one, or another output.
import server/scenarios { CommandResult, read_file, read_file_bytes, run_command, write_file }
import ../main {
  gap, highland, lakes, link, lowland, outline, refused, row_of, with_tool, world_file,
}
import ../samples { Header }

test "an input is never overwritten" with scenarios {
  with_tool(() => {
    expect run_command("lakes.asc {each("-o", "--light-map", "--world-file")} ./lakes.asc")
      == refused("saving ./lakes.asc would overwrite lakes.asc")
    expect read_file("lakes.asc") == lakes

    write_file("relief.ppm", outline(0, 50))
    expect run_command("lakes.asc {each("--ice", "--forest")} relief.ppm").exit_code == 2
    expect read_file("relief.ppm") == outline(0, 50)
  })
}

test "an input isn't overwritten through a link, or when it's one of several" with scenarios {
  with_tool(() => {
    write_file("first.json", outline(0, 10))
    write_file("second.json", outline(10, 20))
    write_file("more.asc", lakes)
    files: List<Path> = ["lakes.asc", "more.asc", "first.json", "second.json"]
    path = files[each(0..4)]
    link("alias", path)
    target = path.display()
    before = read_file(target)
    (cover, output) = (each("--ice", "--forest"), each("-o", "--light-map", "--world-file"))
    expect run_command("lakes.asc more.asc {cover} first.json {cover} second.json {output} alias")
      == refused("saving alias would overwrite {target}")
    expect read_file(target) == before
  })
}

test "leaving out an output's name doesn't cost the first tile" with scenarios {
  with_tool(() => {
    files: List<(Text, Text)> = [
      ("a.asc", Header { columns: 2, rows: 2 }.file("500 501\n502 503")),
      ("b.asc", Header { columns: 2, rows: 2, west: 20.0 }.file("502 503\n504 505")),
      ("relief.ppm", "P6\n1 1\n255\nabc"),
      ("light.svg", "<svg/>\n"),
    ]

    for (name, contents) in files { write_file(name, contents) }
    expect run_command("{each("--world-file", "-o", "--light-map")} a.asc b.asc")
      == refused("saving a.asc would overwrite a tile or an outline")
    for (name, contents) in files { expect read_file(name) == contents }

    expect run_command("a.asc b.asc --world-file map.wld") == CommandResult {}
    expect read_file("map.wld") == world_file("10.0000000000", "5.0000000000", "15.0000000000")
  })
}

test "an outline that's named only as an output is kept, and no output is saved" with scenarios {
  with_tool(() => {
    write_file("ice.geojson", "\n{outline(20, 40)}\n")
    expect run_command("lakes.asc --light-map ice.geojson --world-file map.wld")
      == refused("saving ice.geojson would overwrite a tile or an outline")
    expect read_file("ice.geojson") == "\n{outline(20, 40)}\n"
    expect read_file_bytes("relief.ppm") is none and read_file("map.wld") is none
  })
}

// The ways in which a tile or an outline may start, and still be read.
data Opening { has_mark: Bool, blanks: List<Blank>, padding: Padding, body: Body }

type Body = tile(first_line: HeaderLine, capitals: u16, blank: Blank) | outline
type HeaderLine = Int where 0 <= it <= 7
type Padding = Int where 0 <= it <= 70_000

table Blank | text: Str {
  space     | " "
  tab       | "\t"
  line_feed | "\n"
  carriage  | "\r"
}

fn Opening.file(self) -> Text {
  mark = if @has_mark { "\u{feff}" } else { "" }
  start = "{mark}{@blanks.map(it => it.text).join("")}{" ".repeat(@padding)}"
  :tile(first_line, capitals, blank) = @body else return start + outline(0, 50)

  place = if first_line < 6 { "corner" } else { "center" }
  var lines: List<(Text, Int)> = [
    ("xll{place}", 0),
    ("yll{place}", 0),
    ("ncols", 2),
    ("nrows", 1),
    ("cellsize", 10),
    ("nodata_value", -1),
  ]

  (name, value) = lines.remove(first_line % 6)
  var word = name.into_bytes()
  for at, edit letter in word {
    if (capitals >> at) & 1 == 1 { letter = letter.upper_ascii() }
  }

  rest = lines.map(line => "{line.0} {line.1}\n").join("")
  "{start}{word.utf8_lossy()}{blank.text.replace("\n", " ")}{value}\n{rest}500 501"
}

// Each output, by its own name or through a link, and those that aren't named at all.
table Slip         | file: Str    | options: Str {
  relief           | "kept"       | "-o kept"
  world_file       | "kept"       | "--world-file ./kept"
  light_map        | "kept"       | "--light-map kept"
  linked_relief    | "kept"       | "-o alias"
  linked_world     | "kept"       | "--world-file alias"
  linked_light_map | "kept"       | "--light-map alias"
  usual_relief     | "relief.ppm" | ""
  usual_light_map  | "light.svg"  | ""
}

test "no output replaces any file that the program can read as a tile or an outline" (
  opening: Opening,
  slip: Slip,
) with scenarios {
  with_tool(() => {
    write_file(slip.file, opening.file())
    link("alias", "kept")
    role = if opening.body is :outline { "lakes.asc --ice" } else { "" }
    expect run_command("{role} {slip.file} -o other.ppm --light-map other.svg") == CommandResult {}

    outcome = run_command("lakes.asc {slip.options}")
    expect outcome.exit_code == 2 and outcome.stderr.contains("would overwrite")
    for name in ["kept", "relief.ppm", "light.svg"] {
      expect read_file_bytes(name)
        == if name == slip.file { opening.file().into_bytes() } else { none }
    }
  })
}

test "an output replaces a file that doesn't look like a tile or an outline" with scenarios {
  with_tool(() => {
    padding = " ".repeat(each(0, 4091, 9000))
    write_file(
      "old",
      padding + each("", "P6\n", "<svg/>", "10.0\n", "[\{}]", "ncolsx 2", "a ncols"),
    )
    (option, start) = each(("-o", "P6\n5"), ("--light-map", "<svg "), ("--world-file", "10.00"))
    expect run_command("lakes.asc {option} old") == CommandResult {}
    expect read_file_bytes("old")?.starts_with(start) == true
  })
}

test "the two pictures can't share a file" with scenarios {
  with_tool(() => {
    expect run_command("lakes.asc -o map --light-map ./map {each("", "--world-file map.wld")}")
      == refused("saving ./map would overwrite map")
    expect read_file_bytes("map") is none and read_file("map.wld") is none
  })
}

test "the world file can't share a file with either picture" with scenarios {
  with_tool(() => {
    expect run_command("lakes.asc --world-file ./relief.ppm")
      == refused("saving ./relief.ppm would overwrite relief.ppm")
    expect run_command("lakes.asc --world-file ./light.svg")
      == refused("saving light.svg would overwrite ./light.svg")
    expect read_file_bytes("relief.ppm") is none and read_file_bytes("light.svg") is none
  })
}

test "if all three outputs share a file, the message names the two pictures" with scenarios {
  with_tool(() => {
    expect run_command("lakes.asc -o map --world-file ././map --light-map ./map")
      == refused("saving ./map would overwrite map")
    expect read_file_bytes("map") is none
  })
}

test "a link to a file that doesn't exist yet doesn't let one picture replace the other"
    with scenarios {
  with_tool(() => {
    link("alias", "map")
    (relief_name, light_name) = each(("alias", "map"), ("map", "alias"))
    expect run_command("lakes.asc -o {relief_name} --light-map {light_name}")
      == refused("saving {light_name} would overwrite {relief_name}")
    expect read_file_bytes("map") == row_of([lowland, lowland, gap, highland, highland])
  })
}

test "the world file can't share a file with a picture through a link to a new file"
    with scenarios {
  with_tool(() => {
    link("alias", "map")
    (first, second) = each(("alias", "map"), ("map", "alias"))
    (first_option, second_option, start) =
      each(("-o", "--world-file", "P6\n"), ("--world-file", "--light-map", "10.0000000000\n"))
    expect run_command("lakes.asc {first_option} {first} {second_option} {second}")
      == refused("saving {second} would overwrite {first}")
    expect read_file_bytes("map")?.starts_with(start) == true
  })
}
