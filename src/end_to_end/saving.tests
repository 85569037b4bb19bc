// The world file, the order that outputs are saved in, and what's left when one can't be.
import server/scenarios { CommandResult, read_file, read_file_bytes, run_command, write_file }
import ../main { gap, highland, link, lowland, row_of, with_tool, world_file }
import ../samples { Anchor, Header }

test "the world file places the top left pixel's center, with no stray digits" with scenarios {
  with_tool(() => {
    (anchor, west, south) =
      each((Anchor.corner, -0.15, 5100000.1), (Anchor.center, 0.0, 5100000.25))
    header = Header { columns: 1, rows: 3, west, south, cell_size: 0.3, anchor }
    write_file("in.asc", header.file("1 2 3"))
    expect run_command("in.asc --world-file in.wld") == CommandResult {}
    expect read_file("in.wld") == world_file("0.3000000000", "0.0000000000", "5100000.8500000000")
  })
}

test "the world file is saved after the relief, and before the picture of the light"
    with scenarios {
  with_tool(() => {
    expect run_command("lakes.asc -o absent/map.ppm --world-file map.wld").exit_code == 3
    expect read_file("map.wld") is none
    expect run_command("lakes.asc --world-file absent/map.wld").exit_code == 3
    expect read_file_bytes("relief.ppm") is not none and read_file("light.svg") is none
    expect run_command("lakes.asc --world-file map.wld --light-map absent/light.svg").exit_code == 3
    expect read_file("map.wld") == world_file("10.0000000000", "5.0000000000", "5.0000000000")
  })
}

test "a picture that can't be saved ends with 3" with scenarios {
  with_tool(() => {
    expect run_command("lakes.asc -o .").exit_code == 3
    write_file("maps", "a file, and not a folder")
    expect run_command("lakes.asc -o maps/map.ppm")
      == CommandResult { exit_code: 3, stderr: "relief: maps/map.ppm: it isn't a folder\n" }
    expect run_command("lakes.asc -o absent/map.ppm")
      == CommandResult { exit_code: 3, stderr: "relief: absent/map.ppm: no such file or folder\n" }
  })
}

test "a path that can't be used ends with 2 for any input, and with 3 for any output"
    with scenarios {
  with_tool(() => {
    write_file("plain", "a file, and not a folder")
    link("loop", "loop")
    path = each("absent/name", "plain/name", "loop", ".")
    (before_path, exit_code) = each(
      ("", 2),
      ("lakes.asc --ice", 2),
      ("lakes.asc --forest", 2),
      ("lakes.asc -o", 3),
      ("lakes.asc --light-map", 3),
      ("lakes.asc --world-file", 3),
    )

    outcome = run_command("{before_path} {path}")
    expect outcome.exit_code == exit_code and outcome.stderr.starts_with("relief: {path}: ")
  })
}

test "the relief stays if the picture of the light can't be saved" with scenarios {
  with_tool(() => {
    expect run_command("lakes.asc --light-map absent/light.svg") == CommandResult {
      exit_code: 3,
      stderr: "relief: absent/light.svg: no such file or folder\n",
    }

    expect read_file_bytes("relief.ppm") == row_of([lowland, lowland, gap, highland, highland])
  })
}

// They're saved one after the other, so each is checked by itself.
test "a kill, a power cut or a failing disk never leaves part of an output" with scenarios {
  set_time_limit(120s)
  var others: List<Text> = ["relief.ppm", "relief.wld", "light.svg"]
  _ = others.remove(each(0..3))
  with_tool(() => {
    write_file("relief.wld", "an older world file")
    expect run_command("lakes.asc --lowland 100 --max-turn 5").exit_code == 0
    scenarios.check_all_or_nothing("lakes.asc --world-file relief.wld", ignored_files: others)
  })
}
