// A sheet is cut from the whole grid once that has been drawn.
import server/scenarios { CommandResult, read_file, read_file_bytes, run_command, write_file }
import ../main { lakes, outline, relief_pixels, with_tool, world_file }
import ../palette { missing_mark }
import ./tiles { missing_cells, write_diagonal, write_flanks }

test "a sheet is exactly its part of the whole, though the crest is off it" with scenarios {
  with_tool(() => {
    write_flanks()
    expect run_command("east.asc west.asc --azimuth 0") == CommandResult {}
    whole = relief_pixels(40, 24)
    options = "--azimuth 0 --sheet 400230,5100050,400300,5100150 --world-file map.wld"
    expect run_command("east.asc west.asc {options}") == CommandResult {}
    expect relief_pixels(7, 10) == whole.chunks(40).list()[9..19].flat_map(row => copy row[23..30])
    expect read_file("map.wld")
      == world_file("10.0000000000", "400235.0000000000", "5100145.0000000000")
  })
}

test "a sheet may reach past the tiles, and is marked as missing there" with scenarios {
  with_tool(() => {
    write_diagonal()
    expect run_command("a.asc b.asc --sheet -45,-15,5,15 --world-file map.wld") == CommandResult {}
    expect missing_cells(relief_pixels(5, 3)) == [0, 1, 2, 3, 4, 5, 6, 10, 11]
    expect read_file("light.svg")?.contains(`d="M0 0H5V1H0zM0 1H2V2H0zM0 2H2V3H0z"`) == true
    expect read_file("map.wld") == world_file("10.0000000000", "-45.0000000000", "5.0000000000")
  })
}

test "a sheet gets the whole's warnings, and may show only missing heights" with scenarios {
  with_tool(() => {
    write_file("ice.json", outline(40, 50))
    write_file("other.asc", lakes.replace("500 500", "500 600"))
    outcome = run_command("lakes.asc other.asc --ice ice.json --sheet 20,0,30,10")
    expect outcome.stderr.lines().size == 1 and outcome.stderr.contains("differ")
    expect relief_pixels(1, 1) == [missing_mark]
  })
}

test "a bad sheet is refused by its option's name, and nothing is saved" with scenarios {
  with_tool(() => {
    write_diagonal()
    edges =
      each("0,-20,30,0", "1,1,2,2", "-1e6,-1e6,1e6,1e6", "30,0,0,20", "0,0,30", "-inf,0,30,20")
    outcome = run_command("a.asc b.asc --sheet {edges} --world-file map.wld")
    expect outcome.exit_code == 2 and outcome.stderr.contains("--sheet")
    expect ["relief.ppm", "map.wld", "light.svg"].all(name => read_file_bytes(name) is none)
  })
}
