// Several tiles are drawn as one grid.
import server/scenarios { CommandResult, read_file, read_file_bytes, run_command, write_file }
import ../main { lakes, outline, refused, relief_pixels, with_tool, world_file }
import ../palette { missing_mark }
import ../picture { Pixel }
import ../samples { Header, brightness }

// Returns a tile of 3 by 2 cells.
pub fn small_tile(west: F64, south: F64, heights: Str, cell_size: F64 = 10.0) -> Text {
  Header { columns: 3, rows: 2, west, south, cell_size, missing_mark: -9999 }.file(heights)
}

// Writes the two flanks of a ridge, as tiles whose headers have different styles.
pub fn write_flanks() {
  west = Header { columns: 20, rows: 24, west: 400_000.0, south: 5_100_000.0, missing_mark: -9999 }
  write_file("west.asc", west.file_by((x, _) => 800 + 5 * x))

  east = Header {
    ..west,
    west: 400_205.0,
    south: 5_100_005.0,
    anchor: :center,
    missing_mark: -32_768,
  }

  write_file("east.asc", east.file_by((x, y) => if (x, y) == (13, 3) {
    -32_768
  } else {
    900 - 5 * x
  }))
}

// Writes two tiles that meet only at a corner.
pub fn write_diagonal() {
  write_file("a.asc", small_tile(-30.0, -20.0, "100 101 102 103 104 105"))
  write_file("b.asc", small_tile(0.0, 0.0, "110 111 112 113 114 115"))
}

pub fn missing_cells(pixels: [Pixel]) -> List<Int> {
  List.filled_by(pixels.size, at => at).filter(at => pixels[at] == missing_mark)
}

test "a ridge along the join of two tiles shows" with scenarios {
  with_tool(() => {
    write_flanks()
    expect run_command("east.asc west.asc --azimuth 0 --world-file map.wld") == CommandResult {}
    expect read_file("map.wld")
      == world_file("10.0000000000", "400005.0000000000", "5100235.0000000000")
    pixels = relief_pixels(40, 24)
    expect missing_cells(pixels) == [3 * 40 + 33]
    expect brightness(pixels[12 * 40 + 15]) - brightness(pixels[12 * 40 + 25]) == 168
  })
}

test "tiles that overlap fill each other's gaps, with one warning where they differ"
    with scenarios {
  with_tool(() => {
    write_file("a.asc", small_tile(1000.0, 2000.0, "500 500 500 500 500 -9999", 2.5))
    write_file("b.asc", small_tile(1002.51, 2000.0, "503 -9999 500 500 500 500", 2.5))
    expect run_command("a.asc b.asc --world-file map.wld") == CommandResult {
      stderr: "relief: warning: the tiles differ by over a metre in 1 cell. The first known height is drawn.\n",
    }

    expect read_file("map.wld") == world_file("2.5000000000", "1001.2500000000", "2003.7500000000")
    pixels = relief_pixels(4, 2)
    expect missing_cells(pixels).is_empty() and pixels.all(pixel => pixel == pixels[0])

    write_file("c.asc", small_tile(1000.0, 2000.0, "500 510 500 498 501 500", 2.5))
    warning = run_command("a.asc b.asc c.asc").stderr
    expect warning.lines().size == 1 and warning.contains(" in 2 cells.")
  })
}

test "a tile that doesn't fit is refused, and nothing is saved" with scenarios {
  with_tool(() => {
    (west, cell_size, message) = each(
      (35.0, 10.0, "b.asc: its cells don't line up with the first tile's"),
      (30.0, 5.0, "b.asc: its cell size isn't the first tile's"),
      (4e8, 10.0, "the tiles are too far apart, with over 50 million cells that none of them has"),
    )

    write_file("a.asc", small_tile(0.0, 0.0, "100 101 102 103 104 105"))
    write_file("b.asc", small_tile(west, 0.0, "103 104 105 106 107 108", cell_size))
    expect run_command("a.asc b.asc --world-file map.wld") == refused(message)
    expect ["relief.ppm", "map.wld", "light.svg"].all(name => read_file_bytes(name) is none)
    expect run_command("--world-file map.wld").exit_code == 2
  })
}

test "the warnings go by all the tiles together" with scenarios {
  with_tool(() => {
    write_file("east.asc", lakes.replace("xllcorner 0", "xllcorner 50"))
    write_file("ice.json", outline(60, 70))
    expect run_command("lakes.asc east.asc --ice ice.json") == CommandResult {}

    write_file("a.asc", small_tile(7.5, 46.0, "1 2 3 4 5 6", 0.001))
    write_file("b.asc", small_tile(7.503, 46.0, "1 2 3 4 5 6", 0.001))
    warning = run_command("a.asc b.asc").stderr
    expect warning.lines().size == 1 and warning.contains("a.asc seems to be in degrees")
  })
}
