// These tests run the real main on a simulated machine. Those in end_to_end/ share their helpers.
import file_details
import server/scenarios { CommandResult, read_file, read_file_bytes, run_command, write_file }
import ./model
import ./picture { Pixel }
import ./samples { Axis, Header, ascii_file, brightness, bumps, ground, resized, roof }

const five_cells = Header { columns: 5, rows: 1 }

// Two lakes at different heights, with a gap between them.
pub const lakes = five_cells.file("500 500 -9999 900 900")

pub const lowland: List<u8> = [190, 209, 184]
const midland: List<u8> = [224, 222, 196]
pub const highland: List<u8> = [232, 227, 219]
const low_forest: List<u8> = [150, 188, 146]
const ice: List<u8> = [226, 240, 250]
pub const gap: List<u8> = [255, 0, 255]

pub fn with_tool(scene: fn()) {
  scenarios.run(main, autostart: false, files: [("lakes.asc", lakes)], scene)
}

pub fn row_of(pixels: [List<u8>]) -> List<u8> {
  concat(["P6\n{pixels.size} 1\n255\n", pixels.flat_map(it => it)])
}

pub fn outline(west: Int, east: Int) -> Text {
  `{"type":"Polygon","coordinates":` + "[[[{west},0],[{east},0],[{east},10],[{west},10]]]}"
}

pub fn refused(message: Str) -> CommandResult {
  CommandResult { exit_code: 2, stderr: "relief: {message}\n" }
}

// Runs the command on this ground with full contrast everywhere, and returns the saved pixels.
pub fn saved_pixels(terrain: Grid, options: Str) -> List<Pixel> {
  pixels_from(terrain, "--lowland 0 --highland 1 {options}")
}

pub fn pixels_from(terrain: Grid, options: Str) -> List<Pixel> {
  write_file("in.asc", ascii_file(terrain))
  expect run_command("in.asc {options}") == CommandResult {}
  relief_pixels(terrain.shape.columns, terrain.shape.rows)
}

pub fn relief_pixels(columns: Int, rows: Int) -> List<Pixel> {
  file = read_file_bytes("relief.ppm") else panic("expected a relief")
  pixels = file.strip_prefix("P6\n{columns} {rows}\n255\n") else panic("expected another header")
  pixels.chunks(3).map(it => Pixel { red: it[0], green: it[1], blue: it[2] })
}

// Returns the brightness of each of these pixels.
pub fn brightnesses(terrain: Grid, options: Str, places: [(Int, Int)]) -> List<Int> {
  pixels = pixels_from(terrain, options)
  places.map(((x, y)) => brightness(pixels[terrain.shape.cell(x, y)]))
}

// Returns the world file for a cell size, an x and a y, which each have their ten decimals.
pub fn world_file(cell_size: Str, x: Str, y: Str) -> Text {
  "{cell_size}\n0.0000000000\n0.0000000000\n-{cell_size}\n{x}\n{y}\n"
}

pub fn link(name: Path, target: Path) {
  scenarios.main_host().edit_disk(disk => {
    with Fs, Disk, FileInfo, FileControl = edit disk {
      file_details.make_symlink(target, name) catch e { panic("can't link: {e}") }
    }
  })
}

test "saves the relief with a pixel for each cell" with scenarios {
  with_tool(() => {
    expect run_command("lakes.asc").exit_code == 0
    expect read_file_bytes("relief.ppm") == row_of([lowland, lowland, gap, highland, highland])
  })
}

test "a grid with no heights at all is drawn as one gap" with scenarios {
  with_tool(() => {
    write_file("void.asc", five_cells.file("nan nan nan nan nan"))
    expect run_command("void.asc").exit_code == 0
    expect read_file_bytes("relief.ppm") == row_of([gap, gap, gap, gap, gap])
  })
}

test "saves a picture of the light, with the direction and the limit that were asked for"
    with scenarios {
  with_tool(() => {
    expect run_command("lakes.asc").exit_code == 0
    expect read_file("light.svg")?.contains("from 315°, and may turn 35° either way") == true
    expect run_command("lakes.asc --azimuth 300 --max-turn 20 --light-map l.svg").exit_code == 0
    expect read_file("l.svg")?.contains("from 300°, and may turn 20° either way") == true
  })
}

test "the saved pictures are the ones that the options ask for" with scenarios {
  with_tool(() => {
    palette = Palette { lowland: 0, highland: 1000 }
    (options, settings) = each(
      (
        "",
        relief.Settings {
          azimuth: 315,
          max_turn: 35,
          scale: 4,
          reach: 2,
          cliff_angle: 50,
          palette,
        },
      ),
      (
        "--azimuth 283 --max-turn 17 --ridge-scale 3 --smooth 1 --cliff 28",
        relief.Settings {
          azimuth: 283,
          max_turn: 17,
          scale: 3,
          reach: 1,
          cliff_angle: 28,
          palette,
        },
      ),
    )

    terrain = ground(40, 30, (x, y) => 900.0 - 8.0 * (x - y).abs() + 3.0 * bumps(x, y))
    drawn = relief.draw(terrain, samples.all_bare(terrain), settings)
    expect saved_pixels(terrain, options) == drawn.picture.pixels
    expect read_file("light.svg")
      == light_map.svg(terrain, drawn.lines, drawn.light, window.whole(terrain.shape))
  })
}

test "the options for ridges, smoothing and cliffs each change the relief" with scenarios {
  with_tool(() => {
    ridge = Header { columns: 40, rows: 40 }.file_by((x, y) => {
      900 - 5 * (x - y).abs() + (40 * y + x).pow(2) % 7
    })

    write_file("ridge.asc", ridge)
    expect run_command("ridge.asc") == CommandResult {}
    option = each("--max-turn 0", "--azimuth 270", "--ridge-scale 30", "--smooth 0", "--cliff 20")
    expect run_command("ridge.asc -o other.ppm {option}") == CommandResult {}
    expect read_file_bytes("other.ppm") != read_file_bytes("relief.ppm")
  })
}

test "the saved pixels are lit from within --max-turn of --azimuth, and use that room"
    with scenarios {
  with_tool(() => {
    (azimuth, max_turn) = each((315, 35), (300, 20), (11, 3), (350, 40), (128, 0))
    bearing = F64(azimuth)
    ridge = roof(bearing, 0.8)
    pixels = saved_pixels(ridge, "--azimuth {azimuth} --max-turn {max_turn} --smooth 0")
    for cell, pixel in pixels {
      across = Axis.through_middle(61, bearing).right(F64(cell % 61), F64(cell / 61))
      if across.abs() < 1.5 { continue }

      // Each flank is a plane, and the farther the light turns its way, the brighter it is.
      fall = if across > 0.0 { 0.8 } else { -0.8 }
      (east, south) = (-fall * bearing.to_radians().cos(), -fall * bearing.to_radians().sin())
      [first, last, most_of_the_way] = [-1.0, 1.0, -0.9].map(share => {
        brightness(model.color(east, south, bearing + share * F64(max_turn)))
      }) else panic("a map keeps its size")

      expect min(first, last) - 1 <= brightness(pixel) <= max(first, last) + 1
      if across.abs() < 3.0 and 20 <= cell % 61 <= 40 and 20 <= cell / 61 <= 40 {
        expect (brightness(pixel) - first).abs() <= (most_of_the_way - first).abs() + 1
      }
    }
  })
}

test "a hillside is shaded by its true steepness, whatever the cell size" with scenarios {
  with_tool(() => {
    hillside = ground(4, 4, (x, y) => 100.0 + 3.0 * x - 7.0 * y)
    for pixel in saved_pixels(resized(hillside, each(0.5, 10.0, 25.0, 90.0)), "") {
      expect model.is_alike(pixel, model.color(0.3, -0.7, 315.0))
    }
  })
}

test "the user can choose the file, and the heights that the tints span" with scenarios {
  with_tool(() => {
    expect run_command("lakes.asc -o map.ppm --lowland 100 --highland 900").exit_code == 0
    expect read_file_bytes("map.ppm") == row_of([midland, midland, gap, highland, highland])
  })
}

test "a grid that's all above --highland, or all below --lowland, has just that look"
    with scenarios {
  with_tool(() => {
    expect run_command("lakes.asc --highland {each(-30_000, 400, 500)}").exit_code == 0
    expect read_file_bytes("relief.ppm") == row_of([highland, highland, gap, highland, highland])
    expect run_command("lakes.asc --lowland {each(900, 1000)}").exit_code == 0
    expect read_file_bytes("relief.ppm") == row_of([lowland, lowland, gap, lowland, lowland])
  })
}

test "ice and forest are tinted, but a gap under them stays marked" with scenarios {
  with_tool(() => {
    write_file("ice.json", outline(20, 40))
    write_file("forest.json", outline(10, 30))
    expect run_command("lakes.asc --ice ice.json --forest forest.json").stderr == ""
    expect read_file_bytes("relief.ppm") == row_of([lowland, low_forest, gap, ice, highland])
  })
}

test "ice lies over forest, a hole in the forest is bare, and a gap under ice stays marked"
    with scenarios {
  with_tool(() => {
    write_file("flat.asc", ascii_file(samples.with_gaps(ground(6, 1, (_, _) => 500.0), [4])))
    write_file("ice.json", outline(30, 50))
    rings = "[[[10,0],[40,0],[40,10],[10,10],[10,0]],[[21,1],[29,1],[29,9],[21,9],[21,1]]]"
    write_file("forest.json", `{"type":"Polygon","coordinates":` + "{rings}}")
    options = "--ice ice.json --forest forest.json --lowland 600 --highland 900"
    expect run_command("flat.asc {options} --world-file map.wld") == CommandResult {}
    expect read_file_bytes("relief.ppm")
      == row_of([lowland, low_forest, lowland, ice, gap, lowland])
    expect read_file("map.wld") == world_file("10.0000000000", "5.0000000000", "5.0000000000")
  })
}

test "outlines that miss the grid get a warning" with scenarios {
  with_tool(() => {
    write_file("far.json", outline(700, 800))
    outcome = run_command("lakes.asc {each("--ice", "--forest")} far.json --world-file map.wld")
    expect outcome.exit_code == 0
    expect outcome.stderr.starts_with("relief: warning: far.json covers no cell.")
    expect read_file("map.wld") == world_file("10.0000000000", "5.0000000000", "5.0000000000")
  })
}

test "a grid in degrees gets a warning" with scenarios {
  with_tool(() => {
    header = Header { columns: 2, rows: 1, west: 7.5, south: 46.0, cell_size: 0.000833 }
    write_file("srtm.asc", header.file("1 2"))
    outcome = run_command("srtm.asc --world-file map.wld")
    expect outcome.exit_code == 0
    expect outcome.stderr.starts_with("relief: warning: srtm.asc seems to be in degrees")
    expect read_file("map.wld") == world_file("0.0008330000", "7.5004165000", "46.0004165000")
  })
}

test "bad input is refused, and nothing is saved" with scenarios {
  with_tool(() => {
    write_file("short.asc", five_cells.file("1 2 3"))
    expect run_command("short.asc") == refused("short.asc: expected 5 by 1 heights, but found 3")
    expect run_command("absent.asc") == refused("absent.asc: no such file or folder")
    expect run_command("lakes.asc --forest short.asc").stderr.starts_with("relief: short.asc: ")
    expect run_command("lakes.asc --max-turn 91").exit_code == 2
    expect run_command("lakes.asc --azimuth 361").exit_code == 2
    expect run_command("lakes.asc --lowland 900 --highland 500").exit_code == 2
    expect read_file_bytes("relief.ppm") is none
  })
}

test "an undeclared mark, a line for an outline or equal --lowland and --highland saves nothing"
    with scenarios {
  with_tool(() => {
    write_file("void.asc", five_cells.file("500 -32768 502 503 504"))
    write_file("path.json", `{"type":"LineString","coordinates":[[0,0],[20,20]]}`)
    (arguments, hint) = each(
      ("void.asc", "NODATA_value"),
      ("lakes.asc --ice path.json", "Polygon"),
      ("lakes.asc --lowland 900 --highland 900", "--lowland"),
    )

    outcome = run_command("{arguments} --world-file map.wld")
    expect outcome.exit_code == 2 and outcome.stderr.contains(hint)
    expect ["relief.ppm", "map.wld", "light.svg"].all(name => read_file_bytes(name) is none)
  })
}
