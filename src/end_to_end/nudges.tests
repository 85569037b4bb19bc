// The user's own turns of the light, as they show in the pictures.
import server/scenarios { CommandResult, read_file, read_file_bytes, run_command, write_file }
import ../main { relief_pixels, with_tool, world_file }
import ../model
import ../picture { Pixel }
import ../relief { bare_picture, draw_bare, plain }
import ../samples { Header, ground, mountains, with_gaps }
import ./tiles { small_tile, write_diagonal }

// Writes these columns of a hillside that's 21 cells square, and falls to the northeast.
fn write_hillside(name: Str, west: Int, south: Int, left: Int = 0, columns: Int = 21) {
  header = Header { columns, rows: 21, west: F64(west + 10 * left), south: F64(south) }
  write_file(name, header.file_by((x, y) => 2000 + 5 * (y - left - x)))
}

fn is_about(pixel: Pixel, red: u8, green: u8, blue: u8) -> Bool {
  model.is_alike(pixel, Pixel { red, green, blue })
}

test "a nudge turns the light in full near its point, and less farther out" with scenarios {
  with_tool(() => {
    write_hillside("hill.asc", 400_000, 5_100_000)
    expect run_command("hill.asc --highland 0 --nudge 400105,5100125,100,30") == CommandResult {}
    pixels = relief_pixels(21, 21)
    expect is_about(pixels[8 * 21 + 10], 238, 233, 221)
    expect is_about(pixels[8 * 21 + 15], 238, 233, 221)
    expect is_about(pixels[15 * 21 + 10], 231, 226, 218)
    expect is_about(pixels[8 * 21 + 20], 199, 198, 195)
  })
}

test "nudges add up where they overlap, in either order" with scenarios {
  with_tool(() => {
    write_hillside("neg.asc", -200, -300)
    (first, second) = ("--nudge -135,-195,80,30", "--nudge -75,-195,120,-10")
    expect run_command("neg.asc --highland 0 {first} {second}") == CommandResult {}
    (pixels, picture) = (relief_pixels(21, 21), read_file("light.svg"))
    expect is_about(pixels[10 * 21 + 6], 233, 228, 219)
    expect is_about(pixels[10 * 21 + 12], 208, 206, 202)
    expect is_about(pixels[10 * 21 + 17], 182, 182, 183)

    expect run_command("neg.asc --highland 0 {second} {first}") == CommandResult {}
    expect relief_pixels(21, 21) == pixels and read_file("light.svg") == picture
  })
}

test "a nudge adds to a ridge's turn, which the picture of the light shows with the same ridge"
    with scenarios {
  with_tool(() => {
    header = Header { columns: 41, rows: 41, west: 400_000.0, south: 5_100_000.0 }
    write_file("ridge.asc", header.file_by((x, _) => 2000 - 5 * (x - 20).abs()))
    expect run_command("ridge.asc --highland 0 --azimuth 0") == CommandResult {}
    (ridges, shade, arrow) = ("<path id='ridges'", "<path fill='#f4d2a", "<path id=\"arrows\"")
    before = [ridges, shade, arrow].map(light_map_line)

    nudged = "ridge.asc --highland 0 --azimuth 0 --nudge 400205,5100205,100.5,20"
    expect run_command(nudged) == CommandResult {}
    expect is_about(relief_pixels(41, 41)[20 * 41 + 23], 193, 192, 191)
    expect before[0] is not none and light_map_line(ridges) == before[0]
    expect light_map_line(arrow) != before[2]

    // Row 20 has the shade that's nearest to -15 degrees, as far as half the radius.
    expect before[1] is none and light_map_line(shade)?.contains("M15 20H26V21H15z") == true
  })
}

// Returns the path that starts like this in the picture of the light.
fn light_map_line(start: Str) -> Text? {
  copy (try (try read_file("light.svg")).cut_text(start).1).cut('>').0
}

test "no nudge takes the saved pixels or the picture of the light past --max-turn" with scenarios {
  with_tool(() => {
    write_hillside("hill.asc", 0, 0)
    (max_turn, sign) = (each(0, 10, 35, 90), each(-1, 1))
    options = "hill.asc --highland 0 --max-turn {max_turn}"
    expect run_command("{options} --nudge 0,0,1000,{sign * max_turn}") == CommandResult {}
    at_limit = read_file("light.svg")

    nudges = " --nudge 0,0,1000,{sign * 180}".repeat(each(1, 2))
    expect run_command("{options}{nudges}") == CommandResult {}
    expected = model.color(-0.5, 0.5, F64(315 + sign * max_turn))
    expect relief_pixels(21, 21).all(pixel => model.is_alike(pixel, expected))
    expect read_file("light.svg") == at_limit
  })
}

test "nudges change the shading where they reach, and no line, slope or other color" {
  terrain = with_gaps(mountains(1), [700, 701, 9000, 15_000])
  nudges = samples.patches(terrain, ["505,995,300,25.5", "805,995,200,-180"])
  (before, after) = (draw_bare(terrain, plain), draw_bare(terrain, plain, nudges))
  expect after.lines == before.lines and after.slopes == before.slopes

  var changed = 0
  for cell, pixel in after.picture.pixels {
    (x, y) = (cell % 150, cell / 150)
    if pixel != before.picture.pixels[cell] {
      changed += 1
      expect (x - 50).pow(2) + (y - 50).pow(2) < 900 or (x - 80).pow(2) + (y - 50).pow(2) < 400
    }

    slope = after.slopes[cell] else continue
    light = 315.0 + F64(after.light.turns[cell]) / 100.0
    expect model.is_alike(pixel, model.color(F64(slope.east) / 2e4, F64(slope.south) / 2e4, light))
  }

  expect changed > 2000
}

test "a nudge changes neither level ground nor the mark of a gap" {
  lake = with_gaps(ground(9, 9, (_, _) => 500.0), [40])
  nudges = samples.patches(lake, ["45,45,60,30"])
  expect draw_bare(lake, plain, nudges).picture == bare_picture(lake, plain)
}

test "a sheet is exactly its part of the nudged whole, though the point is off it" with scenarios {
  with_tool(() => {
    write_hillside("hill.asc", 400_000, 5_100_000)
    options = "--highland 0 --nudge 400105,5100125,100,30"
    expect run_command("hill.asc {options}") == CommandResult {}
    whole = relief_pixels(21, 21)

    write_hillside("west.asc", 400_000, 5_100_000, columns: 12)
    write_hillside("east.asc", 400_000, 5_100_000, left: 12, columns: 9)
    cut = "--sheet 400140,5100100,400210,5100150 --world-file map.wld"
    expect run_command("west.asc east.asc {options} {cut}") == CommandResult {}
    expect relief_pixels(7, 5) == whole.chunks(21).list()[6..11].flat_map(row => copy row[14..21])
    expect read_file("map.wld")
      == world_file("10.0000000000", "400145.0000000000", "5100145.0000000000")
  })
}

test "a nudge that reaches no cell gets a warning, and the pictures are drawn as without it"
    with scenarios {
  with_tool(() => {
    write_file("a.asc", small_tile(0.0, 0.0, "100 95 90 105 100 95"))
    expect run_command("a.asc -o plain.ppm --light-map plain.svg") == CommandResult {}
    expect run_command("a.asc --nudge -5,5,10,12.5 --world-file map.wld") == CommandResult {
      stderr: "relief: warning: --nudge -5,5,10,12.5 reaches no cell. Are its coordinates in the same system as the grid's?\n",
    }

    expect read_file_bytes("relief.ppm") == read_file_bytes("plain.ppm")
    expect read_file("light.svg") == read_file("plain.svg")
    expect read_file("map.wld") == world_file("10.0000000000", "5.0000000000", "15.0000000000")
  })
}

test "a nudge's warning goes by the rectangle around the tiles, whatever the sheet" with scenarios {
  with_tool(() => {
    write_diagonal()

    // These are off the sheet, between the tiles, on the sheet past the tiles, and between centers.
    nudges = ["25,15,1,5", "-25,15,1,5", "-45,-15,1,5", "10,10,7,5"].map(it => "--nudge {it}")
    outcome = run_command("a.asc b.asc --sheet -50,-20,0,0 {nudges.join(" ")}")
    expect outcome.exit_code == 0
    [first, second] = outcome.stderr.lines() else panic("expected two warnings")
    expect first.contains("{nudges[2]} reaches no cell")
    expect second.contains("{nudges[3]} reaches no cell")
  })
}

test "a bad nudge is refused by its option's name, and nothing is saved" with scenarios {
  with_tool(() => {
    write_file("a.asc", small_tile(0.0, 0.0, "100 95 90 105 100 95"))
    bad = each("15,5,0,10", "15,5,20,10 --nudge 15,5,20", "15,5,20,180.5", "-inf,5,20,10", "")
    outcome = run_command("a.asc --world-file map.wld --nudge {bad}")
    expect outcome.exit_code == 2 and outcome.stderr.contains("--nudge")
    expect ["relief.ppm", "map.wld", "light.svg"].all(name => read_file_bytes(name) is none)
  })
}
