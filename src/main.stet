// The command: it reads the files that the user names, and saves the pictures.
import cli
import io
import system
import ./ascii_grid
import ./cover
import ./crispness
import ./folds
import ./geojson { Polygon }
import ./grid { Grid, Height }
import ./light_map
import ./mosaic { Misfit, Mosaic }
import ./nudge { Nudge, Patch }
import ./palette { Palette, missing_mark }
import ./relief
import ./safe_files { Failure, Outputs, holds_an_input }
import ./sheet
import ./smoothing
import ./steering
import ./tile { Tile }
import ./window { Window }

// Shades mountain terrain as a background for trail maps.
data Options {
  heights: TileFiles,  // Esri ASCII grids in metres, which are drawn as one
  ice: List<cli.File>,  // outlines of ice, as GeoJSON in the grid's coordinates
  forest: List<cli.File>,  // outlines of forest, likewise
  out: cli.File?,  // where to save the relief, as PPM (default: relief.ppm)
  light_map: cli.File?,  // where to save the picture of the turns, as SVG (default: light.svg)
  world_file: cli.File?,  // where to save six lines that place the relief on a map
  sheet: sheet.Edges?,  // the rectangle to show, in the grid's coordinates (default: all of it)
  azimuth: steering.Azimuth = 315,  // where the light comes from, clockwise from north
  max_turn: steering.MaxTurn = 35,  // how far the light may swing from there
  nudge: List<Nudge>,  // turn the light clockwise around a point, within --max-turn
  ridge_scale: folds.Scale = 4,  // much narrower ridges count as bumps
  smooth: smoothing.Reach = 2,  // how far to smooth minor bumps
  cliff: crispness.CliffAngle = 50,  // ground this steep isn't smoothed
  lowland: Metres?,  // the height with the softest contrast (default: the lowest)
  highland: Metres?,  // the height with full contrast (default: the highest)
} where is_rising(lowland, highland), "--lowland must be below --highland"

Options is cli.Cli {
  heights as "HEIGHTS"
  ice as "--ice FILE"
  forest as "--forest FILE"
  out as "-o --out FILE"
  light_map as "--light-map FILE"
  world_file as "--world-file FILE"
  sheet as "--sheet WEST,SOUTH,EAST,NORTH"
  azimuth as "--azimuth DEGREES"
  max_turn as "--max-turn DEGREES"
  nudge as "--nudge X,Y,RADIUS,DEGREES"
  ridge_scale as "--ridge-scale CELLS"
  smooth as "--smooth CELLS"
  cliff as "--cliff DEGREES"
  lowland as "--lowland METRES"
  highland as "--highland METRES"
}

type TileFiles = List<cli.File> where it.size > 0
type Metres = Int where -30_000 <= it <= 30_000

fn is_rising(low: Metres?, high: Metres?) -> Bool {
  if low is some(start) and high is some(end) { start < end } else { true }
}

claim never uses files except [run]

fn main() -> u8 {
  options = cli.read<Options>("relief") catch e { return cli.report(e) }
  outputs = Outputs {
    relief: options.out?.path() else "relief.ppm",
    world_file: options.world_file?.path(),
    light_map: options.light_map?.path() else "light.svg",
  }

  run(options, outputs) catch failure {
    return match failure {
      :bad_input(message) => io.report(2, "relief: {system.unquoted_line(message)}")
      :not_saved(message) => io.report(3, "relief: {system.unquoted_line(message)}")
    }
  }

  0
}

// The claims name each output themselves, so they'd fail if safe_files.stet's list left one out.
fn run(options: Options, outputs: Outputs) {
  // An input is never overwritten: only the outputs are saved, and none is a file that's read.
  claim never uses files except [io.read, io.save, io.is_same_file, io.is_within, holds_an_input]
  claim before io.save(path, _, _) {
    path == outputs.relief or some(path) == outputs.world_file or path == outputs.light_map
  }

  claim before io.read(input, _) {
    io.is_same_file(input, outputs.relief) returned false
      and io.is_same_file(input, outputs.light_map) returned false
  }

  claim before io.read(input, _) {
    if outputs.world_file is some(path) { io.is_same_file(input, path) returned false }
  }

  // Nor is anything saved until all of the inputs have been read.
  claim before io.read(_, _) { io.save never called }

  // Nor is a file that only looks like an input, and that's known before anything is saved.
  claim before io.save(_, _, _) {
    holds_an_input(outputs.relief) returned false
      and holds_an_input(outputs.light_map) returned false
  }

  claim before io.save(_, _, _) {
    if outputs.world_file is some(path) { holds_an_input(path) returned false }
  }

  inputs = (options.heights + options.ice + options.forest).map(file => file.path())
  safe_files.check_places(outputs, inputs)

  survey = read_survey(options.heights, outputs)
  shown = options.cells_shown(survey)
  terrain = survey.whole.terrain
  ice = options.ice.flat_map(file => read_outlines(file.path(), outputs, terrain))
  forest = options.forest.flat_map(file => read_outlines(file.path(), outputs, terrain))
  covers = cover.from_outlines(terrain, ice, forest)
  nudges = options.nudge.filter_map(given => place_nudge(given, survey.whole))

  // A sheet is only cut once the whole is drawn, so that nothing depends on where its edges lie.
  drawn = relief.draw(terrain, covers, options.settings(terrain), nudges)
  safe_files.save_all(outputs, output => match output {
    :relief => drawn.picture.cut(shown, missing_mark).ppm()
    :world_file => survey.whole.lattice.from_cell(shown.left, shown.top).world_file().into_bytes()
    :light_map => light_map.svg(terrain, drawn.lines, drawn.light, shown).into_bytes()
  })
}

fn Options.cells_shown(self, survey: Mosaic) -> Window {
  edges = @sheet else return window.whole(survey.whole.terrain.shape)
  sheet.cells(edges, survey) catch refusal { fail Failure.bad_input("--sheet {refusal.message}") }
}

fn Options.settings(self, terrain: Grid) -> relief.Settings {
  // Each option means what the user typed.
  claim result.azimuth == @azimuth and result.max_turn == @max_turn
  claim result.scale == @ridge_scale and result.reach == @smooth and result.cliff_angle == @cliff
  claim if @lowland is some(metres) { result.palette.lowland == 1000 * metres }
  claim if @highland is some(metres) { result.palette.highland == 1000 * metres }

  relief.Settings {
    azimuth: @azimuth,
    max_turn: @max_turn,
    scale: @ridge_scale,
    reach: @smooth,
    cliff_angle: @cliff,
    palette: @palette(terrain),
  }
}

fn Options.palette(self, terrain: Grid) -> Palette {
  (lowest, highest) = terrain.height_range() else (0, 0)  // With no heights, no tint is used.
  highland = @highland.map(height_of) else highest

  // A grid may lie wholly above --highland, and its lowest ground is then no lowland.
  below_highland = @highland.map(metres => height_of(max(metres - 1, -30_000))) else lowest
  Palette {
    lowland: @lowland.map(height_of) else if lowest < highland { lowest } else { below_highland },
    highland,
  }
}

fn height_of(metres: Metres) -> Height { i32(metres * 1000) }

fn read_survey(files: TileFiles, outputs: Outputs) -> Mosaic {
  tiles = files.map(file => read_tile(file.path(), outputs))
  survey = mosaic.join(tiles) catch misfit { fail Failure.bad_input(explain(misfit, files)) }
  if survey.whole.terrain.placement.looks_like_degrees() {
    path = files[0].path()
    warn("{path} seems to be in degrees, so slopes will be far too steep. Project it to metres.")
  }

  if survey.disputed > 0 {
    cells = if survey.disputed == 1 { "1 cell" } else { "{survey.disputed} cells" }
    warn("the tiles differ by over a metre in {cells}. The first known height is drawn.")
  }

  survey
}

fn read_tile(path: Path, outputs: Outputs) -> Tile {
  contents = safe_files.read_input(path, outputs)
  ascii_grid.parse(contents) catch e { fail Failure.bad_input("{path}: {e.message}") }
}

fn explain(misfit: Misfit, files: [cli.File]) -> Text {
  match misfit {
    :other_cell_size(at) => "{files[at].path()}: its cell size isn't the first tile's"
    :out_of_line(at) => "{files[at].path()}: its cells don't line up with the first tile's"
    :far_apart => "the tiles are too far apart, with over 50 million cells that none of them has"
  }
}

fn read_outlines(path: Path, outputs: Outputs, terrain: Grid) -> List<Polygon> {
  contents = safe_files.read_input(path, outputs)
  polygons = geojson.parse(contents) catch e { fail Failure.bad_input("{path}: {e}") }
  if not cover.covers_any_cell(terrain, polygons) {
    warn("{path} covers no cell. Are its coordinates in the same system as the grid's?")
  }

  polygons
}

fn place_nudge(given: Nudge, whole: Tile) -> Patch? {
  patch = given.on(whole.lattice, whole.terrain.shape)
  if patch is none {
    warn("--nudge {given} reaches no cell. Are its coordinates in the same system as the grid's?")
  }

  patch
}

fn warn(message: Str) { io.print_error("relief: warning: {message}") }
