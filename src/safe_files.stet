// Reads and saves the user's files, so that no output replaces an input or another output.
import io
import ./opening

pub type Failure = bad_input(Text) | not_saved(Text)

// They're saved in this order.
pub type Output = relief | world_file | light_map

pub data Outputs { relief: Path, world_file: Path?, light_map: Path }

fn Outputs.path_of(self, output: Output) -> Path? {
  match output {
    :relief => @relief
    :world_file => @world_file
    :light_map => @light_map
  }
}

fn Outputs.paths(self) -> List<Path> {
  claim result.has(@relief) and result.has(@light_map)
  claim if @world_file is some(path) { result.has(path) }

  Output.all.filter_map(output => @path_of(output))
}

// Refuses what it can before anything is read or saved. The outputs are compared with each other
// first, so that a bad output path isn't blamed on an input.
pub fn check_places(outputs: Outputs, inputs: [Path]) {
  refuse_two_outputs_in_one_file(outputs)
  paths = outputs.paths()
  for at, path in paths {
    invariant every done in paths[..at] { holds_an_input(done) returned false }

    refuse_lookalike_of_an_input(path, inputs)
  }
}

pub fn read_input(input: Path, outputs: Outputs) -> List<u8> {
  paths = outputs.paths()
  for at, path in paths {
    invariant every done in paths[..at] { io.is_same_file(input, done) returned false }

    refuse_named_input(path, input)
  }

  io.read(input) catch e { fail Failure.bad_input(e.unquoted()) }
}

pub fn save_all(outputs: Outputs, contents_of: fn(Output) -> List<u8>) {
  for at, output in Output.all {
    path = outputs.path_of(output) else continue

    // A link to a file that didn't exist yet only shows where it leads once that file is saved.
    if at > 0 { refuse_two_outputs_in_one_file(outputs) }
    io.save(path, contents_of(output)) catch e { fail Failure.not_saved(e.unquoted()) }
  }
}

// If all of them share a file, the message names the first and the last.
fn refuse_two_outputs_in_one_file(outputs: Outputs) {
  paths = outputs.paths()
  for at, earlier in paths {
    for later in reverse paths[at + 1..] {
      is_shared = is_same_place(earlier, later) catch e { fail Failure.not_saved(e.unquoted()) }
      if is_shared { fail would_overwrite(earlier, later) }
    }
  }
}

// `io.is_same_file` alone would miss two names for a file that doesn't exist yet.
fn is_same_place(a: Path, b: Path) -> Bool {
  io.is_same_file(a, b) or (io.is_within(a, b) and io.is_within(b, a))
}

// Refuses an output that's this very input, whatever is in it.
fn refuse_named_input(output: Path, input: Path) {
  is_same = io.is_same_file(input, output) catch e { fail Failure.bad_input(e.unquoted()) }
  if is_same { fail would_overwrite(input, output) }
}

// Refuses an output whose place holds any tile or outline. If an output's name is left out, as in
// `-o tiles/*.asc`, the first tile takes its place, and isn't named as an input.
fn refuse_lookalike_of_an_input(output: Path, inputs: [Path]) {
  is_input = holds_an_input(output) catch e { fail Failure.not_saved(e.unquoted()) }
  if not is_input { return }

  // If it was named as an input too, the message gives that name.
  for input in inputs { refuse_named_input(output, input) }
  fail Failure.bad_input("saving {output} would overwrite a tile or an outline")
}

pub fn holds_an_input(path: Path) -> Bool uses files.read {
  stat = io.stat(path) else return false
  if stat.kind != :file or stat.size == 0 { return false }

  file = io.open(path)
  var size = 4096
  while file.read_exact(0, size) is some(start) {
    if opening.is_enough(start) { return opening.is_like_an_input(start) }
    size *= 2
  }

  opening.is_like_an_input(file.read_all())
}

fn would_overwrite(kept: Path, output: Path) -> Failure {
  :bad_input("saving {output} would overwrite {kept}")
}
