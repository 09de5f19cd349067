// The command line and the files. No other module reaches outside the program.
import cli
import cores
import io
import markup
import system
import ./picture
import ./plan { BadPlan, Plan }
import ./pressure
import ./raster
import ./report
import ./results { Analysis, MapFiles, excluded_name }
import ./rows { Problem }
import ./simulation
import ./survey { Herd, RangeMap }
import ./tracks { Collector, Piece, Track }

// Estimates where a conservancy's herds spend their time.
type Command =
  | map(plan: cli.File, fixes: cli.FileOrDash, MapOptions)  // map each season's ranges
  | pressure(plan: cli.File, fixes: cli.FileOrDash, PressureOptions)  // map each species' grazing
  | simulate(plan: cli.File, SimulateOptions)  // print made-up fixes for the plan's map

data MapOptions {
  out: cli.File,      // the folder for the maps and lists
  threads: Threads?,  // use at most this many, instead of one for each core
}

data PressureOptions {
  out: cli.File,      // the folder for the maps and lists
  threads: Threads?,  // use at most this many, instead of one for each core
  fill: Bool,         // take untracked animals to go where the rest of their species went
}

data SimulateOptions {
  herds: simulation.Positive = 12,          // how many herds to track
  years: simulation.Years = 5,              // for how long
  every_minutes: simulation.Positive = 60,  // the time between fixes
  seed: Int = 1,                            // the same seed gives the same fixes
}

type Threads = Int where it >= 1

Command is cli.Cli
MapOptions is cli.Cli { out as "-o --out FOLDER" }
PressureOptions is cli.Cli { out as "-o --out FOLDER" }

type BadInput { message: Text }

fn read_plan(file: cli.File) -> Plan {
  source = io.read(file.path()) catch e { fail BadInput { message: "{e.unquoted()}" } }
  Plan.parse(source) catch bad { fail BadInput { message: "{file}: {bad.message}" } }
}

const piece_bytes = 384 << 10

// Returns the input as far as `end_of` says, or all that's left. It's empty only at the end.
fn next_piece(edit input: io.Reader, end_of: fn([u8]) -> Int?) -> List<u8> {
  var wanted = piece_bytes
  loop {
    available = input.fill(wanted)
    end = end_of(input.buffered())
    if end is not none or available < wanted {
      piece = copy input.buffered()[..(end else available)]
      input.skip(piece.size)
      return piece
    }

    wanted = 2 * available
  }
}

fn next_rows(edit input: io.Reader) -> List<u8>? {
  piece = next_piece(edit input, rows.end_of_rows)
  if piece.is_empty() { none } else { piece }
}

type NotUtf8 {}

fn collect_tracks(take input: io.Reader) -> List<Track> {
  header = next_piece(edit input, rows.end_of_header)
  empty = Collector(header.utf8() else fail NotUtf8 {})
  columns = empty.columns
  (collected, _) = cores.fold_stream(
    input,
    next_rows,
    :in_order,
    empty,
    bytes => Piece(bytes.utf8() else fail NotUtf8 {}, columns),
    (edit collector, take piece) => collector.add(piece),
  )

  collected.finish()
}

// Also returns the file that the fixes are in, which standard input may be redirected from.
fn read_fixes(file: cli.FileOrDash) -> (List<Track>, io.Stat?) {
  if file.path() is some(path) {
    (collect_tracks(io.reader(path)), io.stat(path))
  } else if io.open_stdin() is some(redirected) {
    (collect_tracks(redirected.reader()), redirected.stat())
  } else {
    // This may still be a file, if it's partly read or is open for writing too.
    (collect_tracks(io.stdin()), io.stat("/dev/stdin"))
  }
}

fn read_tracks(file: cli.FileOrDash) -> (List<Track>, io.Stat?) {
  read_fixes(file) catch failure {
    fail BadInput {
      message: match failure {
        io.Error(e) => "{e.unquoted()}"
        NotUtf8(_) => "{file}: it isn't UTF-8"
        Problem(e) => "{file}: line {e.line}: {e.message}"
      },
    }
  }
}

// `safe_names` are those that were found to replace no input.
type Output { folder: Path, safe_names: Set<Text> }

// Refuses a folder in which any of these files would replace an input.
fn Output.new(folder: Path, names: [Text], inputs: [io.Stat]) -> Output {
  for name in names {
    existing = io.stat("{folder}/{name}") else continue
    if inputs.any(input => input.is_same_file(existing)) {
      fail BadInput { message: "{name} would replace an input" }
    }
  }

  Output { folder, safe_names: Set.of(names) }
}

// Each file is replaced whole. It isn't synced, since it can be made again.
fn Output.save(self, name: Str, write: fn(fn([u8]) fails io.Error) fails io.Error) {
  require @safe_names.has(name)  // A file that wasn't listed beforehand could be an input.

  io.save_with("{@folder}/{name}", durable: false, fill: write)
}

fn Output.save_map(self, files: MapFiles, range_map: RangeMap, drawn_zones: [Html], plan: Plan) {
  cells = range_map.amounts.cells
  @save(files.amounts, add => raster.amounts(plan.map, cells, add))
  @save(files.ranges, add => raster.classes(plan.map, cells, range_map.ranges, add))
  @save(files.picture, add => add(picture.svg(files.title, range_map, drawn_zones, plan)))
}

// Once anything is written, it's too late to refuse the input.
fn write_results(output: Output, analysis: Analysis, plan: Plan, herds: [Herd]) fails io.Error {
  io.make_folders(output.folder, durable: false)
  output.save(excluded_name, add => add(report.excluded_csv(herds)))

  drawn_zones = picture.draw_zones(plan)
  findings = analysis.run(plan, herds, (files, range_map) => {
    output.save_map(files, range_map, drawn_zones, plan)
  })

  output.save(analysis.zones_name(), add => add(findings.zones_csv))
  for warning in findings.warnings { Log.line("rangemap: {system.unquoted_line(warning)}") }
  io.with_stdout(print => print(findings.tables))
}

// Also returns the files that were read.
fn read_inputs(
  plan_file: cli.File,
  fixes_file: cli.FileOrDash,
  threads: Threads?,
) -> (Plan, List<Track>, List<io.Stat>) {
  // No output would show that the limit was ignored.
  claim before read_tracks(_) {
    if threads is some(limit) { system.Threads.at_most(limit) called }
  }

  if threads is some(limit) { cores.at_most(limit) }
  plan = read_plan(plan_file)
  (all_tracks, fixes_stat) = read_tracks(fixes_file)
  (plan, all_tracks, [io.stat(plan_file.path()), fixes_stat].filter_map(stat => stat))
}

fn map(plan_file: cli.File, fixes_file: cli.FileOrDash, options: MapOptions) {
  claim before read_inputs(_, _, threads) { threads == options.threads }
  claim before write_results(_, _, mapped, _) { survey.check_herd_names(plan: mapped) returned _ }

  (plan, all_tracks, inputs) = read_inputs(plan_file, fixes_file, options.threads)
  survey.check_herd_names(plan, all_tracks)
  analysis = Analysis.map
  output = Output(options.out.path(), analysis.file_names(plan), inputs)
  write_results(output, analysis, plan, survey.screen_herds(all_tracks, plan))
}

fn map_pressure(plan_file: cli.File, fixes_file: cli.FileOrDash, options: PressureOptions) {
  claim before read_inputs(_, _, threads) { threads == options.threads }
  claim before write_results(_, _, mapped, _) { survey.check_herd_names(plan: mapped) returned _ }
  claim before write_results(_, _, mapped, _) { pressure.check_species(plan: mapped) returned _ }

  (plan, all_tracks, inputs) = read_inputs(plan_file, fixes_file, options.threads)
  pressure.check_total_head(plan)
  survey.check_herd_names(plan, all_tracks)
  pressure.check_species(plan, all_tracks)
  analysis = Analysis.pressure(should_fill: options.fill)
  output = Output(options.out.path(), analysis.file_names(plan), inputs)
  write_results(output, analysis, plan, survey.screen_herds(all_tracks, plan))
}

fn print_simulation(plan_file: cli.File, options: SimulateOptions) {
  plan = read_plan(plan_file)
  SimulateOptions { herds, years, every_minutes, seed } = options
  settings = simulation.Settings { herds, years, every_minutes, seed }
  io.with_stdout(print => simulation.write_csv(plan, settings, print))
}

fn run(command: Command) {
  match command {
    :map(plan, fixes, options) => map(plan, fixes, options)
    :pressure(plan, fixes, options) => map_pressure(plan, fixes, options)
    :simulate(plan, options) => print_simulation(plan, options)
  }
}

fn refuse(message: Str) -> u8 { io.report(2, "rangemap: {system.unquoted_line(message)}") }

pub fn main() -> u8 {
  command = cli.read<Command>("rangemap") catch e { return cli.report(e) }
  run(command) catch failure {
    return match failure {
      BadInput(bad) => refuse(bad.message)
      BadPlan(bad) => refuse(bad.message)
      io.Error(e) => io.report(3, "rangemap: the output is incomplete: {e}")
    }
  }

  0
}
