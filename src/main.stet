// The command: reads the options and the input, saves the leveled panorama, and prints the
// correction.
must only panic explicitly

import cli
import io
import sockets { Signals }
import unix { Stderr }
import ./correction { Correction, Degrees }
import ./image { Point }
import ./mark { Mark }
import ./original
import ./panorama { Leveled, Request }
import ./report { Limit, Miss }

// Levels the horizon of an equirectangular panorama, and prints the correction that it applied.
data Options {
  input: cli.FileOrDash,   // the tilted panorama as PPM, or - for standard input
  output: cli.FileOrDash,  // where to save the leveled one, or - for standard output
  pitch: Degrees?,         // raise the center of the picture by this much
  roll: Degrees?,          // turn the picture clockwise about its center by this much
  marked: List<MarkOption>,
  max_miss: Limit?,  // refuse the marks if any of them misses by more than this
}
  where (marked.size > 0) != (pitch is not none or roll is not none),
    "give either --pitch and --roll, or marks with --point, --horizon and --upright",
    max_miss is none or marked.size > 0, "--max-miss needs marks"

Options is cli.Cli {
  input as "INPUT",
  output as "OUTPUT",
  pitch as "--pitch DEGREES",
  roll as "--roll DEGREES",
  max_miss as "--max-miss ROWS"
}

type MarkOption =
  | point(Point)           // or mark a point on the true horizon, as a column and a row
  | horizon(Point, Point)  // mark two such points
  | upright(Point, Point)  // mark the ends of an edge that's really vertical

MarkOption is cli.Cli {
  point as "--point X,Y", horizon as "--horizon X,Y X,Y", upright as "--upright X,Y X,Y"
}

fn Options.marks(self) -> List<Mark> {
  @marked.flat_map(option => match option {
    :point(at) => [Mark.point(at)]
    :horizon(first, second) => [Mark.point(first), Mark.point(second)]
    :upright(first, second) => [Mark.upright(first, second)]
  })
}

fn Options.request(self) -> Request {
  claim match result {
    :marks(marks, max_miss) =>
      @marked.size > 0 and identical(marks, @marks()) and identical(max_miss, @max_miss)
    :angles(asked) =>
      @marked.size == 0 and asked.pitch == (@pitch else 0) and asked.roll == (@roll else 0)
  }

  if @marked.size > 0 { return :marks(@marks(), @max_miss) }
  :angles(Correction { pitch: @pitch else 0, roll: @roll else 0 })
}

const bad_input: u8 = 1
const bad_usage: u8 = 2
const io_failure: u8 = 3

// Why a run stops without saving anything.
type Refusal =
  | input_is_output
  | input_is_standard_output
  | input_is_standard_error
  | output_has_no_note(cli.FileOrDash)
  | cannot_level(LogLine)

// Says why, and returns the exit code.
fn Refusal.report(self) -> u8 {
  match self {
    :input_is_output => io.report(bad_usage, "level: the output would overwrite the input")
    :input_is_standard_output =>
      io.report(bad_usage, "level: printing the correction would overwrite the input")
    :input_is_standard_error => bad_usage  // A message would go into the input too.
    :output_has_no_note(name) => io.report(
      bad_usage,
      "level: {name}: it has no note from an earlier leveling, so this won't replace it. Remove it, or name another output",
    )
    :cannot_level(reason) => io.report(bad_input, "level: {reason}")
  }
}

const standard_output: Path = "/dev/stdout"
const standard_error: Path = "/dev/stderr"

// Where the picture goes.
data Output { name: cli.FileOrDash, is_standard_output: Bool }

// Make this before saving, which may put a new file under the name.
fn Output.new(name: cli.FileOrDash) -> Output {
  Output { name, is_standard_output: is_standard_output(name) }
}

fn is_standard_output(name: cli.FileOrDash) -> Bool {
  path = name.path() else return true

  // `io.save_or_print` prints for these two names even if they lead to no file, as on a system
  // without /proc, where comparing the files would say no.
  name.text() is "/dev/stdout" | "/dev/fd/1" or io.is_same_file(path, standard_output)
}

// Refuses a run that would write into its input. Standard error comes first, since any other
// refusal is reported there.
fn guard_input(options: Options) {
  source = original.find(options.input.path())
  if original.is_reached_by(source, standard_error) { fail Refusal.input_is_standard_error }
  if original.is_reached_by(source, options.output.path() else standard_output) {
    fail Refusal.input_is_output
  }

  if original.is_reached_by(source, standard_output) { fail Refusal.input_is_standard_output }
}

// Refuses a run that would replace another original.
fn guard_output(output: Output) {
  if output.is_standard_output { return }
  if output.name.path() is some(path) and original.must_be_kept(path) {
    fail Refusal.output_has_no_note(output.name)
  }
}

fn level_input(options: Options) -> Leveled {
  file = io.reader_or_stdin(options.input.path()).read_all()
  panorama.level(file, options.request()) catch e {
    if e is report.OverLimit(over) { print_report(over.misses) }
    fail Refusal.cannot_level("{options.input}: {e}")
  }
}

// Nothing else changes a file, and only `run` saves.
claim never uses files except [files.read, save]
claim never uses save except [run]

// How long a save gets to clean up after a signal. It may be waiting for a slow card.
const signal_grace = 60s

fn save(target: Path?, picture: [u8]) {
  // A stream leaves nothing behind, and may block for good, so a signal should end that at once.
  if is_stream(target) { return io.save_or_print(target, add => add(picture)) }

  // A file is written under a hidden name first, which a signal would otherwise leave behind.
  (_, received) = sockets.until_signal([:int, :term, :hup, :quit, :xcpu], signal_grace, () => {
    io.save_or_print(target, add => add(picture))
  })

  if received is some(signal) { Signals.exit_with_signal(signal) }
}

fn is_stream(target: Path?) -> Bool {
  path = target else return true
  io.stat(path) is some(existing) and existing.kind is not :file
}

fn print_correction(applied: Correction, output: Output) {
  spec expected = applied.as_options().bytes + ['\n']
  claim before Stderr.write(text) { text == expected }
  claim before io.write_stdout(text) { not output.is_standard_output and text == expected }

  // It only succeeds if a stream took the correction.
  claim if succeeds { io.write_stdout returned _ or Stderr.write returned :done }

  // The correction mustn't end up inside the picture.
  line = "{applied.as_options()}\n"
  if not output.is_standard_output {
    io.write_stdout(line)
  } else if Stderr.write(line) is :failed(reason) {
    fail io.error(standard_error, reason)
  }
}

// A line that can't be printed doesn't fail the run.
fn print_report(misses: [Miss]) {
  for line in report.lines(misses) { io.print_error(line) }
}

fn print_outcome(leveled: Leveled, output: Output) {
  print_report(leveled.misses)
  for warning in leveled.warnings { Log.line("level: warning: {warning.message}") }
  print_correction(leveled.applied, output)
}

// The run has found that what's written to `target` wouldn't end up in `source`.
spec fn was_found_apart(source: io.Stat?, target: Path) -> Bool {
  any original.is_reached_by(asked, path) returned false { asked == source and path == target }
}

fn run(options: Options) {
  // What's saved and what's printed come from one leveling, of what was read, as the options ask.
  claim panorama.level.calls.size <= 1
  claim never uses Stdout except [save, print_correction]
  claim before io.reader_or_stdin(path) { path == options.input.path() }
  claim before panorama.level(file, request) {
    identical(request, options.request())
      and any io.Reader.read_all(_, _) returned contents { file == contents }
  }

  claim before save(target, picture) {
    target == options.output.path()
      and any panorama.level(_, _) returned leveled { picture == leveled.file }
  }

  claim before print_correction(applied, _) {
    save returned _
      and any panorama.level(_, _) returned leveled { identical(applied, leveled.applied) }
  }

  claim if succeeds { save returned _ and print_correction returned _ }

  // The report is that leveling's, and comes before the correction.
  claim before print_correction(_, _) { print_report returned _ }
  claim before print_report(misses) {
    (any panorama.level(_, _) returned leveled { identical(misses, leveled.misses) })
      or (any panorama.level(_, _) failed report.OverLimit(over) { identical(misses, over.misses) })
  }

  // No picture is saved with a miss above --max-miss.
  claim before save(_, _) {
    any panorama.level(_, _) returned leveled {
      if options.max_miss is some(limit) {
        every miss in leveled.misses { miss.rows <= limit }
      }
    }
  }

  // Nothing is saved until each place that's written to has been found not to be the input.
  claim before save(target, _) {
    any original.find(input) returned source {
      input == options.input.path()
        and was_found_apart(source, target else standard_output)
        and was_found_apart(source, standard_output)
        and was_found_apart(source, standard_error)
    }
  }

  // Nor until the output, unless it's standard output, has been found not to be another original.
  claim before save(target, _) {
    if target is some(path) {
      last is_standard_output(options.output) returned true
        or last original.must_be_kept(path) returned false
    }
  }

  guard_input(options)
  output = Output(options.output)
  guard_output(output)
  leveled = level_input(options)

  // Reading and leveling take a while, so a file may have been put there since.
  guard_output(output)
  save(output.name.path(), leveled.file)
  print_outcome(leveled, output)
}

fn main() -> u8 {
  // A run that's refused, or that fails, never exits with 0.
  claim if result == 0 { run never failed _ }

  options = cli.read<Options>("level", reject_repeats: true) catch e { return cli.report(e) }
  run(options) catch e {
    return match e {
      Refusal(refusal) => refusal.report()
      io.Error(reason) => io.report(io_failure, "level: {reason}")
    }
  }

  0
}
