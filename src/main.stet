// The command: reads the options and the input, saves the leveled panorama, and prints the
// correction.
must only panic explicitly

import cli
import io
import ./correction { Correction, Degrees }
import ./image { Point }
import ./original
import ./panorama { Request }

// Levels the horizon of an equirectangular panorama, and prints the correction that it applied.
data Options {
  input: cli.FileOrDash,     // the tilted panorama as PPM, or - for standard input
  output: cli.FileOrDash,    // where to save the leveled one, or - for standard output
  pitch: Degrees?,           // raise the center of the picture by this much
  roll: Degrees?,            // turn the picture clockwise about its center by this much
  horizon: (Point, Point)?,  // or level two points on the true horizon, each a column and a row
}
  where (horizon is not none) != (pitch is not none or roll is not none),
    "give either --pitch and --roll, or --horizon"

Options is cli.Cli {
  input as "INPUT",
  output as "OUTPUT",
  pitch as "--pitch DEGREES",
  roll as "--roll DEGREES",
  horizon as "--horizon X,Y X,Y"
}

fn Options.request(self) -> Request {
  if @horizon is some((first, second)) { return :marks(first, second) }
  :angles(Correction { pitch: @pitch else 0, roll: @roll else 0 })
}

const bad_input: u8 = 1
const bad_usage: u8 = 2
const io_failure: u8 = 3

// Ask before saving, which may put a new file under the name.
fn is_standard_output(output: cli.FileOrDash) -> Bool {
  path = output.path() else return true
  output.text() is "/dev/stdout" | "/dev/fd/1" or io.is_same_file(path, "/dev/stdout")
}

fn print_correction(applied: Correction, picture_is_printed: Bool) {
  // The correction mustn't end up inside the picture.
  line = applied.as_options()
  if picture_is_printed { io.print_error(line) } else { io.write_stdout("{line}\n") }
}

fn run(options: Options) -> u8 {
  (input, output) = (options.input.path(), options.output.path())
  source = original.find(input)

  // There's nowhere to say why, since the message would go into the input too.
  if original.is_reached_by(source, "/dev/stderr") { return bad_usage }

  if original.is_reached_by(source, output else "/dev/stdout") {
    return io.report(bad_usage, "level: the output would overwrite the input")
  }

  if original.is_reached_by(source, "/dev/stdout") {
    return io.report(bad_usage, "level: printing the correction would overwrite the input")
  }

  file = io.reader_or_stdin(input).read_all()
  leveled = panorama.level(file, options.request()) catch e {
    return io.report(bad_input, "level: {options.input}: {e}")
  }

  picture_is_printed = is_standard_output(options.output)
  io.save_or_print(output, add => add(leveled.file))

  if leveled.is_shaky {
    Log.line(
      "level: warning: the points are very close or almost opposite, so the horizon may be far off"
    )
  }

  print_correction(leveled.applied, picture_is_printed)
  0
}

fn main() -> u8 {
  options = cli.read<Options>("level") catch e { return cli.report(e) }
  run(options) catch e { io.report(io_failure, "level: {e}") }
}
