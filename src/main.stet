// The command: reads the options and the input, saves the leveled panorama, and prints the
// correction.
import cli
import io
import ./correction { Correction, Degrees }
import ./image { Point }
import ./panorama { Request }

// Levels the horizon of an equirectangular panorama, and prints the correction that it applied.
data Options {
  input: cli.File,           // the tilted panorama, as PPM
  output: cli.File,          // where to save the leveled one
  pitch: Degrees?,           // raise the center of the picture by this much
  roll: Degrees?,            // turn the picture clockwise about its center by this much
  horizon: (Point, Point)?,  // or level two points on the true horizon, each a column and a row
}
  where (horizon is not none) != (pitch is not none or roll is not none),
    "give either --pitch and --roll, or --horizon"

Options is cli.Cli {
  input as "INPUT",
  output as "OUTPUT",
  pitch as "--pitch DEGREES",
  roll as "--roll DEGREES",
  horizon as "--horizon X,Y X,Y"
}

fn Options.request(self) -> Request {
  if @horizon is some((first, second)) { return :marks(first, second) }
  :angles(Correction { pitch: @pitch else 0, roll: @roll else 0 })
}

const bad_input: u8 = 1
const bad_usage: u8 = 2
const io_failure: u8 = 3

fn run(options: Options) -> u8 {
  (input, output) = (options.input.path(), options.output.path())
  if io.is_same_file(input, output) {
    return io.report(bad_usage, "level: the output would overwrite the input")
  }

  file = io.read(input)
  leveled = panorama.level(file, options.request()) catch e {
    return io.report(bad_input, "level: {options.input}: {e}")
  }

  io.save(output, leveled.file)
  Console.print(leveled.applied.as_options())
  0
}

fn main() -> u8 {
  options = cli.read<Options>("level") catch e { return cli.report(e) }
  run(options) catch e { io.report(io_failure, "level: {e}") }
}
