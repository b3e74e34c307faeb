// The command: reads the options and the input, saves the leveled panorama, and prints the
// correction.
import cli
import io
import ./correction { Correction, Degrees }
import ./panorama

// Levels the horizon of an equirectangular panorama, and prints the correction that it applied.
data Options {
  input: cli.File,   // the tilted panorama, as PPM
  output: cli.File,  // where to save the leveled one
  pitch: Degrees?,   // raise the center of the picture by this much
  roll: Degrees?,    // turn the picture clockwise about its center by this much
} where pitch is not none or roll is not none, "give --pitch or --roll"

Options is cli.Cli {
  input as "INPUT", output as "OUTPUT", pitch as "--pitch DEGREES", roll as "--roll DEGREES"
}

const bad_picture: u8 = 1
const bad_usage: u8 = 2
const io_failure: u8 = 3

fn run(options: Options) -> u8 {
  (input, output) = (options.input.path(), options.output.path())
  if io.is_same_file(input, output) {
    return io.report(bad_usage, "level: the output would overwrite the input")
  }

  correction = Correction { pitch: options.pitch else 0, roll: options.roll else 0 }
  file = io.read(input)
  leveled = panorama.level(file, correction) catch e {
    return io.report(bad_picture, "level: {options.input}: {e}")
  }

  io.save(output, leveled)
  Console.print(correction.as_options())
  0
}

fn main() -> u8 {
  options = cli.read<Options>("level") catch e { return cli.report(e) }
  run(options) catch e { io.report(io_failure, "level: {e}") }
}
