// Tests of the whole command, which run the real main on a simulated machine. Those here are about
// the command line and the printed correction. The others are in main_pictures.tests,
// main_marks.tests and main_files.tests.
import server/scenarios { CommandResult, read_file, read_file_bytes, run_command, write_file }
import ./ppm

// The sample pictures, marks and helpers that all those tests share.

pub const small = "P6\n# shot 7\n4 2\n255\naaabbbcccdddeeefffggghhh"

pub const earlier_result = "P6\n# shot 12\n# leveled --pitch 14 --roll -9\n2 1\n255\nUVWXYZ"

pub fn upside_down(roll: Int) -> Text {
  "P6\n# shot 7\n# leveled --pitch 0 --roll {roll}\n4 2\n255\nhhhgggfffeeedddcccbbbaaa"
}

// A picture of 36x18, so that a pixel is 10 degrees.
pub fn letters() -> Text {
  alphabet = "ABCDEFGHIJKLMNOPQRSTUVWXYZ".repeat(2)
  pixels = List.filled_by(36 * 18, at => {
    "{alphabet[at % 36..][..2]}{alphabet[at / 36..][..1].lower_ascii()}"
  })

  "P6\n36 18\n255\n{pixels.join("")}"
}

pub const five_points = "--horizon 2.9,7.1 10,8 --horizon 16.8,9.6 24,9.7 --point 31,11"

pub const steep_warning =
  "level: warning: the marks give a steep tilt, of more than 20 degrees, so check them for a typo\n"

pub fn with_tool(scene: fn()) {
  scenarios.run(main, autostart: false, files: [("in", small)], scene)
}

pub fn with_letters(scene: fn()) {
  with_tool(() => {
    write_file("in", letters())
    scene()
  })
}

pub fn expect_refusal(arguments: Str, exit_code: Int, message: Str) {
  expect run_command(arguments) == CommandResult { exit_code, stderr: "level: {message}\n" }
  expect read_file("out") is none
}

// Comparing the whole files wouldn't do, since a note alone makes them differ.
pub fn has_other_pixels(name: Str, original: Str) -> Bool {
  saved = read_file_bytes(name) else return false
  not saved.ends_with(original[ppm.read_header(original).size..])
}

// A run saves the picture, and prints a correction that can be used again.

test "saves the leveled picture, and prints the correction" with scenarios {
  with_tool(() => {
    expect run_command("in out --roll -180") == CommandResult { stdout: "--pitch 0 --roll -180\n" }
    expect read_file("out") == upside_down(-180)
  })
}

test "in a pipeline, the correction goes to standard error" with scenarios {
  with_tool(() => {
    expect run_command("- - --roll 180", input: small)
      == CommandResult { stdout: upside_down(180), stderr: "--pitch 0 --roll 180\n" }
  })
}

test "the printed correction gives the same picture again" with scenarios {
  (options, warning) = each(
    ("--horizon 0,0 1,0", steep_warning),
    ("--horizon 0.3,0.7 3.1,0.2", steep_warning),
    ("--pitch -32.3456789012345 --roll 1e-9", ""),
    ("--roll 1e25", ""),
    ("--pitch -0 --roll 45", ""),
  )
  with_tool(() => {
    first = run_command("in out {options}")
    expect first.exit_code == 0 and first.stderr == warning and has_other_pixels("out", small)
    expect run_command("in again {first.stdout.trim()}") == CommandResult { stdout: first.stdout }
    expect read_file("again") == read_file("out")
  })
}

fn expect_repeated(asked: Correction) {
  with_tool(() => {
    printed = run_command("in out --pitch {asked.pitch} --roll {asked.roll}").stdout.trim()
    ["--pitch", pitch, "--roll", roll] = printed.words().list() else panic("printed {printed}")
    expect pitch.to_float() == asked.pitch and roll.to_float() == asked.roll

    note = if asked.pitch == 0 and asked.roll == 0 { "" } else { "# leveled {printed}\n" }
    saved = read_file_bytes("out") else panic("nothing was saved")
    expect saved.starts_with("P6\n# shot 7\n{note}4 2\n255\n")
    expect run_command("in again {printed}") == CommandResult { stdout: "{printed}\n" }
    expect read_file_bytes("again") == read_file_bytes("out")
  })
}

test "the printed angles are the given ones, to the last digit" (asked: Correction) with scenarios {
  expect_repeated(asked)
}

test "the angles with the most digits are printed in full" with scenarios {
  expect_repeated(Correction { pitch: each(5e-324, -0.0, 0.1 + 0.2), roll: -F64.max_value() })
}

// A wrong command line is a usage error.

fn expect_usage_error(arguments: Str) {
  expect run_command(arguments).exit_code == 2
  expect read_file("out") is none
}

test "a correction has to be given, as numbers" with scenarios {
  options = each("", "--pitch nan", "--roll inf", "--roll 1e999", "--pitch up")
  with_tool(() => expect_usage_error("in out {options}"))
}

test "--horizon takes two points, and no angles" with scenarios {
  options = each("1,0", "1 0", "1,0 2,", "1,0 2,0,0", "1,0 nan,0", "1,0 2,0 --pitch 0")
  with_tool(() => expect_usage_error("in out --horizon {options}"))
}

test "--point takes one point and --upright two, and neither goes with angles" with scenarios {
  options = each(
    "--point 1",
    "--point 1,0 2,0",
    "--point inf,0",
    "--upright 1,0",
    "--upright 1,0 1,nan",
    "--point 1,0 --pitch 0",
    "--roll 0 --upright 1,0 1,1",
  )
  with_tool(() => expect_usage_error("in out {options}"))
}

test "--max-miss needs marks, and a finite number that isn't negative" with scenarios {
  options = each(
    "--max-miss 1",
    "--max-miss 1 --pitch 0",
    "--horizon 0,0 1,0 --max-miss {each("-0.001", "inf", "nan", "1e999", "few", "")}",
  )
  with_tool(() => expect_usage_error("in out {options}"))
}

test "an angle or a limit that's given twice is refused, even with equal values" with scenarios {
  (options, repeated) = each(
    ("--pitch 14 --roll -9 --pitch 0", "--pitch"),
    ("--pitch 14 --roll -9 --pitch 0 --roll 2", "--pitch"),
    ("--roll 5 --roll=5", "--roll"),
    ("--horizon 2,1.1 4,1.6 --max-miss 2 --max-miss 2", "--max-miss"),
    ("--max-miss 1 {five_points} --max-miss 100", "--max-miss"),
  )
  output = each("out", "-")
  with_letters(() => {
    ran = run_command("in {output} {options}")
    expect ran.exit_code == 2 and ran.stdout.is_empty() and read_file("out") is none
    expect ran.stderr.starts_with("level: {repeated} was given twice")
  })
}
