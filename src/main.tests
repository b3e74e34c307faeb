// These tests run the real main on a simulated machine.
import server/scenarios { CommandResult, check_all_or_nothing, read_file, run_command, write_file }

const small = "P6\n# a note\n4 2\n255\naaabbbcccdddeeefffggghhh"
const upside_down = "P6\n# a note\n4 2\n255\nhhhgggfffeeedddcccbbbaaa"

fn with_tool(scene: fn()) {
  scenarios.run(main, autostart: false, files: [("in", small)], scene)
}

fn expect_refusal(arguments: Str, exit_code: Int, message: Str) {
  expect run_command(arguments) == CommandResult { exit_code, stderr: "level: {message}\n" }
  expect read_file("out") is none
}

test "saves the leveled picture, and prints the correction" with scenarios {
  with_tool(() => {
    expect run_command("in out --roll -180") == CommandResult { stdout: "--pitch 0 --roll -180\n" }
    expect read_file("out") == upside_down
  })
}

test "a zero correction copies the file exactly" with scenarios {
  file = each(small, "P6 002\t1 #\r65535 aabbccddeeff\n\n")
  options = each("--pitch 0", "--roll 0.0", "--pitch -0 --roll 0")
  with_tool(() => {
    write_file("in", file)
    expect run_command("in out {options}").exit_code == 0
    expect read_file("out") == file
  })
}

test "a picture that isn't twice as wide as high is refused, with its size" with scenarios {
  (width, height) = each((1, 1), (3, 2), (5, 2), (2, 4))
  pitch = each(0, 5)
  with_tool(() => {
    write_file("in", "P6 {width} {height} 255\n{"abc".repeat(width * height)}")
    expect_refusal(
      "in out --pitch {pitch}",
      1,
      "in: it's {width}x{height}, but a panorama's width has to be twice its height",
    )
  })
}

test "a damaged or missing file is refused" with scenarios {
  with_tool(() => {
    write_file("short", "P6 4 2 255\nabc")
    expect_refusal("short out --pitch 0", 1, "short: it ends before its last pixel")
    expect_refusal("gone out --pitch 1", 3, "\"gone\": no such file or folder")
    expect_refusal("in gone/out --pitch 1", 3, "\"gone/out\": no such file or folder")
  })
}

test "a correction has to be given, as numbers" with scenarios {
  options = each("", "--pitch nan", "--roll inf", "--roll 1e999", "--pitch up")
  with_tool(() => {
    expect run_command("in out {options}").exit_code == 2
    expect read_file("out") is none
  })
}

test "the input is never overwritten" with scenarios {
  with_tool(() => {
    expect_refusal("in ./in --pitch 5", 2, "the output would overwrite the input")
    expect read_file("in") == small
  })
}

test "whatever fails, the output is the old one or the whole new one" with scenarios {
  with_tool(() => {
    write_file("out", "an earlier result")
    check_all_or_nothing("in out --roll 180")
  })
}
