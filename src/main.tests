// These tests run the real main on a simulated machine.
import server/scenarios { CommandResult, read_file, read_file_bytes, run_command, write_file }

import ./model
import ./ppm

pub const small = "P6\n# shot 7\n4 2\n255\naaabbbcccdddeeefffggghhh"

pub const earlier_result = "P6\n# shot 12\n# leveled --pitch 14 --roll -9\n2 1\n255\nUVWXYZ"

pub fn upside_down(roll: Int) -> Text {
  "P6\n# shot 7\n# leveled --pitch 0 --roll {roll}\n4 2\n255\nhhhgggfffeeedddcccbbbaaa"
}

pub fn with_tool(scene: fn()) {
  scenarios.run(main, autostart: false, files: [("in", small)], scene)
}

pub fn expect_refusal(arguments: Str, exit_code: Int, message: Str) {
  expect run_command(arguments) == CommandResult { exit_code, stderr: "level: {message}\n" }
  expect read_file("out") is none
}

fn expect_usage_error(arguments: Str) {
  expect run_command(arguments).exit_code == 2
  expect read_file("out") is none
}

// Comparing the whole files wouldn't do, since a note alone makes them differ.
fn has_other_pixels(name: Str, original: Str) -> Bool {
  saved = read_file_bytes(name) else return false
  not saved.ends_with(original[ppm.read_header(original).size..])
}

test "saves the leveled picture, and prints the correction" with scenarios {
  with_tool(() => {
    expect run_command("in out --roll -180") == CommandResult { stdout: "--pitch 0 --roll -180\n" }
    expect read_file("out") == upside_down(-180)
  })
}

test "in a pipeline, the correction goes to standard error" with scenarios {
  with_tool(() => {
    expect run_command("- - --roll 180", input: small)
      == CommandResult { stdout: upside_down(180), stderr: "--pitch 0 --roll 180\n" }
  })
}

test "a plain picture stays plain" with scenarios {
  with_tool(() => {
    write_file("in", "P3\n2 1\n1000\n1 2 3 400 500 1000\n")
    expect run_command("in out --roll 180").exit_code == 0
    expect read_file("out")
      == "P3\n# leveled --pitch 0 --roll 180\n2 1\n1000\n400 500 1000\n1 2 3\n"
  })
}

test "a plain picture's samples are blended, up to its maximum value" with scenarios {
  with_tool(() => {
    expect run_command(
      "- - --pitch 30",
      input: "P3\n4 2\n1000\n0 1000 7\n130 870 41\n260 740 303\n390 610 999\n520 480 256\n650 350 12\n780 220 700\n910 90 555\n",
    )
      == CommandResult {
        stdout: "P3\n# leveled --pitch 30 --roll 0\n4 2\n1000\n52 948 21\n285 715 86\n379 621 356\n338 662 721\n437 563 258\n598 402 110\n832 168 642\n718 282 605\n",
        stderr: "--pitch 30 --roll 0\n",
      }
  })
}

test "a plain picture keeps all that comes before its first sample, but no later comment"
    with scenarios {
  note = "# leveled --pitch 0 --roll 180\n"
  (file, turned) = each(
    ("P3\n2 1\n255\n# (c) Ann\n1 2 3\n4 5 6\n", "P3\n{note}2 1\n255\n# (c) Ann\n4 5 6\n1 2 3\n"),
    ("P3\n2 1\n255 # max\n1 2 3\n4 5 6 # end\n", "P3\n{note}2 1\n255 # max\n4 5 6\n1 2 3\n"),
    (
      "P3\r\n2 1\r\n255 # max\r\n# (c) Ann\r\n1 2 3\r\n# right\r\n4 5 6\r\n",
      "P3\r\n{note}2 1\r\n255 # max\r\n# (c) Ann\r\n4 5 6\n1 2 3\n",
    ),
  )
  with_tool(() => {
    write_file("in", file)
    expect run_command("in - --roll 180")
      == CommandResult { stdout: turned, stderr: "--pitch 0 --roll 180\n" }
  })
}

test "the correction is noted right before the width, as it's printed" with scenarios {
  (file, options, noted) = each(
    ("P6\n2 1\n255\nABCDEF", "--roll 180", "P6\n# leveled --pitch 0 --roll 180\n2 1\n255\nDEFABC"),
    (
      "P3\n# shot 12\n4 2\n# 8 bits\n255\n0 200 0\n10 180 1\n20 160 4\n30 140 9\n40 120 16\n50 100 25\n60 80 36\n70 60 49\n",
      "--roll -9.0 --pitch 14.50",
      "P3\n# shot 12\n# leveled --pitch 14.5 --roll -9\n4 2\n# 8 bits\n255\n1 199 0\n14 172 3\n27 146 10\n28 144 8\n34 132 14\n48 104 23\n61 79 37\n63 74 42\n",
    ),
    (
      "P6 2 1 65535 ABCDEFGHIJKL",
      "--roll -180",
      "P6 \n# leveled --pitch 0 --roll -180\n2 1 65535 GHIJKLABCDEF",
    ),
    (
      "P6\r# shot 12\r2 1\r255\rABCDEF",
      "--roll 180",
      "P6\r# shot 12\r\n# leveled --pitch 0 --roll 180\n2 1\r255\rDEFABC",
    ),
    (
      "P6\n2 1\n255\nABCDEF",
      "--pitch -0 --roll 360",
      "P6\n# leveled --pitch 0 --roll 360\n2 1\n255\nABCDEF",
    ),
  )
  with_tool(() => {
    write_file("in", file)
    expect run_command("in out {options}").exit_code == 0 and read_file("out") == noted
    expect run_command("- - {options}", input: file).stdout == noted
  })
}

test "a correction from marks is noted, and the marks aren't" with scenarios {
  (marks, printed, pixels) = each(
    (
      "--horizon 2,1.1 4,1.6",
      "--pitch -2.806698 --roll -18.278622",
      "vplffeitgtbsrfmphlolqroqoopjdiqrklonhqfjkcnlmipqmotoektnsqvnxtmorjuqqtpslmqoopttqttouponrvkwfpip",
    ),
    (
      "--point 1,1.3 --upright 3.2,0.6 3,2.4 --upright 6,0.5 6.1,2.5",
      "--pitch -0.941181 --roll -7.883094",
      "ligierwvinlltdptgnslvupppopjcenpklopgqfiibikigqqmpuqfmxnvqwmyslmphwotvptnkqlpprwntsnpqtpwrovhnpj",
    ),
  )
  with_tool(() => {
    write_file(
      "in",
      "P6\n8 4\n255\nbcclfxzvjitgtbsvfnumzxqlroqibalokmnqfrfhhafkfeqqlqvrfoznxqylzsllofymwxouqhpipqqzlvoolsxrxopvhkwf",
    )
    ran = run_command("in - {marks}")
    expect ran.exit_code == 0 and ran.stderr.lines().last() == printed
    expect ran.stdout == "P6\n# leveled {printed}\n8 4\n255\n{pixels}"
    expect ran.stderr.contains("miss 0.05 point 1,1.3") == marks.contains("--point")
  })
}

test "a picture that's leveled twice has two notes, oldest first" with scenarios {
  with_tool(() => {
    write_file("in", "P6\n# shot 12\n2 1\n255\nABCDEF")
    expect run_command("in once --roll 180") == CommandResult { stdout: "--pitch 0 --roll 180\n" }
    expect run_command("once - --roll -180") == CommandResult {
      stdout: "P6\n# shot 12\n# leveled --pitch 0 --roll 180\n# leveled --pitch 0 --roll -180\n2 1\n255\nABCDEF",
      stderr: "--pitch 0 --roll -180\n",
    }
  })
}

test "a zero correction copies the file exactly" with scenarios {
  file = each(
    small,
    upside_down(180),
    "P6 002\t1 #\r65535 aabbccddeeff\n\n",
    "P3 2 1 9  1 2 03 # a\r\n4 5 6",
  )
  options = each("--pitch 0", "--roll 0.0", "--pitch -0 --roll 0")
  with_tool(() => {
    write_file("in", file)
    expect run_command("in out {options}").exit_code == 0
    expect read_file("out") == file
  })
}

test "a picture that isn't twice as wide as high is refused, with its size" with scenarios {
  (width, height) = each((1, 1), (3, 2), (5, 2), (2, 4))
  angle = each("--pitch 0", "--pitch 5", "--roll 5")
  with_tool(() => {
    write_file("in", "P6 {width} {height} 255\n{"abc".repeat(width * height)}")
    expect_refusal(
      "in out {angle}",
      1,
      "in: it's {width}x{height}, but a panorama's width has to be twice its height",
    )
  })
}

test "a height that's too large to double is refused as a wrong shape" with scenarios {
  with_tool(() => {
    write_file("in", "P6 2 9223372036854775807 255\nabc")
    expect_refusal(
      "in out --pitch 1",
      1,
      "in: it's 2x9223372036854775807, but a panorama's width has to be twice its height",
    )
  })
}

test "marks on a picture that's far smaller than its header says don't cause a crash"
    with scenarios {
  with_tool(() => {
    write_file("in", "P6 2000000000000 1000000000000 255\nabc")
    expect_refusal(
      "in out --horizon 100000000000,400000000000 700000000000,300000000000",
      1,
      "in: it ends before its last pixel",
    )
  })
}

test "a damaged or missing file is refused" with scenarios {
  with_tool(() => {
    write_file("short", "P6 4 2 255\nabc")
    expect_refusal("short out --pitch 0", 1, "short: it ends before its last pixel")
    expect_refusal(
      "gone out {each("--pitch 1", "--roll 5")}",
      3,
      "\"gone\": no such file or folder",
    )
    expect_refusal("in gone/out --pitch 1", 3, "\"gone/out\": no such file or folder")
  })
}

test "each kind of damage to a picture is named" with scenarios {
  (file, reason) = each(
    ("GIF89a", "it isn't a PPM picture, which starts with P6 or P3"),
    ("P6 2 1", "its header doesn't give a width, a height and a maximum value"),
    ("P6 0 0 255\n", "it's 0x0, so it has no pixels"),
    ("P6 2 1 0\nabcdef", "its maximum value is 0, but has to be from 1 to 65535"),
    ("P3 2 1 9 1 2 3 4 5 x", "a pixel has a value that isn't a whole number from 0 to 65535"),
    ("P3 2 1 9 1 2 3 4 5 10", "a pixel is above its maximum value of 9"),
    ("P6 2 1 255\nabcdefg", "it has more data after its last pixel"),
  )
  with_tool(() => {
    write_file("in", file)
    expect_refusal("in out --pitch 0", 1, "in: {reason}")
  })
}

const crlf_reason = "its header ends in CRLF, but a P6's header has to end in a single byte"

test "a P6 whose header ends in CR LF is refused, whatever the correction" with scenarios {
  file = each(
    "P6\r\n2 1\r\n255\r\nABCDE ",
    "P6\r\n2 1\r\n255\r\nABCDEF",
    "P6\r\n2 1\r\n65535\r\nABCDEFGHIJKL",
    "P6 2 1 255# shot 7\r\nABCDEF\r\n",
  )
  arguments = each("- --roll 180", "- --pitch 0", "out --roll 180", "out --horizon 0,0 0.5,0.1")
  with_tool(() => {
    write_file("in", file)
    expect_refusal("in {arguments}", 1, "in: {crlf_reason}")
  })
}

test "CR LF is reported after a wrong shape, and before a sample that's too large" with scenarios {
  (file, reason) = each(
    ("P6 1 1 255\r\nABC", "it's 1x1, but a panorama's width has to be twice its height"),
    ("P6 2 1 9\r\nABCDEF", crlf_reason),
    ("P6 2 1 9\r\nABCDE", "a pixel is above its maximum value of 9"),
    ("P6 2 1 255\r\nABCD", "it ends before its last pixel"),
    ("P6 2 1 255\rABCDEFG", "it has more data after its last pixel"),
  )
  with_tool(() => {
    write_file("in", file)
    expect_refusal("in out --roll 180", 1, "in: {reason}")
  })
}

test "CR LF is fine where it leaves no doubt about the first pixel" with scenarios {
  note = "# leveled --pitch 0 --roll 180\n"
  (file, turned) = each(
    ("P6\r\n2 1\r\n255\r\nABCDE", "P6\r\n{note}2 1\r\n255\rCDE\nAB"),
    ("P6\r\n2 1\r\n255\n\nBCDEF\r\n", "P6\r\n{note}2 1\r\n255\nDEF\nBC"),
    ("P6 2 1 255\rABC\nEF\r\n", "P6 \n{note}2 1 255\r\nEFABC"),
    ("P3\r\n2 1\r\n9\r\n1 2 3 4 5 6\r\n", "P3\r\n{note}2 1\r\n9\r\n4 5 6\n1 2 3\n"),
  )
  with_tool(() => {
    write_file("in", file)
    expect run_command("in - --roll 180")
      == CommandResult { stdout: turned, stderr: "--pitch 0 --roll 180\n" }
  })
}

test "a correction has to be given, as numbers" with scenarios {
  options = each("", "--pitch nan", "--roll inf", "--roll 1e999", "--pitch up")
  with_tool(() => expect_usage_error("in out {options}"))
}

test "an angle or a limit that's given twice is refused, even with equal values" with scenarios {
  (options, repeated) = each(
    ("--pitch 14 --roll -9 --pitch 0", "--pitch"),
    ("--pitch 14 --roll -9 --pitch 0 --roll 2", "--pitch"),
    ("--roll 5 --roll=5", "--roll"),
    ("--horizon 2,1.1 4,1.6 --max-miss 2 --max-miss 2", "--max-miss"),
    ("--max-miss 1 {five_points} --max-miss 100", "--max-miss"),
  )
  output = each("out", "-")
  with_letters(() => {
    ran = run_command("in {output} {options}")
    expect ran.exit_code == 2 and ran.stdout.is_empty() and read_file("out") is none
    expect ran.stderr.starts_with("level: {repeated} was given twice")
  })
}

test "--horizon takes two points, and no angles" with scenarios {
  options = each("1,0", "1 0", "1,0 2,", "1,0 2,0,0", "1,0 nan,0", "1,0 2,0 --pitch 0")
  with_tool(() => expect_usage_error("in out --horizon {options}"))
}

test "points that can't be used are refused" with scenarios {
  with_tool(() => {
    expect_refusal(
      "in out --horizon 0,0 4,1",
      1,
      "in: the point 4,1 is outside the picture, which is 4x2",
    )
    expect_refusal(
      "in out --horizon 1,1 1,1",
      1,
      "in: both points are in the same place, so many horizons pass through them",
    )
  })
}

// A plain picture of 8x4, in which no two pixels are alike.
fn ramp() -> Text {
  pixels = List.filled_by(32, at => "{8 * at} {255 - 8 * at} {at}\n")
  "P3\n8 4\n255\n{pixels.join("")}"
}

test "points whose horizon runs through the poles are refused, in either order" with scenarios {
  (first, second) = each(("2,1", "2,2"), ("4.1,1", "0.1,1"), ("5,2", "2,-0.5"))
  marks = each("{first} {second}", "{second} {first}")
  with_tool(() => {
    write_file("in", ramp())
    expect_refusal(
      "in out --horizon {marks}",
      1,
      "in: the horizon through these points runs through the poles, so either side could be the sky. Mark other points, or give the angles with --pitch and --roll",
    )
  })
}

test "points whose horizon just misses the poles give one picture, in either order" with scenarios {
  with_tool(() => {
    write_file("in", ramp())
    printed = CommandResult {
      stdout: "--pitch 67.477438 --roll -89.85819\n",
      stderr: steep_warning,
    }

    expect run_command("in out --horizon 2.001,2 2,1") == printed
    expect run_command("in swapped --horizon 2,1 2.001,2") == printed
    expect read_file("swapped") == read_file("out")
  })
}

test "points that barely settle the horizon are used, with a warning" with scenarios {
  second = each("0.05,0.5", "1.95,0.5")
  marks = each("--horizon 0,0.5 {second}", "--point 0,0.5 --point {second}")
  with_tool(() => {
    expect run_command("in out {marks}") == CommandResult {
      stdout: "--pitch 0 --roll 0\n",
      stderr: "level: warning: the points are very close or almost opposite, so the horizon may be far off\n",
    }

    expect read_file("out") == small
  })
}

test "points that are already level copy the file exactly" with scenarios {
  with_tool(() => {
    expect run_command("in out --horizon -0.5,0.5 2,0.5")
      == CommandResult { stdout: "--pitch 0 --roll 0\n" }
    expect read_file("out") == small
  })
}

test "two points alone are the same as --horizon, whatever comes of them" with scenarios {
  second = each("5,2", "2.1,1", "2,2", "2,1", "6,2", "8,1")
  with_tool(() => {
    write_file("in", ramp())
    expect run_command("in - --point 2,1 --point {second}")
      == run_command("in - --horizon 2,1 {second}")
  })
}

test "--point takes one point and --upright two, and neither goes with angles" with scenarios {
  options = each(
    "--point 1",
    "--point 1,0 2,0",
    "--point inf,0",
    "--upright 1,0",
    "--upright 1,0 1,nan",
    "--point 1,0 --pitch 0",
    "--roll 0 --upright 1,0 1,1",
  )
  with_tool(() => expect_usage_error("in out {options}"))
}

// A picture of 36x18, so that a pixel is 10 degrees.
fn letters() -> Text {
  alphabet = "ABCDEFGHIJKLMNOPQRSTUVWXYZ".repeat(2)
  pixels = List.filled_by(36 * 18, at => {
    "{alphabet[at % 36..][..2]}{alphabet[at / 36..][..1].lower_ascii()}"
  })

  "P6\n36 18\n255\n{pixels.join("")}"
}

fn with_letters(scene: fn()) {
  with_tool(() => {
    write_file("in", letters())
    scene()
  })
}

const three_edges =
  "--upright 34.3,2.9 0,11.8 --upright 8.2,11.2 9.9,4.4 --upright 21.6,4.4 22.1,12.4"

const five_points = "--horizon 2.9,7.1 10,8 --horizon 16.8,9.6 24,9.7 --point 31,11"
const short_edge = "--point 20,10 --upright 21,8 21.05,8.3"

const shaky_warning =
  "level: warning: the horizon may be far off, so add longer edges or spread your marks out\n"

const three_edges_report = """
  miss 0.02 upright 21.6,4.4 22.1,12.4
  miss 0.02 upright 34.3,2.9 0,11.8
  miss 0.02 upright 8.2,11.2 9.9,4.4

  """

const five_points_report = """
  miss 1.63 point 31,11
  miss 0.90 point 10,8
  miss 0.82 point 16.8,9.6
  miss 0.40 point 24,9.7
  miss 0.15 point 2.9,7.1

  """

const short_edge_report = "miss 0.00 point 20,10\nmiss 0.00 upright 21,8 21.05,8.3\n"

test "edges that are already upright copy the file exactly" with scenarios {
  with_letters(() => {
    expect run_command("in - --upright 4,3 4,13 --upright 13,12 13,5") == CommandResult {
      stdout: letters(),
      stderr: "miss 0.00 upright 13,12 13,5\nmiss 0.00 upright 4,3 4,13\n--pitch 0 --roll 0\n",
    }
  })
}

test "edges and points are fitted and reported, with a warning if the fit is shaky" with scenarios {
  (marks, printed, stderr) = each(
    (three_edges, "--pitch 11.778218 --roll -7.663942", three_edges_report),
    (five_points, "--pitch 4.306614 --roll -15.659928", five_points_report),
    (short_edge, "--pitch 16.309324 --roll -0.374242", short_edge_report + shaky_warning),
  )
  with_letters(() => {
    expect run_command("in out {marks}") == CommandResult { stdout: "{printed}\n", stderr }
    expect run_command("in again {printed}").exit_code == 0
    expect read_file("again") == read_file("out") and has_other_pixels("out", letters())
  })
}

test "in a pipeline, the report comes first, then the warning, then the correction" with scenarios {
  with_letters(() => {
    expect run_command("in - --upright 21.0,8 2105e-2,8.30 --point +20,010").stderr
      == "{short_edge_report}{shaky_warning}--pitch 16.309324 --roll -0.374242\n"
  })
}

const steep_warning =
  "level: warning: the marks give a steep tilt, of more than 20 degrees, so check them for a typo\n"

test "a typo that tips the picture far over gets a warning, though it passes --max-miss"
    with scenarios {
  (column, is_typo) = each((825, false), (925, true))
  with_tool(() => {
    write_file("in", concat(["P6\n1024 512\n255\n", List.filled(1024 * 512 * 3, u8(0))]))
    ran = run_command(
      "in out --upright 822,175 {column},346 --upright 138,151 159,321 --upright 666,201 644,371 --max-miss 1"
    )
    expect ran.exit_code == 0 and ran.stderr.ends_with(steep_warning) == is_typo
  })
}

test "two points alone that tip the picture far over get the steep warning" with scenarios {
  with_tool(() => {
    write_file("in", "P6\n8 4\n255\n{"abc".repeat(32)}")
    expect run_command("in out --horizon 2,2.25 4,1.1")
      == CommandResult { stdout: "--pitch -2.046375 --roll 36.562774\n", stderr: steep_warning }
  })
}

test "marks get the steep warning exactly when they're used and tilt by over 20 degrees" (
  first: model.Drawn,
  second: model.Drawn,
  others: List<model.Drawn>,
) with scenarios {
  marks = model.placed(2, [first, second] + others).map(given => "--{given}").join(" ")
  limit = each("", "--max-miss 0.3")
  with_tool(() => {
    ran = run_command("in out {marks} {limit}")
    [pitch, roll] = ran.stdout.words().filter_map(word => word.to_float()) else {
      expect ran.exit_code == 1 and not ran.stderr.contains("steep")
      return
    }

    tilt = (pitch.to_radians().cos() * roll.to_radians().cos()).acos().to_degrees()
    expect ran.stderr.count("steep") == if tilt > 20 { 1 } else { 0 }
    expect ran.stderr.ends_with(steep_warning) == (tilt > 20)

    // The same angles get no warning when they're given.
    expect run_command("in again {ran.stdout.trim()}") == CommandResult { stdout: ran.stdout }
    expect read_file_bytes("again") == read_file_bytes("out")
  })
}

test "a tilt of exactly 20 degrees gets no steep warning, and the least bit more does"
    with scenarios {
  (marks, printed, is_steep) = each(
    ("17.5,10.5 26.5,8.5", "--pitch 20 --roll 0", false),
    ("17.5,6.5 26.5,8.5", "--pitch -20 --roll 0", false),
    ("17.5,8.5 26.5,6.5", "--pitch 0 --roll 20", false),
    ("17.5,8.5 26.5,10.5", "--pitch 0 --roll -20", false),
    ("17.5,10.50000004 26.5,8.5", "--pitch 20 --roll 0", false),
    ("17.5,10.5000001 26.5,8.5", "--pitch 20.000001 --roll 0", true),
    ("17.5,8.5 26.5,10.5000001", "--pitch 0 --roll -20.000001", true),
    ("17.5,10.5 26.5,8.4999999", "--pitch 20 --roll 0.000001", true),
  )
  with_letters(() => {
    expect run_command("in out --horizon {marks}")
      == CommandResult { stdout: "{printed}\n", stderr: if is_steep { steep_warning } else { "" } }
  })
}

test "the steep warning follows a save and any other warning, and comes before the correction"
    with scenarios {
  marks = "--point 20,13 --upright 21,8 21.05,8.3"
  with_letters(() => {
    expect run_command("in - {marks}").stderr
      == "miss 0.00 point 20,13\nmiss 0.00 upright 21,8 21.05,8.3\n{shaky_warning}{steep_warning}--pitch 39.35354 --roll -23.886539\n"
    expect_refusal("in gone/out {marks}", 3, "\"gone/out\": no such file or folder")
  })
}

test "a miss above --max-miss gives the report and a refusal, and saves nothing" with scenarios {
  limit = each("1", "0", "1.62", "1.6299")
  output = each("out", "-")
  with_letters(() => {
    write_file("out", earlier_result)
    expect run_command("in {output} {five_points} --max-miss {limit}") == CommandResult {
      exit_code: 1,
      stderr: "{five_points_report}level: in: a mark misses by more than --max-miss {limit} allows\n",
    }

    expect read_file("out") == earlier_result
  })
}

test "--max-miss changes nothing if no printed miss is above it" with scenarios {
  // The points' largest miss is a little over 1.63 before it's rounded, and the edge's is over 0.
  (marks, limit) = each(
    (five_points, "1.63"),
    (five_points, "1e300"),
    (short_edge, "0"),
    (short_edge, "-0"),
    ("--horizon 2.9,7.1 10,8", "0"),
    ("--point 2.9,7.1 --point 3,7", "0"),
  )
  with_letters(() => {
    limited = run_command("in out {marks} --max-miss {limit}")
    expect limited.exit_code == 0 and limited == run_command("in again {marks}")
    expect read_file("out") == read_file("again")
  })
}

test "--max-miss holds for a shaky fit and a zero correction too" with scenarios {
  with_letters(() => {
    expect run_command("in out --horizon 17.5,8.4 17.5,8.6 --point 17.9,8.5 --max-miss 0.09")
      == CommandResult {
        exit_code: 1,
        stderr: "miss 0.10 point 17.5,8.4\nmiss 0.10 point 17.5,8.6\nmiss 0.00 point 17.9,8.5\nlevel: in: a mark misses by more than --max-miss 0.09 allows\n",
      }

    expect read_file("out") is none
  })
}

test "--max-miss needs marks, and a finite number that isn't negative" with scenarios {
  options = each(
    "--max-miss 1",
    "--max-miss 1 --pitch 0",
    "--horizon 0,0 1,0 --max-miss {each("-0.001", "inf", "nan", "1e999", "few", "")}",
  )
  with_tool(() => expect_usage_error("in out {options}"))
}

const unsettled = "the marks don't settle the horizon, since many fit them equally well. Add points or edges in other directions"

test "marks that can't be fitted are refused" with scenarios {
  (marks, reason) = each(
    (
      "--upright 4,4 4,4 --upright 1,1 -0.6,2 --point 36,1",
      "the point -0.6,2 is outside the picture, which is 36x18",
    ),
    (
      "--point 7,8 --point 16,9 --upright -0.5,4 35.5,4",
      "the ends of the edge -0.5,4 35.5,4 are in the same place or exactly opposite, so it has no direction",
    ),
    ("--upright 4,3 4,13 --upright 22,5 22,12", unsettled),
    ("--point -0.5,3", unsettled),
    (
      "--point 7,3 --point 7,11 --point 25,6",
      "the horizon that fits the marks runs through the poles, so either side could be the sky. Check the marks, or give the angles with --pitch and --roll",
    ),
  )
  with_letters(() => expect_refusal("in out {marks}", 1, "in: {reason}"))
}

test "an edge that ends just below the picture is refused, even beside good points" with scenarios {
  with_tool(() => {
    expect_refusal(
      "in out --point 0,0.5 --point 1,0.5 --upright 2,0 2,1.6",
      1,
      "in: the point 2,1.6 is outside the picture, which is 4x2",
    )
  })
}

test "a damaged picture is reported before its marks" with scenarios {
  with_tool(() => {
    write_file("in", "P6 4 2 255\nabc")
    expect_refusal("in out --upright 9,9 9,9", 1, "in: it ends before its last pixel")
  })
}

test "the printed correction gives the same picture again" with scenarios {
  (options, warning) = each(
    ("--horizon 0,0 1,0", steep_warning),
    ("--horizon 0.3,0.7 3.1,0.2", steep_warning),
    ("--pitch -32.3456789012345 --roll 1e-9", ""),
    ("--roll 1e25", ""),
    ("--pitch -0 --roll 45", ""),
  )
  with_tool(() => {
    first = run_command("in out {options}")
    expect first.exit_code == 0 and first.stderr == warning and has_other_pixels("out", small)
    expect run_command("in again {first.stdout.trim()}") == CommandResult { stdout: first.stdout }
    expect read_file("again") == read_file("out")
  })
}

fn expect_repeated(asked: Correction) {
  with_tool(() => {
    printed = run_command("in out --pitch {asked.pitch} --roll {asked.roll}").stdout.trim()
    ["--pitch", pitch, "--roll", roll] = printed.words().list() else panic("printed {printed}")
    expect pitch.to_float() == asked.pitch and roll.to_float() == asked.roll

    note = if asked.pitch == 0 and asked.roll == 0 { "" } else { "# leveled {printed}\n" }
    saved = read_file_bytes("out") else panic("nothing was saved")
    expect saved.starts_with("P6\n# shot 7\n{note}4 2\n255\n")
    expect run_command("in again {printed}") == CommandResult { stdout: "{printed}\n" }
    expect read_file_bytes("again") == read_file_bytes("out")
  })
}

test "the printed angles are the given ones, to the last digit" (asked: Correction) with scenarios {
  expect_repeated(asked)
}

test "the angles with the most digits are printed in full" with scenarios {
  expect_repeated(Correction { pitch: each(5e-324, -0.0, 0.1 + 0.2), roll: -F64.max_value() })
}
