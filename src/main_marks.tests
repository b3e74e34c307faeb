// Tests of the whole command: corrections from marks, with their reports, warnings and refusals.
import server/scenarios { CommandResult, read_file, read_file_bytes, run_command, write_file }
import ./main {
  earlier_result, expect_refusal, five_points, has_other_pixels, letters, small, steep_warning,
  with_letters, with_tool,
}

import ./model

// Two points alone get the horizon that goes through both.

// A plain picture of 8x4, in which no two pixels are alike.
fn ramp() -> Text {
  pixels = List.filled_by(32, at => "{8 * at} {255 - 8 * at} {at}\n")
  "P3\n8 4\n255\n{pixels.join("")}"
}

test "points that are already level copy the file exactly" with scenarios {
  with_tool(() => {
    expect run_command("in out --horizon -0.5,0.5 2,0.5")
      == CommandResult { stdout: "--pitch 0 --roll 0\n" }
    expect read_file("out") == small
  })
}

test "two points alone are the same as --horizon, whatever comes of them" with scenarios {
  second = each("5,2", "2.1,1", "2,2", "2,1", "6,2", "8,1")
  with_tool(() => {
    write_file("in", ramp())
    expect run_command("in - --point 2,1 --point {second}")
      == run_command("in - --horizon 2,1 {second}")
  })
}

test "points that barely settle the horizon are used, with a warning" with scenarios {
  second = each("0.05,0.5", "1.95,0.5")
  marks = each("--horizon 0,0.5 {second}", "--point 0,0.5 --point {second}")
  with_tool(() => {
    expect run_command("in out {marks}") == CommandResult {
      stdout: "--pitch 0 --roll 0\n",
      stderr: "level: warning: the points are very close or almost opposite, so the horizon may be far off\n",
    }

    expect read_file("out") == small
  })
}

test "points that can't be used are refused" with scenarios {
  with_tool(() => {
    expect_refusal(
      "in out --horizon 0,0 4,1",
      1,
      "in: the point 4,1 is outside the picture, which is 4x2",
    )
    expect_refusal(
      "in out --horizon 1,1 1,1",
      1,
      "in: both points are in the same place, so many horizons pass through them",
    )
  })
}

test "points whose horizon runs through the poles are refused, in either order" with scenarios {
  (first, second) = each(("2,1", "2,2"), ("4.1,1", "0.1,1"), ("5,2", "2,-0.5"))
  marks = each("{first} {second}", "{second} {first}")
  with_tool(() => {
    write_file("in", ramp())
    expect_refusal(
      "in out --horizon {marks}",
      1,
      "in: the horizon through these points runs through the poles, so either side could be the sky. Mark other points, or give the angles with --pitch and --roll",
    )
  })
}

test "points whose horizon just misses the poles give one picture, in either order" with scenarios {
  with_tool(() => {
    write_file("in", ramp())
    printed = CommandResult {
      stdout: "--pitch 67.477438 --roll -89.85819\n",
      stderr: steep_warning,
    }

    expect run_command("in out --horizon 2.001,2 2,1") == printed
    expect run_command("in swapped --horizon 2,1 2.001,2") == printed
    expect read_file("swapped") == read_file("out")
  })
}

// Any other marks are fitted.

const three_edges =
  "--upright 34.3,2.9 0,11.8 --upright 8.2,11.2 9.9,4.4 --upright 21.6,4.4 22.1,12.4"

const three_edges_report = """
  miss 0.02 upright 21.6,4.4 22.1,12.4
  miss 0.02 upright 34.3,2.9 0,11.8
  miss 0.02 upright 8.2,11.2 9.9,4.4

  """

const five_points_report = """
  miss 1.63 point 31,11
  miss 0.90 point 10,8
  miss 0.82 point 16.8,9.6
  miss 0.40 point 24,9.7
  miss 0.15 point 2.9,7.1

  """

const short_edge = "--point 20,10 --upright 21,8 21.05,8.3"
const short_edge_report = "miss 0.00 point 20,10\nmiss 0.00 upright 21,8 21.05,8.3\n"

const shaky_warning =
  "level: warning: the horizon may be far off, so add longer edges or spread your marks out\n"

const unsettled = "the marks don't settle the horizon, since many fit them equally well. Add points or edges in other directions"

test "edges that are already upright copy the file exactly" with scenarios {
  with_letters(() => {
    expect run_command("in - --upright 4,3 4,13 --upright 13,12 13,5") == CommandResult {
      stdout: letters(),
      stderr: "miss 0.00 upright 13,12 13,5\nmiss 0.00 upright 4,3 4,13\n--pitch 0 --roll 0\n",
    }
  })
}

test "edges and points are fitted and reported, with a warning if the fit is shaky" with scenarios {
  (marks, printed, stderr) = each(
    (three_edges, "--pitch 11.778218 --roll -7.663942", three_edges_report),
    (five_points, "--pitch 4.306614 --roll -15.659928", five_points_report),
    (short_edge, "--pitch 16.309324 --roll -0.374242", short_edge_report + shaky_warning),
  )
  with_letters(() => {
    expect run_command("in out {marks}") == CommandResult { stdout: "{printed}\n", stderr }
    expect run_command("in again {printed}").exit_code == 0
    expect read_file("again") == read_file("out") and has_other_pixels("out", letters())
  })
}

test "in a pipeline, the report comes first, then the warning, then the correction" with scenarios {
  with_letters(() => {
    expect run_command("in - --upright 21.0,8 2105e-2,8.30 --point +20,010").stderr
      == "{short_edge_report}{shaky_warning}--pitch 16.309324 --roll -0.374242\n"
  })
}

test "marks that can't be fitted are refused" with scenarios {
  (marks, reason) = each(
    (
      "--upright 4,4 4,4 --upright 1,1 -0.6,2 --point 36,1",
      "the point -0.6,2 is outside the picture, which is 36x18",
    ),
    (
      "--point 7,8 --point 16,9 --upright -0.5,4 35.5,4",
      "the ends of the edge -0.5,4 35.5,4 are in the same place or exactly opposite, so it has no direction",
    ),
    ("--upright 4,3 4,13 --upright 22,5 22,12", unsettled),
    ("--point -0.5,3", unsettled),
    (
      "--point 7,3 --point 7,11 --point 25,6",
      "the horizon that fits the marks runs through the poles, so either side could be the sky. Check the marks, or give the angles with --pitch and --roll",
    ),
  )
  with_letters(() => expect_refusal("in out {marks}", 1, "in: {reason}"))
}

test "an edge that ends just below the picture is refused, even beside good points" with scenarios {
  with_tool(() => {
    expect_refusal(
      "in out --point 0,0.5 --point 1,0.5 --upright 2,0 2,1.6",
      1,
      "in: the point 2,1.6 is outside the picture, which is 4x2",
    )
  })
}

test "a damaged picture is reported before its marks" with scenarios {
  with_tool(() => {
    write_file("in", "P6 4 2 255\nabc")
    expect_refusal("in out --upright 9,9 9,9", 1, "in: it ends before its last pixel")
  })
}

// --max-miss refuses marks that miss by too much.

test "a miss above --max-miss gives the report and a refusal, and saves nothing" with scenarios {
  limit = each("1", "0", "1.62", "1.6299")
  output = each("out", "-")
  with_letters(() => {
    write_file("out", earlier_result)
    expect run_command("in {output} {five_points} --max-miss {limit}") == CommandResult {
      exit_code: 1,
      stderr: "{five_points_report}level: in: a mark misses by more than --max-miss {limit} allows\n",
    }

    expect read_file("out") == earlier_result
  })
}

test "--max-miss changes nothing if no printed miss is above it" with scenarios {
  // The points' largest miss is a little over 1.63 before it's rounded, and the edge's is over 0.
  (marks, limit) = each(
    (five_points, "1.63"),
    (five_points, "1e300"),
    (short_edge, "0"),
    (short_edge, "-0"),
    ("--horizon 2.9,7.1 10,8", "0"),
    ("--point 2.9,7.1 --point 3,7", "0"),
  )
  with_letters(() => {
    limited = run_command("in out {marks} --max-miss {limit}")
    expect limited.exit_code == 0 and limited == run_command("in again {marks}")
    expect read_file("out") == read_file("again")
  })
}

test "--max-miss holds for a shaky fit and a zero correction too" with scenarios {
  with_letters(() => {
    expect run_command("in out --horizon 17.5,8.4 17.5,8.6 --point 17.9,8.5 --max-miss 0.09")
      == CommandResult {
        exit_code: 1,
        stderr: "miss 0.10 point 17.5,8.4\nmiss 0.10 point 17.5,8.6\nmiss 0.00 point 17.9,8.5\nlevel: in: a mark misses by more than --max-miss 0.09 allows\n",
      }

    expect read_file("out") is none
  })
}

// A steep tilt from marks gets a warning.

test "a typo that tips the picture far over gets a warning, though it passes --max-miss"
    with scenarios {
  (column, is_typo) = each((825, false), (925, true))
  with_tool(() => {
    write_file("in", concat(["P6\n1024 512\n255\n", List.filled(1024 * 512 * 3, u8(0))]))
    ran = run_command(
      "in out --upright 822,175 {column},346 --upright 138,151 159,321 --upright 666,201 644,371 --max-miss 1"
    )
    expect ran.exit_code == 0 and ran.stderr.ends_with(steep_warning) == is_typo
  })
}

test "two points alone that tip the picture far over get the steep warning" with scenarios {
  with_tool(() => {
    write_file("in", "P6\n8 4\n255\n{"abc".repeat(32)}")
    expect run_command("in out --horizon 2,2.25 4,1.1")
      == CommandResult { stdout: "--pitch -2.046375 --roll 36.562774\n", stderr: steep_warning }
  })
}

test "marks get the steep warning exactly when they're used and tilt by over 20 degrees" (
  first: model.Drawn,
  second: model.Drawn,
  others: List<model.Drawn>,
) with scenarios {
  marks = model.placed(2, [first, second] + others).map(given => "--{given}").join(" ")
  limit = each("", "--max-miss 0.3")
  with_tool(() => {
    ran = run_command("in out {marks} {limit}")
    [pitch, roll] = ran.stdout.words().filter_map(word => word.to_float()) else {
      expect ran.exit_code == 1 and not ran.stderr.contains("steep")
      return
    }

    tilt = (pitch.to_radians().cos() * roll.to_radians().cos()).acos().to_degrees()
    expect ran.stderr.count("steep") == if tilt > 20 { 1 } else { 0 }
    expect ran.stderr.ends_with(steep_warning) == (tilt > 20)

    // The same angles get no warning when they're given.
    expect run_command("in again {ran.stdout.trim()}") == CommandResult { stdout: ran.stdout }
    expect read_file_bytes("again") == read_file_bytes("out")
  })
}

test "a tilt of exactly 20 degrees gets no steep warning, and the least bit more does"
    with scenarios {
  (marks, printed, is_steep) = each(
    ("17.5,10.5 26.5,8.5", "--pitch 20 --roll 0", false),
    ("17.5,6.5 26.5,8.5", "--pitch -20 --roll 0", false),
    ("17.5,8.5 26.5,6.5", "--pitch 0 --roll 20", false),
    ("17.5,8.5 26.5,10.5", "--pitch 0 --roll -20", false),
    ("17.5,10.50000004 26.5,8.5", "--pitch 20 --roll 0", false),
    ("17.5,10.5000001 26.5,8.5", "--pitch 20.000001 --roll 0", true),
    ("17.5,8.5 26.5,10.5000001", "--pitch 0 --roll -20.000001", true),
    ("17.5,10.5 26.5,8.4999999", "--pitch 20 --roll 0.000001", true),
  )
  with_letters(() => {
    expect run_command("in out --horizon {marks}")
      == CommandResult { stdout: "{printed}\n", stderr: if is_steep { steep_warning } else { "" } }
  })
}

test "the steep warning follows a save and any other warning, and comes before the correction"
    with scenarios {
  marks = "--point 20,13 --upright 21,8 21.05,8.3"
  with_letters(() => {
    expect run_command("in - {marks}").stderr
      == "miss 0.00 point 20,13\nmiss 0.00 upright 21,8 21.05,8.3\n{shaky_warning}{steep_warning}--pitch 39.35354 --roll -23.886539\n"
    expect_refusal("in gone/out {marks}", 3, "\"gone/out\": no such file or folder")
  })
}
