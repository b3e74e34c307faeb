// Tests of the whole command: what a leveled picture holds, and which pictures are refused.
import server/scenarios { CommandResult, read_file, run_command, write_file }
import ./main { expect_refusal, small, upside_down, with_tool }

// A picture keeps its encoding and its header.

test "a zero correction copies the file exactly" with scenarios {
  file = each(
    small,
    upside_down(180),
    "P6 002\t1 #\r65535 aabbccddeeff\n\n",
    "P3 2 1 9  1 2 03 # a\r\n4 5 6",
  )
  options = each("--pitch 0", "--roll 0.0", "--pitch -0 --roll 0")
  with_tool(() => {
    write_file("in", file)
    expect run_command("in out {options}").exit_code == 0
    expect read_file("out") == file
  })
}

test "a plain picture stays plain" with scenarios {
  with_tool(() => {
    write_file("in", "P3\n2 1\n1000\n1 2 3 400 500 1000\n")
    expect run_command("in out --roll 180").exit_code == 0
    expect read_file("out")
      == "P3\n# leveled --pitch 0 --roll 180\n2 1\n1000\n400 500 1000\n1 2 3\n"
  })
}

test "a plain picture's samples are blended, up to its maximum value" with scenarios {
  with_tool(() => {
    expect run_command(
      "- - --pitch 30",
      input: "P3\n4 2\n1000\n0 1000 7\n130 870 41\n260 740 303\n390 610 999\n520 480 256\n650 350 12\n780 220 700\n910 90 555\n",
    )
      == CommandResult {
        stdout: "P3\n# leveled --pitch 30 --roll 0\n4 2\n1000\n52 948 21\n285 715 86\n379 621 356\n338 662 721\n437 563 258\n598 402 110\n832 168 642\n718 282 605\n",
        stderr: "--pitch 30 --roll 0\n",
      }
  })
}

test "a plain picture keeps all that comes before its first sample, but no later comment"
    with scenarios {
  note = "# leveled --pitch 0 --roll 180\n"
  (file, turned) = each(
    ("P3\n2 1\n255\n# (c) Ann\n1 2 3\n4 5 6\n", "P3\n{note}2 1\n255\n# (c) Ann\n4 5 6\n1 2 3\n"),
    ("P3\n2 1\n255 # max\n1 2 3\n4 5 6 # end\n", "P3\n{note}2 1\n255 # max\n4 5 6\n1 2 3\n"),
    (
      "P3\r\n2 1\r\n255 # max\r\n# (c) Ann\r\n1 2 3\r\n# right\r\n4 5 6\r\n",
      "P3\r\n{note}2 1\r\n255 # max\r\n# (c) Ann\r\n4 5 6\n1 2 3\n",
    ),
  )
  with_tool(() => {
    write_file("in", file)
    expect run_command("in - --roll 180")
      == CommandResult { stdout: turned, stderr: "--pitch 0 --roll 180\n" }
  })
}

// The header gains a note.

test "the correction is noted right before the width, as it's printed" with scenarios {
  (file, options, noted) = each(
    ("P6\n2 1\n255\nABCDEF", "--roll 180", "P6\n# leveled --pitch 0 --roll 180\n2 1\n255\nDEFABC"),
    (
      "P3\n# shot 12\n4 2\n# 8 bits\n255\n0 200 0\n10 180 1\n20 160 4\n30 140 9\n40 120 16\n50 100 25\n60 80 36\n70 60 49\n",
      "--roll -9.0 --pitch 14.50",
      "P3\n# shot 12\n# leveled --pitch 14.5 --roll -9\n4 2\n# 8 bits\n255\n1 199 0\n14 172 3\n27 146 10\n28 144 8\n34 132 14\n48 104 23\n61 79 37\n63 74 42\n",
    ),
    (
      "P6 2 1 65535 ABCDEFGHIJKL",
      "--roll -180",
      "P6 \n# leveled --pitch 0 --roll -180\n2 1 65535 GHIJKLABCDEF",
    ),
    (
      "P6\r# shot 12\r2 1\r255\rABCDEF",
      "--roll 180",
      "P6\r# shot 12\r\n# leveled --pitch 0 --roll 180\n2 1\r255\rDEFABC",
    ),
    (
      "P6\n2 1\n255\nABCDEF",
      "--pitch -0 --roll 360",
      "P6\n# leveled --pitch 0 --roll 360\n2 1\n255\nABCDEF",
    ),
  )
  with_tool(() => {
    write_file("in", file)
    expect run_command("in out {options}").exit_code == 0 and read_file("out") == noted
    expect run_command("- - {options}", input: file).stdout == noted
  })
}

test "a correction from marks is noted, and the marks aren't" with scenarios {
  (marks, printed, pixels) = each(
    (
      "--horizon 2,1.1 4,1.6",
      "--pitch -2.806698 --roll -18.278622",
      "vplffeitgtbsrfmphlolqroqoopjdiqrklonhqfjkcnlmipqmotoektnsqvnxtmorjuqqtpslmqoopttqttouponrvkwfpip",
    ),
    (
      "--point 1,1.3 --upright 3.2,0.6 3,2.4 --upright 6,0.5 6.1,2.5",
      "--pitch -0.941181 --roll -7.883094",
      "ligierwvinlltdptgnslvupppopjcenpklopgqfiibikigqqmpuqfmxnvqwmyslmphwotvptnkqlpprwntsnpqtpwrovhnpj",
    ),
  )
  with_tool(() => {
    write_file(
      "in",
      "P6\n8 4\n255\nbcclfxzvjitgtbsvfnumzxqlroqibalokmnqfrfhhafkfeqqlqvrfoznxqylzsllofymwxouqhpipqqzlvoolsxrxopvhkwf",
    )
    ran = run_command("in - {marks}")
    expect ran.exit_code == 0 and ran.stderr.lines().last() == printed
    expect ran.stdout == "P6\n# leveled {printed}\n8 4\n255\n{pixels}"
    expect ran.stderr.contains("miss 0.05 point 1,1.3") == marks.contains("--point")
  })
}

test "a picture that's leveled twice has two notes, oldest first" with scenarios {
  with_tool(() => {
    write_file("in", "P6\n# shot 12\n2 1\n255\nABCDEF")
    expect run_command("in once --roll 180") == CommandResult { stdout: "--pitch 0 --roll 180\n" }
    expect run_command("once - --roll -180") == CommandResult {
      stdout: "P6\n# shot 12\n# leveled --pitch 0 --roll 180\n# leveled --pitch 0 --roll -180\n2 1\n255\nABCDEF",
      stderr: "--pitch 0 --roll -180\n",
    }
  })
}

// A picture of the wrong shape, or a damaged one, is refused.

test "a picture that isn't twice as wide as high is refused, with its size" with scenarios {
  (width, height) = each((1, 1), (3, 2), (5, 2), (2, 4))
  angle = each("--pitch 0", "--pitch 5", "--roll 5")
  with_tool(() => {
    write_file("in", "P6 {width} {height} 255\n{"abc".repeat(width * height)}")
    expect_refusal(
      "in out {angle}",
      1,
      "in: it's {width}x{height}, but a panorama's width has to be twice its height",
    )
  })
}

test "a height that's too large to double is refused as a wrong shape" with scenarios {
  with_tool(() => {
    write_file("in", "P6 2 9223372036854775807 255\nabc")
    expect_refusal(
      "in out --pitch 1",
      1,
      "in: it's 2x9223372036854775807, but a panorama's width has to be twice its height",
    )
  })
}

test "a damaged or missing file is refused" with scenarios {
  with_tool(() => {
    write_file("short", "P6 4 2 255\nabc")
    expect_refusal("short out --pitch 0", 1, "short: it ends before its last pixel")
    expect_refusal(
      "gone out {each("--pitch 1", "--roll 5")}",
      3,
      "\"gone\": no such file or folder",
    )
    expect_refusal("in gone/out --pitch 1", 3, "\"gone/out\": no such file or folder")
  })
}

test "each kind of damage to a picture is named" with scenarios {
  (file, reason) = each(
    ("GIF89a", "it isn't a PPM picture, which starts with P6 or P3"),
    ("P6 2 1", "its header doesn't give a width, a height and a maximum value"),
    ("P6 0 0 255\n", "it's 0x0, so it has no pixels"),
    ("P6 2 1 0\nabcdef", "its maximum value is 0, but has to be from 1 to 65535"),
    ("P3 2 1 9 1 2 3 4 5 x", "a pixel has a value that isn't a whole number from 0 to 65535"),
    ("P3 2 1 9 1 2 3 4 5 10", "a pixel is above its maximum value of 9"),
    ("P6 2 1 255\nabcdefg", "it has more data after its last pixel"),
  )
  with_tool(() => {
    write_file("in", file)
    expect_refusal("in out --pitch 0", 1, "in: {reason}")
  })
}

test "marks on a picture that's far smaller than its header says don't cause a crash"
    with scenarios {
  with_tool(() => {
    write_file("in", "P6 2000000000000 1000000000000 255\nabc")
    expect_refusal(
      "in out --horizon 100000000000,400000000000 700000000000,300000000000",
      1,
      "in: it ends before its last pixel",
    )
  })
}

// A P6's header can't end in CR LF.

const crlf_reason = "its header ends in CRLF, but a P6's header has to end in a single byte"

test "a P6 whose header ends in CR LF is refused, whatever the correction" with scenarios {
  file = each(
    "P6\r\n2 1\r\n255\r\nABCDE ",
    "P6\r\n2 1\r\n255\r\nABCDEF",
    "P6\r\n2 1\r\n65535\r\nABCDEFGHIJKL",
    "P6 2 1 255# shot 7\r\nABCDEF\r\n",
  )
  arguments = each("- --roll 180", "- --pitch 0", "out --roll 180", "out --horizon 0,0 0.5,0.1")
  with_tool(() => {
    write_file("in", file)
    expect_refusal("in {arguments}", 1, "in: {crlf_reason}")
  })
}

test "CR LF is reported after a wrong shape, and before a sample that's too large" with scenarios {
  (file, reason) = each(
    ("P6 1 1 255\r\nABC", "it's 1x1, but a panorama's width has to be twice its height"),
    ("P6 2 1 9\r\nABCDEF", crlf_reason),
    ("P6 2 1 9\r\nABCDE", "a pixel is above its maximum value of 9"),
    ("P6 2 1 255\r\nABCD", "it ends before its last pixel"),
    ("P6 2 1 255\rABCDEFG", "it has more data after its last pixel"),
  )
  with_tool(() => {
    write_file("in", file)
    expect_refusal("in out --roll 180", 1, "in: {reason}")
  })
}

test "CR LF is fine where it leaves no doubt about the first pixel" with scenarios {
  note = "# leveled --pitch 0 --roll 180\n"
  (file, turned) = each(
    ("P6\r\n2 1\r\n255\r\nABCDE", "P6\r\n{note}2 1\r\n255\rCDE\nAB"),
    ("P6\r\n2 1\r\n255\n\nBCDEF\r\n", "P6\r\n{note}2 1\r\n255\nDEF\nBC"),
    ("P6 2 1 255\rABC\nEF\r\n", "P6 \n{note}2 1 255\r\nEFABC"),
    ("P3\r\n2 1\r\n9\r\n1 2 3 4 5 6\r\n", "P3\r\n{note}2 1\r\n9\r\n4 5 6\n1 2 3\n"),
  )
  with_tool(() => {
    write_file("in", file)
    expect run_command("in - --roll 180")
      == CommandResult { stdout: turned, stderr: "--pitch 0 --roll 180\n" }
  })
}
