// Tests of the whole command: which files it may replace, and what a failure leaves behind.
import file_details
import server/scenarios {
  CommandResult, check_all_or_nothing, check_concurrent, read_file, run_command, write_file,
  main_host, set_disk_fault, start_command, wait,
}

import unix { SignalKind }
import ./main { earlier_result, expect_refusal, small, upside_down, with_tool }

const not_replaced = "level: out: it has no note from an earlier leveling, so this won't replace it. Remove it, or name another output\n"

// Originals are kept, and earlier results are replaced.

test "the input is never overwritten" with scenarios {
  with_tool(() => {
    expect_refusal(
      "in ./in {each("--pitch 5", "--roll 5")}",
      2,
      "the output would overwrite the input",
    )
    expect read_file("in") == small
  })
}

test "forgetting the output doesn't cost another original" with scenarios {
  shot = each("P6\n2 1\n255\nUVWXYZ", "P6\n# leveled on a tripod\n2 1\n255\nUVWXYZ")
  with_tool(() => {
    write_file("in", "P6\n2 1\n255\nABCDEF")
    write_file("out", shot)
    expect run_command("in out --roll 180") == CommandResult { exit_code: 2, stderr: not_replaced }
    expect run_command("out - --roll 0").stdout == shot
  })
}

test "an earlier result is replaced, unless it's a zero correction's copy" with scenarios {
  with_tool(() => {
    write_file("out", earlier_result)
    for _ in 0..2 {
      expect run_command("in out --roll 180") == CommandResult { stdout: "--pitch 0 --roll 180\n" }
      expect read_file("out") == upside_down(180)
    }

    expect run_command("in out --roll 0").exit_code == 0
    expect run_command("in out --roll 0") == CommandResult { exit_code: 2, stderr: not_replaced }
  })
}

test "an empty output is replaced, and a zero correction's copy there is then kept" with scenarios {
  with_tool(() => {
    write_file("out", "")
    expect run_command("in out --pitch 0") == CommandResult { stdout: "--pitch 0 --roll 0\n" }
    expect read_file("out") == small
    expect run_command("in out --roll 180") == CommandResult { exit_code: 2, stderr: not_replaced }
    expect read_file("out") == small
  })
}

// What a file may have on either side of its width. Only `note` is one, and only if it starts a
// line.
table Piece | text: Str {
  note      | "# leveled --pitch 14 --roll -9\n"
  lf        | "\n"
  cr        | "\r"
  space     | " "
  comment   | "# shot 12\n"
  tripod    | "# leveled on a tripod\n"
  no_pitch  | "# leveled --roll -9\n"
  no_space  | "# leveled --pitch\n"
  quoted    | "# # leveled --pitch 14 --roll -9\n"
}

test "an existing output is replaced exactly when it's empty or has a note" (
  before: List<Piece>,
  after: List<Piece>,
  is_long: Bool,
) with scenarios {
  (magic, width) =
    each(("P6", "2"), ("P3\n", "2 1 255"), ("P6\n", ""), ("P6\n", "x"), ("P5\n", "2"), ("", ""))
  var start = if is_long { "{magic}#{"-".repeat(9000)}\n" } else { "{magic}" }
  var is_noted = false
  for piece in before {
    if piece is :note and start.ends_with("\n") { is_noted = true }
    start.add(piece.text)
  }

  existing = start + width + after.map(piece => piece.text).join("")
  has_note = is_noted and magic.trim() is "P3" | "P6" and width.starts_with("2")
  with_tool(() => {
    write_file("out", existing)
    ran = run_command("in out --roll 180")
    if existing.is_empty() or has_note {
      expect ran.exit_code == 0 and read_file("out") == upside_down(180)
    } else {
      expect read_file("out") == existing
      expect ran == CommandResult { exit_code: 2, stderr: not_replaced }
    }
  })
}

test "a file without a note is kept, whatever is asked, and whenever it appears" with scenarios {
  options = each("--roll 180", "--pitch 0", "--horizon 0,0 1,0", "--horizon 0,0 1,0 --point 2,1")
  is_late = each(false, true)
  with_tool(() => {
    if not is_late { write_file("out", "my diary") }
    process = start_command("- out {options}")
    wait(1s)
    write_file("out", "my diary")
    if is_late {
      process.type_text(small)
      process.close_input()
    }

    expect process.wait_for_exit(10s) == 2 and process.stderr() == not_replaced
    expect read_file("out") == "my diary" and process.stdout().is_empty()
  })
}

test "a refusal to replace comes before any complaint about the picture" with scenarios {
  arguments = each("gone out --roll 1", "short out --roll 1", "in out --horizon 1,1 1,1")
  with_tool(() => {
    write_file("short", "P6 4 2 255\nabc")
    write_file("out", small)
    expect run_command(arguments) == CommandResult { exit_code: 2, stderr: not_replaced }
  })
}

test "an output that can't be read is left alone" with scenarios {
  with_tool(() => {
    write_file("out", earlier_result)
    main_host().edit_disk(disk => {
      with Fs, Disk, FileInfo, FileControl = edit disk { file_details.chmod("out", 0o200) }
    })

    expect run_command("in out --roll 180")
      == CommandResult { exit_code: 3, stderr: "level: \"out\": access is denied\n" }
    expect read_file("out") == earlier_result
  })
}

// A save is all or nothing.

test "whatever fails, the output is the old one or the whole new one" with scenarios {
  with_tool(() => {
    write_file("out", earlier_result)
    check_all_or_nothing("in out --roll 180")
  })
}

test "two runs that save the same output leave one whole picture" with scenarios {
  with_tool(() => check_concurrent("in out --roll 180", "in out --pitch 30"))
}

// In tenths of a second. With syncs of a second, this reaches past the end of a run.
type Delay = Int where 0 <= it <= 30

test "a signal at any moment leaves the old output or the whole new one, and no other file" (
  delay: Delay,
) with scenarios {
  signal: SignalKind = each(:int, :term, :hup, :quit, :xcpu)
  with_tool(() => {
    write_file("out", earlier_result)
    set_disk_fault(:slow(1s), optional: true)
    process = start_command("in out --roll 180")
    wait(100ms * delay)
    has_ended = process.exit_code() is not none
    if not has_ended { process.signal(signal) }

    expect process.wait_for_exit(10s) == if has_ended { 0 } else { Int(signal.exit_code()) }
    expect main_host().edit_disk(disk => disk.files.keys().sorted()) == ["in", "out"]
    if process.stdout().is_empty() {
      expect read_file("out") == earlier_result
    } else {
      expect read_file("out") == upside_down(180) and process.stdout() == "--pitch 0 --roll 180\n"
    }
  })
}
