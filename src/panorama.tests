// Most of these could pass for the end of a header, or for whitespace after the last pixel.
table Byte | value: u8 {
  lf       | '\n'
  cr       | '\r'
  space    | ' '
  letter   | 'A'
}

test "however its lines end, a P6 keeps its colors or is refused for CRLF" (drawn: [Byte; 12]) {
  line_end = each("\n", "\r", "\r\n", " ", "#\n", "#\r", "#\r\n")
  (maxval, pixel_size) = each((255, 3), (65535, 6))
  trailer = each("", "\n", "\r\n")
  samples = drawn.map(byte => byte.value)
  (left, right) = (samples[..pixel_size], samples[pixel_size..2 * pixel_size])
  header = "P6{line_end}2 1{line_end}{maxval}{line_end}"
  file = concat([header, left, right, trailer])

  // After a lone CR, the same bytes could be a CR LF, and pixels that start one byte later.
  is_in_doubt =
    line_end.ends_with("\r\n") or (line_end.ends_with("\r") and left[0] == '\n' and trailer != "")

  leveled = level(file, :angles(Correction { pitch: 0, roll: 180 })) catch e {
    expect is_in_doubt and "{e}".contains("CRLF")
    return
  }

  line_break = if line_end.ends_with("\n") { "" } else { "\n" }
  noted = "P6{line_end}{line_break}# leveled --pitch 0 --roll 180\n2 1{line_end}{maxval}{line_end}"
  expect leveled.file == concat([noted, right, left]) and not is_in_doubt
}

// What may come before a number in the header, or before a P3's first sample.
table Blank | bytes: Str {
  lf        | "\n"
  cr        | "\r"
  space     | " "
  form_feed | "\x0c"
  empty     | "#\n"
  numbers   | "# 8 4 255\r"
  note      | "# leveled --pitch 14 --roll -9\n"
}

test "whatever comes before the width, each leveling adds its note and nothing else" (
  blanks: List<Blank>,
  first: Correction,
  second: Correction,
) {
  (magic, rest, raster) = each(
    ("P6", "04 2\r255\r", "\n #abc12 3456789\r\n# leve"),
    ("P3", "4#a\n2 9#b\n", "1 2 3\n4 5 6\n7 8 9\n0 0 0\n9 9 9\n3 1 4\n1 5 9\n2 6 5\n"),
  )
  var start = magic + blanks.map(blank => blank.bytes).join("")
  var file = concat([start, rest, raster])
  var picture = ppm.read_raster(ppm.read_header(file), raster)
  for asked in [first, second] {
    if asked.pitch != 0 or asked.roll != 0 {
      if not start.ends_with("\n") { start.add("\n") }
      start.add("# leveled {asked.as_options()}\n")
      picture = asked.apply(picture)
    }

    file = level(file, :angles(asked)).file
    header = ppm.read_header(file)
    expect file[..header.size] == concat([start, rest])
    expect ppm.read_raster(header, file[header.size..]) == picture
  }
}

test "wherever a P3's header has blanks, and whatever they are, every byte is kept" (
  gaps: [List<Blank>; 3],
) {
  blanks = gaps.map(gap => gap.map(blank => blank.bytes).join(""))
  header = "4 {blanks[0]}2 {blanks[1]}9{each(" ", "\r", "#\n")}{blanks[2]}"
  file = concat(["P3\n{header}", "0 1 2 # dropped\n".repeat(8)])
  expect level(file, :angles(Correction { pitch: 5, roll: 0 })).file
    == concat(["P3\n# leveled --pitch 5 --roll 0\n{header}", "0 1 2\n".repeat(8)])
}
