// Most of these could pass for the end of a header, or for whitespace after the last pixel.
table Byte | value: u8 {
  lf       | '\n'
  cr       | '\r'
  space    | ' '
  letter   | 'A'
}

test "however its lines end, a P6 keeps its colors or is refused for CRLF" (drawn: [Byte; 12]) {
  line_end = each("\n", "\r", "\r\n", " ", "#\n", "#\r", "#\r\n")
  (maxval, pixel_size) = each((255, 3), (65535, 6))
  trailer = each("", "\n", "\r\n")
  samples = drawn.map(byte => byte.value)
  (left, right) = (samples[..pixel_size], samples[pixel_size..2 * pixel_size])
  header = "P6{line_end}2 1{line_end}{maxval}{line_end}"
  file = concat([header, left, right, trailer])

  // After a lone CR, the same bytes could be a CR LF, and pixels that start one byte later.
  is_in_doubt =
    line_end.ends_with("\r\n") or (line_end.ends_with("\r") and left[0] == '\n' and trailer != "")

  leveled = level(file, :angles(Correction { pitch: 0, roll: 180 })) catch e {
    expect is_in_doubt and "{e}".contains("CRLF")
    return
  }

  expect leveled.file == concat([header, right, left]) and not is_in_doubt
}
