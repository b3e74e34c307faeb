import tasks

fn decode(file: [u8]) -> Image {
  header = read_header(file)
  read_raster(header, file[header.size..])
}

test "a header may have comments and any whitespace" {
  text = each(
    "P6\n4 2\n255\n",
    "P6 4\t2\r255 ",
    "P6\n# made by hand\n#\n4 # wide\r\n2\n255\n",
    "P6#a\n4#b\n2#c\n255#d\n",
  )
  expect read_header("{text}\n 1") == Header {
    encoding: :raw,
    width: 4,
    height: 2,
    maxval: 255,
    size: text.size,
    ends_in_cr: false,
  }
}

test "a new comment starts a line, right before the width's first digit" {
  (header, commented) = each(
    ("P6\n4 2\n255\n", "P6\n# new\n4 2\n255\n"),
    ("P3\r\n004 2\r\n9\r", "P3\r\n# new\n004 2\r\n9\r"),
    ("P6\n# 8 4\n4 # wide\n2 255#\n", "P6\n# 8 4\n# new\n4 # wide\n2 255#\n"),
    ("P6 4 2 255 ", "P6 \n# new\n4 2 255 "),
    ("P64 2 255 ", "P6\n# new\n4 2 255 "),
    ("P6#1\r4 2 255 ", "P6#1\r\n# new\n4 2 255 "),
    ("P6\n\t4 2 255 ", "P6\n\t\n# new\n4 2 255 "),
  )
  expect commented_header(header, read_header(header), "# new") == commented.bytes
}

test "samples that look like whitespace or a comment are samples" {
  expect decode("P6 2 1 255\n\n #abc").pixels == [[10, 32, 35], [97, 98, 99]]
}

test "above 255, a sample takes two bytes, with the high one first" {
  expect decode(concat(["P6 1 1 256\n", [1, 0, 0, 2, 0, 255]])).pixels == [[256, 2, 255]]
}

test "whitespace may follow the last pixel" { expect decode("P6 1 1 255\nabc\n").width == 1 }

test "a damaged file is refused" {
  expect decode(each("", "P", "P5 1 1 255\na", "GIF89a")) fails Problem.not_ppm
  expect decode(each("P6", "P6 2 1", "P6 -2 1 255\n", "P6 2 1 255x")) fails Problem.bad_header
  expect decode("P6 99999999999999999999 1 255\n") fails Problem.bad_header
  expect decode("P6 0 0 255\n") fails Problem.no_pixels(0, 0)
  expect decode("P6 1 1 0\nabc") fails Problem.bad_maxval(0)
  expect decode("P6 1 1 65536\nabcdef") fails Problem.bad_maxval(65536)
  expect decode(each("P6 1 1 255", "P6 1 1 255\nab", "P6 1 1 256\nabcde")) fails Problem.cut_short
  expect decode("P6 8000000000 4000000000 255\nabc") fails Problem.cut_short
  expect decode("P6 1 1 98\nabc") fails Problem.above_maxval(98)
  expect decode("P6 1 1 255\nabcP6 1 1 255\nabc") fails Problem.extra_data
}

test "plain samples may be laid out in any way" {
  file = each("P3 2 1 999 1 2 3 40 500 999", "P3\r\n2 1\r\n999\r\n1\t2  003 # a\n40 500\n999\n# b")
  expect decode(file).pixels == [[1, 2, 3], [40, 500, 999]]
}

test "a damaged plain file is refused" {
  expect decode(each("P3 1 1 9 1 2\n", "P3 2000000000 1000000000 9 1 2 3")) fails Problem.cut_short
  expect decode("P3 1 1 9 1 {each("x", "-2", "2.5", "65536")} 3") fails Problem.bad_sample
  expect decode("P3 1 1 9 1 10 3") fails Problem.above_maxval(9)
  expect decode("P3 1 1 9 1 2 3 4") fails Problem.extra_data
}

test "what's written reads back the same" (
  encoding: Encoding,
  maxval: Maxval,
  first: Pixel,
  others: List<Pixel>,
) {
  var pixels = [first] + others
  for edit pixel in pixels {
    for edit sample in pixel { sample = min(sample, u16(maxval)) }
  }

  var file = concat(["{encoding.magic}\n{pixels.size} 1\n{maxval}\n"])
  write_raster(edit file, read_header(file), Image(pixels.size, 1, maxval, pixels))
  expect decode(file).pixels == pixels
}

test "a changed byte or an early end doesn't crash or hang the reader" (at: u8, new_byte: u8?) {
  var file =
    concat([each("P6 # shot\n2 1\n65535\nabcdefghijkl\n", "P3 2 1 99 1 2 3 # shot\n40 50 60\n")])
  index = Int(at) % file.size
  if new_byte is some(byte) { file[index] = byte } else { file.truncate(index) }
  _ = tasks.isolated(
    limits: tasks.Limits { cpu: :total(1s), memory: 1 << 28 },
    () => decode(file).width catch _ { 0 },
  )
}
