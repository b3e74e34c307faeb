// The lemmas that show that the reader and the writer follow the format.
part of ppm

proof fn skipping_spaces(text: [u8], from: Int, to: Int) {
  require 0 <= from <= to <= text.size, every i in from..to { format.is_space(text[i]) }
  decreases to - from
  claim format.blanks_end(text, from) == format.blanks_end(text, to)

  if from < to { skipping_spaces(text, from + 1, to) }
}

proof fn numbers_take_room(text: [u8], count: Int) {
  require every index in 0..count { format.plain_sample(text, index) is not none }
  decreases count
  claim count <= format.numbers_end(text, count)

  if count > 0 { numbers_take_room(text, count - 1) }
}

// So a count of pixels that overflows can't be that of a good file.
proof fn pixels_take_room(header: Header, raster: [u8]) {
  claim if format.is_whole(header, raster) { header.width * header.height <= raster.size }

  if format.is_whole(header, raster) and header.encoding is :plain {
    numbers_take_room(raster, 3 * header.width * header.height)
  }
}

// Both texts start with the same `size` bytes. What ends inside those reads the same in both.
spec fn start_alike(a: [u8], b: [u8], size: Int) -> Bool {
  0 <= size <= a.size and size <= b.size and every at in 0..size { a[at] == b[at] }
}

proof fn same_blanks(a: [u8], b: [u8], size: Int, at: Int) {
  require start_alike(a, b, size), 0 <= at <= size, format.blanks_end(a, at) < size
  decreases size - at
  claim format.blanks_end(b, at) == format.blanks_end(a, at)

  if a[at] == '#' {
    same_blanks(a, b, size, format.line_end(a, at + 1))
  } else if format.is_space(a[at]) {
    same_blanks(a, b, size, at + 1)
  }
}

proof fn same_number(a: [u8], b: [u8], size: Int, at: Int) {
  require start_alike(a, b, size), 0 <= at <= size, format.number_end(a, at) < size
  claim format.number_end(b, at) == format.number_end(a, at)
  claim format.number_at(b, at) == format.number_at(a, at)

  same_blanks(a, b, size, at)
}

proof fn same_numbers(a: [u8], b: [u8], size: Int, count: Int) {
  require start_alike(a, b, size), count <= 0 or format.numbers_end(a, count) < size
  decreases count
  claim format.numbers_end(b, count) == format.numbers_end(a, count)
  claim every index in 0..count {
    format.plain_sample(b, index) == format.plain_sample(a, index)
  }

  if count > 0 {
    same_numbers(a, b, size, count - 1)
    same_number(a, b, size, format.numbers_end(a, count - 1))
  }
}

// The text is `count` numbers, and ends with one byte of whitespace, or is empty if there are none.
spec fn ends_after(text: [u8], count: Int) -> Bool {
  if count <= 0 { return text.size == 0 }
  format.numbers_end(text, count) == text.size - 1 and format.is_space(text[text.size - 1])
}

proof fn one_more_number(text: [u8], count: Int, value: u16, space: u8, longer: [u8]) {
  require count >= 0, ends_after(text, count), format.is_space(space)
  require longer == text + decimal(value) + [space]
  claim ends_after(longer, count + 1) and format.plain_sample(longer, count) == Int(value)
  claim every index in 0..count {
    format.plain_sample(longer, index) == format.plain_sample(text, index)
  }

  same_numbers(text, longer, text.size, count)
  number_reads_back_at(longer, text.size, value)
  prove format.blanks_end(longer, text.size) == text.size
}

// The text has the samples of the first `done` pixels, and nothing else.
spec fn lists_pixels(text: [u8], pixels: [Pixel], done: Int) -> Bool {
  0 <= done <= pixels.size and ends_after(text, 3 * done) and every index in 0..3 * done {
    format.plain_sample(text, index) == Int(pixels[index / 3][index % 3])
  }
}

proof fn one_more_pixel(text: [u8], pixels: [Pixel], done: Int, longer: [u8]) {
  require lists_pixels(text, pixels, done), done < pixels.size
  require longer
    == text
      + decimal(pixels[done][0])
      + [' ']
      + decimal(pixels[done][1])
      + [' ']
      + decimal(pixels[done][2])
      + ['\n']
  claim lists_pixels(longer, pixels, done + 1)

  with_red = text + decimal(pixels[done][0]) + [' ']
  with_green = with_red + decimal(pixels[done][1]) + [' ']
  one_more_number(text, 3 * done, pixels[done][0], ' ', with_red)
  one_more_number(with_red, 3 * done + 1, pixels[done][1], ' ', with_green)
  one_more_number(with_green, 3 * done + 2, pixels[done][2], '\n', longer)
}

// A header reads the same whatever follows it.
pub proof fn header_is_kept(file: [u8], header: Header, output: [u8]) {
  require format.has_header(file, header), output.starts_with(file[..header.size])
  claim format.has_header(output, header)

  // The width, the height and the maximum value each end inside the header.
  width_end = format.number_end(file, 2)
  same_number(file, output, header.size, 2)
  same_number(file, output, header.size, width_end)
  same_number(file, output, header.size, format.number_end(file, width_end))
}
