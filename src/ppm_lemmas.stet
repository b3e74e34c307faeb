// The lemmas that show that the reader and the writer follow the format.
part of ppm

proof fn skipping_spaces(text: [u8], from: Int, to: Int) {
  require 0 <= from <= to <= text.size, every i in from..to { format.is_space(text[i]) }
  decreases to - from
  claim format.blanks_end(text, from) == format.blanks_end(text, to)

  if from < to { skipping_spaces(text, from + 1, to) }
}

proof fn numbers_take_room(text: [u8], count: Int) {
  require every index in 0..count { format.plain_sample(text, index) is not none }
  decreases count
  claim count <= format.numbers_end(text, count)

  if count > 0 { numbers_take_room(text, count - 1) }
}

// So a count of pixels that overflows can't be that of a good file.
proof fn pixels_take_room(header: Header, raster: [u8]) {
  claim if format.is_whole(header, raster) { header.width * header.height <= raster.size }

  if format.is_whole(header, raster) and header.encoding is :plain {
    numbers_take_room(raster, 3 * header.width * header.height)
  }
}

// Both texts start with the same `size` bytes. What ends inside those reads the same in both.
spec fn start_alike(a: [u8], b: [u8], size: Int) -> Bool {
  0 <= size <= a.size and size <= b.size and every at in 0..size { a[at] == b[at] }
}

proof fn same_blanks(a: [u8], b: [u8], size: Int, at: Int) {
  require start_alike(a, b, size), 0 <= at <= size, format.blanks_end(a, at) < size
  decreases size - at
  claim format.blanks_end(b, at) == format.blanks_end(a, at)

  if a[at] == '#' {
    same_blanks(a, b, size, format.line_end(a, at + 1))
  } else if format.is_space(a[at]) {
    same_blanks(a, b, size, at + 1)
  }
}

proof fn same_number(a: [u8], b: [u8], size: Int, at: Int) {
  require start_alike(a, b, size), 0 <= at <= size, format.number_end(a, at) < size
  claim format.number_end(b, at) == format.number_end(a, at)
  claim format.number_at(b, at) == format.number_at(a, at)

  same_blanks(a, b, size, at)
}

proof fn same_numbers(a: [u8], b: [u8], size: Int, count: Int) {
  require start_alike(a, b, size), count <= 0 or format.numbers_end(a, count) < size
  decreases count
  claim format.numbers_end(b, count) == format.numbers_end(a, count)
  claim every index in 0..count {
    format.plain_sample(b, index) == format.plain_sample(a, index)
  }

  if count > 0 {
    same_numbers(a, b, size, count - 1)
    same_number(a, b, size, format.numbers_end(a, count - 1))
  }
}

// The text is `count` numbers, and ends with one byte of whitespace, or is empty if there are none.
spec fn ends_after(text: [u8], count: Int) -> Bool {
  if count <= 0 { return text.size == 0 }
  format.numbers_end(text, count) == text.size - 1 and format.is_space(text[text.size - 1])
}

proof fn one_more_number(text: [u8], count: Int, value: u16, space: u8, longer: [u8]) {
  require count >= 0, ends_after(text, count), format.is_space(space)
  require longer == text + decimal(value) + [space]
  claim ends_after(longer, count + 1) and format.plain_sample(longer, count) == Int(value)
  claim every index in 0..count {
    format.plain_sample(longer, index) == format.plain_sample(text, index)
  }

  same_numbers(text, longer, text.size, count)
  number_reads_back_at(longer, text.size, value)
  prove format.blanks_end(longer, text.size) == text.size
}

// The text has the samples of the first `done` pixels, and nothing else. It starts with the first
// sample's digit, since any blank before that would be read as part of a P3's header.
spec fn lists_pixels(text: [u8], pixels: [Pixel], done: Int) -> Bool {
  0 <= done <= pixels.size
    and (done == 0 or text.get(0) is some('0'..='9'))
    and ends_after(text, 3 * done)
    and every index in 0..3 * done {
      format.plain_sample(text, index) == Int(pixels[index / 3][index % 3])
    }
}

proof fn one_more_pixel(text: [u8], pixels: [Pixel], done: Int, longer: [u8]) {
  require lists_pixels(text, pixels, done), done < pixels.size
  require longer
    == text
      + decimal(pixels[done][0])
      + [' ']
      + decimal(pixels[done][1])
      + [' ']
      + decimal(pixels[done][2])
      + ['\n']
  claim lists_pixels(longer, pixels, done + 1)

  with_red = text + decimal(pixels[done][0]) + [' ']
  with_green = with_red + decimal(pixels[done][1]) + [' ']
  one_more_number(text, 3 * done, pixels[done][0], ' ', with_red)
  one_more_number(with_red, 3 * done + 1, pixels[done][1], ' ', with_green)
  one_more_number(with_green, 3 * done + 2, pixels[done][2], '\n', longer)
}

// The bytes of `a` from `from` up to `to` are in `b` too, but `shift` later.
spec fn is_moved(a: [u8], b: [u8], from: Int, to: Int, shift: Int) -> Bool {
  0 <= from <= to <= a.size
    and 0 <= shift <= b.size - to
    and every at in from..to { b[at + shift] == a[at] }
}

proof fn moved_line(a: [u8], b: [u8], at: Int, to: Int, shift: Int) {
  require is_moved(a, b, at, to, shift), format.line_end(a, at) < to
  decreases to - at
  claim format.line_end(b, at + shift) == format.line_end(a, at) + shift

  if a[at] is not '\n' | '\r' { moved_line(a, b, at + 1, to, shift) }
}

proof fn moved_blanks(a: [u8], b: [u8], at: Int, to: Int, shift: Int) {
  require is_moved(a, b, at, to, shift), format.blanks_end(a, at) < to
  decreases to - at
  claim format.blanks_end(b, at + shift) == format.blanks_end(a, at) + shift

  if a[at] == '#' {
    moved_blanks(a, b, format.line_end(a, at + 1), to, shift)
  } else if format.is_space(a[at]) {
    moved_blanks(a, b, at + 1, to, shift)
  }
}

proof fn moved_number(a: [u8], b: [u8], at: Int, to: Int, shift: Int) {
  require is_moved(a, b, at, to, shift), format.number_end(a, at) < to
  claim format.number_end(b, at + shift) == format.number_end(a, at) + shift
  claim format.number_at(b, at + shift) == format.number_at(a, at)

  moved_blanks(a, b, at, to, shift)
}

// Blanks that end at `to` run on into whatever takes that byte's place.
proof fn longer_blanks(a: [u8], b: [u8], at: Int, to: Int, shift: Int) {
  require is_moved(a, b, at, to, shift), to < a.size, format.blanks_end(a, at) == to
  decreases to - at
  claim format.blanks_end(b, at + shift) == format.blanks_end(b, to + shift)

  if at < to and a[at] == '#' {
    longer_blanks(a, b, format.line_end(a, at + 1), to, shift)
  } else if at < to {
    longer_blanks(a, b, at + 1, to, shift)
  }
}

// But for its size, a header reads the same with one more comment before its width, and with other
// samples after it.
pub proof fn header_is_kept(file: [u8], header: Header, comment: [u8], size: Size, output: [u8]) {
  require format.has_header(file, header)
  require comment.get(0) == '#', every byte in comment { byte is not '\n' | '\r' }
  require size <= output.size, output[..size] == format.commented_header(file, header, comment)
  require if header.encoding is :plain {
    header.size < file.size and output.get(size) is some('0'..='9')
  }

  claim format.has_header(output, Header { ..header, size })

  width_start = format.blanks_end(file, 2)
  width_end = format.number_end(file, 2)
  height_end = format.number_end(file, width_end)
  maxval_end = format.number_end(file, height_end)
  last = if file[maxval_end] == '#' { format.line_end(file, maxval_end + 1) } else { maxval_end }
  shift = size - header.size

  // In the output, the comment runs from its # up to the LF that's right before the width.
  line_break = width_start + shift - 1
  hash = line_break - comment.size

  // The blanks before the width now run on through the comment.
  longer_blanks(file, output, 2, width_start, 0)
  prove format.line_end(output, hash + 1) == line_break
  prove format.blanks_end(output, hash) == format.blanks_end(output, width_start + shift)
  prove format.blanks_end(output, 2) == format.blanks_end(output, width_start + shift)

  // The rest has only moved.
  prove is_moved(file, output, width_start, header.size, shift)
  prove format.blanks_end(file, width_start) == width_start
  moved_number(file, output, width_start, header.size, shift)
  moved_number(file, output, width_end, header.size, shift)
  moved_number(file, output, height_end, header.size, shift)
  if file[maxval_end] == '#' { moved_line(file, output, maxval_end + 1, header.size, shift) }
  if header.encoding is :plain { longer_blanks(file, output, last + 1, header.size, shift) }
}
