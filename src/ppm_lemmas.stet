// The lemmas that show that the reader and the writer follow the format.
part of ppm

proof fn skipping_spaces(text: [u8], from: Int, to: Int) {
  require 0 <= from <= to <= text.size, every i in from..to { format.is_space(text[i]) }
  decreases to - from
  claim format.blanks_end(text, from) == format.blanks_end(text, to)

  if from < to { skipping_spaces(text, from + 1, to) }
}

proof fn numbers_take_room(text: [u8], count: Int) {
  require every index in 0..count { format.plain_sample(text, index) is not none }
  decreases count
  claim count <= format.numbers_end(text, count)

  if count > 0 { numbers_take_room(text, count - 1) }
}

// So a count of pixels that overflows can't be that of a good file.
proof fn pixels_take_room(header: Header, raster: [u8]) {
  claim if format.is_whole(header, raster) { header.width * header.height <= raster.size }

  if format.is_whole(header, raster) and header.encoding is :plain {
    numbers_take_room(raster, 3 * header.width * header.height)
  }
}

// Both texts start with the same `size` bytes. What ends inside those reads the same in both.
spec fn start_alike(a: [u8], b: [u8], size: Int) -> Bool {
  0 <= size <= a.size and size <= b.size and every at in 0..size { a[at] == b[at] }
}

proof fn same_blanks(a: [u8], b: [u8], size: Int, at: Int) {
  require start_alike(a, b, size), 0 <= at <= size, format.blanks_end(a, at) < size
  decreases size - at
  claim format.blanks_end(b, at) == format.blanks_end(a, at)

  if a[at] == '#' {
    same_blanks(a, b, size, format.line_end(a, at + 1))
  } else if format.is_space(a[at]) {
    same_blanks(a, b, size, at + 1)
  }
}

proof fn same_number(a: [u8], b: [u8], size: Int, at: Int) {
  require start_alike(a, b, size), 0 <= at <= size, format.number_end(a, at) < size
  claim format.number_end(b, at) == format.number_end(a, at)
  claim format.number_at(b, at) == format.number_at(a, at)

  same_blanks(a, b, size, at)
}

proof fn same_numbers(a: [u8], b: [u8], size: Int, count: Int) {
  require start_alike(a, b, size), count <= 0 or format.numbers_end(a, count) < size
  decreases count
  claim format.numbers_end(b, count) == format.numbers_end(a, count)
  claim every index in 0..count {
    format.plain_sample(b, index) == format.plain_sample(a, index)
  }

  if count > 0 {
    same_numbers(a, b, size, count - 1)
    same_number(a, b, size, format.numbers_end(a, count - 1))
  }
}

// The text is `count` numbers, and ends with one byte of whitespace, or is empty if there are none.
spec fn ends_after(text: [u8], count: Int) -> Bool {
  if count <= 0 { return text.size == 0 }
  format.numbers_end(text, count) == text.size - 1 and format.is_space(text[text.size - 1])
}

proof fn one_more_number(text: [u8], count: Int, value: u16, space: u8, longer: [u8]) {
  require count >= 0, ends_after(text, count), format.is_space(space)
  require longer == text + decimal(value) + [space]
  claim ends_after(longer, count + 1) and format.plain_sample(longer, count) == Int(value)
  claim every index in 0..count {
    format.plain_sample(longer, index) == format.plain_sample(text, index)
  }

  same_numbers(text, longer, text.size, count)
  number_reads_back_at(longer, text.size, value)
  prove format.blanks_end(longer, text.size) == text.size
}

// The text has the samples of the first `done` pixels, and nothing else.
spec fn lists_pixels(text: [u8], pixels: [Pixel], done: Int) -> Bool {
  0 <= done <= pixels.size and ends_after(text, 3 * done) and every index in 0..3 * done {
    format.plain_sample(text, index) == Int(pixels[index / 3][index % 3])
  }
}

proof fn one_more_pixel(text: [u8], pixels: [Pixel], done: Int, longer: [u8]) {
  require lists_pixels(text, pixels, done), done < pixels.size
  require longer
    == text
      + decimal(pixels[done][0])
      + [' ']
      + decimal(pixels[done][1])
      + [' ']
      + decimal(pixels[done][2])
      + ['\n']
  claim lists_pixels(longer, pixels, done + 1)

  with_red = text + decimal(pixels[done][0]) + [' ']
  with_green = with_red + decimal(pixels[done][1]) + [' ']
  one_more_number(text, 3 * done, pixels[done][0], ' ', with_red)
  one_more_number(with_red, 3 * done + 1, pixels[done][1], ' ', with_green)
  one_more_number(with_green, 3 * done + 2, pixels[done][2], '\n', longer)
}

// A header reads the same whatever follows it.
pub proof fn header_is_kept(file: [u8], header: Header, output: [u8]) {
  require format.has_header(file, header), output.starts_with(file[..header.size])
  claim format.has_header(output, header)

  // The width, the height and the maximum value each end inside the header.
  width_end = format.number_end(file, 2)
  same_number(file, output, header.size, 2)
  same_number(file, output, header.size, width_end)
  same_number(file, output, header.size, format.number_end(file, width_end))  // the maximum value
}

// A new line in the blanks before `end` is blank too, if it's a comment.
proof fn longer_blanks(a: [u8], b: [u8], end: Int, at: Int) {
  require start_alike(a, b, end), 0 <= at <= end < a.size, format.blanks_end(a, at) == end
  decreases end - at
  claim format.blanks_end(b, at) == format.blanks_end(b, end)

  if at < end {
    longer_blanks(a, b, end, if a[at] == '#' { format.line_end(a, at + 1) } else { at + 1 })
  }
}

// The bytes of `a` from `from` up to `to` are in `b` too, but `shift` later.
spec fn is_moved(a: [u8], b: [u8], from: Int, to: Int, shift: Int) -> Bool {
  0 <= from <= to <= a.size
    and 0 <= shift <= b.size - to
    and every at in from..to { b[at + shift] == a[at] }
}

proof fn moved_line(a: [u8], b: [u8], at: Int, to: Int, shift: Int) {
  require is_moved(a, b, at, to, shift), format.line_end(a, at) < to
  decreases to - at
  claim format.line_end(b, at + shift) == format.line_end(a, at) + shift

  if a[at] is not '\n' | '\r' { moved_line(a, b, at + 1, to, shift) }
}

proof fn moved_blanks(a: [u8], b: [u8], at: Int, to: Int, shift: Int) {
  require is_moved(a, b, at, to, shift), format.blanks_end(a, at) < to
  decreases to - at
  claim format.blanks_end(b, at + shift) == format.blanks_end(a, at) + shift

  if a[at] == '#' {
    moved_blanks(a, b, format.line_end(a, at + 1), to, shift)
  } else if format.is_space(a[at]) {
    moved_blanks(a, b, at + 1, to, shift)
  }
}

proof fn moved_number(a: [u8], b: [u8], at: Int, to: Int, shift: Int) {
  require is_moved(a, b, at, to, shift), format.number_end(a, at) < to
  claim format.number_end(b, at + shift) == format.number_end(a, at) + shift
  claim format.number_at(b, at + shift) == format.number_at(a, at)

  moved_blanks(a, b, at, to, shift)
}

// A header reads the same with one more comment before its width, but for its size.
proof fn comment_is_skipped(file: [u8], header: Header, comment: [u8], commented: [u8]) {
  require format.has_header(file, header), every byte in comment { byte is not '\n' | '\r' }
  require commented == format.commented_header(file, header, comment), commented.size <= 1 << 56
  claim format.has_header(commented, Header { ..header, size: commented.size })

  width_start = format.blanks_end(file, 2)
  width_end = format.number_end(file, 2)
  height_end = format.number_end(file, width_end)
  maxval_end = format.number_end(file, height_end)
  shift = commented.size - header.size
  hash = width_start + shift - comment.size - 3

  // The blanks before the width now run on through the comment.
  longer_blanks(file, commented, width_start, 2)
  prove format.line_end(commented, hash + 1) == width_start + shift - 1
  prove format.blanks_end(commented, hash) == format.blanks_end(commented, width_start + shift)
  prove format.blanks_end(commented, 2) == format.blanks_end(commented, width_start + shift)

  // The rest has only moved.
  prove is_moved(file, commented, width_start, header.size, shift)
  prove format.blanks_end(file, width_start) == width_start
  moved_number(file, commented, width_start, header.size, shift)
  moved_number(file, commented, width_end, header.size, shift)
  moved_number(file, commented, height_end, header.size, shift)
  if file[maxval_end] == '#' {
    moved_line(file, commented, maxval_end + 1, header.size, shift)
  }
}
