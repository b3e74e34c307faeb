// What a good PPM file is, for claims to use. None of this runs, and it calls none of the reader or
// the writer, so that a slip in those can't change it too.
import ./image { Pixel }
import ./ppm { Header }

pub spec fn is_space(byte: u8) -> Bool { byte is ' ' | '\t' | '\n' | '\r' | 0x0b | 0x0c }

// Where the line that `at` is in ends.
pub spec fn line_end(text: [u8], at: Int) -> Int {
  require 0 <= at <= text.size
  decreases text.size - at
  claim at <= result <= text.size
  claim result == text.size or text[result] is '\n' | '\r'
  claim every i in at..result { text[i] is not '\n' | '\r' }

  if at == text.size or text[at] is '\n' | '\r' { at } else { line_end(text, at + 1) }
}

// Where the whitespace and comments that start at `at` end.
pub spec fn blanks_end(text: [u8], at: Int) -> Int {
  require 0 <= at <= text.size
  decreases text.size - at
  claim at <= result <= text.size

  if at == text.size { return at }
  if text[at] == '#' { return blanks_end(text, line_end(text, at + 1)) }
  if is_space(text[at]) { blanks_end(text, at + 1) } else { at }
}

// Where the first number from `at` on ends.
pub spec fn number_end(text: [u8], at: Int) -> Int {
  require 0 <= at <= text.size
  claim at <= result <= text.size

  text.skip(blanks_end(text, at), ascii_set("0123456789"))
}

// That number, or none if something else comes first.
pub spec fn number_at(text: [u8], at: Int) -> Int? {
  require 0 <= at <= text.size

  text[blanks_end(text, at)..number_end(text, at)].parse_digits(10)
}

// The file starts with this header, which is all that comes before its first sample: P6 or P3,
// three numbers, perhaps a comment, one byte of whitespace, and in a P3 any more whitespace and
// comments.
pub spec fn has_header(file: [u8], header: Header) -> Bool {
  if file.size < 2 { return false }

  width_end = number_end(file, 2)
  height_end = number_end(file, width_end)
  maxval_end = number_end(file, height_end)
  last = if file.get(maxval_end) == '#' { line_end(file, maxval_end + 1) } else { maxval_end }
  file[0] == 'P'
    and file[1] == (if header.encoding is :raw { '6' } else { '3' })
    and number_at(file, 2) == header.width
    and number_at(file, width_end) == header.height
    and number_at(file, height_end) == header.maxval
    and last < file.size
    and is_space(file[last])
    and header.size == (if header.encoding is :raw { last + 1 } else { blanks_end(file, last + 1) })
    and header.ends_in_cr == (file[header.size - 1] == '\r')
}

// The file's header, with one more comment line right before the first digit of its width.
pub spec fn commented_header(file: [u8], header: Header, comment: [u8]) -> [u8] {
  require has_header(file, header)

  width_start = blanks_end(file, 2)
  before = file[..width_start]
  (if before.last() == '\n' { before } else { before + ['\n'] })
    + comment
    + ['\n']
    + file[width_start..header.size]
}

// The file starts with P3 or P6, and a line before its width begins with `opening`, after an LF.
pub spec fn has_comment_line(file: [u8], opening: [u8]) -> Bool {
  (file.starts_with("P3") or file.starts_with("P6"))
    and file.get(blanks_end(file, 2)) is some('0'..='9')
    and file[..blanks_end(file, 2)].contains(['\n'] + opening)
}

// Where the first `count` numbers end.
pub spec fn numbers_end(text: [u8], count: Int) -> Int {
  decreases count
  claim 0 <= result <= text.size

  if count <= 0 { 0 } else { number_end(text, numbers_end(text, count - 1)) }
}

// The sample at this index of a P3's raster, which is all that follows the header.
pub spec fn plain_sample(raster: [u8], index: Int) -> Int? {
  number_at(raster, numbers_end(raster, index))
}

// The same for a P6, whose samples take one byte or two.
pub spec fn raw_sample(raster: [u8], index: Int, is_wide: Bool) -> Int? {
  if not is_wide { return Int(try raster.get(index)) }
  Int(try raster.get(2 * index)) * 256 + Int(try raster.get(2 * index + 1))
}

pub spec fn sample(header: Header, raster: [u8], index: Int) -> Int? {
  match header.encoding {
    :raw => raw_sample(raster, index, header.maxval >= 256)
    :plain => plain_sample(raster, index)
  }
}

// The raster has all the samples that the header promises, none is above the maximum, and only
// blanks follow them. Nothing at all does in a P6 whose first byte makes a CR LF with the header.
pub spec fn is_whole(header: Header, raster: [u8]) -> Bool {
  count = 3 * header.width * header.height
  raw_size = if header.maxval >= 256 { 2 * count } else { count }
  (every index in 0..count {
    sample(header, raster, index) is some(value) and value <= header.maxval
  })
    and match header.encoding {
      :raw if header.ends_in_cr and raster.get(0) == '\n' => raw_size == raster.size
      :raw => raw_size <= raster.size and every at in raw_size..raster.size { is_space(raster[at]) }
      :plain => blanks_end(raster, numbers_end(raster, count)) == raster.size
    }
}

// The raster is whole, and holds just these pixels.
pub spec fn has_pixels(header: Header, raster: [u8], pixels: [Pixel]) -> Bool {
  is_whole(header, raster)
    and pixels.size == header.width * header.height
    and every index in 0..3 * pixels.size {
      sample(header, raster, index) == Int(pixels[index / 3][index % 3])
    }
}
