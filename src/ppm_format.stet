// What a good PPM file is, for claims to use. None of this runs, and it calls none of the reader or
// the writer, so that a slip in those can't change it too.
import ./ppm { Header }

pub spec fn is_space(byte: u8) -> Bool { byte is ' ' | '\t' | '\n' | '\r' | 0x0b | 0x0c }

// Where the line that `at` is in ends.
pub spec fn line_end(text: [u8], at: Int) -> Int {
  require 0 <= at <= text.size
  decreases text.size - at
  claim at <= result <= text.size
  claim result == text.size or text[result] is '\n' | '\r'
  claim every i in at..result { text[i] is not '\n' | '\r' }

  if at == text.size or text[at] is '\n' | '\r' { at } else { line_end(text, at + 1) }
}

// Where the whitespace and comments that start at `at` end.
pub spec fn blanks_end(text: [u8], at: Int) -> Int {
  require 0 <= at <= text.size
  decreases text.size - at
  claim at <= result <= text.size

  if at == text.size { return at }
  if text[at] == '#' { return blanks_end(text, line_end(text, at + 1)) }
  if is_space(text[at]) { blanks_end(text, at + 1) } else { at }
}

// Where the first number from `at` on ends.
pub spec fn number_end(text: [u8], at: Int) -> Int {
  require 0 <= at <= text.size
  claim at <= result <= text.size

  text.skip(blanks_end(text, at), ascii_set("0123456789"))
}

// That number, or none if something else comes first.
pub spec fn number_at(text: [u8], at: Int) -> Int? {
  require 0 <= at <= text.size

  text[blanks_end(text, at)..number_end(text, at)].parse_digits(10)
}

// The file starts with this header: P6 or P3, three numbers, perhaps a comment, and one byte of
// whitespace.
pub spec fn has_header(file: [u8], header: Header) -> Bool {
  if file.size < 2 { return false }

  width_end = number_end(file, 2)
  height_end = number_end(file, width_end)
  maxval_end = number_end(file, height_end)
  last = if file.get(maxval_end) == '#' { line_end(file, maxval_end + 1) } else { maxval_end }
  file[0] == 'P'
    and file[1] == (if header.encoding is :raw { '6' } else { '3' })
    and number_at(file, 2) == header.width
    and number_at(file, width_end) == header.height
    and number_at(file, height_end) == header.maxval
    and last < file.size
    and is_space(file[last])
    and header.size == last + 1
}
