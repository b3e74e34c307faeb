// Reads and writes PPM files.
part ppm_lemmas

import ./image { Extent, Image, Maxval, Pixel }
import ./ppm_format as format

const whitespace = ascii_set(" \t\n\r\x0b\x0c")
const line_breaks = ascii_set("\n\r")
const digits = ascii_set("0123456789")

// A raw sample is one or two bytes, and a plain one is a number in decimal.
pub table Encoding | magic: Str {
  raw              | "P6"
  plain            | "P3"
}

pub data Header {
  encoding: Encoding,
  width: Extent,
  height: Extent,
  maxval: Maxval,
  size: Size,  // in bytes, up to the first sample

  // Whether its last byte is a CR. This only matters for a P6, where an LF that comes next could be
  // either the first sample or the rest of a CR LF.
  ends_in_cr: Bool,
}

pub type Problem =
  | not_ppm
  | bad_header
  | no_pixels(width: Int, height: Int)
  | bad_maxval(Int)
  | crlf_header
  | cut_short
  | bad_sample
  | above_maxval(Maxval)
  | extra_data

pub Problem is Shown {
  fn text(self) -> LogLine {
    match self {
      :not_ppm => "it isn't a PPM picture, which starts with P6 or P3"
      :bad_header => "its header doesn't give a width, a height and a maximum value"
      :no_pixels(width, height) => "it's {width}x{height}, so it has no pixels"
      :bad_maxval(maxval) => "its maximum value is {maxval}, but has to be from 1 to 65535"
      :crlf_header => "its header ends in CRLF, but a P6's header has to end in a single byte"
      :cut_short => "it ends before its last pixel"
      :bad_sample => "a pixel has a value that isn't a whole number from 0 to 65535"
      :above_maxval(maxval) => "a pixel is above its maximum value of {maxval}"
      :extra_data => "it has more data after its last pixel"
    }
  }
}

type SampleSize = Int where 1 <= it <= 2

fn Header.bytes_per_sample(self) -> SampleSize {
  if @maxval > 255 { 2 } else { 1 }
}

pub spec fn raw_pixel_size(maxval: Maxval) -> Int {
  if maxval < 256 { 3 } else { 6 }
}

// Returns the position after the comment that starts at `at`, or `at` if there's none. A comment
// runs from a # up to the next line break.
fn skip_comment(file: [u8], at: Size) -> Size {
  require at <= file.size
  claim at <= result <= file.size
  claim result == if file.get(at) == '#' { format.line_end(file, at + 1) } else { at }

  if file.get(at) != '#' { return at }
  at + (file[at..].find_in(line_breaks) else file.size - at)
}

// Returns the position of the next byte that's neither whitespace nor in a comment.
fn skip_blanks(file: [u8], start: Size) -> Size {
  require start <= file.size
  claim start <= result <= file.size
  claim result == format.blanks_end(file, start)

  var at = file.skip(start, whitespace)
  proof skipping_spaces(file, start, at)
  while file.get(at) == '#' {
    invariant format.blanks_end(file, at) == format.blanks_end(file, start)
    invariant at == file.size or not format.is_space(file[at])

    line_end = skip_comment(file, at)
    at = file.skip(line_end, whitespace)
    proof skipping_spaces(file, line_end, at)
  }

  at
}

// Reads the next decimal number, and moves `at` past it.
fn read_number(file: [u8], edit at: Size) -> Int? {
  require at <= file.size
  claim old at <= at <= file.size
  claim at == format.number_end(file, old at) and result == format.number_at(file, old at)

  start = skip_blanks(file, at)
  at = file.skip(start, digits)
  file[start..at].parse_digits(10)
}

pub fn read_header(file: [u8]) -> Header {
  claim if succeeds { result.size <= file.size }
  claim if succeeds { format.has_header(file, result) }
  claim every header: Header {
    if format.has_header(file, header) { succeeds and result == header }
  }

  encoding =
    Encoding.all.first_where(each => file.starts_with(each.magic)) else fail Problem.not_ppm

  var at: Size = 2
  width = read_number(file, edit at) else fail Problem.bad_header
  height = read_number(file, edit at) else fail Problem.bad_header
  maxval = read_number(file, edit at) else fail Problem.bad_header
  if width < 1 or height < 1 { fail Problem.no_pixels(width, height) }
  if not (1 <= maxval <= 65535) { fail Problem.bad_maxval(maxval) }

  // Just one byte of whitespace ends a P6's header, since the first sample may look like another.
  at = skip_comment(file, at)
  last = file.get(at) else fail Problem.cut_short
  if not whitespace.has(last) { fail Problem.bad_header }

  size = if encoding is :raw { at + 1 } else { skip_blanks(file, at + 1) }
  Header { encoding, width, height, maxval, size, ends_in_cr: file[size - 1] == '\r' }
}

// Returns the file's header with one more comment, on a line of its own right before the width. The
// comment includes its #.
pub fn commented_header(file: [u8], header: Header, comment: Str) -> List<u8> {
  proved require format.has_header(file, header)
  claim result == format.commented_header(file, header, comment)

  width_start = skip_blanks(file, 2)
  line_break = if file[width_start - 1] == '\n' { "" } else { "\n" }
  concat([file[..width_start], "{line_break}{comment}\n", file[width_start..header.size]])
}

// Whether a file that starts with these bytes has a comment that begins with `opening`, on a line
// of its own before the width. It's none if they end too soon to tell.
pub fn has_comment_line(start: [u8], opening: Str) -> Bool? {
  claim every file: List<u8> {
    if file.starts_with(start) and result is some(answer) {
      answer == format.has_comment_line(file, opening)
    }
  }

  claim if result is none { not format.has_comment_line(start, opening) }

  if start.size < 2 { return none }
  if not Encoding.all.any(each => start.starts_with(each.magic)) { return false }

  width_start = skip_blanks(start, 2)
  first = try start.get(width_start)
  prove every file: List<u8> {
    if file.starts_with(start) {
      format.blanks_end(file, 2) == width_start and file[..width_start] == start[..width_start]
    }
  } by {
    if file.starts_with(start) { same_blanks(start, file, start.size, 2) }
  }

  digits.has(first) and start[..width_start].contains("\n{opening}")
}

// Reads the picture from `raster`, which is all of the file that follows the header.
pub fn read_raster(header: Header, raster: [u8]) -> Image {
  claim if succeeds {
    result.width == header.width
      and result.height == header.height
      and result.maxval == header.maxval
  }

  claim succeeds == format.is_whole(header, raster)
  claim if succeeds { format.has_pixels(header, raster, result.pixels) }

  // A damaged header can promise any size, so no reader allocates more than the file can fill.
  proof pixels_take_room(header, raster)
  count = header.width.checked_mul(header.height) else fail Problem.cut_short
  pixels = match header.encoding {
    :raw => read_raw(raster, count, header.bytes_per_sample(), header.ends_in_cr)
    :plain => read_plain(raster, count)
  }

  if not pixels.all(pixel => image.is_within(pixel, header.maxval)) {
    fail Problem.above_maxval(header.maxval)
  }

  Image(header.width, header.height, header.maxval, pixels)
}

fn read_raw(
  raster: [u8],
  count: Extent,
  sample_size: SampleSize,
  header_ends_in_cr: Bool,
) -> List<Pixel> {
  claim if succeeds { result.size == count }
  spec end = 3 * count * sample_size
  claim succeeds
    == (end <= raster.size
      and not (header_ends_in_cr and raster.get(0) == '\n' and end < raster.size)
      and every at in end..raster.size { format.is_space(raster[at]) })
  claim if succeeds {
    every index in 0..3 * count {
      format.raw_sample(raster, index, sample_size == 2) == Int(result[index / 3][index % 3])
    }
  }

  if count > raster.size / (3 * sample_size) { fail Problem.cut_short }
  size = count * 3 * sample_size

  // With a byte to spare, nothing says whether the LF ends the header or starts the first pixel.
  if header_ends_in_cr and raster[0] == '\n' and size < raster.size { fail Problem.crlf_header }
  if raster.skip(size, whitespace) < raster.size { fail Problem.extra_data }
  List.filled_by(count, index => [
    raw_sample(raster, 3 * index, sample_size),
    raw_sample(raster, 3 * index + 1, sample_size),
    raw_sample(raster, 3 * index + 2, sample_size),
  ])
}

fn raw_sample(raster: [u8], index: Size, sample_size: SampleSize) -> u16 {
  require (index + 1) * sample_size <= raster.size
  claim format.raw_sample(raster, index, sample_size == 2) == Int(result)

  at = index * sample_size
  if sample_size == 1 { u16(raster[at]) } else { u16(raster[at]) * 256 + u16(raster[at + 1]) }
}

fn read_plain(raster: [u8], count: Extent) -> List<Pixel> {
  claim if succeeds { result.size == count }
  claim succeeds
    == ((every index in 0..3 * count {
      format.plain_sample(raster, index) is some(value) and value <= 65535
    }) and format.blanks_end(raster, format.numbers_end(raster, 3 * count)) == raster.size)

  claim if succeeds {
    every index in 0..3 * count {
      format.plain_sample(raster, index) == Int(result[index / 3][index % 3])
    }
  }

  var pixels = List<Pixel>(), at: Size = 0
  for done in 0..count {
    invariant pixels.size == done and at == format.numbers_end(raster, 3 * done)
    invariant every index in 0..3 * done {
      format.plain_sample(raster, index) == Int(pixels[index / 3][index % 3])
    }

    red = read_plain_sample(raster, edit at)
    prove at == format.numbers_end(raster, 3 * done + 1)
    green = read_plain_sample(raster, edit at)
    prove at == format.numbers_end(raster, 3 * done + 2)
    blue = read_plain_sample(raster, edit at)
    pixels.push([red, green, blue])
  }

  if skip_blanks(raster, at) < raster.size { fail Problem.extra_data }
  pixels
}

fn read_plain_sample(raster: [u8], edit at: Size) -> u16 {
  require at <= raster.size
  claim succeeds == (format.number_at(raster, old at) is some(value) and value <= 65535)
  claim if succeeds {
    at == format.number_end(raster, old at) and format.number_at(raster, old at) == Int(result)
  }

  if skip_blanks(raster, at) == raster.size { fail Problem.cut_short }
  number = read_number(raster, edit at) else fail Problem.bad_sample
  u16.of(number) else fail Problem.bad_sample
}

// Appends the picture's pixels to `file`, in the form that the header describes.
pub fn write_raster(edit file: List<u8>, header: Header, picture: Image) {
  require picture.maxval == header.maxval
  require picture.width == header.width and picture.height == header.height
  claim file.starts_with(old file)
  claim format.has_pixels(header, file[(old file).size..], picture.pixels)
  claim if header.encoding is :raw {
    file.size == (old file).size + picture.pixels.size * raw_pixel_size(header.maxval)
  } else {
    file.get((old file).size) is some('0'..='9')
  }

  match header.encoding {
    :raw => write_raw(edit file, picture, header.bytes_per_sample())
    :plain => write_plain(edit file, picture)
  }
}

fn write_raw(edit file: List<u8>, picture: Image, sample_size: SampleSize) {
  require sample_size == 2 or picture.maxval <= 255
  spec start = (old file).size
  claim file.starts_with(old file) and file.size == start + 3 * picture.pixels.size * sample_size
  claim every index in 0..3 * picture.pixels.size {
    format.raw_sample(file[start..], index, sample_size == 2)
      == Int(picture.pixels[index / 3][index % 3])
  }

  file.reserve(picture.pixels.size * 3 * sample_size)
  for done, pixel in picture.pixels {
    for channel, sample in pixel {
      invariant file.starts_with(old file)
        and file.size == start + (3 * done + channel) * sample_size
      invariant every index in 0..3 * done + channel {
        format.raw_sample(file[start..], index, sample_size == 2)
          == Int(picture.pixels[index / 3][index % 3])
      }

      if sample_size == 1 { file.push(u8(sample)) } else { file.put_be16(sample) }
    }
  }
}

// A pixel to a line keeps well under the format's limit of 70 characters.
fn write_plain(edit file: List<u8>, picture: Image) {
  claim file.starts_with(old file)
  claim lists_pixels(file[(old file).size..], picture.pixels, picture.pixels.size)

  for done, pixel in picture.pixels {
    // What's been written so far reads back as the pixels that are done.
    invariant lists_pixels(file[(old file).size..], picture.pixels, done)

    spec written = file[(old file).size..]
    file.extend("{pixel[0]} {pixel[1]} {pixel[2]}\n")
    proof one_more_pixel(written, picture.pixels, done, file[(old file).size..])
  }
}
