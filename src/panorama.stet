// Levels a whole PPM file. This uses no ports: it takes bytes and returns bytes.
import ./correction { Correction }
import ./horizon
import ./image { Point }
import ./ppm
import ./ppm_format as format
import ./sphere { Sphere }

// The two ways to ask for a correction.
pub type Request = angles(Correction) | marks(Point, Point)

pub data Leveled {
  file: List<u8>,
  applied: Correction,
  is_shaky: Bool,  // the correction came from marks that barely settle the horizon
}

pub data WrongShape { width: Int, height: Int }

pub WrongShape is Shown {
  fn text(self) -> LogLine {
    "it's {@width}x{@height}, but a panorama's width has to be twice its height"
  }
}

// A whole picture of the right shape, with any angles or with marks that settle its horizon.
pub spec fn can_be_leveled(file: [u8], given: ppm.Header, request: Request) -> Bool {
  format.has_header(file, given)
    and given.width == 2 * given.height
    and format.is_whole(given, file[given.size..])
    and if request is :marks(first, second) {
      horizon.are_usable(Sphere { height: given.height }, first, second)
    }
}

pub fn level(take file: List<u8>, request: Request) -> Leveled {
  // A good picture is never refused, and nothing else is accepted.
  claim every given: ppm.Header {
    if can_be_leveled(old file, given, request) { succeeds }
  }

  claim if succeeds { can_be_leveled(old file, ppm.read_header(old file), request) }

  // An accepted P6 can't be read a second way: too few bytes follow a CR LF to be all its pixels.
  claim if succeeds and ppm.read_header(old file) returns given and given.encoding is :raw {
    if (old file)[given.size - 1] == '\r' and (old file).get(given.size) == '\n' {
      (old file).size - (given.size + 1)
        < given.width * given.height * ppm.raw_pixel_size(given.maxval)
    }
  }

  claim if succeeds and request is :angles(asked) { identical(result.applied, asked) }
  claim if succeeds and result.applied.pitch == 0 and result.applied.roll == 0 {
    result.file == old file
  }

  // The correction that's applied puts both marks on the middle row.
  claim if succeeds
      and request is :marks(first, second)
      and ppm.read_header(old file) returns given {
    every mark in [first, second] {
      horizon.levels(result.applied, Sphere { height: given.height }, mark)
    }
  }

  // A picture is refused for its shape exactly when that's wrong, and the failure has its size.
  claim if ppm.read_header(old file) returns given {
    if given.width == 2 * given.height {
      never (fails WrongShape { .. })
    } else {
      fails WrongShape { width, height } and width == given.width and height == given.height
    }
  }

  // The output has the input's header, and so its size. A raw one has just that many pixels.
  claim if succeeds and ppm.read_header(old file) returns given {
    result.file.starts_with((old file)[..given.size])
      and if given.encoding is :raw and (result.applied.pitch != 0 or result.applied.roll != 0) {
        result.file.size
          == given.size + given.width * given.height * ppm.raw_pixel_size(given.maxval)
      }
  }

  // In either encoding, the output is a whole picture of the input's size.
  claim if succeeds and ppm.read_header(old file) returns given {
    format.has_header(result.file, given) and format.is_whole(given, result.file[given.size..])
  }

  // Its pixels are the input's, turned by the correction that's reported.
  claim if succeeds and (result.applied.pitch != 0 or result.applied.roll != 0) {
    given = ppm.read_header(old file)
    source = ppm.read_raster(given, (old file)[given.size..])
    format.has_pixels(given, result.file[given.size..], result.applied.apply(source).pixels)
  }

  header = ppm.read_header(file)

  // Doubling the height instead could overflow.
  if header.width % 2 != 0 or header.width / 2 != header.height {
    fail WrongShape { width: header.width, height: header.height }
  }

  // This comes first, so that a damaged file is refused whatever the correction. Until then, the
  // height may be one at which no correction could be accurate to half a pixel.
  source = ppm.read_raster(header, file[header.size..])

  view = Sphere { height: header.height }
  (applied, is_shaky) = match request {
    :angles(asked) => (asked, false)
    :marks(first, second) =>
      (horizon.correction_through(view, first, second), horizon.is_shaky(view, first, second))
  }

  if applied.is_zero() { return Leveled { file, applied, is_shaky } }

  var output = copy file[..header.size]
  ppm.write_raster(edit output, header, applied.apply(source))
  proof ppm.header_is_kept(file, header, output)
  Leveled { file: output, applied, is_shaky }
}

// Swapping the marks changes neither the picture nor the correction.
pub proof fn order_of_marks_is_ignored(file: List<u8>, first: Point, second: Point) {
  claim if level(file, :marks(first, second)) returns given
      and level(file, :marks(second, first)) returns swapped {
    swapped.file == given.file and identical(swapped.applied, given.applied)
  }

  if ppm.read_header(file) returns header {
    horizon.order_is_ignored(Sphere { height: header.height }, first, second)
  }
}
