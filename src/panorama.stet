// Levels a whole PPM file. This uses no ports: it takes bytes and returns bytes.
part panorama_claims

import ./correction { Correction }
import ./fit
import ./horizon
import ./image { Point }
import ./mark { Mark }
import ./note
import ./ppm
import ./ppm_format as format
import ./report { Limit, Miss }
import ./sphere { Sphere }

// The two ways to ask for a correction.
pub type Request = angles(Correction) | marks(List<Mark>, max_miss: Limit?)

// Why a correction from marks may be far off.
pub table Warning | message: LogLine {
  close_points    | "the points are very close or almost opposite, so the horizon may be far off"
  shaky_fit       | "the horizon may be far off, so add longer edges or spread your marks out"
  steep           | "the marks give a steep tilt, of more than 20 degrees, so check them for a typo"
}

pub data Leveled {
  file: List<u8>,
  applied: Correction,
  misses: List<Miss>,  // one for each mark, if they were fitted
  warnings: List<Warning>,
}

pub data WrongShape { width: Int, height: Int }

pub WrongShape is Shown {
  fn text(self) -> LogLine {
    "it's {@width}x{@height}, but a panorama's width has to be twice its height"
  }
}

// The correction that a request comes to, and what the user is told about it.
data Choice { correction: Correction, misses: List<Miss>, warnings: List<Warning> }

// Two points alone have a horizon that goes through both. Any other marks are fitted.
fn choose(view: Sphere, request: Request) -> Choice {
  claim if succeeds {
    is_warned_if_steep(request, result.correction, result.warnings)
  }

  match request {
    :angles(asked) => Choice { correction: asked, misses: [], warnings: [] }
    :marks([:point(first), :point(second)], _) => choose_through(view, first, second)
    :marks(marks, max_miss) => choose_fit(view, marks, max_miss)
  }
}

fn choose_through(view: Sphere, first: Point, second: Point) -> Choice {
  through = horizon.correction_through(view, first, second)
  doubt: Warning? = if horizon.is_shaky(view, first, second) { :close_points } else { none }
  Choice { correction: through, misses: [], warnings: warnings_for(through, doubt) }
}

fn choose_fit(view: Sphere, marks: [Mark], max_miss: Limit?) -> Choice {
  found = fit.best(view, marks)
  misses = report.measure(view, found.correction, marks)
  if max_miss is some(limit) and not misses.all(miss => miss.rows <= limit) {
    fail report.OverLimit { misses, limit }
  }

  doubt: Warning? = if found.is_shaky() { :shaky_fit } else { none }
  Choice { correction: found.correction, misses, warnings: warnings_for(found.correction, doubt) }
}

// The warnings for a correction from marks: any doubt about the marks, and then a steep tilt.
fn warnings_for(found: Correction, doubt: Warning?) -> List<Warning> {
  var warnings = List<Warning>()
  if doubt is some(warning) { warnings.push(warning) }
  if found.is_steep() { warnings.push(:steep) }
  warnings
}

// The claims here are about the picture. Those on what's accepted, and on which correction is
// applied, are in panorama_claims.stet.
pub fn level(take file: List<u8>, request: Request) -> Leveled {
  // In either encoding, the output is a whole picture of the input's size, and can be leveled
  // again.
  claim if succeeds and ppm.read_header(old file) returns given {
    written = ppm.read_header(result.file)
    written == ppm.Header { ..given, size: written.size }
      and can_be_leveled(result.file, written, request)
  }

  // With a zero correction, it's the input.
  claim if succeeds and result.applied.pitch == 0 and result.applied.roll == 0 {
    result.file == old file
  }

  // With any other, its header is the input's, with a note of the correction that's reported. A raw
  // one has nothing else but its pixels.
  claim if succeeds and (result.applied.pitch != 0 or result.applied.roll != 0) {
    given = ppm.read_header(old file)
    written = ppm.read_header(result.file)
    comment = "# leveled ".bytes + result.applied.as_options().bytes
    result.file[..written.size] == format.commented_header(old file, given, comment)
      and if given.encoding is :raw {
        result.file.size
          == written.size + given.width * given.height * ppm.raw_pixel_size(given.maxval)
      }
  }

  // Its pixels are then the input's, turned by that correction.
  claim if succeeds and (result.applied.pitch != 0 or result.applied.roll != 0) {
    given = ppm.read_header(old file)
    written = ppm.read_header(result.file)
    source = ppm.read_raster(given, (old file)[given.size..])
    format.has_pixels(written, result.file[written.size..], result.applied.apply(source).pixels)
  }

  header = ppm.read_header(file)

  // Doubling the height instead could overflow.
  if header.width % 2 != 0 or header.width / 2 != header.height {
    fail WrongShape { width: header.width, height: header.height }
  }

  // This comes first, so that a damaged file is refused whatever the correction. Until then, the
  // height may be one at which no correction could be accurate to half a pixel.
  source = ppm.read_raster(header, file[header.size..])

  Choice { correction: applied, misses, warnings } =
    choose(Sphere { height: header.height }, request)

  // A zero correction gives the file back byte for byte, so it gets no note.
  if applied.is_zero() { return Leveled { file, applied, misses, warnings } }

  comment = note.line(applied)
  var output = ppm.commented_header(file, header, comment)
  spec size = output.size
  ppm.write_raster(edit output, header, applied.apply(source))
  proof ppm.header_is_kept(file, header, comment.bytes, size, output)
  Leveled { file: output, applied, misses, warnings }
}
