// Levels a whole PPM file. This uses no ports: it takes bytes and returns bytes.
import ./correction { Correction }
import ./fit
import ./horizon
import ./image { Point }
import ./mark { Mark }
import ./note
import ./ppm
import ./ppm_format as format
import ./report { Limit, Miss }
import ./sphere { Sphere }

// The two ways to ask for a correction.
pub type Request = angles(Correction) | marks(List<Mark>, max_miss: Limit?)

// Why a correction from marks may be far off.
pub table Warning | message: LogLine {
  close_points    | "the points are very close or almost opposite, so the horizon may be far off"
  shaky_fit       | "the horizon may be far off, so add longer edges or spread your marks out"
  steep           | "the marks give a steep tilt, of more than 20 degrees, so check them for a typo"
}

pub data Leveled {
  file: List<u8>,
  applied: Correction,
  misses: List<Miss>,  // one for each mark, if they were fitted
  warnings: List<Warning>,
}

pub data WrongShape { width: Int, height: Int }

pub WrongShape is Shown {
  fn text(self) -> LogLine {
    "it's {@width}x{@height}, but a panorama's width has to be twice its height"
  }
}

// A whole picture of the right shape, with any angles or with marks that settle its horizon.
pub spec fn can_be_leveled(file: [u8], given: ppm.Header, request: Request) -> Bool {
  format.has_header(file, given)
    and given.width == 2 * given.height
    and format.is_whole(given, file[given.size..])
    and if request is :marks(marks, _) { are_usable(Sphere { height: given.height }, marks) }
}

spec fn are_usable(view: Sphere, marks: [Mark]) -> Bool {
  if marks is [:point(first), :point(second)] { return horizon.are_usable(view, first, second) }
  fit.are_usable(view, marks)
}

// A steep correction from marks gets that warning once, after any other, and nothing else does.
spec fn is_warned_if_steep(request: Request, applied: Correction, warnings: [Warning]) -> Bool {
  if request is :marks(_, _) and applied.is_steep() {
    warnings.find(:steep) == warnings.size - 1
  } else {
    not warnings.has(:steep)
  }
}

// The correction that a request comes to, and what the user is told about it.
data Choice { correction: Correction, misses: List<Miss>, warnings: List<Warning> }

// Two points alone have a horizon that goes through both. Any other marks are fitted.
fn choose(view: Sphere, request: Request) -> Choice {
  claim if succeeds {
    is_warned_if_steep(request, result.correction, result.warnings)
  }

  match request {
    :angles(asked) => Choice { correction: asked, misses: [], warnings: [] }
    :marks([:point(first), :point(second)], _) => choose_through(view, first, second)
    :marks(marks, max_miss) => choose_fit(view, marks, max_miss)
  }
}

fn choose_through(view: Sphere, first: Point, second: Point) -> Choice {
  through = horizon.correction_through(view, first, second)
  doubt: Warning? = if horizon.is_shaky(view, first, second) { :close_points } else { none }
  Choice { correction: through, misses: [], warnings: warnings_for(through, doubt) }
}

fn choose_fit(view: Sphere, marks: [Mark], max_miss: Limit?) -> Choice {
  found = fit.best(view, marks)
  misses = report.measure(view, found.correction, marks)
  if max_miss is some(limit) and not misses.all(miss => miss.rows <= limit) {
    fail report.OverLimit { misses, limit }
  }

  doubt: Warning? = if found.is_shaky() { :shaky_fit } else { none }
  Choice { correction: found.correction, misses, warnings: warnings_for(found.correction, doubt) }
}

// The warnings for a correction from marks: any doubt about the marks, and then a steep tilt.
fn warnings_for(found: Correction, doubt: Warning?) -> List<Warning> {
  var warnings = List<Warning>()
  if doubt is some(warning) { warnings.push(warning) }
  if found.is_steep() { warnings.push(:steep) }
  warnings
}

pub fn level(take file: List<u8>, request: Request) -> Leveled {
  // A good picture is only refused for a miss above the limit, and nothing else is accepted.
  claim every given: ppm.Header {
    if can_be_leveled(old file, given, request) { succeeds or fails report.OverLimit { .. } }
  }

  // That refusal comes last, and has each mark's miss under the correction that was fitted.
  claim if fails report.OverLimit { misses, limit } {
    given = ppm.read_header(old file)
    view = Sphere { height: given.height }
    can_be_leveled(old file, given, request)
      and request is :marks(marks, some(asked))
      and marks is not [:point(_), :point(_)]
      and identical(limit, asked)
      and identical(misses, report.measure(view, fit.best(view, marks).correction, marks))
      and any miss in misses { not (miss.rows <= limit) }
  }

  claim if succeeds { can_be_leveled(old file, ppm.read_header(old file), request) }

  // An accepted P6 can't be read a second way: too few bytes follow a CR LF to be all its pixels.
  claim if succeeds and ppm.read_header(old file) returns given and given.encoding is :raw {
    if (old file)[given.size - 1] == '\r' and (old file).get(given.size) == '\n' {
      (old file).size - (given.size + 1)
        < given.width * given.height * ppm.raw_pixel_size(given.maxval)
    }
  }

  claim if succeeds and request is :angles(asked) { identical(result.applied, asked) }
  claim if succeeds and result.applied.pitch == 0 and result.applied.roll == 0 {
    result.file == old file
  }

  // The correction that's applied puts two points alone on the middle row.
  claim if succeeds
      and request is :marks([:point(first), :point(second)], _)
      and ppm.read_header(old file) returns given {
    every point in [first, second] {
      horizon.levels(result.applied, Sphere { height: given.height }, point)
    }
  }

  // Any other marks get the fit, and each one's miss under the correction that's applied.
  claim if succeeds and request is :marks(marks, _) and ppm.read_header(old file) returns given {
    view = Sphere { height: given.height }
    if marks is [:point(_), :point(_)] {
      result.misses.is_empty()
    } else {
      identical(result.applied, fit.best(view, marks).correction)
        and identical(result.misses, report.measure(view, result.applied, marks))
    }
  }

  claim if succeeds and request is :marks(_, some(limit)) {
    every miss in result.misses { miss.rows <= limit }
  }

  claim if succeeds { is_warned_if_steep(request, result.applied, result.warnings) }

  // A picture is refused for its shape exactly when that's wrong, and the failure has its size.
  claim if ppm.read_header(old file) returns given {
    if given.width == 2 * given.height {
      never (fails WrongShape { .. })
    } else {
      fails WrongShape { width, height } and width == given.width and height == given.height
    }
  }

  // In either encoding, the output is a whole picture of the input's size, and can be leveled
  // again.
  claim if succeeds and ppm.read_header(old file) returns given {
    written = ppm.read_header(result.file)
    written == ppm.Header { ..given, size: written.size }
      and can_be_leveled(result.file, written, request)
  }

  // Its header is the input's, with a note of the correction that's reported. A raw one has nothing
  // else but its pixels.
  claim if succeeds and (result.applied.pitch != 0 or result.applied.roll != 0) {
    given = ppm.read_header(old file)
    written = ppm.read_header(result.file)
    comment = "# leveled ".bytes + result.applied.as_options().bytes
    result.file[..written.size] == format.commented_header(old file, given, comment)
      and if given.encoding is :raw {
        result.file.size
          == written.size + given.width * given.height * ppm.raw_pixel_size(given.maxval)
      }
  }

  // Its pixels are the input's, turned by that correction.
  claim if succeeds and (result.applied.pitch != 0 or result.applied.roll != 0) {
    given = ppm.read_header(old file)
    written = ppm.read_header(result.file)
    source = ppm.read_raster(given, (old file)[given.size..])
    format.has_pixels(written, result.file[written.size..], result.applied.apply(source).pixels)
  }

  header = ppm.read_header(file)

  // Doubling the height instead could overflow.
  if header.width % 2 != 0 or header.width / 2 != header.height {
    fail WrongShape { width: header.width, height: header.height }
  }

  // This comes first, so that a damaged file is refused whatever the correction. Until then, the
  // height may be one at which no correction could be accurate to half a pixel.
  source = ppm.read_raster(header, file[header.size..])

  Choice { correction: applied, misses, warnings } =
    choose(Sphere { height: header.height }, request)

  // A zero correction gives the file back byte for byte, so it gets no note.
  if applied.is_zero() { return Leveled { file, applied, misses, warnings } }

  comment = note.line(applied)
  var output = ppm.commented_header(file, header, comment)
  spec size = output.size
  ppm.write_raster(edit output, header, applied.apply(source))
  proof ppm.header_is_kept(file, header, comment.bytes, size, output)
  Leveled { file: output, applied, misses, warnings }
}

// Reordering the marks, or an edge's ends, changes neither whether they're accepted, nor the
// picture, nor the correction.
pub proof fn order_of_marks_is_ignored(
  file: List<u8>,
  marks: List<Mark>,
  flipped: List<Mark>,
  shuffled: List<Mark>,
  max_miss: Limit?,
) {
  require mark.is_reordering(marks, flipped, shuffled)
  claim if level(file, :marks(marks, max_miss)) returns _ {
    level(file, :marks(shuffled, max_miss)) never fails _
  }

  claim if level(file, :marks(marks, max_miss)) returns given
      and level(file, :marks(shuffled, max_miss)) returns reordered {
    reordered.file == given.file and identical(reordered.applied, given.applied)
  }

  if ppm.read_header(file) returns header {
    correction_ignores_order(Sphere { height: header.height }, marks, flipped, shuffled, max_miss)
  }
}

proof fn correction_ignores_order(
  view: Sphere,
  marks: List<Mark>,
  flipped: List<Mark>,
  shuffled: List<Mark>,
  max_miss: Limit?,
) {
  require mark.is_reordering(marks, flipped, shuffled)
  claim if choose(view, :marks(marks, max_miss)) returns _ {
    choose(view, :marks(shuffled, max_miss)) never fails _
  }

  claim if choose(view, :marks(marks, max_miss)) returns given
      and choose(view, :marks(shuffled, max_miss)) returns reordered {
    identical(reordered.correction, given.correction)
  }

  permutation_size(shuffled, flipped)
  if marks is [:point(first), :point(second)] {
    prove identical(shuffled, marks) or identical(shuffled, [Mark.point(second), Mark.point(first)])
    horizon.order_is_ignored(view, first, second)
  } else {
    prove shuffled is not [:point(_), :point(_)]
    fit.order_is_ignored(view, marks, flipped, shuffled)
    if max_miss is some(limit) and fit.best(view, marks) returns found {
      report.order_is_ignored(view, found.correction, marks, flipped, shuffled, limit)
    }
  }
}
