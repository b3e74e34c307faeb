// What's proved of `level`'s refusals and of its correction, a rule at a time. None of this runs.
part of panorama

// A whole picture of the right shape, with any angles or with marks that settle its horizon.
pub spec fn can_be_leveled(file: [u8], given: ppm.Header, request: Request) -> Bool {
  format.has_header(file, given)
    and given.width == 2 * given.height
    and format.is_whole(given, file[given.size..])
    and if request is :marks(marks, _) { are_usable(Sphere { height: given.height }, marks) }
}

spec fn are_usable(view: Sphere, marks: [Mark]) -> Bool {
  if marks is [:point(first), :point(second)] { return horizon.are_usable(view, first, second) }
  fit.are_usable(view, marks)
}

// Which files and requests are accepted. `header` stands for any header that the file could have.
pub proof fn just_good_input_is_accepted(file: List<u8>, header: ppm.Header, request: Request) {
  // A good picture is only refused for a miss above the limit.
  claim if can_be_leveled(file, header, request) and level(file, request) fails _ {
    level(file, request) fails report.OverLimit { .. }
  }

  // Nothing else is accepted.
  claim if level(file, request) succeeds { can_be_leveled(file, ppm.read_header(file), request) }

  // A picture is refused for its shape exactly when that's wrong, and the failure has its size.
  claim if ppm.read_header(file) returns given {
    if given.width == 2 * given.height {
      level(file, request) never fails WrongShape { .. }
    } else {
      level(file, request) fails WrongShape { width, height }
        and width == given.width
        and height == given.height
    }
  }

  // An accepted P6 can't be read a second way: too few bytes follow a CR LF to be all its pixels.
  claim if level(file, request) succeeds
      and ppm.read_header(file) returns given
      and given.encoding is :raw {
    if file[given.size - 1] == '\r' and file.get(given.size) == '\n' {
      file.size - (given.size + 1) < given.width * given.height * ppm.raw_pixel_size(given.maxval)
    }
  }
}

// What --max-miss does.
pub proof fn max_miss_is_kept(file: List<u8>, request: Request) {
  // No marks are accepted with a miss above the limit.
  claim if level(file, request) returns leveled and request is :marks(_, some(limit)) {
    every miss in leveled.misses { miss.rows <= limit }
  }

  // That refusal comes last, and has each mark's miss under the correction that was fitted.
  claim if level(file, request) fails report.OverLimit { misses, limit } {
    given = ppm.read_header(file)
    view = Sphere { height: given.height }
    can_be_leveled(file, given, request)
      and request is :marks(marks, some(asked))
      and marks is not [:point(_), :point(_)]
      and identical(limit, asked)
      and identical(misses, report.measure(view, fit.best(view, marks).correction, marks))
      and any miss in misses { not (miss.rows <= limit) }
  }
}

// A steep correction from marks gets that warning once, after any other, and nothing else does.
spec fn is_warned_if_steep(request: Request, applied: Correction, warnings: [Warning]) -> Bool {
  if request is :marks(_, _) and applied.is_steep() {
    warnings.find(:steep) == warnings.size - 1
  } else {
    not warnings.has(:steep)
  }
}

// Which correction is applied, and what's said about it.
pub proof fn correction_is_as_asked(file: List<u8>, request: Request) {
  // Angles are applied as they're given.
  claim if level(file, request) returns leveled and request is :angles(asked) {
    identical(leveled.applied, asked)
  }

  // Two points alone are put on the middle row.
  claim if level(file, request) returns leveled
      and request is :marks([:point(first), :point(second)], _)
      and ppm.read_header(file) returns given {
    every point in [first, second] {
      horizon.levels(leveled.applied, Sphere { height: given.height }, point)
    }
  }

  // They get no misses. Any other marks get the fit, and each one's miss under it.
  claim if level(file, request) returns leveled
      and request is :marks(marks, _)
      and ppm.read_header(file) returns given {
    view = Sphere { height: given.height }
    if marks is [:point(_), :point(_)] {
      leveled.misses.is_empty()
    } else {
      identical(leveled.applied, fit.best(view, marks).correction)
        and identical(leveled.misses, report.measure(view, leveled.applied, marks))
    }
  }

  // The steep warning goes by the correction that's applied.
  claim if level(file, request) returns leveled {
    is_warned_if_steep(request, leveled.applied, leveled.warnings)
  }
}

// Reordering the marks, or an edge's ends, changes neither whether they're accepted, nor the
// picture, nor the correction.
pub proof fn order_of_marks_is_ignored(
  file: List<u8>,
  marks: List<Mark>,
  flipped: List<Mark>,
  shuffled: List<Mark>,
  max_miss: Limit?,
) {
  require mark.is_reordering(marks, flipped, shuffled)
  claim if level(file, :marks(marks, max_miss)) returns _ {
    level(file, :marks(shuffled, max_miss)) never fails _
  }

  claim if level(file, :marks(marks, max_miss)) returns given
      and level(file, :marks(shuffled, max_miss)) returns reordered {
    reordered.file == given.file and identical(reordered.applied, given.applied)
  }

  if ppm.read_header(file) returns header {
    correction_ignores_order(Sphere { height: header.height }, marks, flipped, shuffled, max_miss)
  }
}

proof fn correction_ignores_order(
  view: Sphere,
  marks: List<Mark>,
  flipped: List<Mark>,
  shuffled: List<Mark>,
  max_miss: Limit?,
) {
  require mark.is_reordering(marks, flipped, shuffled)
  claim if choose(view, :marks(marks, max_miss)) returns _ {
    choose(view, :marks(shuffled, max_miss)) never fails _
  }

  claim if choose(view, :marks(marks, max_miss)) returns given
      and choose(view, :marks(shuffled, max_miss)) returns reordered {
    identical(reordered.correction, given.correction)
  }

  permutation_size(shuffled, flipped)
  if marks is [:point(first), :point(second)] {
    // Two points can only stay as they are, or be swapped.
    prove identical(shuffled, marks) or identical(shuffled, [Mark.point(second), Mark.point(first)])
    horizon.order_is_ignored(view, first, second)
  } else {
    prove shuffled is not [:point(_), :point(_)]
    fit.order_is_ignored(view, marks, flipped, shuffled)
    if max_miss is some(limit) and fit.best(view, marks) returns found {
      report.order_is_ignored(view, found.correction, marks, flipped, shuffled, limit)
    }
  }
}
