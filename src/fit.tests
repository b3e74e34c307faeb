import random
import ./model { Drawn, edge, point }

// With 180 rows, a pixel is a degree, and the picture's center is at 179.5,89.5.
const degrees = Sphere { height: 180 }

test "marks that agree give the correction that they were made with" (
  extra_rows: u16,
  pitch: i8,
  roll: i8,
) {
  view = Sphere { height: Int(extra_rows) + 1 }
  tilt = Correction { pitch: F64(pitch) / 2, roll: F64(roll) / 2 }
  (left, ahead, right) = (source(view, tilt, 0.3), source(view, tilt, 1), source(view, tilt, 1.6))
  marks: List<Mark> = each(
    [:point(left[1]), :point(ahead[1]), :point(right[1])],
    [:upright(left[0], left[2]), :upright(right[1], right[0])],
    [:point(ahead[1]), :upright(ahead[0], ahead[2])],
  )
  expect best(view, marks).correction == tilt
}

// Three points of the source that end up in one column: above the middle row, on it and below it.
fn source(view: Sphere, tilt: Correction, across: F64) -> List<Point> {
  height = F64(view.height)
  [0.2, 0.5, 0.7].map(down => {
    tilt.origin(view, Point { x: across * height - 0.5, y: down * height - 0.5 })
  })
}

test "a mark that's given twice counts twice" {
  (side, high, low) = (point(269.5, 89.5), point(179.5, 88.5), point(179.5, 90.5))
  expect best(degrees, [side, high, low]).correction.as_options() == "--pitch 0 --roll 0"
  expect best(degrees, [side, high, low, low]).correction.pitch.is_near(1.0 / 3, 0.001)
}

test "no other correction fits better, and the sky stays on top" (
  extra_rows: u16,
  drawn: List<Drawn>,
  other: [i16; 2],
) {
  height = Int(extra_rows) + 1
  marks = model.placed(height, drawn)
  found = best(Sphere { height }, marks).correction catch _ { return }
  expect found.pitch.abs() < 90 and found.roll.abs() < 90

  // Rounding the angles costs each mark under 2e-16, and the model's own rounding is the rest.
  least = model.squared_errors(height, found, marks) - F64(marks.size) * 1e-14
  for step in [1e-2, 1e-4, 1e-6, 1e-8] {
    for sign in [-step, step] {
      rival = Correction {
        pitch: found.pitch + F64(other[0]) * sign,
        roll: found.roll + F64(other[1]) * sign,
      }

      expect model.squared_errors(height, rival, marks) >= least
    }
  }
}

test "the firmness is the least growth when up is tipped onto the horizon" (drawn: [Drawn; 4]) {
  marks = model.placed(180, drawn)
  found = best(degrees, marks) catch _ { return }

  // Each point of the output's middle row is made the up direction in turn.
  tipped = List.filled_by(180, column => {
    up = degrees.ray_through(found.correction.origin(degrees, Point { x: F64(column), y: 89.5 }))
    model.squared_errors(180, Correction.from_up(up), marks)
  })

  // Being half a degree from the best of those adds at most 4 sin²(0.5°), which is 0.000305.
  growth =
    (tipped.min() else panic("no columns")) - model.squared_errors(180, found.correction, marks)
  expect -1e-12 < growth - found.firmness < 0.00031
}

// The firmness of these is the square of the sine of the edge's length.
fn with_firmness(firmness: F64) -> List<Mark> {
  [point(179.5, 89.5), edge(179.5, 80, 179.5, 80 + firmness.sqrt().asin().to_degrees())]
}

test "a fit is shaky below a firmness of 0.005, and refused below a billionth" {
  expect not best(degrees, with_firmness(0.0050001)).is_shaky()
  expect best(degrees, with_firmness(each(0.0049999, 1.0001e-9))).is_shaky()
  expect best(degrees, with_firmness(0.9999e-9)) fails Problem.unsettled
}

test "marks that many horizons fit equally well are refused" {
  marks: List<Mark> = each(
    [point(10, 80)],
    [edge(10, 60, 12, 100)],
    [point(10, 80), point(10, 80), point(190, 99)],
    [edge(10, 60, 10, 100), edge(190, 20, 190, 70)],
    [point(10, 89.5), point(100, 89.5), point(5, -0.5)],
  )
  expect best(degrees, marks.repeat(each(1, 1000))) fails Problem.unsettled
}

test "a horizon within a thousandth of a degree of the poles is refused" (column: u8) {
  x = F64(column)
  (y, is_refused) =
    each((-0.5, true), (-0.499, true), (179.499, true), (-0.498999, false), (179.498999, false))
  marks = [point(x, y), point(x + 90, 89.5), point(x + 90, 89.5)]
  if is_refused {
    expect best(degrees, marks) fails Problem.through_poles
  } else {
    expect model.squared_errors(180, best(degrees, marks).correction, marks) < 1e-15
  }
}

test "an edge is refused if its ends are the same or opposite, as two points are" {
  (x, y) = each((-0.5, 20.0), (359.5, 20.0), (179.5, 159.0), (-0.5, 20.00000005))
  (first, second) = (Point { x: -0.5, y: 20 }, Point { x, y })
  expect best(degrees, [
    point(10, 89.5),
    point(100, 89.5),
    :upright(first, second),
  ]) fails Problem.bad_ends(first, second)
}

test "an edge may be very short, or end at a pole" {
  upright = each(edge(5, 20, 5, 20.00000006), edge(5, 100, 200, -0.5))
  expect best(degrees, [point(10, 89.5), point(100, 89.5), upright]).correction.is_zero()
}

test "a mark that's outside is reported first, then bad ends, then an unsettled horizon" {
  (dot, far) = (edge(5, 5, 5, 5), Point { x: 5, y: 179.6 })
  outside: Mark = each(:point(far), :upright(far, far), :upright(Point { x: 5, y: 5 }, far))
  expect best(degrees, [dot, outside, point(-1, 0)]) fails mark.Outside {
    point: far,
    view: degrees,
  }

  expect best(degrees, [point(5, -0.5), dot]) fails Problem.bad_ends(_, _)
  expect best(degrees, [point(5, -0.5)]) fails Problem.unsettled
}

test "the order of the marks and of their ends changes no bit" (drawn: List<Drawn>, seed: Int) {
  marks = model.placed(180, drawn)
  var rng = random.new(seed), shuffled = List<Mark>()
  for given in marks {
    shuffled.push(match given {
      :upright(first, second) if rng.below(2) == 0 => :upright(second, first)
      else => given
    })
  }

  rng.shuffle(edit shuffled)
  found: Fit? = best(degrees, marks) catch _ { none }
  expect found == (best(degrees, shuffled) catch _ { none })
}
