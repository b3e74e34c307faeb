import ./image { Image, Pixel }

fn through(height: Int, x1: F64, y1: F64, x2: F64, y2: F64) -> Correction {
  correction_through(Sphere { height }, Point { x: x1, y: y1 }, Point { x: x2, y: y2 })
}

// With 180 rows, a pixel is a degree, and the picture's center is at 179.5,89.5.
test "a horizon that sags at the center needs a pitch, and one that slopes needs a roll" {
  expect through(180, 179.5, 99.5, 269.5, 89.5).as_options() == "--pitch 10 --roll 0"
  expect through(180, 179.5, 89.5, 269.5, 82.5).as_options() == "--pitch 0 --roll 7"
  expect through(180, 359.5, 99.5, 89.5, 89.5).as_options() == "--pitch -10 --roll 0"
}

test "a level horizon needs no correction" {
  expect through(180, each(0.0, 300.0), 89.5, each(20.0, 250.0), 89.5).as_options()
    == "--pitch 0 --roll 0"
}

test "points outside the picture are refused" {
  (x, y) = each((-0.6, 5.0), (359.6, 5.0), (5.0, -0.6), (5.0, 179.6), (1e300, 5.0))
  (point, view) = (Point { x, y }, Sphere { height: 180 })
  expect through(180, x, y, 50, 50) fails mark.Outside { point: point, view: view }
  expect through(180, 50, 50, x, y) fails mark.Outside { point: point, view: view }
}

test "points that don't settle the horizon are refused" {
  expect through(180, 10, 20, 10, 20) fails Problem.same_place
  expect through(180, -0.5, 20, 359.5, 20) fails Problem.same_place
  expect through(180, 10, -0.5, 99, -0.5) fails Problem.same_place
  expect through(180, 10, 80, 190, 99) fails Problem.opposite
}

test "points whose horizon runs through the poles are refused" {
  (x1, y1, x2, y2) = each(
    (200.0, 100.0, 200.0, 300.0),
    (-0.5, 100.0, 1023.5, 300.0),
    (200.0, 100.0, 712.0, 100.0),
    (200.0, 100.0, 300.0, -0.5),
    (200.0, 100.0, 300.0, 511.5),
  )
  expect through(512, x1, y1, x2, y2) fails Problem.through_poles
  expect through(512, x2, y2, x1, y1) fails Problem.through_poles
}

// Each coordinate is in billionths of a pixel, and is rounded as it would be if it were typed.
fn typed(x: Int, y: Int) -> Point { Point { x: F64(x) / 1e9, y: F64(y) / 1e9 } }

test "a millionth of a pixel from a horizon through the poles is refused, and more is leveled" (
  extra_rows: u16,
  across: u32,
) {
  pixel = 1_000_000_000
  height = Int(extra_rows) + 2
  (near, bottom, right) = (-pixel / 2, height * pixel - pixel / 2, 2 * height * pixel - pixel / 2)
  x = Int(across) * 1001 % ((height - 1) * pixel)
  miss = each(0, 1, 999, 1000, 1001, 2000)
  side = each(-miss, miss)
  (first, second) = each(
    (typed(x, 0), typed(x + side, bottom - pixel)),
    (typed(x, 0), typed(x + height * pixel + side, 0)),
    (typed(near + miss / 2, 0), typed(right - (miss - miss / 2), bottom - pixel)),
    (typed(x, pixel), typed(x + height * pixel / 2, near + miss)),
    (typed(x, pixel), typed(x + height * pixel / 2, bottom - miss)),
  )

  view = Sphere { height }
  expect outcome(view, first, second) == outcome(view, second, first)
  if miss <= 1000 {
    expect correction_through(view, first, second) fails Problem.through_poles
  } else {
    expect_leveled(height, first, second)
  }
}

test "the check at run time allows half a pixel, and no more" {
  height = each(2, 9, 180, 8192)
  view = Sphere { height }
  (rows_off, is_level) =
    each((0.0, true), (0.499, true), (-0.499, true), (0.501, false), (-0.501, false))

  // A pitch of a quarter of a row brings this point to `rows_off` below the middle.
  point = Point { x: F64(height) - 0.5, y: F64(height - 1) / 2 + 0.25 + rows_off }
  expect levels(Correction { pitch: 45 / F64(height), roll: 0 }, view, point) == is_level
}

fn expect_leveled(height: Int, first: Point, second: Point) {
  view = Sphere { height }
  found = correction_through(view, first, second)
  for point in [first, second] {
    landing = found.destination(view, point)
    expect landing.y.is_near(F64(height - 1) / 2, 0.01)
    expect view.distance(found.origin(view, landing), point) < 1e-6
  }
}

test "any two pixels end up on the middle row, unless they don't settle the horizon" (
  extra_rows: u16,
  columns: [u32; 2],
  rows: [u16; 2],
) {
  height = Int(extra_rows) + 1
  (x1, x2) = (Int(columns[0]) % (2 * height), Int(columns[1]) % (2 * height))
  (y1, y2) = (Int(rows[0]) % height, Int(rows[1]) % height)
  (first, second) = (Point { x: F64(x1), y: F64(y1) }, Point { x: F64(x2), y: F64(y2) })
  if x1 == x2 and y1 == y2 {
    expect correction_through(Sphere { height }, first, second) fails Problem.same_place
  } else if (x1 - x2).abs() == height and y1 + y2 == height - 1 {
    expect correction_through(Sphere { height }, first, second) fails Problem.opposite
  } else if (x1 - x2) % height == 0 {
    expect correction_through(Sphere { height }, first, second) fails Problem.through_poles
  } else {
    expect_leveled(height, first, second)
  }
}

test "a point at a pole, in the other's column or half the width from it is refused" {
  (x, y) = each((10.0, -0.5), (359.5, 179.5), (89.5, 20.0), (269.5, 99.001))
  expect through(180, 89.5, 80, x, y) fails Problem.through_poles
}

test "points near a pole, on the seam, almost in one column or almost opposite are leveled" {
  (x, y) = each(
    (10.0, -0.499),
    (359.5, 179.499),
    (-0.5, 3.0),
    (89.501, 20.0),
    (269.501, 99.001),
    (89.501, 80.0),
  )
  expect_leveled(180, Point { x: 89.5, y: 80 }, Point { x, y })
}

test "points that are a hair from the same or opposite are refused or leveled, at any size" (
  extra_rows: u16,
  at: [u16; 2],
  slip: [i8; 2],
  places: u8,
) {
  view = Sphere { height: Int(extra_rows) + 1 }
  height = F64(view.height)
  first = Point { x: F64(at[0]) / 65535 * height - 0.5, y: F64(at[1]) / 65535 * height - 0.5 }
  (x, y) = each((first.x, first.y), (first.x + height, height - 1 - first.y))
  hair = 0.1.powi(Int(places) % 12)
  second = Point {
    x: (x + F64(slip[0]) * hair).clamp(-0.5, 2 * height - 0.5),
    y: (y + F64(slip[1]) * hair).clamp(-0.5, height - 0.5),
  }

  // A billionth of a radian is under a ten-thousandth of a row at these heights.
  apart = view.distance(first, second)

  // How far the points are from a horizon through the poles. Rounding adds under 1e-10 to that.
  columns = (first.x - second.x).floor_mod(height)
  miss = min(
    min(columns, height - columns),
    min(min(first.y, second.y) + 0.5, height - 0.5 - max(first.y, second.y)),
  )

  expect_leveled(view.height, first, second) catch problem {
    expect (problem is :same_place and apart < 1e-4)
      or (problem is :opposite and apart > height - 1e-4)
      or (problem is :through_poles and miss < 1e-6 + 1e-10)
    return
  }

  expect miss > 1e-6
}

test "the points' order doesn't matter, and the sky stays on top" (
  columns: [u8; 2],
  rows: [u8; 2],
) {
  (x1, x2) = (F64(columns[0]), F64(columns[1]) + 0.5)
  found = through(256, x1, F64(rows[0]), x2, F64(rows[1]))
  expect found == through(256, x2, F64(rows[1]), x1, F64(rows[0]))
  expect found.pitch.abs() <= 90 and found.roll.abs() <= 90
}

// The correction as it's printed, or the reason for refusing the points.
fn outcome(view: Sphere, first: Point, second: Point) -> Text {
  correction_through(view, first, second).as_options() catch problem { "{problem}" }
}

// Every pixel's center, edges and corners, so that each way for two points to line up is there.
fn half_pixels(view: Sphere) -> List<Point> {
  columns = 4 * view.height + 1
  List.filled_by(columns * (2 * view.height + 1), at => {
    Point { x: F64(at % columns - 1) / 2, y: F64(at / columns - 1) / 2 }
  })
}

test "swapping any two points on a small picture changes nothing" {
  view = Sphere { height: each(1..=4) }
  points = half_pixels(view)
  for first in points {
    for second in points {
      expect outcome(view, first, second) == outcome(view, second, first)
    }
  }
}

// Returns the row of the center of one channel's light.
fn mean_row(picture: Image, channel: Int) -> F64 {
  var light = 0, moment = 0
  for at, pixel in picture.pixels {
    light += pixel[channel]
    moment += at / picture.width * pixel[channel]
  }

  F64(moment) / F64(light)
}

type Column = Int where 0 <= it < 30

// Nearer to the poles, a dot is so narrow that it can fall between the output's pixels.
type Row = Int where 6 <= it < 24

test "dots that are painted at the points show up on the output's middle row" (
  left: Column,
  gap: Column,
  red_row: Row,
  green_row: Row,
) {
  height = each(30, 31)
  width = 2 * height
  right = left + 1 + gap % 29
  var pixels: List<Pixel> = List.filled(width * height, [0, 0, 0])
  pixels[red_row * width + left][0] = 65535
  pixels[green_row * width + right][1] = 65535

  found = through(height, F64(left), F64(red_row), F64(right), F64(green_row))
  output = found.apply(Image(width, height, 65535, pixels))
  expect mean_row(output, each(0, 1)).is_near(F64(height - 1) / 2, 0.5)
}
