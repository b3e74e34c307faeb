// What the user can mark in a picture, and the rules that all marks share.
import ./image { Point }
import ./sphere { Ray, Sphere }

// A point on the true horizon, or the ends of an edge that's really vertical.
pub type Mark = point(Point) | upright(Point, Point)

pub Mark is Shown {
  fn text(self) -> Text {
    match self {
      :point(at) => "point {at}"
      :upright(first, second) => "upright {first} {second}"
    }
  }
}

pub fn Mark.points(self) -> List<Point> {
  match self {
    :point(at) => [at]
    :upright(first, second) => [first, second]
  }
}

// The vector that's at right angles to the true up direction, if the mark is right. Its dot product
// with a correction's up direction is the mark's error, apart from the sign.
pub fn Mark.normal(self, view: Sphere) -> Ray {
  match self {
    :point(at) => view.ray_through(at)
    :upright(first, second) => {
      (start, end) = in_fixed_order(first, second)
      view.ray_through(start).cross(view.ray_through(end))
    }
  }
}

// Keeps the order that the ends were given in out of the arithmetic.
fn in_fixed_order(first: Point, second: Point) -> (Point, Point) {
  is_swapped = (second.x.bits(), second.y.bits()) < (first.x.bits(), first.y.bits())
  if is_swapped { (second, first) } else { (first, second) }
}

// A refusal for a point, or an edge's end, that isn't in the picture.
pub data Outside { point: Point, view: Sphere }

pub Outside is Shown {
  fn text(self) -> LogLine {
    "the point {@point.x},{@point.y} is outside the picture, which is {i128(@view.height) * 2}x{@view.height}"
  }
}

// Fails for the first of the points that's outside.
pub fn check_inside(view: Sphere, points: [Point]) {
  claim succeeds == every point in points { view.contains(point) }

  for point in points {
    if not view.contains(point) { fail Outside { point, view } }
  }
}

// Below this, the sine of the angle between two rays is mostly rounding error, so their points
// count as the same or opposite.
pub const min_sine = 1e-9

// Marks give the axis of their horizon, but not which end of it is up. The upper end is taken for
// the sky. A horizon through the poles has no upper end, so refuse that first.
pub fn skyward(axis: Ray) -> Ray {
  if axis.y < 0 { axis * -1.0 } else { axis }
}

// The same mark, though an edge's ends may be swapped.
pub spec fn is_same(given: Mark, other: Mark) -> Bool {
  identical(other, given)
    or (given is :upright(first, second) and identical(other, Mark.upright(second, first)))
}

// `flipped` is `marks` with any of the edges' ends swapped, and `shuffled` is that in any order.
pub spec fn is_reordering(marks: [Mark], flipped: [Mark], shuffled: [Mark]) -> Bool {
  flipped.size == marks.size
    and (every i in 0..marks.size { is_same(marks[i], flipped[i]) })
    and is_permutation(shuffled, flipped)
}
