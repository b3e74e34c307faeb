// Works out the correction from two points that the user marked on the horizon.
import ./correction { Correction }
import ./image { Point }
import ./mark
import ./sphere { Ray, Sphere }

pub type Problem = same_place | opposite | through_poles

pub Problem is Shown {
  fn text(self) -> LogLine {
    match self {
      :same_place => "both points are in the same place, so many horizons pass through them"
      :opposite => "the points are exactly opposite, so many horizons pass through them. Mark two that are about a quarter of the width apart"
      :through_poles => "the horizon through these points runs through the poles, so either side could be the sky. Mark other points, or give the angles with --pitch and --roll"
    }
  }
}

// Whether the points are in one column or half the width apart, or either is on the top or bottom
// edge, to within a millionth of a pixel.
fn runs_through_poles(view: Sphere, left: Point, right: Point) -> Bool {
  height = F64(view.height)
  width = 2 * height

  // The second term allows for rounding, so that a millionth counts wherever it is in the picture.
  tolerance = 1e-6 + 2 * width * F64.epsilon()
  gap = right.x - left.x
  gap.is_near(0, tolerance)
    or gap.is_near(width / 2, tolerance)
    or gap.is_near(width, tolerance)
    or [left.y, right.y].any(y => y.is_near(-0.5, tolerance) or y.is_near(height - 0.5, tolerance))
}

// Working from left to right keeps the order that the points were given in out of the rounding.
fn left_to_right(first: Point, second: Point) -> (Point, Point) {
  if second.x < first.x { (second, first) } else { (first, second) }
}

// Returns the direction that's straight up from the horizon through both points.
fn zenith(view: Sphere, left: Point, right: Point) -> Ray {
  (left_ray, right_ray) = (view.ray_through(left), view.ray_through(right))
  normal = left_ray.cross(right_ray)
  if normal.length() < mark.min_sine {
    fail if left_ray.dot(right_ray) > 0 { Problem.same_place } else { Problem.opposite }
  }

  if runs_through_poles(view, left, right) { fail Problem.through_poles }
  mark.skyward(normal)
}

// Whether the points are so close, or so nearly opposite, that a slip in placing one tilts the
// horizon by over ten times as much.
pub fn is_shaky(view: Sphere, first: Point, second: Point) -> Bool {
  view.ray_through(first).cross(view.ray_through(second)).length() < 0.1
}

// Both points are in the picture, they're neither the same nor opposite, to within a billionth of a
// radian, and their horizon misses the poles.
pub spec fn are_usable(view: Sphere, first: Point, second: Point) -> Bool {
  (left, right) = left_to_right(first, second)
  view.contains(first)
    and view.contains(second)
    and not (view.ray_through(left).cross(view.ray_through(right)).length() < 1e-9)
    and not runs_through_poles(view, left, right)
}

pub fn correction_through(view: Sphere, first: Point, second: Point) -> Correction {
  claim succeeds == are_usable(view, first, second)
  claim if succeeds { levels(result, view, first) and levels(result, view, second) }
  claim if succeeds {
    (left, right) = left_to_right(first, second)
    identical(result, Correction.from_up(zenith(view, left, right)))
  }

  mark.check_inside(view, [first, second])
  (left, right) = left_to_right(first, second)
  found = Correction.from_up(zenith(view, left, right))

  // Proofs can't see through the trigonometry, so the promise is checked on every call.
  if not (levels(found, view, first) and levels(found, view, second)) {
    panic("the correction leaves a marked point off the middle row")
  }

  found
}

// Whether the output's middle row shows a spot that's within half a pixel of the point.
// `destination` says where to look, and `origin`, which the picture is made by, confirms it.
pub fn levels(found: Correction, view: Sphere, point: Point) -> Bool {
  landing = found.destination(view, point)
  shown = found.origin(view, Point { x: landing.x, y: view.center().y })
  landing.y.is_near(view.center().y, 0.5) and view.distance(shown, point) <= 0.5
}

// Swapping the points changes neither whether they're accepted, nor the correction.
pub proof fn order_is_ignored(view: Sphere, first: Point, second: Point) {
  claim are_usable(view, first, second) == are_usable(view, second, first)
  claim if correction_through(view, first, second) returns given
      and correction_through(view, second, first) returns swapped {
    identical(swapped, given)
  }

  // left_to_right can only tie for points in one column, and those are refused either way round.
  if view.contains(first) and view.contains(second) and first.x == second.x {
    prove second.x - first.x == 0 and first.x - second.x == 0
    prove runs_through_poles(view, first, second) and runs_through_poles(view, second, first)
  }
}
