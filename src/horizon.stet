// Works out the correction from two points that the user marked on the horizon.
import ./correction { Correction, Degrees }
import ./image { Point }
import ./sphere { Ray, Sphere }

pub type Problem = outside(Point, Sphere) | same_place | opposite

pub Problem is Shown {
  fn text(self) -> LogLine {
    match self {
      :outside(mark, view) => "the point {mark.x},{mark.y} is outside the picture, which is {i128(view.height) * 2}x{view.height}"
      :same_place => "both points are in the same place, so many horizons pass through them"
      :opposite => "the points are exactly opposite, so many horizons pass through them. Mark two that are about a quarter of the width apart"
    }
  }
}

// Below this, the sine of the angle between two rays is mostly rounding error.
const min_sine = 1e-9

// Returns the direction that's straight up from the horizon through both rays.
fn zenith(first: Ray, second: Ray) -> Ray {
  normal = first.cross(second)
  if normal.length() < min_sine {
    fail if first.dot(second) > 0 { Problem.same_place } else { Problem.opposite }
  }

  // Either side could be the sky. Taking the upper one means that the marks' order doesn't matter,
  // unless their horizon runs through the poles, when neither side is the upper one.
  if normal.y < 0 { normal * -1.0 } else { normal }
}

// Whether the marks are so close, or so nearly opposite, that a slip in placing one tilts the
// horizon by over ten times as much.
pub fn is_shaky(view: Sphere, first: Point, second: Point) -> Bool {
  view.ray_through(first).cross(view.ray_through(second)).length() < 0.1
}

// A millionth of a degree is short to print, and is under 0.01 pixels at a width of a million.
// Adding 0 turns -0 into 0.
fn rounded_degrees(radians: F64) -> Degrees {
  Degrees.of(radians.to_degrees().round_to(6) + 0.0) else panic("the angle of a ray is finite")
}

// Both marks are in the picture, and they're neither the same nor opposite, to within a billionth
// of a radian.
pub spec fn are_usable(view: Sphere, first: Point, second: Point) -> Bool {
  view.contains(first)
    and view.contains(second)
    and not (view.ray_through(first).cross(view.ray_through(second)).length() < 1e-9)
}

pub fn correction_through(view: Sphere, first: Point, second: Point) -> Correction {
  claim succeeds == are_usable(view, first, second)
  claim if succeeds { levels(result, view, first) and levels(result, view, second) }

  for mark in [first, second] {
    if not view.contains(mark) { fail Problem.outside(mark, view) }
  }

  up = zenith(view.ray_through(first), view.ray_through(second))
  found = Correction {
    pitch: rounded_degrees((-up.z).atan2(up.xy().length())),
    roll: rounded_degrees((-up.x).atan2(up.y)),
  }

  // Proofs can't see through the trigonometry, so the promise is checked on every call.
  if not (levels(found, view, first) and levels(found, view, second)) {
    panic("the correction leaves a marked point off the middle row")
  }

  found
}

// Whether the output's middle row shows a point that's within half a pixel of the mark.
// `destination` says where to look, and `origin`, which the picture is made by, confirms it.
pub fn levels(found: Correction, view: Sphere, mark: Point) -> Bool {
  landing = found.destination(view, mark)
  shown = found.origin(view, Point { x: landing.x, y: view.center().y })
  landing.y.is_near(view.center().y, 0.5) and view.distance(shown, mark) <= 0.5
}
