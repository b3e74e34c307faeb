// Works out the correction that best fits any number of points and upright edges.
import vectors
import ./correction { Correction }
import ./image { Point }
import ./least_squares
import ./mark { Mark }
import ./sphere { Ray, Sphere }

pub type Problem = bad_ends(Point, Point) | unsettled | through_poles

pub Problem is Shown {
  fn text(self) -> LogLine {
    match self {
      :bad_ends(first, second) => "the ends of the edge {first.x},{first.y} {second.x},{second.y} are in the same place or exactly opposite, so it has no direction"
      :unsettled => "the marks don't settle the horizon, since many fit them equally well. Add points or edges in other directions"
      :through_poles => "the horizon that fits the marks runs through the poles, so either side could be the sky. Check the marks, or give the angles with --pitch and --roll"
    }
  }
}

pub data Fit {
  correction: Correction,
  firmness: F64,  // the least that the sum of squared errors grows if up is tipped by 90 degrees
}

pub fn Fit.is_shaky(self) -> Bool { @firmness < 0.005 }

const min_firmness = 1e-9

// The sine of a thousandth of a degree. The second term allows for rounding, so that exactly a
// thousandth counts as within it.
const pole_margin = 0.001.to_radians().sin() + 1e-14

type Bits = (u64, u64, u64)

fn normal_bits(view: Sphere, given: Mark) -> Bits {
  normal = given.normal(view)
  (normal.x.bits(), normal.y.bits(), normal.z.bits())
}

fn from_bits(bits: Bits) -> Ray {
  vectors.vec3(F64.from_bits(bits.0), F64.from_bits(bits.1), F64.from_bits(bits.2))
}

// Sorting keeps the order that the marks were given in out of the arithmetic. Floats can tie
// without being the same, as 0 and -0 do, so it's their bits that are sorted.
fn solve(view: Sphere, marks: [Mark]) -> least_squares.Solution {
  least_squares.solve(marks.map(given => normal_bits(view, given)).sorted().map(from_bits))
}

fn fit_from(solution: least_squares.Solution) -> Fit {
  up = mark.skyward(solution.direction)
  Fit { correction: Correction.from_up(up), firmness: solution.firmness }
}

// Every mark is in the picture, no edge's ends are the same or opposite, to within a billionth of a
// radian, and the fit has a firmness of a billionth and a horizon that misses the poles.
pub spec fn are_usable(view: Sphere, marks: [Mark]) -> Bool {
  marks.all(given => match given {
    :point(at) => view.contains(at)
    :upright(first, second) =>
      view.contains(first) and view.contains(second) and not (given.normal(view).length() < 1e-9)
  })
    and not (solve(view, marks).firmness < 1e-9)
    and not (solve(view, marks).direction.y.abs() <= pole_margin)
}

pub fn best(view: Sphere, marks: [Mark]) -> Fit {
  claim succeeds == are_usable(view, marks)
  claim if succeeds { identical(result, fit_from(solve(view, marks))) }

  for given in marks { mark.check_inside(view, given.points()) }
  for given in marks {
    if given is :upright(first, second) and given.normal(view).length() < mark.min_sine {
      fail Problem.bad_ends(first, second)
    }
  }

  solution = solve(view, marks)
  if solution.firmness < min_firmness { fail Problem.unsettled }
  if solution.direction.y.abs() <= pole_margin { fail Problem.through_poles }
  fit_from(solution)
}

// Reordering the marks, or an edge's ends, changes neither whether they're accepted, nor the fit.
pub proof fn order_is_ignored(view: Sphere, marks: [Mark], flipped: [Mark], shuffled: [Mark]) {
  require mark.is_reordering(marks, flipped, shuffled)
  claim are_usable(view, marks) == are_usable(view, shuffled)
  claim if best(view, marks) returns given and best(view, shuffled) returns reordered {
    identical(reordered, given)
  }

  prove every i in 0..marks.size { identical(flipped[i].normal(view), marks[i].normal(view)) }

  prove flipped.map(given => normal_bits(view, given))
    == marks.map(given => normal_bits(view, given))

  permutation_map(shuffled, flipped, given => normal_bits(view, given))
  prove shuffled.map(given => normal_bits(view, given)).sorted()
    == marks.map(given => normal_bits(view, given)).sorted()
  prove identical(solve(view, shuffled), solve(view, marks))
}
