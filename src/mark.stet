// What the user can mark in a picture, and how far a mark is from level.
import ./image { Point }
import ./sphere { Ray, Sphere }

// A point on the true horizon, or the ends of an edge that's really vertical.
pub type Mark = point(Point) | upright(Point, Point)

pub Mark is Shown {
  fn text(self) -> Text {
    match self {
      :point(at) => "point {at}"
      :upright(first, second) => "upright {first} {second}"
    }
  }
}

pub fn Mark.points(self) -> List<Point> {
  match self {
    :point(at) => [at]
    :upright(first, second) => [first, second]
  }
}

// The vector that's at right angles to the true up direction, if the mark is right. Its dot product
// with a correction's up direction is the mark's error, apart from the sign.
pub fn Mark.normal(self, view: Sphere) -> Ray {
  match self {
    :point(at) => view.ray_through(at)
    :upright(first, second) => view.ray_through(first).cross(view.ray_through(second))
  }
}
