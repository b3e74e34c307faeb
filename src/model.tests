// A slow model of the marks' errors, which uses none of the program's geometry.
import math { pi }
import ./correction { Correction }
import ./image { Point }
import ./mark { Mark }

// Returns the longitude and the latitude that a point of the source has in the output.
fn landing(height: Int, applied: Correction, point: Point) -> (F64, F64) {
  longitude = ((point.x + 0.5) / F64(height) - 1) * pi
  latitude = (0.5 - (point.y + 0.5) / F64(height)) * pi
  right = latitude.cos() * longitude.sin()
  ahead = latitude.cos() * longitude.cos()
  up = latitude.sin()

  // Roll, and then pitch.
  (pitch, roll) = (applied.pitch.to_radians(), applied.roll.to_radians())
  output_right = right * roll.cos() + up * roll.sin()
  rolled_up = up * roll.cos() - right * roll.sin()
  output_ahead = ahead * pitch.cos() - rolled_up * pitch.sin()
  output_up = ahead * pitch.sin() + rolled_up * pitch.cos()
  (output_right.atan2(output_ahead), output_up.atan2(output_right.hypot(output_ahead)))
}

pub fn error(height: Int, applied: Correction, given: Mark) -> F64 {
  match given {
    :point(at) => landing(height, applied, at).1.sin()
    :upright(first, second) => {
      (from, to) = (landing(height, applied, first), landing(height, applied, second))
      (to.0 - from.0).sin() * from.1.cos() * to.1.cos()
    }
  }
}

pub fn squared_errors(height: Int, applied: Correction, marks: [Mark]) -> F64 {
  marks.sum(given => error(height, applied, given).powi(2))
}

pub fn point(x: F64, y: F64) -> Mark { :point(Point { x, y }) }

pub fn edge(x1: F64, y1: F64, x2: F64, y2: F64) -> Mark {
  :upright(Point { x: x1, y: y1 }, Point { x: x2, y: y2 })
}

// A mark, with its columns and rows in 255ths of the picture, edges included.
pub type Drawn = point(u8, u8) | edge(u8, u8, u8, u8)

pub fn placed(height: Int, drawn: [Drawn]) -> List<Mark> {
  drawn.map(one => match one {
    :point(x, y) => Mark.point(place(height, x, y))
    :edge(x1, y1, x2, y2) => Mark.upright(place(height, x1, y1), place(height, x2, y2))
  })
}

fn place(height: Int, x: u8, y: u8) -> Point {
  Point { x: F64(x) / 255 * F64(2 * height) - 0.5, y: F64(y) / 255 * F64(height) - 0.5 }
}
