// The rotation that levels a panorama.
import parallel
import vectors
import extra/space
import ./image { Image, Point }
import ./sphere { Ray, Sphere }

pub type Degrees = F64 where it.is_finite()

// The roll comes first, and turns the picture clockwise about its center. The pitch then raises
// that center. Neither moves it sideways, so the panorama keeps its heading.
pub data Correction { pitch: Degrees, roll: Degrees }

// The options that ask for this correction. They have every digit, so they repeat it exactly.
// A note holds them too, and note.stet recognizes one by the first of them.
pub fn Correction.as_options(self) -> Text {
  claim every byte in result.bytes { byte is not '\n' | '\r' }

  (pitch, roll) = (@pitch.without_exponent(), @roll.without_exponent())
  prove every byte in pitch.bytes { byte is not '\n' | '\r' }
  prove every byte in roll.bytes { byte is not '\n' | '\r' }
  "--pitch {pitch} --roll {roll}"
}

pub fn Correction.is_zero(self) -> Bool { @pitch == 0 and @roll == 0 }

// Whether it tilts the picture by more than 20 degrees. Comparing the cosines keeps exactly 20 from
// being rounded up.
pub fn Correction.is_steep(self) -> Bool {
  @pitch.to_radians().cos() * @roll.to_radians().cos() < 20.0.to_radians().cos()
}

// Whole turns are dropped first, so that a huge angle keeps its precision.
fn radians(angle: Degrees) -> F64 { angle.floor_mod(360).to_radians() }

// Takes a direction in the source to its direction in the output.
fn Correction.rotation(self) -> space.Quat<F64> {
  space.Quat.from_euler(:yxz, 0.0, radians(@pitch), -radians(@roll))
}

// Returns where a point of the source ends up in the output.
pub fn Correction.destination(self, view: Sphere, point: Point) -> Point {
  view.point_on(@rotation().rotate(view.ray_through(point)))
}

fn Correction.to_source(self) -> space.Mat3<F64> { space.Mat3.from_quat(@rotation().inverse()) }

// The direction in the source that points straight up in the output.
pub fn Correction.up(self) -> Ray { @to_source().apply(vectors.vec3(0, 1, 0)) }

// A millionth of a degree is short to print, and is under 0.01 pixels at a width of a million.
// Adding 0 turns -0 into 0.
fn rounded_degrees(angle: F64) -> Degrees {
  Degrees.of(angle.to_degrees().round_to(6) + 0.0) else panic("the angle of a ray is finite")
}

// The correction that makes this direction of the source point straight up.
pub fn Correction.from_up(up: Ray) -> Correction {
  Correction {
    pitch: rounded_degrees((-up.z).atan2(up.xy().length())),
    roll: rounded_degrees((-up.x).atan2(up.y)),
  }
}

// Returns the point of the source that the output shows at `point`.
pub fn Correction.origin(self, view: Sphere, point: Point) -> Point {
  view.point_on(@to_source().apply(view.ray_through(point)))
}

// Gives each output pixel the color that its ray had in the source.
pub fn Correction.apply(self, source: Image) -> Image {
  require source.width == 2 * source.height
  claim result.width == source.width and result.height == source.height
  claim result.maxval == source.maxval
  claim every index, pixel in result.pixels {
    center = Point { x: F64(index % source.width), y: F64(index / source.width) }
    pixel == source.blend_at(@origin(Sphere { height: source.height }, center))
  }

  view = Sphere { height: source.height }
  to_source = @to_source()
  longitudes = List.filled_by(source.width, column => view.longitude(F64(column)))
  latitudes = List.filled_by(source.height, row => view.latitude(F64(row)))
  pixels = parallel.filled_by(source.pixels.size, index => {
    ray = sphere.ray_toward(longitudes[index % source.width], latitudes[index / source.width])
    source.blend_at(view.point_on(to_source.apply(ray)))
  })

  Image(source.width, source.height, source.maxval, pixels)
}
