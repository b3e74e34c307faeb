// Converts between points in an equirectangular picture and viewing directions.
//
// x is to the right and y is up, and the center of the picture looks along -z.
import math { pi }
import vectors
import extra/space
import ./image { Extent, Point }

pub type Ray = vectors.Vec3<F64>

// An angle's cosine and sine, which all the pixels of a row or a column can share.
pub type CosSin = vectors.Vec2<F64>

// A whole panorama covers 360 degrees by 180, so its height says what its width is.
pub data Sphere { height: Extent }

// The picture's center. Its y is the level horizon, which is between two rows if the height is
// even.
pub fn Sphere.center(self) -> Point { Point { x: F64(@height) - 0.5, y: F64(@height) / 2 - 0.5 } }

// The picture's edges are half a pixel beyond the centers of its outer pixels.
pub fn Sphere.contains(self, point: Point) -> Bool {
  -0.5 <= point.x <= 2 * F64(@height) - 0.5 and -0.5 <= point.y <= F64(@height) - 0.5
}

pub fn Sphere.radians_per_pixel(self) -> F64 { pi / F64(@height) }

pub fn Sphere.longitude(self, x: F64) -> CosSin {
  space.direction((x - @center().x) * @radians_per_pixel())
}

pub fn Sphere.latitude(self, y: F64) -> CosSin {
  space.direction((@center().y - y) * @radians_per_pixel())
}

pub fn ray_toward(longitude: CosSin, latitude: CosSin) -> Ray {
  vectors.vec3(latitude.x * longitude.y, latitude.y, -latitude.x * longitude.x)
}

pub fn Sphere.ray_through(self, point: Point) -> Ray {
  ray_toward(@longitude(point.x), @latitude(point.y))
}

// The reverse of `ray_through`.
pub fn Sphere.point_on(self, ray: Ray) -> Point {
  longitude = ray.x.atan2(-ray.z)

  // Unlike asin(ray.y), this stays accurate at the poles, where rounding can take ray.y past 1.
  latitude = ray.y.atan2(ray.xz().length())
  Point {
    x: @center().x + longitude / @radians_per_pixel(),
    y: @center().y - latitude / @radians_per_pixel(),
  }
}

// How far apart two points are on the sphere, in rows. Two that meet at the seam or at a pole are
// no distance apart.
pub fn Sphere.distance(self, first: Point, second: Point) -> F64 {
  space.angle_between(@ray_through(first), @ray_through(second)) / @radians_per_pixel()
}
