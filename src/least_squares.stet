// Finds the direction that's most nearly at right angles to a list of vectors.
//
// A direction's cost is the sum of the squares of its dot products with them. This is Jacobi's
// method: three axes are turned, two at a time, until one has the least cost and one the greatest.
import math
import vectors
import ./sphere { Ray }

pub data Solution {
  direction: Ray,  // it has a length of 1, and its opposite is just as good
  firmness: F64,   // the least that the cost grows when the direction is tipped by 90 degrees
}

// Each sweep at least doubles the digits that are right, once the first few have found one.
const sweeps = 12

// The vectors are measured afresh along each axis. Adding them up once, in a matrix, would lose the
// digits that tell a barely settled direction from one that isn't settled at all.
fn sum_of_products(normals: [Ray], first: Ray, second: Ray) -> F64 {
  math.exact_sum(normals.map(normal => normal.dot(first) * normal.dot(second)))
}

fn cost(normals: [Ray], direction: Ray) -> F64 { sum_of_products(normals, direction, direction) }

// Turns two axes in their own plane, so that one has that plane's least cost.
fn turned(normals: [Ray], first: Ray, second: Ray) -> (Ray, Ray) {
  overlap = sum_of_products(normals, first, second)
  if overlap == 0 { return (first, second) }

  angle = (2 * overlap / (cost(normals, first) - cost(normals, second))).atan() / 2
  (cos, sin) = (angle.cos(), angle.sin())
  (first * cos + second * sin, second * cos - first * sin)
}

pub fn solve(normals: [Ray]) -> Solution {
  var x: Ray = vectors.vec3(1, 0, 0), y: Ray = vectors.vec3(0, 1, 0), z: Ray = vectors.vec3(0, 0, 1)
  for _ in 0..sweeps {
    (x, y) = turned(normals, x, y)
    (y, z) = turned(normals, y, z)
    (z, x) = turned(normals, z, x)
  }

  axes = [x, y, z].sorted_by(axis => cost(normals, axis))
  Solution { direction: axes[0], firmness: cost(normals, axes[1]) - cost(normals, axes[0]) }
}
