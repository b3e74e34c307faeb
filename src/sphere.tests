fn looks_along(x: F64, y: F64, expected: Ray) -> Bool {
  (Sphere { height: 180 }.ray_through(Point { x, y }) - expected).length() < 1e-12
}

test "the center looks ahead, the seam looks behind, and the edges are the poles" {
  expect looks_along(179.5, 89.5, vectors.vec3(0, 0, -1))
  expect looks_along(269.5, 89.5, vectors.vec3(1, 0, 0))
  expect looks_along(each(-0.5, 359.5), 89.5, vectors.vec3(0, 0, 1))
  expect looks_along(7, -0.5, vectors.vec3(0, 1, 0))
  expect looks_along(7, 179.5, vectors.vec3(0, -1, 0))
}

test "a pixel's ray leads back to that pixel" (extra_rows: u16, column: u32, row: u16) {
  sphere = Sphere { height: Int(extra_rows) + 1 }
  point = Point { x: F64(Int(column) % (2 * sphere.height)), y: F64(Int(row) % sphere.height) }
  back = sphere.point_on(sphere.ray_through(point))
  expect back.x.is_near(point.x, 1e-6) and back.y.is_near(point.y, 1e-6)
}
