fn looks_along(x: F64, y: F64, expected: Ray) -> Bool {
  (Sphere { height: 180 }.ray_through(Point { x, y }) - expected).length() < 1e-12
}

test "the center looks ahead, the seam looks behind, and the edges are the poles" {
  expect looks_along(179.5, 89.5, vectors.vec3(0, 0, -1))
  expect looks_along(269.5, 89.5, vectors.vec3(1, 0, 0))
  expect looks_along(each(-0.5, 359.5), 89.5, vectors.vec3(0, 0, 1))
  expect looks_along(7, -0.5, vectors.vec3(0, 1, 0))
  expect looks_along(7, 179.5, vectors.vec3(0, -1, 0))
}

test "a pixel's ray leads back to that pixel" (extra_rows: u16, column: u32, row: u16) {
  sphere = Sphere { height: Int(extra_rows) + 1 }
  point = Point { x: F64(Int(column) % (2 * sphere.height)), y: F64(Int(row) % sphere.height) }
  back = sphere.point_on(sphere.ray_through(point))
  expect back.x.is_near(point.x, 1e-6) and back.y.is_near(point.y, 1e-6)
}

fn distance(x1: F64, y1: F64, x2: F64, y2: F64) -> F64 {
  Sphere { height: 90 }.distance(Point { x: x1, y: y1 }, Point { x: x2, y: y2 })
}

test "distances are in rows, and go the short way round" {
  expect distance(7, 10, 7, 10.5).is_near(0.5, 1e-9)
  expect distance(1, 44.5, 178, 44.5).is_near(3, 1e-9)
  expect distance(3, -0.5, 60, -0.5).is_near(0, 1e-9)
  expect distance(3, -0.5, 60, 89.5).is_near(90, 1e-9)
}
