import extra/space

// Three axes at right angles to each other, turned any way.
fn axes(angles: [i16; 3]) -> (Ray, Ray, Ray) {
  [a, b, c] = angles
  turn = space.Mat3.from_quat(space.Quat.from_euler(:xyz, F64(a), F64(b), F64(c)))
  (turn.x, turn.y, turn.z)
}

test "the axis with the least cost is found, and the next one gives the firmness" (
  angles: [i16; 3],
) {
  (x, y, z) = axes(angles)
  length = each(1.0, 3.0)
  found = solve([x * 3.0, y * 0.5, z * length, y * -0.5])
  expect found.direction.cross(y).length() < 1e-14
  expect found.direction.length().is_near(1, 1e-14)
  expect found.firmness.is_near(length * length - 0.5, 1e-13)
}

test "a direction that's barely settled is still found to ten places" (angles: [i16; 3]) {
  (x, y, z) = axes(angles)
  found = solve(List.filled(100, x) + [z * 4e-5])
  expect found.direction.cross(y).length() < 1e-10
  expect found.firmness.is_near(1.6e-9, 1e-18)
}

test "there's no firmness where directions tie, however many vectors there are" {
  (x, y, z) = axes([1, 2, 3])
  tied: List<Ray> = each([], [x], [x, x * -2.0], [x, y, z], [x, y, z * 2.0])
  expect solve(tied.repeat(each(1, 30_000))).firmness < 1e-10
}

test "the cost is level at the direction that's found, and no other costs less" (
  drawn: List<[i8; 3]>,
  angles: [i16; 3],
) {
  normals: List<Ray> = drawn.map(([x, y, z]) => vectors.vec3(F64(x), F64(y), F64(z)) / 128.0)
  found = solve(normals)

  var slope = Ray.zero()
  for normal in normals { slope += normal * normal.dot(found.direction) }
  expect slope.cross(found.direction).length() < 1e-12

  (other, _, _) = axes(angles)
  least = normals.sum(normal => normal.dot(found.direction).powi(2))
  expect normals.sum(normal => normal.dot(other).powi(2)) >= least - 1e-12
}
