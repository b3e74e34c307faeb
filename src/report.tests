import math { pi }
import ./model { Drawn, edge, point }

const no_correction = Correction { pitch: 0, roll: 0 }

// With 180 rows, a row is a degree, and the middle one is 89.5.
fn unturned(marks: [Mark]) -> List<Text> {
  lines(measure(Sphere { height: 180 }, no_correction, marks))
}

test "the largest printed miss comes first, and ties go by the lines' bytes" {
  marks = [
    edge(7, 90, 7, 20.5),
    point(9, 91.504),
    point(10, 87.504),
    point(0, 80),
    point(3, 89.5),
    point(0, 100),
    point(0, 80),
  ]
  expect unturned(marks) == [
    "miss 10.50 point 0,100",
    "miss 9.50 point 0,80",
    "miss 9.50 point 0,80",
    "miss 2.00 point 10,87.504",
    "miss 2.00 point 9,91.504",
    "miss 0.00 point 3,89.5",
    "miss 0.00 upright 7,90 7,20.5",
  ]
}

test "a coordinate is in its shortest form" {
  expect unturned([point(-0.0, 89.50), point(1e-7, 89.5)])
    == ["miss 0.00 point 0,89.5", "miss 0.00 point 1e-7,89.5"]
}

test "a point that ends up on a pole misses by half the height" (pitch: i16, roll: i16) {
  view = Sphere { height: 180 }
  applied = Correction { pitch: F64(pitch) / 100, roll: F64(roll) / 100 }
  expect rows_missed(view, applied, :point(view.point_on(applied.up()))) == 90
}

test "each miss is the model's, to the nearest hundredth of a row" (
  extra_rows: u16,
  drawn: List<Drawn>,
  pitch: i16,
  roll: i16,
) {
  height = Int(extra_rows) + 1
  applied = Correction { pitch: F64(pitch) / 100, roll: F64(roll) / 100 }
  for miss in measure(Sphere { height }, applied, model.placed(height, drawn)) {
    // Near a quarter turn, asin loses half of its digits.
    angle = model.error(height, applied, miss.mark).abs().asin()
    expect miss.rows.is_near(angle / pi * F64(height), 0.005 + 2e-8 * F64(height))
    expect miss.rows.to_fixed(2).to_float() == miss.rows
  }
}
