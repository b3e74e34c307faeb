fn grays() -> Image {
  levels: List<u16> = [0, 40, 80, 120, 100, 140, 180, 220]
  Image(4, 2, 255, levels.map(level => [level, level, level]))
}

fn gray_at(x: F64, y: F64) -> u16 { grays().blend_at(Point { x, y })[0] }

test "the center of a pixel has that pixel's color" (left: Pixel, right: Pixel) {
  picture = Image(2, 1, 65535, [left, right])
  expect picture.blend_at(Point { x: 0, y: 0 }) == left
  expect picture.blend_at(Point { x: 1, y: 0 }) == right
}

test "the four nearest pixels count by how near they are" {
  expect gray_at(0.25, 0) == 10
  expect gray_at(0, 0.25) == 25
  expect gray_at(1.5, 0.75) == 135
}

test "a blend is rounded to the nearest value" {
  expect gray_at(0.01, 0) == 0
  expect gray_at(0.02, 0) == 1
}

test "the left and right edges blend into each other" {
  expect gray_at(each(-0.25, 3.75), 0) == 30
  expect gray_at(each(-0.5, 3.5), 0.5) == 110
}

test "the top and bottom rows reach to the poles" {
  expect gray_at(0.5, -0.5) == 20
  expect gray_at(0.5, 1.5) == 120
  expect gray_at(3.5, 1.5) == 160
}

test "a flat color stays flat" (pixel: Pixel, x: i16, y: i16) {
  picture = Image(4, 2, 65535, List.filled(8, pixel))
  expect picture.blend_at(Point { x: F64(x) / 97, y: F64(y) / 97 }) == pixel
}
