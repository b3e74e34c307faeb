import math { pi }
import random
import ./image { Pixel }

type Height = Int where 1 <= it <= 12

fn panorama(height: Int, color: fn(Int, Int) -> Pixel) -> Image {
  width = 2 * height
  Image(width, height, 65535, List.filled_by(width * height, at => color(at % width, at / width)))
}

// Each pixel holds its own column and row.
fn numbered(height: Int) -> Image { panorama(height, (x, y) => [u16(x), u16(y), 0]) }

fn noise(height: Int, seed: Int) -> Image {
  var rng = random.new(seed)
  pixels: List<Pixel> = List.filled_by(2 * height * height, _ => {
    [u16(rng.below(65536)), u16(rng.below(65536)), u16(rng.below(65536))]
  })

  Image(2 * height, height, 65535, pixels)
}

// With 9 rows, a pixel is 20 degrees, and the picture's center is between columns 8 and 9 of row 4.
test "a positive pitch raises the center, and lowers the seam" {
  output = Correction { pitch: 40, roll: 0 }.apply(numbered(9))
  expect output.pixels[2 * 18 + 9][1] == 4
  expect output.pixels[6 * 18][1] == 4
}

test "a positive roll lowers the right side, and raises the left" {
  output = Correction { pitch: 0, roll: 40 }.apply(numbered(9))
  expect output.pixels[6 * 18 + 13] == [13, 4, 0]
  expect output.pixels[2 * 18 + 4] == [4, 4, 0]
}

test "whole turns change no pixel" (height: Height, seed: Int) {
  source = noise(height, seed)
  correction = Correction { pitch: each(0.0, 360.0, -3.6e20), roll: each(0.0, -720.0) }
  expect correction.apply(source).pixels == source.pixels
}

test "a roll of 180 degrees turns the picture upside down" (height: Height, seed: Int) {
  source = noise(height, seed)
  expect Correction { pitch: 0, roll: 180 }.apply(source).pixels == source.pixels.reversed()
}

test "any correction leaves a flat color flat, and keeps the size" (
  correction: Correction,
  height: Height,
  color: Pixel,
) {
  source = panorama(height, (_, _) => color)
  expect correction.apply(source) == source
}

// A slow model that uses none of the program's geometry. It returns the source's column and row.
fn model_source(height: Int, pitch: F64, roll: F64, column: Int, row: Int) -> (F64, F64) {
  longitude = ((F64(column) + 0.5) / F64(height) - 1) * pi
  latitude = (0.5 - (F64(row) + 0.5) / F64(height)) * pi
  right = latitude.cos() * longitude.sin()
  ahead = latitude.cos() * longitude.cos()
  up = latitude.sin()

  // Undo the pitch, and then the roll.
  source_ahead = ahead * pitch.cos() + up * pitch.sin()
  lowered = up * pitch.cos() - ahead * pitch.sin()
  source_right = right * roll.cos() - lowered * roll.sin()
  source_up = right * roll.sin() + lowered * roll.cos()
  (
    (source_right.atan2(source_ahead) / pi + 1) * F64(height) - 0.5,
    source_up.clamp(-1, 1).acos() / pi * F64(height) - 0.5,
  )
}

// Weighs every pixel, and a border of copies around the picture, by its distance from the point.
fn model_blend(source: Image, x: F64, y: F64, channel: Int) -> F64 {
  var total = 0.0
  for row in -1..=source.height {
    for column in -1..=source.width {
      weight = max(1 - (F64(column) - x).abs(), 0.0) * max(1 - (F64(row) - y).abs(), 0.0)
      at = min(max(row, 0), source.height - 1) * source.width
        + (column + source.width) % source.width
      total += weight * F64(source.pixels[at][channel])
    }
  }

  total
}

fn expect_model(height: Height, seed: Int, pitch: F64, roll: F64) {
  source = noise(height, seed)
  output = Correction { pitch, roll }.apply(source)
  for at, pixel in output.pixels {
    (column, row) = (at % source.width, at / source.width)
    (x, y) = model_source(height, pitch.to_radians(), roll.to_radians(), column, row)

    // A ray that's right on a pole has no longitude, so any blend of that pole's row is right.
    is_on_pole = y < -0.4999 or y > F64(height) - 0.5001
    for channel in 0..3 {
      if is_on_pole {
        pole_row =
          source.pixels[if y < 0 { 0 } else { (height - 1) * source.width }..][..source.width]
        expect pole_row.any(other => other[channel] <= pixel[channel])
        expect pole_row.any(other => other[channel] >= pixel[channel])
      } else {
        // Rounding accounts for 0.5, and blending in F32 for the rest.
        expect F64(pixel[channel]).is_near(model_blend(source, x, y, channel), 0.53)
      }
    }
  }
}

test "matches a plain model" (height: Height, seed: Int, pitch: i16, roll: i16) {
  expect_model(height, seed, F64(pitch) / 100, F64(roll) / 100)
}

test "matches the model when rays pass through the poles" {
  expect_model(each(1, 3, 8, 9), 1, each(0.0, 90.0, -90.0), each(0.0, 20.0, 90.0, -90.0))
}

test "at any size, a pixel comes from where the model says" (
  extra_rows: u16,
  at: [u32; 2],
  pitch: i16,
  roll: i16,
) {
  view = Sphere { height: Int(extra_rows) + 1 }
  (column, row) = (Int(at[0]) % (2 * view.height), Int(at[1]) % view.height)
  correction = Correction { pitch: F64(pitch) / 100, roll: F64(roll) / 100 }
  (x, y) = model_source(
    view.height,
    correction.pitch.to_radians(),
    correction.roll.to_radians(),
    column,
    row,
  )
  origin = correction.origin(view, Point { x: F64(column), y: F64(row) })

  // The model's acos loses half of its digits at a pole.
  expect view.distance(origin, Point { x, y }) < 0.001
}

// An angle of -0 is printed as 0, and at a pole or on the seam, atan2 heeds the sign of a zero.
test "-0 gives the same picture as 0" (height: Height, seed: Int) {
  source = noise(height, seed)
  angle = each(45.0, 90.0, -90.0, 180.0)
  expect Correction { pitch: -0.0, roll: angle }.apply(source)
    == Correction { pitch: 0, roll: angle }.apply(source)
  expect Correction { pitch: angle, roll: -0.0 }.apply(source)
    == Correction { pitch: angle, roll: 0 }.apply(source)
}
