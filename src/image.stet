// A picture in memory, and its color at any point.
import shading { Rgb, rgb }

// A width or a height.
pub type Extent = Int where it >= 1

// The sample value that stands for full brightness.
pub type Maxval = Int where 1 <= it <= 65535

// Red, green and blue, each from 0 to the picture's maxval.
pub type Pixel = [u16; 3]

// A position in pixels, across and down. Whole numbers are the centers of pixels, starting at 0.
pub data Point { x: F64, y: F64 }

pub Point is Shown {
  fn text(self) -> Text { "{@x},{@y}" }
}

pub Point is FromText {
  misfit = "has to be a column and a row, such as 120,455"

  fn read(text: Str) -> Point? {
    (x, y) = text.cut(',')
    Point { x: try x.to_float(), y: try (try y).to_float() }
  }
}

// The pixels run from left to right, and then from top to bottom.
pub type Image {
  pub readonly width: Extent,
  pub readonly height: Extent,
  pub readonly maxval: Maxval,
  pub readonly pixels: List<Pixel>,
}
  claim @pixels.size == @width * @height
  claim every pixel in @pixels { is_within(pixel, @maxval) }

pub fn is_within(pixel: Pixel, maxval: Maxval) -> Bool {
  pixel[0] <= maxval and pixel[1] <= maxval and pixel[2] <= maxval
}

pub fn Image.new(width: Extent, height: Extent, maxval: Maxval, take pixels: List<Pixel>) -> Image {
  proved require pixels.size == width * height
  proved require every pixel in pixels { is_within(pixel, maxval) }

  Image { width, height, maxval, pixels }
}

// Takes any column and row. Columns wrap around the width, and rows are clamped.
fn Image.pixel(self, column: Int, row: Int) -> Pixel {
  claim never panics
  spec inside_row = if row < 0 { 0 } else if row >= @height { @height - 1 } else { row }
  claim result == @pixels[inside_row * @width + column.floor_mod(@width)]

  @pixels[row.clamp(0, @height - 1) * @width + column.floor_mod(@width)]
}

fn Image.color(self, column: Int, row: Int) -> Rgb {
  [red, green, blue] = @pixel(column, row)
  rgb(F32(red), F32(green), F32(blue))
}

// Returns the column or row at or before the position, and how far it is from there to the next.
fn split_position(position: F64) -> (Int, F32) {
  whole = position.floor()
  index = whole.to_int(high: Int.max_value() - 1) else panic("a position is near the picture")
  (index, F32(position - whole))
}

fn nearest_sample(value: F32, maxval: Maxval) -> u16 {
  claim result <= maxval

  u16(value.round().to_int_clamped(0, maxval))
}

// Blends the four pixels that are nearest to the point, each by how near it is.
pub fn Image.blend_at(self, point: Point) -> Pixel {
  claim is_within(result, @maxval)

  (column, across) = split_position(point.x)
  (row, down) = split_position(point.y)
  upper = @color(column, row).mix(@color(column + 1, row), across)
  lower = @color(column, row + 1).mix(@color(column + 1, row + 1), across)
  color = upper.mix(lower, down)
  [
    nearest_sample(color.r, @maxval),
    nearest_sample(color.g, @maxval),
    nearest_sample(color.b, @maxval),
  ]
}
