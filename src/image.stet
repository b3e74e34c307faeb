// A picture in memory.

// A width or a height.
pub type Extent = Int where it >= 1

// Red, green and blue, on the scale of the file that they came from.
pub type Pixel = [u16; 3]

// The pixels run from left to right, and then from top to bottom.
pub type Image {
  pub readonly width: Extent,
  pub readonly height: Extent,
  pub readonly pixels: List<Pixel>,
}
  claim @pixels.size == @width * @height

pub fn Image.new(width: Extent, height: Extent, take pixels: List<Pixel>) -> Image {
  proved require pixels.size == width * height

  Image { width, height, pixels }
}
