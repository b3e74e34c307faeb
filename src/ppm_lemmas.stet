// The lemmas that show that the reader and the writer follow the format.
part of ppm

proof fn skipping_spaces(text: [u8], from: Int, to: Int) {
  require 0 <= from <= to <= text.size, every i in from..to { format.is_space(text[i]) }
  decreases to - from
  claim format.blanks_end(text, from) == format.blanks_end(text, to)

  if from < to { skipping_spaces(text, from + 1, to) }
}

proof fn numbers_take_room(text: [u8], count: Int) {
  require every index in 0..count { format.plain_sample(text, index) is not none }
  decreases count
  claim count <= format.numbers_end(text, count)

  if count > 0 {
    numbers_take_room(text, count - 1)
    prove format.plain_sample(text, count - 1) is not none
  }
}

// So a count of pixels that overflows can't be that of a good file.
proof fn pixels_take_room(header: Header, raster: [u8]) {
  claim if format.is_whole(header, raster) { header.width * header.height <= raster.size }

  if format.is_whole(header, raster) and header.encoding is :plain {
    prove every index in 0..3 * header.width * header.height {
      format.sample(header, raster, index) == format.plain_sample(raster, index)
    }

    numbers_take_room(raster, 3 * header.width * header.height)
  }
}
