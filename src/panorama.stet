// Levels a whole PPM file. This uses no ports: it takes bytes and returns bytes.
import ./correction { Correction }
import ./ppm

pub data WrongShape { width: Int, height: Int }

pub WrongShape is Shown {
  fn text(self) -> LogLine {
    "it's {@width}x{@height}, but a panorama's width has to be twice its height"
  }
}

pub fn level(take file: List<u8>, correction: Correction) -> List<u8> {
  claim if succeeds and correction.pitch == 0 and correction.roll == 0 { result == old file }

  header = ppm.read_header(file)
  if header.width != 2 * header.height {
    fail WrongShape { width: header.width, height: header.height }
  }

  // This comes before the test for zero, so that a damaged file is refused either way.
  source = ppm.read_raster(header, file[header.size..])
  if correction.is_zero() { return file }

  var output = copy file[..header.size]
  ppm.write_raster(edit output, header, correction.apply(source))
  output
}
