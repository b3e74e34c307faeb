test "a note that's written is recognized, and an ordinary comment isn't" (applied: Correction) {
  header = each("P6\n4 2\n255\n", "P3 4 2 9 ", "P6\r# leveled on a tripod\r4 2\r255\r")
  expect is_in(header) == false
  expect is_in(ppm.commented_header(header, ppm.read_header(header), line(applied))) == true
}
