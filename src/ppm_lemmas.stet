// The lemmas that show that the reader and the writer follow the format.
part of ppm

proof fn skipping_spaces(text: [u8], from: Int, to: Int) {
  require 0 <= from <= to <= text.size, every i in from..to { format.is_space(text[i]) }
  decreases to - from
  claim format.blanks_end(text, from) == format.blanks_end(text, to)

  if from < to { skipping_spaces(text, from + 1, to) }
}
