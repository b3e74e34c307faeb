// The note: the comment in a leveled picture's header that says which correction was applied.
//
// A file with a note may be replaced, and one without is taken for an original. So a change to how
// notes are written has to be made to how they're recognized too, both here and in README.md's
// `notes` command. People's earlier results will still have the old spelling.
import ./correction { Correction }
import ./ppm
import ./ppm_format as format

// How every note begins. It's more than the first word, which an ordinary comment could start with.
const opening = "# leveled --pitch "

// The note of this correction, without a line break.
pub fn line(applied: Correction) -> Text {
  claim result.starts_with(opening)

  "# leveled {applied.as_options()}"
}

// Whether a file that starts with these bytes has a note. It's none if they end too soon to tell.
pub fn is_in(start: [u8]) -> Bool? {
  claim every file: List<u8> {
    if file.starts_with(start) and result is some(answer) { answer == is_noted(file) }
  }

  claim if result is none { not is_noted(start) }

  ppm.has_comment_line(start, opening)
}

// What it is to have a note, for claims to use. It has its own spelling, so that a slip in the code
// can't change it too.
pub spec fn is_noted(file: [u8]) -> Bool { format.has_comment_line(file, "# leveled --pitch ") }
