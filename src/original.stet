// Tells whether a write would change the input, whatever name or stream leads there, or replace
// another original.
import io
import system { Stdin }
import ./note

// Describes the file that the input comes from, which is standard input if there's no path.
pub fn find(input: Path?) -> io.Stat? {
  if input is some(path) { return io.stat(path) }
  if Stdin.stat_file() is :ok(redirected) { return redirected }

  // That leaves out a file that's open for writing too, or has been partly read.
  io.stat("/dev/stdin")
}

// Whether what's written to `target` would end up in `source`.
pub fn is_reached_by(source: io.Stat?, target: Path) -> Bool {
  // A terminal or a socket can be both input and output, since it keeps the two apart.
  source is some(input)
    and input.kind is not :char_device | :socket
    and io.stat(target) is some(written)
    and written.is_same_file(input)
}

// Whether the file at `path` mustn't be replaced, since it may be an original. That's so of any
// regular file that isn't empty and has no note.
pub fn must_be_kept(path: Path) -> Bool {
  claim if succeeds and not result {
    any io.stat(asked) returned found {
      asked == path
        and if found is some(existing) and existing.kind is :file and existing.size != 0 {
          has_note(path) returned true
        }
    }
  }

  existing = io.stat(path) else return false
  existing.kind is :file and existing.size != 0 and not has_note(path)
}

// The file may be huge, so this stops reading once it has reached the width.
fn has_note(path: Path) -> Bool {
  claim never uses files except [files.read]
  claim every contents: List<u8> {
    if succeeds and io.holds(path.display(), contents) { result == note.is_noted(contents) }
  }

  var file = io.reader(path)
  loop {
    // Each try searches from the start again, so doubling what's read keeps the work in proportion
    // to the header's size. The 1 gets it going when nothing has been read yet.
    wanted = 2 * file.buffered().size + 1
    has_ended = file.fill(wanted) < wanted
    if note.is_in(file.buffered()) is some(answer) { return answer }
    if has_ended { return false }
  }
}
