// Tells whether a write would change the input, whatever name or stream leads there.
import io
import system { Stdin }

// Describes the file that the input comes from, which is standard input if there's no path.
pub fn find(input: Path?) -> io.Stat? {
  if input is some(path) { return io.stat(path) }
  if Stdin.stat_file() is :ok(redirected) { return redirected }

  // That leaves out a file that's open for writing too, or has been partly read.
  io.stat("/dev/stdin")
}

// Whether what's written to `target` would end up in `source`.
pub fn is_reached_by(source: io.Stat?, target: Path) -> Bool {
  // A terminal or a socket can be both input and output, since it keeps the two apart.
  source is some(input)
    and input.kind is not :char_device | :socket
    and io.stat(target) is some(written)
    and written.is_same_file(input)
}
