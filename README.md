# Panorama Horizon Leveler

`level` straightens the wavy horizon of a tilted 360-degree panorama. It reads an equirectangular
PPM picture (P6 or P3, 8 or 16 bits), rotates each output pixel's ray back into it, and blends the
four nearest pixels.

## Running it

    stet build -o level

Give the correction in degrees. `--roll` turns the picture clockwise about its center, and then
`--pitch` raises that center. One that you leave out is 0.

    ./level tilted.ppm level.ppm --pitch 14 --roll -9

Or mark two points on the true horizon, each as a column and a row, counted from 0,0 at the top left.
Points about a quarter of the width apart work best. Don't use both the crest and the trough of the
wave: they're opposite each other, so they don't settle the horizon.

    ./level tilted.ppm level.ppm --horizon 300,213 520,235

It prints the correction that it applied, in the form `--pitch 14 --roll -9`, ready for a batch:

    correction=$(./level tilted.ppm level.ppm --horizon 300,213 520,235)
    for shot in shot-*.ppm; do ./level "$shot" "level-$shot" $correction; done

### Reading a correction back
A leveled picture carries its correction, as a comment line in its header, right before the width:

    P6
    # leveled --pitch 14 --roll -9
    1024 512
    255

This prints a picture's notes, or nothing if it has none, and gives one to a shot that you missed:

    $ notes() { LC_ALL=C sed -n '/^[0-9]/q; s/^# leveled //p' "$1"; }
    $ notes level.ppm
    --pitch 14 --roll -9
    $ ./level missed.ppm level-missed.ppm $(notes level.ppm)

A note doesn't stop you from leveling a picture again, and it then has two, oldest first. Give those
one at a time, since only the last `--pitch` and `--roll` of a command count:

    ./level missed.ppm - $(notes twice.ppm | sed -n 1p) |
        ./level - level-missed.ppm $(notes twice.ppm | sed -n 2p)

A zero correction gives your file back byte for byte, so it adds no note.

### Leveling a room
With no horizon in sight, mark edges that are really vertical, such as door frames and the corners of
walls. Give both ends of each, in either order. It takes at least two edges, and they work best if
they're long and spread around the room, not just side by side or opposite each other.

    $ ./level room.ppm level.ppm --upright 121,156 119,326 --upright 407,174 392,343 \
        --upright 725,181 735,351
    miss 0.16 upright 725,181 735,351
    miss 0.14 upright 121,156 119,326
    miss 0.09 upright 407,174 392,343
    --pitch 3.844052 --roll -2.764014

`--upright`, `--point` (one point on the horizon) and `--horizon` (two) can be mixed and repeated. Any
marks but two points alone get the correction that fits them best, by least squares, in which long
edges count for more. You're warned if the marks barely settle it, and they're refused if they don't.

### Finding a bad mark
The `miss` lines go to standard error. Each says how many rows its mark is from level, with the worst
first. `--max-miss ROWS` refuses the marks, and saves nothing, if a printed miss is above ROWS.

    $ ./level tilted.ppm level.ppm --point 100,241 --point 300,250 --point 519,367 \
        --point 700,268 --point 900,253 --max-miss 2
    miss 59.86 point 519,367
    miss 32.37 point 100,241
    miss 28.37 point 900,253
    miss 16.29 point 700,268
    miss 10.45 point 300,250
    level: tilted.ppm: a mark misses by more than --max-miss 2 allows

A bad mark pulls the fit toward itself, so the good ones miss too. Check the top one, and run again.
Here 367 was a typo for 267, and with that mended, no miss is above 0.26. Mark all round the picture,
since a good mark can come out on top where there are few. Any two marks can be fitted exactly, so their
misses tell you nothing. Two points alone get no report, and pass any `--max-miss`.

### Streams, exit codes and files
`-` stands for standard input or output. When the picture goes to standard output, the correction
goes to standard error, so keep the two apart: with `2>&1`, it ends up in the picture.

The exit code is 1 if the picture or the marks are refused, 2 for a wrong command line or one that
would write into the input, and 3 if a file can't be read or written or the correction can't be
printed. A 16384x8192 picture takes about 5 seconds on four cores, and 2 GB of memory.

A file that you name is saved whole or not at all. Standard output and pipes are written in order, so
if a write to one fails, part of the picture may be there already.

Ctrl-C during a save leaves nothing behind. A second Ctrl-C, `kill -9` or a power cut can leave a
hidden file beside the output, whose name ends in `.saving~`. Saving that output again removes it.

## Limits
- **A P6's header has to end in a single byte, and not in CR LF,** since that LF could be a sample.
  If the header's last byte is CR, the next is LF, and anything follows the last pixel when that LF is
  counted as the pixels' first byte, the picture is refused, even for a zero correction. If nothing
  follows, it's a good picture whose first byte is 10. CR LF is fine in a P3, earlier in a header, and
  after the pixels of any other P6.
- **A blank right after a P6's maximum value ends the header,** so a line break after that is read as
  samples. Such a file is usually refused for having more data. But if its last bytes look like
  whitespace, nothing tells it from a good P6, and it's leveled with its colors shifted.
- **The horizon that you mark can't run through the poles,** since nothing would say which side is the
  sky. Two points alone are refused if they're in one column (the left and right edges are one), or half
  the width apart, or either is on the very top or bottom edge, each to within a millionth of a pixel.
  Other marks are refused if the horizon that fits them is within a thousandth of a degree of the
  poles. Mark other points, or give the angles.
- The half-pixel promise is for two points alone. For other marks, the report says how close each is.
- Four pixels are blended everywhere, so a one-pixel detail near a pole can vanish in a steep tilt.
- A P3 needn't end in whitespace, so one that's cut off inside its last number is accepted.
- Your original is protected as far as the program can see it. A pipe from it, the shell's `>` and a
  usage error sent there by `2>>` are beyond that.

## What's proved
`src/ppm_format.stet` says what a good PPM file is, without using the reader or the writer. The
proofs about results cover runs that don't stop at one of the checks in the next section, or run out
of memory.

- Every source pixel that's read is inside the picture. Columns wrap, and rows are clamped. Which
  four pixels are blended, and how, is only tested.
- A picture is accepted exactly when it's a good PPM that's twice as wide as high, any marks are
  usable, and no miss is above `--max-miss`. Usable marks are inside it, and have a horizon that misses
  the poles. Two points alone are neither the same nor opposite. In other marks, no edge's ends are,
  and the fit's firmness is at least a billionth. The geometry that judges the marks is only tested,
  and so is which refusal comes first.
- Reordering the marks, or swapping an edge's ends, changes neither whether they're accepted, nor the
  result, nor the reported correction. Turning the options into marks is only tested.
- Fitted marks each get one miss, measured under the correction that was fitted, whether that's then
  applied or refused. Those are the misses that are handed over to be printed, and no picture is saved
  with one above `--max-miss`. Two points alone get none. The measuring itself, and the report's
  spelling and order, are only tested.
- A picture with a good header is refused for its shape exactly when its width isn't twice its
  height, and the refusal holds both numbers.
- A P6 is never accepted if its header's last byte is the CR of a CR LF, and there are enough bytes
  for all its pixels after the LF. Which message it gets is only tested.
- With a zero correction, the result is the input, byte for byte.
- With any other correction, the result's header is the input's with one note, right before the width,
  after an LF that's added only if there's none. The note has the reported correction, in the very
  text that's printed. That this text spells the angles rightly is only tested.
- Each pixel of such a result is the input's blend at the point that the reported correction maps it
  back to. That this mapping is the right rotation is only tested.
- The result is a good PPM with the input's encoding, width, height and maximum value, and has exactly
  that many pixels, in a P3 as in a P6. So it's a picture that can be leveled again.
- The reported correction is the angles that you gave, one that passed the check below for two points
  alone, or the fit of your other marks. That no other correction fits better is only tested.
- What's handed over to be saved is that result, for the input and the options that were given. The
  correction that's printed is the reported one, and a run that levels a picture and exits with 0 has
  done both. Writing the bytes and spelling the angles are only tested.
- Nothing is saved until the output, standard output and standard error have each been compared with
  the input and found to differ, and no other code changes a file. The comparison is only tested.
- No input makes the program's own code index out of range or overflow.

## What's checked at run time
- The half-pixel rule isn't proved, because of the trigonometry. Each correction from two points
  alone is checked instead: both marks have to land within half a pixel of the middle row, and the mapping that
  makes the picture has to lead from that row back to within half a pixel of each. The program would
  stop if they didn't, or if an angle or a position that it worked out wasn't finite.
- The limits in `package.stet` deny changes to any file but the output.

## What's only tested
- The geometry, against a separate slow model at heights up to 65536, and the blending, against one
  on small pictures.
- That no correction, near or far, fits the marks better, and that each miss is right to the nearest
  hundredth, against a slow model of the errors at heights up to 65536. The firmness is checked
  against that model too, and on both sides of the limits for a warning and a refusal.
- That the half-pixel check passes at those heights, even for marks that nearly coincide, and that it
  fails for a mark that's just over half a pixel off.
- Which marks are refused for a horizon through the poles, on both sides of a millionth of a pixel
  for two points, and of a thousandth of a degree for a fit.
- That dots painted at the marks show up on the output's middle row, at 30, 31, 2047 and 4096 rows.
- That a P6 keeps its colors or is refused, whether its lines end in LF, CR or CR LF.
- The command line, the messages and the exit codes, and that a lost report doesn't fail the run.
- That the saved file holds the result, that the printed correction isn't added to it unless you send
  standard error there too, and that this correction gives the same picture again.
- That the notes of a picture that's leveled once or twice can be read back as shown above, and give
  the same picture again.
- That the input is recognized under another name or behind a redirection, on Linux, and is left
  alone. NOTES.md lists the cases that the program can't see.
- That a crash, a full disk or a second run at the same time never leaves the output half-written,
  and that a signal such as Ctrl-C leaves no hidden file either.
