# Panorama Horizon Leveler

`level` straightens the wavy horizon of a tilted 360-degree panorama. It reads an equirectangular
PPM picture (P6 or P3, 8 or 16 bits), rotates each output pixel's ray back into it, and blends the
four nearest pixels.

## Running it

    stet build -o level

Give the correction in degrees. `--roll` turns the picture clockwise about its center, and then
`--pitch` raises that center. One that you leave out is 0.

    ./level tilted.ppm level.ppm --pitch 14 --roll -9

Or mark two points on the true horizon, each as a column and a row, counted from 0,0 at the top left.
Points about a quarter of the width apart work best. Don't use both the crest and the trough of the
wave: they're opposite each other, so they don't settle the horizon.

    ./level tilted.ppm level.ppm --horizon 300,213 520,235

It prints the correction that it applied, in the form `--pitch 14 --roll -9`, ready for a batch:

    correction=$(./level tilted.ppm level.ppm --horizon 300,213 520,235)
    for shot in shot-*.ppm; do ./level "$shot" "level-$shot" $correction; done

### Reading a correction back
A leveled picture carries its correction, as a comment line in its header, right before the width:

    P6
    # leveled --pitch 14 --roll -9
    1024 512
    255

Only a line before the width of a P3 or a P6 that begins `# leveled --pitch ` is a note. This prints a
picture's notes, or nothing if it has none, and gives one to a shot that you missed:

    $ notes() {
        LC_ALL=C awk '
          NR == 1 && !/^P[36]/ { exit }
          match($0, /^# leveled --pitch [^\r]*/) { notes = notes substr($0, 11, RLENGTH - 10) "\n" }
          NR == 1 { $0 = substr($0, 3) }
          { gsub(/#[^\r]*/, "") }  # without comments, lines are blank until the width
          /^[ \t\v\f\r]*[0-9]/ { printf "%s", notes }
          /[^ \t\v\f\r]/ { exit }' < "$1"
    }
    $ notes level.ppm
    --pitch 14 --roll -9
    $ ./level missed.ppm level-missed.ppm $(notes level.ppm)

A note doesn't stop you from leveling a picture again, and it then has two, oldest first. Give those
one at a time, since it's a usage error to repeat `--pitch` or `--roll`, even with the same value:

    ./level missed.ppm - $(notes twice.ppm | sed -n 1p) |
        ./level - level-missed.ppm $(notes twice.ppm | sed -n 2p)

A zero correction gives your file back byte for byte, so it adds no note.

### Leveling a room
With no horizon in sight, mark edges that are really vertical, such as door frames and the corners of
walls. Give both ends of each, in either order. It takes at least two edges, and they work best if
they're long and spread around the room, not just side by side or opposite each other.

    $ ./level room.ppm level.ppm --upright 121,156 119,326 --upright 407,174 392,343 \
        --upright 725,181 735,351
    miss 0.16 upright 725,181 735,351
    miss 0.14 upright 121,156 119,326
    miss 0.09 upright 407,174 392,343
    --pitch 3.844052 --roll -2.764014

`--upright`, `--point` (one point on the horizon) and `--horizon` (two) can be mixed and repeated. Any
marks but two points alone get the correction that fits them best, by least squares, in which long
edges count for more. You're warned if the marks barely settle it, and they're refused if they don't.

### Finding a bad mark
The `miss` lines go to standard error. Each says how many rows its mark is from level, with the worst
first. `--max-miss ROWS` refuses the marks, and saves nothing, if a printed miss is above ROWS. It
can only be given once.

    $ ./level tilted.ppm level.ppm --point 100,241 --point 300,250 --point 519,367 \
        --point 700,268 --point 900,253 --max-miss 2
    miss 59.86 point 519,367
    miss 32.37 point 100,241
    miss 28.37 point 900,253
    miss 16.29 point 700,268
    miss 10.45 point 300,250
    level: tilted.ppm: a mark misses by more than --max-miss 2 allows

A bad mark pulls the fit toward itself, so the good ones miss too. Check the top one, and run again.
Here 367 was a typo for 267, and with that mended, no miss is above 0.26. Mark all round the picture,
since a good mark can come out on top where there are few. Any two marks can be fitted exactly, so their
misses tell you nothing. Two points alone get no report, and pass any `--max-miss`.

If a correction from marks, even two points alone, tilts the picture by more than 20 degrees, you're
warned that it's steep, and the picture is saved all the same. Angles that you give get no warning.
**A typo among few marks can still pass unnoticed:** the fit can follow it, so that every miss is small,
and a tilt of 20 degrees or less gets no warning. So look at the picture.

### Streams, exit codes and files
`-` stands for standard input or output. When the picture goes to standard output, by any name, the
correction goes to standard error, so keep the two apart. With `> b.ppm 2>&1`, any report and the
correction follow the last pixel, and with `> b.ppm 2> b.ppm`, they overwrite the header.

An output file that exists, or that a link leads to, is replaced only if it's empty or has a note, so
forgetting the output in `./level shot-*.ppm --roll 5` can't cost you a shot that you haven't leveled.
To replace any other file, remove it first. Pipes, devices and standard output aren't checked for a
note.

The exit code is 1 if the picture or the marks are refused, 2 for a wrong command line or one that
would write into the input or replace a file with no note, and 3 if a file can't be read or written or
the correction can't be printed. A 16384x8192 picture takes about 5 seconds on four cores, and 2 GB of
memory.

A file that you name is saved whole or not at all. Standard output and pipes are written in order, so
if a write to one fails, part of the picture may be there already.

Ctrl-C during a save leaves nothing behind. A second Ctrl-C, `kill -9` or a power cut can leave a
hidden file beside the output, whose name ends in `.saving~`. Saving that output again removes it,
though one that was left while another run was saving there too may stay.

## Limits
- **A P6's header has to end in a single byte, and not in CR LF,** since that LF could be a sample.
  If the header's last byte is CR, the next is LF, and anything follows the last pixel when that LF is
  counted as the pixels' first byte, the picture is refused, even for a zero correction. If nothing
  follows, it's a good picture whose first byte is 10. CR LF is fine in a P3, earlier in a header, and
  after the pixels of any other P6.
- **A blank right after a P6's maximum value ends the header,** so a line break after that is read as
  samples. Such a file is usually refused for having more data. But if its last bytes look like
  whitespace, nothing tells it from a good P6, and it's leveled with its colors shifted.
- **The horizon that you mark can't run through the poles,** since nothing would say which side is the
  sky. Two points alone are refused if they're in one column (the left and right edges are one), or half
  the width apart, or either is on the very top or bottom edge, each to within a millionth of a pixel.
  Other marks are refused if the horizon that fits them is within a thousandth of a degree of the
  poles. Mark other points, or give the angles.
- A mark that's given twice counts twice, so it can silence the "far off" warning.
- The half-pixel promise is for two points alone. For other marks, the report says how close each is.
- Four pixels are blended everywhere, so in a steep tilt, a one-pixel detail within some 20 degrees of
  a pole can vanish.
- **Comments among or after a P3's samples are dropped,** since the samples are written anew, a pixel to
  a line. Every byte before the first sample is kept in place, so put a credit there. A zero correction
  keeps the whole file.
- A P3 needn't end in whitespace, so one that's cut off inside its last number is accepted, with the
  wrong blue in that pixel.
- **Your input is protected only as far as the program can see it.** `cat a.ppm | ./level - a.ppm`
  replaces it if it has a note, since a pipe doesn't say where it comes from. With `> a.ppm`, the shell
  empties it before the program starts, and `2>> a.ppm` adds any usage error to it.
- **A leveled picture isn't protected** from being replaced, even if it's your only copy, since it has a
  note. **A zero correction's output is,** unless its input had a note, so remove it to run again.
- A file that standard output goes to isn't protected either, so `./level a.ppm b.ppm >> b.ppm`
  replaces b.ppm.

## What's proved
These hold unless a run stops at one of the checks in the next section, or runs out of memory. They
share two gaps, which are only tested:
- **The geometry:** that the rotation, the blend, the fit and the misses are worked out rightly, and so
  that the horizon really comes out level, with the sky on top.
- **The command around it:** reading your options, marks and file, going on to save a picture that's
  accepted, writing it, printing the report, and how angles and messages are spelled.

What's accepted:
- A picture is accepted exactly when it's a good PPM, it's twice as wide as high, any marks are
  usable, and no miss is above `--max-miss`. `src/ppm_format.stet` says what a good PPM is.
- Marks are usable if they're inside the picture, settle the horizon, and don't put it through the
  poles. Two points alone, or an edge's two ends, can't be the same or opposite. NOTES.md gives the
  tolerances, and which refusal comes first. That order is only tested.
- A picture with a good header is refused for its shape exactly when its width isn't twice its height.
  The refusal carries that width and height.
- A P6 is never accepted if its header ends in CR LF and all its pixels follow that.

The correction:
- The correction that's printed is the one that was applied. It's the angles that you gave, one that
  passed the half-pixel check below for two points alone, or the fit of your other marks.
- Reordering the marks, or swapping an edge's ends, never changes the picture, the correction, or
  whether they're accepted.
- Each mark gets one miss, measured under the fitted correction, and no picture is saved with a miss
  above `--max-miss`. Two points alone get no misses, so they always pass.
- The warning of a steep tilt is chosen, once and after any other, exactly when the correction is from
  marks and is found to be steep. Working out the tilt, and printing the warning, are only tested.

The leveled picture:
- It's a good PPM with the input's encoding, width, height and maximum value, so it can be leveled again.
- With a zero correction, it's the input, byte for byte.
- With any other, its header is the input's plus one note, on a line of its own right before the width.
  The header is every byte before the first sample, and the note has the correction just as it's
  printed.
- Each of its pixels is then the input's blend at the point that the correction maps it back to. The
  note changes none of them.
- Every source pixel that's read is inside the picture. Columns wrap, and rows are clamped.

The run:
- Only the leveled picture is sent to be saved, and only to the output that you named. A run that
  levels a picture and exits with 0 has made that save and printed the correction.
- Nothing is saved until the output, standard output and standard error have each been checked not to
  be the input. That this check recognizes your original is only tested, and the limits above say what
  it can't see.
- Nor is anything saved until the output has been found to be standard output, missing, not a regular
  file, empty, or a file with a note. Recognizing standard output is only tested.
- No input makes the program's own code index out of range or overflow.

## What's checked at run time
- That two points alone land within half a pixel of the middle row isn't proved, because of the
  trigonometry. It's checked on every such run instead, by the same mapping that makes the picture.
  The program would stop if they didn't, or if an angle or a position that it worked out wasn't finite.
- The limits in `package.stet` deny changes to any file but the output.

## What's only tested
- The geometry, against a separate slow model at heights up to 65536, and the blending, against one
  on small pictures.
- That no correction, near or far, fits the marks better, and that each miss is right to the nearest
  hundredth, against a slow model of the errors at heights up to 65536. How firmly the marks
  settle the horizon is checked against that model too, and on both sides of the limits for a warning
  and a refusal.
- That the half-pixel check passes at those heights, even for marks that nearly coincide, and that it
  fails for a mark that's just over half a pixel off.
- Which marks are refused for a horizon through the poles, on both sides of a millionth of a pixel
  for two points, and of a thousandth of a degree for a fit.
- Which marks get the warning of a steep tilt, on both sides of 20 degrees.
- That dots painted at the marks show up on the output's middle row, at 30, 31, 2047 and 4096 rows.
- That a P6 keeps its colors or is refused, whether its lines end in LF, CR or CR LF.
- The command line, the messages and the exit codes, and that a lost report doesn't fail the run.
- That the saved file holds the result, that the printed correction isn't added to it unless you send
  standard error there too, and that this correction gives the same picture again.
- That the notes of a picture that's leveled once or twice can be read back as shown above, and give
  the same picture again, and that `notes` finds one in just the files where the program does.
- That the input is recognized under another name or behind a redirection, on Linux, and is left
  alone.
- That an empty file or an earlier result does get replaced, and that a file with no note is kept even
  if it appears while the picture is being read.
- That a crash, a full disk or a second run at the same time never leaves the output half-written,
  and that a signal such as Ctrl-C leaves no hidden file either.
