# Panorama Horizon Leveler

A 360-degree panorama that was shot with a tilted camera has a wavy horizon. `level` is a command that
straightens it. You mark two points on the true horizon, or give the angles to turn it by, and it saves
a level copy and prints the correction, so that you can use that on other shots too.

It reads and writes PPM pictures (P6 or P3, with 8 or 16 bits). The panorama has to be equirectangular,
which means that it covers the whole sphere and is twice as wide as it's high.

## Leveling a picture
Build the program:

    stet build -o level

If you have no panorama at hand, this draws one of 1024x512, with blue sky over a wavy green horizon:

    awk 'BEGIN {
      print "P3\n1024 512\n255"
      for (y = 0; y < 512; y++)
        for (x = 0; x < 1024; x++)
          print (y < 255.5 + 40 * sin(x / 163) ? "110 170 255" : "60 120 40")
    }' > tilted.ppm

Name the input and the output, and mark two points on the horizon. Each is a column and a row, counted
from 0,0 at the top left.

    $ ./level tilted.ppm level.ppm --horizon 100,279 350,289
    --pitch -0.049559 --roll 14.026559

In level.ppm, the horizon now runs straight along the middle. Points about a quarter of the width apart
work best. Don't use both the crest and the trough of the wave: they're opposite each other, so they
don't settle the horizon.

The line that's printed is the correction, in degrees. `--roll` turns the picture clockwise about its
center, and then `--pitch` raises that center. You can give these angles in place of the points, and
one that you leave out is 0. This levels a batch of shots that have the same tilt:

    correction=$(./level tilted.ppm level.ppm --horizon 100,279 350,289)
    for shot in shot-*.ppm; do ./level "$shot" "level-$shot" $correction; done

## Using more marks

### Leveling a room
With no horizon in sight, mark edges that are really vertical, such as door frames and the corners of
walls. Give both ends of each, in either order. It takes at least two edges, and they work best if
they're long and spread around the room, not just side by side or opposite each other. These are three
edges in a 1024x512 picture of a room:

    $ ./level room.ppm level.ppm --upright 121,156 119,326 --upright 407,174 392,343 \
        --upright 725,181 735,351
    miss 0.16 upright 725,181 735,351
    miss 0.14 upright 121,156 119,326
    miss 0.09 upright 407,174 392,343
    --pitch 3.844052 --roll -2.764014

A mark is an edge or a point. `--upright`, `--point` (one point on the horizon) and `--horizon` (two)
can be mixed and repeated. Any marks but two points alone get the correction that fits them best, by
least squares, in which long edges count for more. You're warned that the horizon may be "far off" if
the marks barely settle it, and they're refused if they don't.

### Finding a bad mark
The `miss` lines are a report on the fit, and go to standard error. Each says how many rows its mark is
from level, with the worst first. `--max-miss ROWS` refuses the marks, and saves nothing, if a printed
miss is above ROWS. Two points alone get no report, and pass any `--max-miss`.

    $ ./level tilted.ppm level.ppm --point 100,279 --point 300,294 --point 519,354 \
        --point 700,219 --point 900,228 --max-miss 2
    miss 57.40 point 519,354
    miss 30.87 point 900,228
    miss 29.63 point 100,279
    miss 13.74 point 300,294
    miss 11.83 point 700,219
    level: tilted.ppm: a mark misses by more than --max-miss 2 allows

A bad mark pulls the fit toward itself, so the good ones miss too. Check the top one, and run again.
Here 354 was a typo for 254, and with that mended, no miss is above 0.29.

If a correction from marks, even two points alone, tilts the picture by more than 20 degrees, you're
warned that it's steep, and the picture is saved all the same. Angles that you give get no warning.

## Reading a correction back
A leveled picture carries its correction in a *note*, which is a comment line in its header, right
before the width. A zero correction gives your file back byte for byte, so it adds no note.

    P3
    # leveled --pitch -0.049559 --roll 14.026559
    1024 512
    255

Only a line before the width of a P3 or a P6 that begins `# leveled --pitch ` is a note. This shell
function prints a picture's notes, or nothing if it has none, so that you can give one to a shot that
you missed:

    $ notes() {
        LC_ALL=C awk '
          NR == 1 && !/^P[36]/ { exit }
          match($0, /^# leveled --pitch [^\r]*/) { notes = notes substr($0, 11, RLENGTH - 10) "\n" }
          NR == 1 { $0 = substr($0, 3) }
          { gsub(/#[^\r]*/, "") }  # without comments, lines are blank until the width
          /^[ \t\v\f\r]*[0-9]/ { printf "%s", notes }
          /[^ \t\v\f\r]/ { exit }' < "$1"
    }
    $ notes level.ppm
    --pitch -0.049559 --roll 14.026559
    $ ./level missed.ppm level-missed.ppm $(notes level.ppm)

A note in the input has no effect on a run, so a picture that's leveled again has two, oldest first.
Give those one at a time, since it's a usage error to repeat `--pitch`, `--roll` or `--max-miss`, even
with the same value:

    ./level missed.ppm - $(notes twice.ppm | sed -n 1p) |
        ./level - level-missed.ppm $(notes twice.ppm | sed -n 2p)

## Files, streams and exit codes
An output file that exists, or that a link leads to, is replaced only if it's empty or has a note, so
forgetting the output in `./level shot-*.ppm --roll 5` can't cost you a shot that you haven't leveled.
To replace any other file, remove it first. Pipes and devices aren't checked for a note.

`-` stands for standard input or output. When the picture goes to standard output, by any name, the
correction goes to standard error.

A file that you name is saved whole or not at all. Standard output and pipes are written in order, so
if a write to one fails, part of the picture may be there already. Ctrl-C during a save leaves nothing
behind, but a second Ctrl-C, `kill -9` or a power cut can leave a hidden file beside the output, whose
name ends in `.saving~`.

| Exit code | What it means |
|-|-|
| 1 | The picture or the marks are refused. |
| 2 | The command line is wrong, or the run would write into its input or replace a file with no note. |
| 3 | A file can't be read or written, or the correction can't be printed. |

## Limits

### Marks
- **A typo among few marks can pass unnoticed,** so look at the picture. The fit can follow the typo,
  so that every miss is small, and any two marks can be fitted exactly.
- **It takes many long marks for a bad one to come out on top of the report.** With three or four
  edges, or short ones, the top line is often a good edge. Mark six or more long ones, all round.
- **A mark that's given twice counts twice,** so it can silence the "far off" warning.
- **The horizon that you mark can't run through the poles,** since nothing would say which side is the
  sky. Two points alone are refused if they're in one column (the left and right edges are one), or half
  the width apart, or either is on the very top or bottom edge, each to within a millionth of a pixel.
  Other marks are refused if the horizon that fits them is within a thousandth of a degree of the
  poles. Mark other points, or give the angles.

### Pictures
- **Large pictures need a lot of memory.** One of 16384x8192 takes 2 GB, and a few seconds on four
  cores.
- **A one-pixel detail can vanish in a steep tilt,** if it's within some 20 degrees of a pole. Each
  pixel of the output blends just the four nearest pixels of the input, and those are very narrow there.
- **A P6's header has to end in a single byte, and not in CR LF,** since that LF could be a sample.
  If the header's last byte is CR, the next is LF, and anything follows the last pixel when that LF is
  counted as the pixels' first byte, the picture is refused, even for a zero correction. If nothing
  follows, it's a good picture whose first byte is 10. CR LF is fine in a P3, earlier in a header, and
  after the pixels of any other P6.
- **A blank, an extra empty line or a comment line after a P6's maximum value can shift the colors.**
  The first blank or line break there ends the header, so whatever comes next is read as samples. Such
  a file is usually refused for having more data. But if its last bytes look like whitespace, nothing
  tells it from a good P6, and it's leveled with its colors shifted.
- **Comments among or after a P3's samples are dropped,** unless the correction is zero, since the
  samples are written anew, a pixel to a line. Put a credit before the first sample.
- **A P3 that's cut off inside its last number is accepted,** with the wrong blue in that pixel, since a
  P3 needn't end in whitespace.

### Files
- **A leveled picture isn't protected** from being replaced, even if it's your only copy, since it has a
  note. A zero correction's output is protected, unless its input had a note, so remove it to run again.
- **A file that standard output goes to isn't protected,** so `./level a.ppm b.ppm >> b.ppm` replaces
  b.ppm even if it has no note.
- **Your input is protected only as far as the program can see it.** `cat a.ppm | ./level - a.ppm`
  replaces it if it has a note, since a pipe doesn't say where it comes from. With `> a.ppm`, the shell
  empties it before the program starts, and `2>> a.ppm` adds any usage error to it.
- **Standard error spoils the picture if you send both to one file.** With `> b.ppm 2>&1`, any report
  and the correction follow the last pixel, and with `> b.ppm 2> b.ppm`, they overwrite the header.
- **A leftover `.saving~` file is removed by the next save of its output,** even if it's that run's
  input. One that was left while another run was saving there too may stay.

## What's proved
`stet prove` shows that the rules below hold for every input, unless a run stops at one of the checks in
the next section, or runs out of memory. No proof says that the horizon really comes out level: the
geometry, and the reading and printing around it, are among the things that are only tested.

### What's accepted
- A picture is accepted exactly when it's a good PPM, it's twice as wide as high, any marks are
  usable, and no miss is above `--max-miss`. `src/ppm_format.stet` says what a good PPM is.
- Marks are usable if they're inside the picture, settle the horizon, and don't put it through the
  poles. Two points alone, or an edge's two ends, can't be the same or opposite. NOTES.md gives the
  tolerances.
- A picture with a good header is refused for its shape exactly when its width isn't twice its height.
  The refusal carries that width and height.
- A P6 is never accepted if its header ends in CR LF and all its pixels follow that.

### The correction
- The correction that's printed is the one that was applied. It's the angles that you gave, one that
  passed the half-pixel check below for two points alone, or the fit of your other marks.
- Reordering the marks, or swapping an edge's ends, never changes the picture, the correction, or
  whether they're accepted.
- Each fitted mark gets one miss, measured under the fitted correction, and no picture is saved with a
  miss above `--max-miss`. Two points alone get no misses.
- The warning of a steep tilt is chosen, once and after any other, exactly when the correction is from
  marks and is found to be steep.

### The leveled picture
- It's a good PPM with the input's encoding, width, height and maximum value, so it can be leveled
  again.
- With a zero correction, it's the input, byte for byte.
- With any other, its header is the input's plus one note, on a line of its own right before the width.
  The header is every byte before the first sample, and the note has the correction just as it's
  printed.
- Each of its pixels is then the input's blend at the point that the correction maps it back to. The
  note changes none of them.
- Every source pixel that's read is inside the picture. Columns wrap, and rows are clamped.

### The run
- Only the leveled picture is sent to be saved, and only to the output that you named. A run that
  levels a picture and exits with 0 has made that save and printed the correction.
- Nothing is saved until the output, standard output and standard error have each been checked not to
  be the input.
- Nor is anything saved until the output has been found to be standard output, missing, not a regular
  file, empty, or a file with a note.
- No input makes the program's own code index out of range or overflow.

## What's checked at run time
- Two points alone land within half a pixel of the middle row. That isn't proved, because of the
  trigonometry, so it's checked on every such run, by the same mapping that makes the picture. The
  program would stop if they didn't, or if an angle or a position that it worked out wasn't finite.
- The limits in `package.stet` deny changes to any file but the output.

## What's only tested
`stet test --scripts` tries the rest, on chosen and generated inputs.

### The geometry
- The rotation matches a separate slow model at heights up to 65536, and the blending matches one on
  small pictures. The sky stays on top.
- No correction, near or far, fits the marks better, and each miss is right to the nearest hundredth.
  Both are compared with a slow model of the errors, at heights up to 65536. How firmly the marks settle
  the horizon is compared with that model too.
- The half-pixel check passes at those heights, even for points that nearly coincide, and it fails for a
  point that's just over half a pixel off.
- Dots that are painted at two marked points show up on the output's middle row, at 30, 31, 2047 and
  4096 rows.
- Marks are tried on both sides of each limit: a fit that barely settles the horizon or doesn't, a
  horizon through the poles, and a tilt of 20 degrees.

### The command
- The options and the input are read rightly, and a picture that's accepted goes on to be saved. The
  report, the warnings, the messages and the exit codes are as described, and come in the order that
  NOTES.md gives. A lost report doesn't fail the run.
- The saved file holds the result and nothing else, and the printed correction gives the same picture
  again.
- A P6 keeps its colors or is refused, whether its lines end in LF, CR or CR LF.
- The first example on this page runs as shown. So does `notes`, which finds a note in just the files
  where the program does. The notes of a picture that's leveled once or twice give that picture again.

### Your files
- On Linux, the input and standard output are recognized under other names and behind redirections.
- An empty file or an earlier result does get replaced, and a file with no note is kept even if it
  appears while the picture is being read.
- A crash, a full disk or a second run at the same time never leaves the output half-written, and a
  signal such as Ctrl-C leaves no hidden file either.
