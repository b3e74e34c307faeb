# Notes

## Open questions about the spec
- **Which is the middle row of an even height?** There are two. Marked points are put on the line
  between them, which is the true horizon and is half a pixel from the center of each.
- **What does "gathers around the poles" ask for?** The spec also says that rows are clamped, so a
  ray that passes above the top row's centers blends the two nearest pixels of that row. It doesn't
  reach across the pole to the far side of the row. The bottom is the same.
- **What if the two points are the same, or exactly opposite?** Any number of horizons pass through
  them, so they're refused. The crest and the trough of the wave are such a pair.
- **How far can rule 7 reach?** The program can't see that a pipe comes from the original, so
  `cat a.ppm | level - a.ppm` replaces it. With `> a.ppm`, the shell empties it before the program
  starts. And a wrong command line is reported on standard error before the input is known, so
  `2>> a.ppm` adds the message to it. The first could be caught by refusing to replace a file that
  has the same bytes as the piped input, but that would refuse a mere copy too. And a run that's
  killed outright can't remove its hidden, half-written file.
- **Should a run be refused if standard error goes into the picture?** It isn't, so
  `level a.ppm - --roll 5 > b.ppm 2>&1` exits with 0, and b.ppm has the correction after its last
  pixel. With `> b.ppm 2> b.ppm`, that overwrites its header. Refusing would also stop `2>&1 | less`.
- **Should a P6 whose header ends in CR LF be read?** PPM ends a header with one byte, so the LF is
  taken for the first sample, and the file is usually refused for having a byte too many. But if its
  last byte is 9 to 13 or 32, that passes for trailing whitespace, and the picture is leveled with
  its color channels shifted and no warning. Allowing nothing after a P6's last pixel would refuse
  them all, along with good files that end in a newline.
- **Should a P3 have to end in whitespace?** It needn't, so one that's cut off inside its very last
  number is accepted, with the wrong blue in that pixel.
- **Should two points be refused if their horizon runs through the poles?** That's so when they're in
  one column, or half the width apart. They're leveled, with no warning of their own, but either side
  may be taken for the sky, and swapping the points can change which. If the pitch comes to 90
  degrees, the heading is arbitrary too.
- **Are four pixels enough near the poles?** The spec asks for four, but the source's pixels are much
  narrower there, so a tilt that brings them to the horizon skips some. A one-pixel dot within some
  20 degrees of a pole can vanish. Averaging all that an output pixel covers would keep it.

## Rules that must always hold
1. Every source pixel that's read lies inside the picture: columns wrap around the width, and rows
   are clamped at the top and the bottom.
2. A zero correction gives me my file back, byte for byte.
3. The output is the same size as the input.
4. A picture whose width isn't twice its height is refused, and I'm told its size.
5. Both points that I marked end up on the middle row, within half a pixel.
6. The correction that's printed is the one that was applied, so reusing it gives the same result.
7. My original is never overwritten, and a run that fails leaves no half-written picture.

## Other rules
- The output keeps the input's header, comments included, and so its encoding and maximum value.
- Samples are blended as they're stored, with no gamma conversion, since a PPM doesn't reliably say
  which curve it uses.
- A file with a sample above its maximum value, or with more data after its last pixel (such as a
  second picture), is refused, even for a zero correction. Trailing whitespace is allowed, and in a
  P3 so are comments.
- A correction has to be given, as angles or as points but not both. An angle is any finite number.
- A point may have fractions. Whole numbers are pixel centers, so x runs from -0.5 to the width less
  0.5, and y likewise. A point outside that is refused.
- Points within about 6 degrees of each other, or of being opposite, are used with a warning.
- Two points never turn the picture over: the side of their horizon that has the top of the picture
  is taken for the sky. A shot that's upside down needs `--roll`.
- A correction from points is rounded to a millionth of a degree before it's applied and printed.
- The center of the picture never moves sideways, so the panorama keeps its heading.
- An output file that exists is replaced, unless it's the input.
- A run is refused, with exit code 2, if the output, standard output or standard error is the input
  file. If standard error is, there's no message. A terminal or a socket may be both input and output.
- The correction goes to standard error whenever the output is standard output, by any name.
- If the correction can't be printed, on either stream, the exit code is 3, though the picture has
  been saved. A warning that can't be printed doesn't fail the run.
- A signal during the save of a file takes effect once the save has been undone or finished, or after
  a minute at most. If it was finished, the correction is still printed.
- If the system won't say which file a standard stream is, the run stops with exit code 3.
