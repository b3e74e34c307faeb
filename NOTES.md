# Notes

## Open questions about the spec
- **Should a P6 be refused if there's a blank between its maximum value and the end of that line?**
  In `255`, a space and CR LF, the header's last byte is the space, so the ticket's rule doesn't apply,
  and CR LF are the first two bytes of the pixels. Such a file is usually refused for having more
  data. But if its last two bytes look like whitespace, it's leveled with its colors shifted, and so
  is one with a space and LF whose last byte does. They're the very bytes of a good P6 that has
  whitespace after its pixels, which the ticket says is still fine, so rule 8 doesn't reach them.

## Rules that must always hold
1. Every source pixel that's read lies inside the picture: columns wrap around the width, and rows
   are clamped at the top and the bottom.
2. A zero correction gives me my file back, byte for byte.
3. The output is the same size as the input.
4. A picture whose width isn't twice its height is refused, and I'm told its size.
5. Both points that I marked end up on the middle row, within half a pixel.
6. The correction that's printed is the one that was applied, so reusing it gives the same result.
7. My original is never overwritten, and a run that fails leaves no half-written picture, as far as
   the program can see. What it can't see is listed below.
8. A P6 with all its pixels after a header that ends in CR LF never comes out with its colors shifted.
9. Swapping my two points never changes the picture or the printed correction.

## Other rules
- The output keeps the input's header, comments included, and so its encoding and maximum value.
- Samples are blended as they're stored, with no gamma conversion, since a PPM doesn't reliably say
  which curve it uses.
- Four pixels are blended everywhere. The source's pixels are much narrower near the poles, so in a
  steep tilt, a one-pixel dot within some 20 degrees of a pole can vanish.
- A ray that passes above the top row's centers blends the two nearest pixels of that row, and
  doesn't reach across the pole. The bottom is the same.
- A file with a sample above its maximum value, or with more data after its last pixel (such as a
  second picture), is refused, even for a zero correction. Trailing whitespace is allowed, except
  after a P6 whose header ends in CR LF, and in a P3 so are comments.
- A wrong shape is reported before a CR LF at the end of the header, and that before a bad sample.
- A P3 needn't end in whitespace, so one that's cut off inside its very last number is accepted, with
  the wrong blue in that pixel.
- A correction has to be given, as angles or as points but not both. An angle is any finite number.
- A point may have fractions. Whole numbers are pixel centers, so x runs from -0.5 to the width less
  0.5, and y likewise. A point outside that is refused.
- The middle row of an even height is the line between the two, half a pixel from the center of each.
- Points that are identical or exactly opposite are refused, since many horizons pass through them.
- Points that are outside, identical or opposite are reported as that, even if their horizon also
  runs through the poles. Exactly a millionth of a pixel from such a horizon counts as on it.
- Other points within about 6 degrees of each other, or of being opposite, are used with a warning.
- Two points never turn the picture over: the side of their horizon that has the top of the picture
  is taken for the sky. A shot that's upside down needs `--roll`.
- A correction from points is rounded to a millionth of a degree before it's applied and printed.
- The center of the picture never moves sideways, so the panorama keeps its heading.
- An output file that exists is replaced, unless it's the input.
- A run is refused, with exit code 2, if the output, standard output or standard error is the input
  file. If standard error is, there's no message. A terminal or a socket may be both input and output.
- Four things are beyond rule 7. `cat a.ppm | level - a.ppm` replaces the original, since a pipe
  doesn't say where it comes from. With `> a.ppm`, the shell empties it before the program starts.
  `2>> a.ppm` adds a usage error to it, since that's reported before the input is known. And a run
  that's killed outright can't remove its hidden, half-written file.
- The correction goes to standard error whenever the output is standard output, by any name.
- A run isn't refused for sending standard error into the picture. With `> b.ppm 2>&1`, the
  correction follows the last pixel, and with `> b.ppm 2> b.ppm`, it overwrites the header.
- If the correction can't be printed, on either stream, the exit code is 3, though the picture has
  been saved. A warning that can't be printed doesn't fail the run.
- A signal during the save of a file takes effect once the save has been undone or finished, or after
  a minute at most. If it was finished, the correction is still printed.
- If the system won't say which file a standard stream is, the run stops with exit code 3.
