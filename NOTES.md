# Notes

## Rules that must always hold
1. Every source pixel that's read lies inside the picture: columns wrap around the width, and rows
   are clamped at the top and the bottom.
2. A zero correction gives me my file back, byte for byte.
3. The output is a good PPM with the input's width and height, and I can level it again.
4. A leveled picture keeps every byte that came before its first sample, and its note changes no pixel.
5. A picture whose width isn't twice its height is refused, and I'm told its size.
6. A P6 with all its pixels after a header that ends in CR LF never comes out with its colors shifted.
7. The correction that's printed, and the one in a note that's added, are exactly the one that was
   applied, so reusing either gives the same result.
8. No angle or limit that I give is silently ignored.
9. If I mark exactly two points and no edge, both end up on the middle row, within half a pixel.
10. No other correction fits my marks better, beyond rounding.
11. The order of my marks, or of an edge's ends, never changes the picture, the correction, or whether
    they're accepted.
12. Every reported miss is true of the correction that was fitted, and no picture is saved with one
    above my `--max-miss`.
13. My input is never overwritten, nor is any other file of mine that isn't empty and has no note, and
    a run that fails leaves no half-written picture. That's as far as the program can see, and
    README.md's limits say what it can't.

## Other rules

### The picture
- A file with a sample above its maximum value, or with more data after its last pixel (such as a
  second picture), is refused, even for a zero correction. Trailing whitespace is allowed, except
  after a P6 whose header ends in CR LF, and in a P3 so are comments.
- A wrong shape is reported before a CR LF at the end of the header, that before a bad sample, and any
  complaint about the picture before one about the marks.
- Samples are blended as they're stored, with no gamma conversion, since a PPM doesn't reliably say
  which curve it uses. A blend never reaches across a pole: beyond the centers of the top or the bottom
  row, it takes the two nearest pixels of that row.
- The center of the picture never moves sideways, so the panorama keeps its heading.

### The correction and its note
- A correction has to be given, as angles or as marks but not both. An angle is any finite number.
- A correction from marks is rounded to a millionth of a degree before it's applied and printed.
- A correction is zero if both angles are printed as 0, even from marks. A whole turn isn't zero.
- A note is a line that follows an LF, so it's written after an added LF if the byte before the width's
  first digit isn't one. It ends in an LF, and is never wrapped, however long the angles are.
- A file with no digit where its width should start has no note. What follows that digit doesn't
  matter, so a damaged picture with a note is replaced.

### Marks
- A point or an edge's end may have fractions. Whole numbers are pixel centers, so x runs from -0.5 to
  the width less 0.5, and y likewise. One outside that is refused.
- The middle row of an even height is the line between the two, half a pixel from the center of each.
- Marks never turn the picture over: the side of their horizon that has the top of the picture is
  taken for the sky. A shot that's upside down needs `--roll`.
- Two points alone are refused for the first of these: one is outside, they're identical or exactly
  opposite to within a billionth of a radian, or their horizon runs through the poles. Exactly a
  millionth of a pixel from such a horizon counts as on it. If they're within about 6 degrees of each
  other, or of being opposite, they're used with a warning.
- A point's error is the sine of its latitude in the output. An edge's is the sine of the longitude
  between its ends, times the cosines of their latitudes. The fit has the least sum of squared errors.
- A fit's firmness is the least that this sum grows when the up direction is tipped by 90 degrees.
  Below 0.005, the picture is leveled with a warning.
- Fitted marks are refused for the first of these, with no report: a point or an end that's outside,
  an edge whose ends are identical or opposite as two points would be, a firmness under a billionth,
  and a horizon within a thousandth of a degree of the poles. Exactly a thousandth counts as within.
  Of several marks with one fault, the first given is named.
- The tilt that's warned of is the angle whose cosine is the cosine of the printed pitch times that of
  the printed roll.

### What's printed
- Once the picture is saved, the report is printed, then any warnings, and then the correction. A run
  whose save fails has none of them, and one that's refused by `--max-miss` has just the report and a
  message.
- If the correction can't be printed, on either stream, the picture stays saved. A report or a warning
  that can't be printed doesn't fail the run.
- A mark's miss is the angle whose sine is its error under the printed correction, in rows, with two
  decimals and no sign. Ties in the report go by the lines' bytes.
- The report spells a coordinate as the messages do, so `3.50` is `3.5`, `-0` is `0`, and one under a
  millionth has an exponent.
- `--max-miss` is a usage error without marks, or if it's negative or not finite.

### Files and streams
- A run is refused if the output, standard output or standard error is the input file. If standard
  error is, there's no message. A terminal or a socket may be both input and output.
- If the system won't say which file a standard stream is, the run stops with exit code 3.
- The refusal to replace a file comes after those for writing into the input, and before the input is
  read. The output is looked at again just before the save, but a file that's put there during the
  save is replaced.
- An empty output isn't read, so it's replaced even if it can't be.
- A signal during the save of a file takes effect once the save has been undone or finished, or after
  a minute at most. If it was finished, the correction is still printed.
