# Notes

## Open questions about the spec
- Should `level a.ppm b.ppm >> b.ppm` be refused if b.ppm has no note? Rule 14 would keep it, but the
  ticket that added that rule leaves standard output alone "by any name", and here b.ppm is one. So
  it's replaced.

## Rules that must always hold
1. Every source pixel that's read lies inside the picture: columns wrap around the width, and rows
   are clamped at the top and the bottom.
2. A zero correction gives me my file back, byte for byte.
3. The output has the input's width and height.
4. A picture whose width isn't twice its height is refused, and I'm told its size.
5. If I mark exactly two points and no edge, both end up on the middle row, within half a pixel.
6. The correction that's printed is the one that was applied, so reusing it gives the same result.
7. My original is never overwritten, and a run that fails leaves no half-written picture, as far as
   the program can see. What it can't see is listed below.
8. A P6 with all its pixels after a header that ends in CR LF never comes out with its colors shifted.
9. The order of my marks, or of an edge's ends, never changes the picture, the correction, or whether
   they're accepted.
10. Every reported miss is true of the correction that was fitted, and no picture is saved with one
    above my `--max-miss`.
11. No other correction fits my marks better, beyond rounding.
12. A note that's added says exactly the correction that was applied.
13. A note never changes a pixel or the picture's width and height, and the result is still a good PPM
    that I can level again.
14. A file of mine that isn't empty and has no note is never replaced, as far as the program can see.
15. No angle or limit that I give is silently ignored.
16. A leveled picture keeps every byte that came before its first sample.

## Other rules
- The header is all that comes before the first sample. In a P3, that includes any whitespace and
  comments after the maximum value.
- Unless the correction is zero, the header gains a note: `# leveled`, a space, the correction as it's
  printed, and an LF. It goes right before the width's first digit, after an added LF if the byte
  before that digit isn't one. It's never wrapped, however long the angles are.
- A correction is zero if both angles are printed as 0, even from marks. A whole turn isn't zero.
- An earlier note in the input is a comment like any other, so it stays, and has no effect on the run.
- Samples are blended as they're stored, with no gamma conversion, since a PPM doesn't reliably say
  which curve it uses.
- Four pixels are blended everywhere. The source's pixels are much narrower near the poles, so in a
  steep tilt, a one-pixel dot within some 20 degrees of a pole can vanish.
- A ray that passes above the top row's centers blends the two nearest pixels of that row, and
  doesn't reach across the pole. The bottom is the same.
- A file with a sample above its maximum value, or with more data after its last pixel (such as a
  second picture), is refused, even for a zero correction. Trailing whitespace is allowed, except
  after a P6 whose header ends in CR LF, and in a P3 so are comments.
- A wrong shape is reported before a CR LF at the end of the header, and that before a bad sample.
- A blank right after a P6's maximum value ends the header, so a line break after it is read as
  samples, and rule 8 doesn't reach it. Such a file has the bytes of a good P6 with trailing whitespace.
- A P3 needn't end in whitespace, so one that's cut off inside its very last number is accepted, with
  the wrong blue in that pixel.
- A correction has to be given, as angles or as marks but not both. An angle is any finite number.
- A mark is a `--point` or an `--upright` edge, and `--horizon` is two points. They may be mixed and
  repeated, and a mark that's given twice counts twice.
- A point or an edge's end may have fractions. Whole numbers are pixel centers, so x runs from -0.5 to
  the width less 0.5, and y likewise. One outside that is refused.
- The middle row of an even height is the line between the two, half a pixel from the center of each.
- Two points alone are refused if they're identical or exactly opposite, to within a billionth of a
  radian, since many horizons pass through them.
- If they're outside, identical or opposite, they're reported as that, even if their horizon also
  runs through the poles. Exactly a millionth of a pixel from such a horizon counts as on it.
- If they're within about 6 degrees of each other, or of being opposite, they're used with a warning.
- Two points alone get no report, and pass any `--max-miss`. Any other marks are fitted.
- A point's error is the sine of its latitude in the output. An edge's is the sine of the longitude
  between its ends, times the cosines of their latitudes. The fit has the least sum of squared errors.
- A fit's firmness is the least that this sum grows when the up direction is tipped by 90 degrees.
  Below 0.005, the picture is leveled with a warning.
- After any complaint about the picture, fitted marks are refused for the first of these, with no
  report: a point or an end that's outside, an edge whose ends are identical or opposite as two points
  would be, a firmness under a billionth, and a horizon within a thousandth of a degree of the poles.
  Exactly a thousandth counts as within. Of several marks with one fault, the first given is named.
- A mark's miss is the angle whose sine is its error under the printed correction, in rows, with two
  decimals and no sign. The report has the largest first, and ties go by the lines' bytes.
- The report spells a coordinate as the messages do, so `3.50` is `3.5`, `-0` is `0`, and one under a
  millionth has an exponent.
- The tilt that's warned of is the angle whose cosine is the cosine of the printed pitch times that of
  the printed roll. Exactly 20 degrees gets no warning. It comes after any other warning and before the
  correction, and a run that's refused or whose save fails has none.
- The report is printed once the picture is saved, before any warning or correction, so a run whose
  save fails has none.
- `--max-miss` is compared with the misses as they're printed. If one is above it, I get the report
  and a message, with exit code 1, but no picture, warning or correction. It's a usage error without
  marks, or if it's negative or not finite.
- Marks never turn the picture over: the side of their horizon that has the top of the picture is
  taken for the sky. A shot that's upside down needs `--roll`.
- A correction from marks is rounded to a millionth of a degree before it's applied and printed.
- The center of the picture never moves sideways, so the panorama keeps its heading.
- Only a line that follows an LF can be a note, since that's how notes are written. A file with no
  digit where its width should start has none. What follows that digit doesn't matter, so a damaged
  picture with a note is replaced.
- The refusal to replace a file comes after those for writing into the input, and before the input is
  read. The output is looked at again just before the save, but a file that's put there during the
  save is replaced.
- An empty output isn't read, so it's replaced even if it can't be.
- A run is refused, with exit code 2, if the output, standard output or standard error is the input
  file. If standard error is, there's no message. A terminal or a socket may be both input and output.
- Four things are beyond rule 7. `cat a.ppm | level - a.ppm` replaces the original, since a pipe
  doesn't say where it comes from. With `> a.ppm`, the shell empties it before the program starts.
  `2>> a.ppm` adds a usage error to it, since that's reported before the input is known. And a run
  that's killed outright can't remove its hidden, half-written file.
- The correction goes to standard error whenever the output is standard output, by any name.
- A run isn't refused for sending standard error into the picture. With `> b.ppm 2>&1`, any
  report and the correction follow the last pixel, and with `> b.ppm 2> b.ppm`, they overwrite the
  header.
- If the correction can't be printed, on either stream, the exit code is 3, though the picture has
  been saved. A report or a warning that can't be printed doesn't fail the run.
- A signal during the save of a file takes effect once the save has been undone or finished, or after
  a minute at most. If it was finished, the correction is still printed.
- If the system won't say which file a standard stream is, the run stops with exit code 3.
