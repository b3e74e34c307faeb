# Panorama Horizon Leveler

`level` straightens the wavy horizon of a tilted 360-degree panorama. It reads an equirectangular
PPM picture (P6 or P3, 8 or 16 bits), rotates each output pixel's ray back into it, and blends the
four nearest pixels.

## Running it

    stet build -o level

Give the correction in degrees. `--roll` turns the picture clockwise about its center, and then
`--pitch` raises that center. One that you leave out is 0.

    ./level tilted.ppm level.ppm --pitch 14 --roll -9

Or mark two points on the true horizon, each as a column and a row, counted from 0,0 at the top left.
Points about a quarter of the width apart work best. Don't use both the crest and the trough of the
wave: they're opposite each other, so they don't settle the horizon.

    ./level tilted.ppm level.ppm --horizon 300,213 520,235

It prints the correction that it applied, in the form `--pitch 14 --roll -9`, ready for a batch:

    correction=$(./level tilted.ppm level.ppm --horizon 300,213 520,235)
    for shot in shot-*.ppm; do ./level "$shot" "level-$shot" $correction; done

`-` stands for standard input or output. When the picture goes to standard output, the correction
goes to standard error.

The exit code is 1 if the picture or the points are refused, 2 for a wrong command line, and 3 if a
file can't be read or written. A 16384x8192 picture takes about 5 seconds on four cores, and 2 GB of
memory.

## What's proved
- Every source pixel that's read is inside the picture. Columns wrap, and rows are clamped.
- With a zero correction, the result for a picture that's accepted is the input, byte for byte.
- The result starts with the input's header, so it states the same size. A rotated P6 has exactly
  that many pixels. For a P3, the count is only tested.
- Once its header has been read, a picture is refused for its shape exactly when its width isn't
  twice its height, and the refusal holds both numbers.
- No input makes the program's own code index out of range or overflow.

## What's checked at run time
- Each correction from two points is checked to put both within half a pixel of the middle row. The
  program would stop if it didn't, or if an angle or a position that it worked out wasn't finite.

## What's only tested
- The geometry and the blending, against a separate slow model, and that dots painted at the marked
  points show up on the output's middle row.
- Reading headers and pixels, accepting good files, refusing damaged ones, and the messages.
- That the result is what gets saved, and that the printed correction gives the same picture again.
- That the input is never overwritten, and that a crash or a full disk leaves no half-written file.
