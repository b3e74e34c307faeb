#!/bin/sh
# Runs the built program, $PROGRAM, on a panorama of 134 megapixels. It starts in an empty folder.
set -eu

{
  printf 'P6\n16384 8192\n255\n'
  yes 'a pattern that shifts from row to row' | head -c $((16384 * 8192 * 3))
} > in.ppm

"$PROGRAM" in.ppm - --pitch 0 --roll 0 2> printed | cmp - in.ppm

# Turning it over twice restores every byte, so the rays are still accurate at this size.
"$PROGRAM" in.ppm out.ppm --roll 180 > printed
if cmp -s in.ppm out.ppm; then echo "the roll changed nothing"; exit 1; fi
"$PROGRAM" out.ppm - --roll 180 2> printed | cmp - in.ppm

# The correction that's printed for two marks gives the same picture again.
correction=$("$PROGRAM" in.ppm out.ppm --horizon 1200,4400 5100,3900)
test "$(wc -c < out.ppm)" = "$(wc -c < in.ppm)"
"$PROGRAM" in.ppm - $correction 2> printed | cmp - out.ppm
