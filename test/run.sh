#!/bin/sh
# Runs the built program, $PROGRAM, on real files. It starts in an empty folder.
set -eu

printf 'P6\n4 2\n255\naaabbbcccdddeeefffggghhh' > in.ppm
printf 'P6\n4 2\n255\nhhhgggfffeeedddcccbbbaaa' > upside-down.ppm

test "$("$PROGRAM" in.ppm out.ppm --roll 180)" = "--pitch 0 --roll 180"
cmp out.ppm upside-down.ppm

for output in - /dev/stdout; do
  cat in.ppm | "$PROGRAM" - "$output" --roll 180 2> err | cmp - upside-down.ppm
  test "$(cat err)" = "--pitch 0 --roll 180"
done
