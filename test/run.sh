#!/bin/sh
# Runs the built program, $PROGRAM, on real files. It starts in an empty folder.
set -eu

printf 'P6\n4 2\n255\naaabbbcccdddeeefffggghhh' > in.ppm
printf 'P6\n4 2\n255\nhhhgggfffeeedddcccbbbaaa' > upside-down.ppm

test "$("$PROGRAM" in.ppm out.ppm --roll 180)" = "--pitch 0 --roll 180"
cmp out.ppm upside-down.ppm

for output in - /dev/stdout; do
  cat in.ppm | "$PROGRAM" - "$output" --roll 180 2> err | cmp - upside-down.ppm
  test "$(cat err)" = "--pitch 0 --roll 180"
done

# A link to the input is the input.
cp in.ppm original.ppm
ln -s in.ppm symbolic.ppm
ln in.ppm hard.ppm
for link in symbolic.ppm hard.ppm; do
  code=0
  "$PROGRAM" in.ppm "$link" --pitch 5 2> err || code=$?
  test "$code" = 2
  grep -q 'overwrite the input' err
  cmp in.ppm original.ppm
done

# So is a file that standard input comes from. Any other file may be replaced.
code=0
"$PROGRAM" - in.ppm --pitch 5 < in.ppm 2> err || code=$?
test "$code" = 2
cmp in.ppm original.ppm
"$PROGRAM" - out.ppm --pitch 0 < in.ppm > printed
cmp out.ppm in.ppm
