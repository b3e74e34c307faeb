#!/bin/sh
# Runs the built program, $PROGRAM, on real files. It starts in an empty folder.
set -eu
. "$(dirname "$0")/helpers.sh"

write_pictures

test "$("$PROGRAM" in.ppm out.ppm --roll 180)" = "--pitch 0 --roll 180"
cmp out.ppm upside-down.ppm

# The correction stays out of the picture, however standard output is named.
ln -s /dev/stdout link
for output in - /dev/stdout /dev/fd/1 /proc/self/fd/1 /dev/./stdout link; do
  cat in.ppm | "$PROGRAM" - "$output" --roll 180 2> err | cmp - upside-down.ppm
  test "$(cat err)" = "--pitch 0 --roll 180"
done

"$PROGRAM" in.ppm out.ppm --roll 180 > out.ppm 2> err
cmp out.ppm upside-down.ppm
test "$(cat err)" = "--pitch 0 --roll 180"

# A picture or a correction that can't be printed is reported.
for output in - out.ppm; do
  expect_exit 3 "in.ppm $output --roll 180 > /dev/full 2> err"
  grep -q 'the disk is full' err
done

# So is a correction that's meant for standard error, though there's nowhere to say why.
for redirection in '2> /dev/full' '2>&-'; do
  expect_exit 3 "in.ppm - --horizon 0,0 1,0 > out.ppm $redirection"
done

# A report or a warning that can't be printed doesn't fail the run. Descriptor 4 is a pipe that
# nobody reads any more.
mkfifo pipe
exec 3<> pipe 4> pipe 3<&-
for redirection in '2> /dev/full' '2>&-' '2>&4'; do
  for marks in '--horizon 0,0.5 1,0.5 --point 2,0.5' '--point 0,0.5 --upright 0,0.5 0,0.51'; do
    rm out.ppm
    expect_exit 0 "in.ppm out.ppm $marks > printed $redirection"
    test "$(cat printed)" = "--pitch 0 --roll 0"
    cmp out.ppm in.ppm
  done
done
