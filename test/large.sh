#!/bin/sh
# Runs the built program, $PROGRAM, on a panorama of 134 megapixels. It starts in an empty folder.
set -eu
. "$(dirname "$0")/helpers.sh"

# Prints the pattern, with a note for each correction that's given.
pattern() {
  echo P6
  for noted in "$@"; do echo "# leveled $noted"; done
  printf '16384 8192\n255\n'
  yes 'a pattern that shifts from row to row' | head -c $((16384 * 8192 * 3))
}

pattern > in.ppm

"$PROGRAM" in.ppm - --pitch 0 --roll 0 2> printed | cmp - in.ppm

# Turning it over twice restores every pixel, so the rays are still accurate at this size.
"$PROGRAM" in.ppm out.ppm --roll 180 > printed
over='--pitch 0 --roll 180'
if pattern "$over" | cmp -s - out.ppm; then fail "the roll changed no pixel"; fi
pattern "$over" "$over" > restored.ppm
"$PROGRAM" out.ppm - --roll 180 2> printed | cmp - restored.ppm
rm restored.ppm

# The correction that's printed for two marks gives the same picture again.
correction=$("$PROGRAM" in.ppm out.ppm --horizon 1200,4400 5100,3900)
test "$(wc -c < out.ppm)" = "$(pattern "$correction" | wc -c)"
"$PROGRAM" in.ppm - $correction 2> printed | cmp - out.ppm

# Ten thousand marks that agree with those two give the same picture, and a line each.
marks=$(yes -- '--horizon 1200,4400 5100,3900' | head -n 5000)
"$PROGRAM" in.ppm - $marks --max-miss 0 2> printed | cmp - out.ppm
test "$(grep -c '^miss 0.00 point ' printed)" = 10000
test "$(tail -n 1 printed)" = "$correction"

# One typo among them is at the top of the report, and nothing is saved.
expect_exit 1 'in.ppm refused.ppm $marks --point 1200,4500 --max-miss 1 2> printed'
test ! -e refused.ppm
head -n 1 printed | grep -q '^miss 9[0-9]\.[0-9][0-9] point 1200,4500$'
