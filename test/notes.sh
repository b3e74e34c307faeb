#!/bin/sh
# Reads notes back as README.md shows, and gives them to the built program, $PROGRAM. It starts in an
# empty folder.
set -eu

# This is README.md's own definition of `notes`, so that the two can't drift apart.
eval "$(awk '/^    \$ notes\(\)/ { on = 1 } on { sub(/^    \$/, ""); print } on && /; }$|^    }$/ { exit }' \
  "$(dirname "$0")/../README.md")"

# An ordinary comment isn't a note.
printf 'P6\n# leveled on a tripod\n2 1\n255\nABCDEF' > shot.ppm
if [ -n "$(notes shot.ppm)" ]; then echo "an untouched shot has the note: $(notes shot.ppm)"; exit 1; fi

# A half turn makes these pixels spell a line that looks like a note.
pixels='xxxxxx x\nledeve# lxx\nxxx'
for header in 'P6\n4 2\n255\n' 'P6 4 2 255 ' 'P6\r# shot 12\r4 2\r255\r' 'P6\r\n#\r\n4 2\r\n255\n'; do
  printf "$header$pixels" > shot.ppm
  test -z "$(notes shot.ppm)"

  printed=$("$PROGRAM" shot.ppm once.ppm --horizon 0.3,0.7 3.1,0.2)
  test "$(notes once.ppm)" = "$printed"
  "$PROGRAM" shot.ppm missed.ppm $(notes once.ppm) > printed
  cmp missed.ppm once.ppm

  # Two notes are read oldest first, and give the same picture when they're applied in turn.
  "$PROGRAM" once.ppm twice.ppm --roll 5 > printed
  test "$(notes twice.ppm)" = "$(printf '%s\n' "$printed" '--pitch 0 --roll 5')"
  "$PROGRAM" shot.ppm - $(notes twice.ppm | sed -n 1p) 2> err |
    "$PROGRAM" - missed.ppm $(notes twice.ppm | sed -n 2p) > printed
  cmp missed.ppm twice.ppm

  # Pixels aren't taken for a note.
  "$PROGRAM" shot.ppm over.ppm --roll 180 > printed
  grep -aqx '# leveled x' over.ppm
  test "$(notes over.ppm)" = '--pitch 0 --roll 180'
done
