#!/bin/sh
# Reads notes back as README.md shows, and gives them to the built program, $PROGRAM. It starts in an
# empty folder.
set -eu
. "$(dirname "$0")/helpers.sh"

# This is README.md's own definition of `notes`, so that the two can't drift apart.
eval "$(sed -n '/^    \$ notes() {$/,/^    }$/ { s/^    \$//; p; }' "$(dirname "$0")/../README.md")"

# An ordinary comment isn't a note.
printf 'P6\n# leveled on a tripod\n2 1\n255\nABCDEF' > shot.ppm
if [ -n "$(notes shot.ppm)" ]; then fail "an untouched shot has the note: $(notes shot.ppm)"; fi

# A half turn makes these pixels spell a line that looks like a note.
pixels='1\nxch pit --ledeve# lxx\n'
for header in 'P6\n4 2\n255\n' 'P6 4 2 255 ' 'P6\r# shot 12\r4 2\r255\r' 'P6\r\n#\r\n4 2\r\n255\n'; do
  printf "$header$pixels" > shot.ppm
  test -z "$(notes shot.ppm)"

  printed=$("$PROGRAM" shot.ppm once.ppm --horizon 0.3,0.7 3.1,0.2 2> err)
  test "$(notes once.ppm)" = "$printed"
  "$PROGRAM" shot.ppm missed.ppm $(notes once.ppm) > printed
  cmp missed.ppm once.ppm

  # Two notes are read oldest first, and give the same picture when they're applied in turn.
  "$PROGRAM" once.ppm twice.ppm --roll 5 > printed
  test "$(notes twice.ppm)" = "$(printf '%s\n' "$printed" '--pitch 0 --roll 5')"
  "$PROGRAM" shot.ppm - $(notes twice.ppm | sed -n 1p) 2> err |
    "$PROGRAM" - missed.ppm $(notes twice.ppm | sed -n 2p) > printed
  cmp missed.ppm twice.ppm

  # Pixels aren't taken for a note.
  "$PROGRAM" shot.ppm over.ppm --roll 180 > printed
  grep -aqx '# leveled --pitch 1' over.ppm
  test "$(notes over.ppm)" = '--pitch 0 --roll 180'
done

# However a file starts, `notes` prints the note exactly when the program sees one, and so would
# replace the file. The input is missing, so a run that isn't refused with 2 stops with 3.
note='# leveled --pitch 14 --roll -9'
for start in 'P6' 'P3\n' 'P5\n' '' '\nP6'; do
  for before in '' '\n' '\r' '\t\v\f' '\n ' '# 8 4\n' '#\r2 1 9\n' ' 2 1 9\n' 'x\n' '# '; do
    for line in "$note\n" "$note\r\n" "$note\r" '# leveled --pitch\n' '# leveled --roll 5\n'; do
      for rest in '2 1 9\n' "#\n 2\n$note\n" 'x\n2 1 9\n' ''; do
        printf "$start$before$line$rest" > file.ppm
        catch "$PROGRAM" missing.ppm file.ppm --roll 5 2> err
        case "$code $(notes file.ppm)" in
          '2 ' | '3 --pitch 14 --roll -9') ;;
          *) fail "$start$before$line$rest: exit code $code, with the notes: $(notes file.ppm)" ;;
        esac
      done
    done
  done
done
