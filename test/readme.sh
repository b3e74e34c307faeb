#!/bin/sh
# Runs README.md's first example, from its own text, with the built program, $PROGRAM. It starts in an
# empty folder.
set -eu

readme="$(dirname "$0")/../README.md"
ln -s "$PROGRAM" level
eval "$(sed -n "/^    awk 'BEGIN {\$/,/> tilted.ppm\$/p" "$readme")"

# The command is followed by the line that it prints.
grep -m 1 -A 1 '^    \$ \./level ' "$readme" | sed 's/^    \(\$ \)*//' > shown
eval "$(head -n 1 shown)" > printed 2>&1
tail -n 1 shown | cmp - printed

# The horizon is straight: but for two rows on each side of the middle, it's sky above and grass below.
tail -n $((1024 * 512)) level.ppm > pixels
test "$(head -n $((1024 * 254)) pixels | uniq)" = '110 170 255'
test "$(tail -n $((1024 * 254)) pixels | uniq)" = '60 120 40'
