#!/bin/sh
# Tries each way that a write by the built program, $PROGRAM, could reach its input or another
# original. It starts in an empty folder.
set -eu
. "$(dirname "$0")/helpers.sh"

write_pictures
cp in.ppm original.ppm
ln -s in.ppm symbolic.ppm
ln in.ppm hard.ppm

# Takes the operands and redirections, and the message that's expected.
refused() {
  expect_exit 2 "> printed 2> err --roll 180 $1"
  if [ "$(cat err)" != "$2" ] || [ -s printed ] || [ -e out.ppm ] || ! cmp in.ppm original.ppm; then
    fail "level $1: $(cat err)"
  fi
}

by_output='level: the output would overwrite the input'
by_correction='level: printing the correction would overwrite the input'
for input in in.ppm symbolic.ppm '- < in.ppm' '- <> in.ppm' '/dev/stdin < in.ppm'; do
  for name in in.ppm symbolic.ppm hard.ppm; do
    refused "$input $name" "$by_output"
    for how in '<>' '>>'; do
      refused "$input - 1$how $name" "$by_output"
      refused "$input /dev/stdout 1$how $name" "$by_output"
      refused "$input /dev/fd/3 3$how $name" "$by_output"
      refused "$input out.ppm 1$how $name" "$by_correction"

      # A message would damage the input too.
      refused "$input - 2$how $name" ''
      refused "$input out.ppm 2$how $name" ''
      refused "$input - 1$how $name 2>&1" ''
    done
  done
done

# Standard input is still that file when some of it has been read.
printf 'x\n' | cat - original.ppm > both.ppm
cp both.ppm both-original.ppm
{ read -r _; expect_exit 2 '- both.ppm --roll 180 2> err'; } < both.ppm
cmp both.ppm both-original.ppm

# Another original isn't replaced, under any name.
for name in in.ppm symbolic.ppm hard.ppm /dev/fd/3; do
  why="it has no note from an earlier leveling, so this won't replace it"
  refused "original.ppm $name 3<> in.ppm" "level: $name: $why. Remove it, or name another output"
done

# Takes the operands and redirections.
written() {
  expect_exit 0 "> printed 2> err --roll 180 $1"
  cmp out.ppm upside-down.ppm
}

# An earlier result or an empty file is replaced, and a link to one stays a link.
ln -s out.ppm link.ppm
for run in '- out.ppm < in.ppm' '- out.ppm <> in.ppm' 'in.ppm link.ppm'; do
  "$PROGRAM" in.ppm out.ppm --roll 5 > printed
  written "$run"
  : > out.ppm
  written "$run"
done
test -L link.ppm
written 'in.ppm /dev/fd/3 3> out.ppm'

# Standard output may be any other file, even one with the same contents.
ln -s /dev/stdout stdout
for run in '- - < in.ppm > out.ppm' 'in.ppm - 1<> out.ppm' 'in.ppm /dev/stdout 1<> out.ppm' \
  'in.ppm stdout 1<> out.ppm' 'in.ppm out.ppm 1<> out.ppm'; do
  cp original.ppm out.ppm
  written "$run"
done

# A device or a pipe is written without being read.
"$PROGRAM" in.ppm /dev/null --roll 180 > printed
mkfifo pipe
timeout 20 cat pipe > out.ppm &
timeout 20 "$PROGRAM" in.ppm pipe --roll 180 > printed
wait $!
cmp out.ppm upside-down.ppm

# A device that's both input and output isn't overwritten, so this gets as far as reading it.
expect_exit 1 '- - --roll 180 < /dev/null > /dev/null 2> err'
grep -q "isn't a PPM" err
