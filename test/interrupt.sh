#!/bin/sh
# Stops the built program, $PROGRAM, while it saves a large picture. It starts in an empty folder.
set -eu
. "$(dirname "$0")/helpers.sh"

{
  printf 'P6\n8192 4096\n255\n'
  head -c $((8192 * 4096 * 3)) /dev/zero
} > in.ppm
printf 'P6\n# leveled --pitch 0 --roll 5\n2 1\n255\nABCDEF' > earlier.ppm
mkdir saved

# A shell's background jobs ignore Ctrl-C, so that signal can't be tried here.
for signal in TERM HUP; do
  cp earlier.ppm saved/out.ppm
  rm -f printed err
  "$PROGRAM" in.ppm saved/out.ppm --roll 0 > printed 2> err &
  job=$!

  # The save has begun once there's a hidden file beside the output. A fast disk may finish first.
  until set -- saved/.out*; [ -e "$1" ] || [ -s printed ] || [ -s err ]; do :; done
  kill -s $signal $job 2> /dev/null || true
  catch wait $job 2> /dev/null

  if [ "$(ls -A saved)" != out.ppm ]; then fail "$signal left" $(ls -A saved); fi
  if [ "$code" != 0 ]; then test "$(kill -l $code)" = $signal; fi
  cmp -s saved/out.ppm in.ppm || { test "$code" != 0 && cmp saved/out.ppm earlier.ppm; }
done

# A run that's stuck on a pipe that nobody reads still stops at once.
mkfifo pipe
for output in pipe -; do
  catch timeout -k 20 1 "$PROGRAM" in.ppm $output --roll 0 1<> pipe 2> err
  if [ "$code" != 124 ]; then fail "writing to $output, the exit code is $code"; fi
done
