#!/bin/sh
# Paints a red and a green dot on a large black panorama, marks them, and looks for them in what the
# built program, $PROGRAM, saves. It starts in an empty folder.
set -eu

# Takes a file's name and its header's comments, and sets `start` to where its pixels start.
paint_black() {
  printf 'P6\n%b%d %d\n255\n' "$2" $width $((width / 2)) > $1
  start=$(wc -c < $1)
  head -c $((width * width / 2 * 3)) /dev/zero >> $1
}

# Takes a column and a row, and a channel.
paint() {
  printf '\377' | dd of=in.ppm bs=1 seek=$((start + ($2 * width + $1) * 3 + $3)) conv=notrunc 2> err
}

# Takes the height, and each dot's column and row.
check() {
  width=$(($1 * 2))
  paint_black in.ppm ''
  paint $2 $3 0
  paint $4 $5 1
  "$PROGRAM" in.ppm out.ppm --horizon $2,$3 $4,$5 > printed

  # The output's header is longer by its note.
  paint_black black.ppm "# leveled $(cat printed)\n"

  # cmp lists each lit byte's position, from 1, and its value in octal.
  cmp -l out.ppm black.ppm | awk -v start=$start -v width=$width -v height=$1 '
    {
      at = $1 - 1 - start
      value = int($2 / 100) * 64 + int($2 / 10) % 10 * 8 + $2 % 10
      light[at % 3] += value
      moment[at % 3] += value * int(at / 3 / width)
    }
    END {
      for (channel = 0; channel < 2; channel++) {
        if (!light[channel]) { print "dot", channel, "is missing"; exit 1 }
        off = moment[channel] / light[channel] - (height - 1) / 2
        if (off < -0.5 || off > 0.5) { print "dot", channel, "is", off, "rows off"; exit 1 }
      }
    }'
}

check 4096 600 2200 2550 1950
check 2047 0 700 3000 1400 # on the seam, with an odd height and a steep tilt
