# What the scripts here share. It has no #! line, so it isn't run as a test itself.

# Takes a message, and ends the script.
fail() {
  printf '%s\n' "$*"
  exit 1
}

# Runs a command that may fail, and sets `code` to its exit code.
catch() {
  code=0
  "$@" || code=$?
}

# Takes the exit code that's expected, and the program's arguments and redirections as one string.
expect_exit() {
  catch eval "\"\$PROGRAM\" $2"
  if [ "$code" != "$1" ]; then fail "level $2: the exit code is $code, not $1"; fi
}

# Writes a small picture to in.ppm, and what `--roll 180` makes of it to upside-down.ppm.
write_pictures() {
  printf 'P6\n4 2\n255\naaabbbcccdddeeefffggghhh' > in.ppm
  printf 'P6\n# leveled --pitch 0 --roll 180\n4 2\n255\nhhhgggfffeeedddcccbbbaaa' > upside-down.ppm
}
