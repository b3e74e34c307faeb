# Reviews

## 2027-01-07, at 39d9922
No bug was found in the program. There's one small one in a command that README.md gives.

### What was tried, on the built program
- 2,500 small pictures against a separate model of the rotation, the blend and the note: P3 and P6,
  maximum values from 1 to 65535, odd comments and line endings, and angles from 1e-300 to 1e300.
- 2,500 sets of points and edges, exact, noisy or on whole pixels, against a model of the errors and
  the misses. Also 6,000 pairs of points in both orders, mostly a hair from a pole, the seam, or each
  other's place, column or opposite. README.md's reports come out as shown.
- Files that are cut short, doubled, replaced during a run, or promise a huge size. Links, pipes,
  odd names, closed and full streams, a limit on file size, and piping the program into itself.
- Two runs to one output, and signals during a save, both ignored and not.
- 16384x8192 (6 to 7 s, 1.9 GB), 40,000 marks (4 s), and five million header comments (under 1 s).

### Bugs
1. **README.md's `notes` takes an ordinary comment for a note** (minor).
   - Input: `printf 'P6\n# leveled on a tripod\n2 1\n255\nABCDEF' > a.ppm`, then `notes a.ppm`.
   - Right answer: nothing. The picture has never been leveled, and README.md says that `notes` prints
     "nothing if it has none".
   - What it did: printed `on a tripod`, so the shot looks done. Once it's leveled with `--roll 5`,
     `notes` prints that line and then the real one, and giving `$(notes …)` to another shot is a
     usage error.

### Gaps for the owner to decide
Each was seen, and follows from README.md or NOTES.md, so none is counted as a bug.
- **A forgotten output can cost another original.** With two shots in the folder,
  `level shot-*.ppm --roll 5` replaces shot-2.ppm with the leveled shot-1.ppm, and exits with 0.
- **Two notes in one command apply only the second,** with exit code 0 and no warning. With the notes
  `--pitch 14 --roll -9` and `--pitch 0 --roll 2`, `level a.ppm b.ppm $(notes twice.ppm)` just rolls by
  2. A repeated `--max-miss` likewise keeps only the last limit.
- **`--max-miss` can't catch a typo in just two marks,** since any two fit exactly. On a 1024x512
  picture, `--upright 121,156 119,326 --upright 407,174 492,343 --max-miss 0`, with 492 for 392, reports
  two misses of 0.00 and saves a picture that's some 30 degrees off, with no warning.
- **A shot that was level already gets no note,** so it looks like one that was missed. This is the
  open question in NOTES.md.
- **An extra line after a P6's maximum value can shift the colors,** as the blank in README.md's limits
  does. `P6\n2 1\n255\n\nABCDE ` and `P6\n2 1\n255\n#\nABCD  ` are leveled with exit code 0. It takes last
  samples of 9 to 13 or 32, which a dark floor can have. The limits name only the blank.
- **A leftover `.saving~` file isn't safe as an input.** Leveling it to the output that it was left by
  removes it, as any save of that output does.

The owner has accepted these, and they're still as described:
- The original is lost by `cat a.ppm | level - a.ppm`, by `level a.ppm - | level - a.ppm` and by
  `> a.ppm`, and is spoiled by a usage error with `2>> a.ppm`.
- Standard error that's sent into the picture spoils it, with exit code 0.
- The colors shift in a P6 with a blank and a line break after its maximum value, if its last samples
  look like whitespace, and in one with a CR LF header that's one byte short. A P3 that's cut inside
  its last number gets the wrong blue there.
- At 256x128, 18 of 32 one-pixel dots in row 3 vanished with `--pitch 45`.

## 2027-01-07, a second review, at 0c9da30
One minor bug was found, in cleaning up after a killed run. No picture came out wrong for its marks
or angles.

### What was tried, on the built program
- A drawn scene with a known tilt, leveled and compared with the level scene: an odd height, a 586 MB
  P3, and a 16-bit 27002x13501 P6 of 2.2 GB, by file and by pipe (22 s, 6.4 GB). One core gives the
  same bytes as four. Half and whole turns move 16-bit pixels exactly.
- 1,950 rooms marked on whole pixels: tilts of up to 85 degrees, edges across the seam, and a typo in
  one end of an edge.
- Some 60 ways to name the input or output, such as `a.ppm/`, `missing/../a.ppm`, `..` after a link
  and `/dev/fd/3`. Only the known case of a pipe lost the original. Some 40 spellings of the options.
- Errors injected into the read, the writes, the syncs and the rename, and low limits on memory and
  open files. The output was always the old one or the whole new one.
- Pipes and a sync that stall for 75 s, non-blocking streams, sockets, a terminal, deleted files as
  streams, and `kill -9` during one save and during several.
- Not tried: a user who lacks permission for a file, and reading the output with another picture program.

### Bugs
1. **A hidden file outlasts later saves, if it was left by two runs at once** (minor).
   - Input: start `level a.ppm b.ppm --roll 5` twice at once, on an 8192x4096 picture. When both are
     saving, so that there are two `.saving~` files, `kill -9` both. Then run the command again.
   - Right answer: no hidden file is left. README.md says of one that `kill -9` leaves, "Saving that
     output again removes it."
   - What it did: removed one, and left `.b.ppm.dd9c6da55580071c-2.saving~`, of about 50 MB, even after
     a further save. That happened in three tries of three. b.ppm itself was whole.

### Gaps for the owner to decide
Each was seen, and follows from README.md or NOTES.md. The marks are on a 1024x512 picture.
- **`--max-miss` can pass a typo among three edges too,** though README.md warns only of two marks.
  `--upright 822,175 925,346 --upright 138,151 159,321 --upright 666,201 644,371 --max-miss 1`, with
  925 for 825, saves a picture that's 25 degrees off, with no warning. The bad edge has the smallest
  miss, 0.01. Of 150 such rooms, 3 passed `--max-miss 2`.
- **The top miss is often a good edge, even with marks all round the picture,** which is README.md's
  remedy. A typo makes its edge longer, and so it counts for more. With one end 100 columns off, the
  bad edge was on top in 42 of 150 rooms with six edges of 57 rows, and in none of 150 with eight of 28
  rows. With eight of 57 rows it always was. `--max-miss 2` refused all of these.
- **Giving the same marks twice can silence the warning.** `--horizon 300,250 315,252` warns that the
  horizon may be far off. Given twice, it gets the same correction, four misses of 0.00 and no warning.
- **An edge that's given as `--horizon` by mistake turns the picture on its side,** with no warning.
  `--horizon 121,156 119,326` rolls by -89.2, and with 122 for 119, by 89.6.
- **A P3 loses any comment after the whitespace that follows its maximum value.** In
  `P3\n2 1\n255\n# (c) Ann\n1 2 3\n4 5 6\n`, `--roll 180` drops the credit without a word, and so it does
  with `255 # max`. NOTES.md promises only the header's comments, but these look like part of it.
- **A P3 with CR LF lines loses the LF after its maximum value,** giving `255\r4 5 6\n`. That's a good
  PPM, but to a script that splits lines at LF, the first pixel is on the header's last line.
