# Reviews

## 2027-01-07, at 39d9922
No bug was found in the program. There's one small one in a command that README.md gives.

### What was tried, on the built program
- 2,500 small pictures against a separate model of the rotation, the blend and the note: P3 and P6,
  maximum values from 1 to 65535, odd comments and line endings, and angles from 1e-300 to 1e300.
- 2,500 sets of points and edges, exact, noisy or on whole pixels, against a model of the errors and
  the misses. Also 6,000 pairs of points in both orders, mostly a hair from a pole, the seam, or each
  other's place, column or opposite. README.md's reports come out as shown.
- Files that are cut short, doubled, replaced during a run, or promise a huge size. Links, pipes,
  odd names, closed and full streams, a limit on file size, and piping the program into itself.
- Two runs to one output, and signals during a save, both ignored and not.
- 16384x8192 (6 to 7 s, 1.9 GB), 40,000 marks (4 s), and five million header comments (under 1 s).

### Bugs
1. **README.md's `notes` takes an ordinary comment for a note** (minor).
   - Input: `printf 'P6\n# leveled on a tripod\n2 1\n255\nABCDEF' > a.ppm`, then `notes a.ppm`.
   - Right answer: nothing. The picture has never been leveled, and README.md says that `notes` prints
     "nothing if it has none".
   - What it did: printed `on a tripod`, so the shot looks done. Once it's leveled with `--roll 5`,
     `notes` prints that line and then the real one, and giving `$(notes …)` to another shot is a
     usage error.

### Gaps for the owner to decide
Each was seen, and follows from README.md or NOTES.md, so none is counted as a bug.
- **A forgotten output can cost another original.** With two shots in the folder,
  `level shot-*.ppm --roll 5` replaces shot-2.ppm with the leveled shot-1.ppm, and exits with 0.
- **Two notes in one command apply only the second,** with exit code 0 and no warning. With the notes
  `--pitch 14 --roll -9` and `--pitch 0 --roll 2`, `level a.ppm b.ppm $(notes twice.ppm)` just rolls by
  2. A repeated `--max-miss` likewise keeps only the last limit.
- **`--max-miss` can't catch a typo in just two marks,** since any two fit exactly. On a 1024x512
  picture, `--upright 121,156 119,326 --upright 407,174 492,343 --max-miss 0`, with 492 for 392, reports
  two misses of 0.00 and saves a picture that's some 30 degrees off, with no warning.
- **A shot that was level already gets no note,** so it looks like one that was missed. This is the
  open question in NOTES.md.
- **An extra line after a P6's maximum value can shift the colors,** as the blank in README.md's limits
  does. `P6\n2 1\n255\n\nABCDE ` and `P6\n2 1\n255\n#\nABCD  ` are leveled with exit code 0. It takes last
  samples of 9 to 13 or 32, which a dark floor can have. The limits name only the blank.
- **A leftover `.saving~` file isn't safe as an input.** Leveling it to the output that it was left by
  removes it, as any save of that output does.

The owner has accepted these, and they're still as described:
- The original is lost by `cat a.ppm | level - a.ppm`, by `level a.ppm - | level - a.ppm` and by
  `> a.ppm`, and is spoiled by a usage error with `2>> a.ppm`.
- Standard error that's sent into the picture spoils it, with exit code 0.
- The colors shift in a P6 with a blank and a line break after its maximum value, if its last samples
  look like whitespace, and in one with a CR LF header that's one byte short. A P3 that's cut inside
  its last number gets the wrong blue there.
- At 256x128, 18 of 32 one-pixel dots in row 3 vanished with `--pitch 45`.
