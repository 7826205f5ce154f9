# Reviews

## 2027-01-07, at 8f7a162
One small bug, which takes a message far longer than any gift would have. No wrong tile, lost data or
panic was found.

### Bug
1. **A huge message breaks the memory limit.**
   - Input: `tmp/main --pixels 4096 "$(printf '%0120000d' 0 | tr 0 8)"`, which is 120,000 eights.
   - Right answer: under 300 MB. Rule 11 of NOTES.md promises that at 4096 pixels and the default
     cells, and nothing limits a message's length.
   - What it did: made the tile, with a peak of 328 MB resident. 100,000 eights took 285 MB, 110,000
     took 304 MB, and 131,000 of `8`, `S` or `&` about 350 MB. As many characters of ordinary words
     took 112 MB, and no short message took over 186 MB.

### For the owner to decide
Each was seen, and none is counted as a bug.
- **A sheet that's thicker than the relief can be passed over.** "Happy birthday" has a relief of
  10.45 mm. `--sheets 11,12` takes the 12, and `--sheets 11` exits with 4. The ticket's words would
  take the 11, but rule 10 forbids it. This is the open question in NOTES.md.
- **A second `--sheets` replaces the first without a word.** `Hi --sheets 20 --sheets 6` exits with 4
  though the 20 would do, and `--sheets bad --sheets 20` succeeds. Someone who gives the option once
  for each sheet may be told to use a dearer one than they need.
- **A run with no stock removes tile.stl without a word,** as README.md says it will. The report
  names only the two pictures.
- **A failed save loses the old solid.** When the new tile.stl couldn't be written, the run exited
  with 3 and left the new map beside an empty tile.stl. NOTES.md allows that.
- **Ctrl-C while the solid is written leaves a large hidden file.** At 4096 pixels it left 795 MB in
  `.tile.stl.*.saving~`. The next run that saves a solid there removes it, but one without doesn't.
- **Few pixels give no warning,** as was settled earlier. "Happy birthday" at `--pixels 32` is saved
  without one, and its preview can't be read.
- **A lone carriage return counts as a space,** and not as a line break.

### What was tried
- About 6,500 random messages, including single signs, rows of dots and columns of letters, with 1 to
  1,500,000 cells, tolerances from 0.00001% to 99.99%, and both ends of the size, distance and index.
  None failed to converge. The slowest took 20 s, for a million cells on one thread.
- 10 and 40 million cells, which took 10 s and 44 s. A tolerance that's too tight for a million
  cells exits with 1 within 6 s. The most that `--cells` allows would need about 160 GB, and wasn't run.
- 400 random tiles with shelves at and around the 1 mm edge. A separate script checked the chosen
  sheet, each suggested thickness and distance, and that each solid is closed, faces outward and
  matches its map. Odd and malformed lists were tried by hand.
- Both PNG files' checksums and sizes at every side from 2 to 299, and at 4096. Every glyph was
  looked at in a preview.
- The same files on 1, 3 and 4 threads, for twelve tiles.
- Four runs at once in one folder, 25 times. Also kills during a save, a limit on file size, links to
  the folder and to its files, odd folder names, and a folder where a file should be.

### What's called proved
These slips were put in a scratch copy together, and `stet prove` still passed. None is in the
program, and README.md now says that these parts are only tested.
- Ignoring `--distance`.
- Refusing a tile that fits its stock, with the error for another thickness.
- Printing the wrong height for white, and carving the map at half its height.
- Dropping every E from the message, in the step that removes a heart's color mark.
- Carrying on after failing to empty the old preview.
