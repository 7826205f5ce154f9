# Reviews

## 2027-01-07, second review, at 51b3cbe
Two small bugs, both about the folder. No panic, failure to converge or badly shaped tile was found.
The code hasn't changed since the first review, below, so its bug and its points still stand.

### Bugs
1. **If the folder is replaced during a save, one tile's solid ends up beside another's map.** It
   takes bad luck: the change has to come before the solid is begun, which here left about 40 ms at
   4096 pixels and 6 ms at 1024.
   - Input, in a folder with no `tile`, `gift` or `kept`:

         tmp/main Bob --thickness 30 --out gift
         tmp/main Alice --pixels 4096 --thickness 30 &
         until [ -d tile ]; do :; done; sleep 0.01; mv tile kept; mv gift tile; wait $!

   - Right answer: Alice's three files together in one folder, or exit code 3. By rule 9 of NOTES.md
     a solid is always the tile that the map beside it shows, and wall.png never shows another map.
   - What it did, five times out of five: exited with 0, and said "Saved heights.png, wall.png and
     tile.stl in tile." That folder had Bob's map with Alice's preview and solid. Bob's preview and
     solid were gone, and Alice's map was alone in `kept`.
   - It also happens with `mv tile kept; mkdir tile; tmp/main Bob --thickness 30` at that moment. Both
     runs exit with 0, and Bob's map and preview are beside Alice's solid, so nothing looks wrong
     until it's carved. Pointing a link named `tile` at another folder did the same, with Alice's
     run paused. If the folder is only moved or removed, her run exits with 3.
2. **A folder whose name ends in `/.` is refused.** Nothing is lost.
   - Input: `mkdir gift; tmp/main Hi --out gift/.`
   - Right answer: the tile is saved in `gift`, since README.md says that it goes in the folder that
     `--out` names. `gift/./`, `gift/..` and `.` all work.
   - What it did: solved the tile, and then exited with 3, calling it "an invalid path".

### For the owner to decide
Each was seen, and none is counted as a bug.
- **A suggested distance can make the message unreadable.** `Happy --thickness 3` says that this stock
  would do at `--distance 1559`. There the tile fits, but the preview is a smear. The second run does
  warn of the blur, though it advises fewer or shorter words, and not a nearer wall.
- **A warning's advice can't always be followed.** `I --size 20 --distance 5000` is told to try fewer
  or shorter words. `Congratulations --size 1000 --distance 5000 --index 1.3` is told to try a farther
  wall, though 5000 is the most.
- **A decimal comma makes other sheets.** Someone with 6.35 and 12.7 mm who types
  `Hi --sheets 6,35,12,7` is told to use the 7 mm sheet. That's the list as the ticket defines it.
- **A no-break space is refused,** and so is a zero-width one. Pasted text can have them, and the
  error shows only a blank and its code, as in "the lettering has no   (U+00A0)".

### What was tried
- The folder moved, removed, swapped and relinked while each of the three files was being written,
  with a second run meanwhile. Also a lock held by another program, a pipe in place of a file, paths
  with `.` and `..`, and full or closed output streams.
- A separate ray tracer, run on the triangles of seven saved solids, across the range of sizes,
  distances and indexes. On a coarse grid it agreed with wall.png on all but 0.3% to 2.8% of the
  light, the most where the blur was wider than the tile.
- 300 random runs without `--sheets`, against the program from before that ticket (ea7b750). Every
  file, report, warning and exit code was the same.
- About 2,900 random messages that are hard on the solver: words of up to 33,000 letters, tall columns,
  crosses and bars, with up to 300,000 cells and with counts beside powers of two. All converged, the
  slowest in 8 s, and each gave the same files on one thread as on several.
- One tile under valgrind, which hides the processor's widest vectors. Its files were the same.
- The wrapping of 400 random messages, against a search of all line breaks. None could be larger.
- Memory at 4096 pixels, for eight short messages with nine sets of optics. The most was 198 MB.
- About 75 odd arguments: leading dashes, invisible and invalid characters, ways of writing a number,
  and extreme values.

## 2027-01-07, at 8f7a162
One small bug, which takes a message far longer than any gift would have. No wrong tile, lost data or
panic was found.

### Bug
1. **A huge message breaks the memory limit.**
   - Input: `tmp/main --pixels 4096 "$(printf '%0120000d' 0 | tr 0 8)"`, which is 120,000 eights.
   - Right answer: under 300 MB. Rule 11 of NOTES.md promises that at 4096 pixels and the default
     cells, and nothing limits a message's length.
   - What it did: made the tile, with a peak of 328 MB resident. 100,000 eights took 285 MB, 110,000
     took 304 MB, and 131,000 of `8`, `S` or `&` about 350 MB. As many characters of ordinary words
     took 112 MB, and no short message took over 186 MB.

### For the owner to decide
Each was seen, and none is counted as a bug.
- **A sheet that's thicker than the relief can be passed over.** "Happy birthday" has a relief of
  10.45 mm. `--sheets 11,12` takes the 12, and `--sheets 11` exits with 4. The ticket's words would
  take the 11, but rule 10 forbids it. This is the open question in NOTES.md.
- **A second `--sheets` replaces the first without a word.** `Hi --sheets 20 --sheets 6` exits with 4
  though the 20 would do, and `--sheets bad --sheets 20` succeeds. Someone who gives the option once
  for each sheet may be told to use a dearer one than they need.
- **A run with no stock removes tile.stl without a word,** as README.md says it will. The report
  names only the two pictures.
- **A failed save loses the old solid.** When the new tile.stl couldn't be written, the run exited
  with 3 and left the new map beside an empty tile.stl. NOTES.md allows that.
- **Ctrl-C while the solid is written leaves a large hidden file.** At 4096 pixels it left 795 MB in
  `.tile.stl.*.saving~`. The next run that saves a solid there removes it, but one without doesn't.
- **Few pixels give no warning,** as was settled earlier. "Happy birthday" at `--pixels 32` is saved
  without one, and its preview can't be read.
- **A lone carriage return counts as a space,** and not as a line break.

### What was tried
- About 6,500 random messages, including single signs, rows of dots and columns of letters, with 1 to
  1,500,000 cells, tolerances from 0.00001% to 99.99%, and both ends of the size, distance and index.
  None failed to converge. The slowest took 20 s, for a million cells on one thread.
- 10 and 40 million cells, which took 10 s and 44 s. A tolerance that's too tight for a million
  cells exits with 1 within 6 s. The most that `--cells` allows would need about 160 GB, and wasn't run.
- 400 random tiles with shelves at and around the 1 mm edge. A separate script checked the chosen
  sheet, each suggested thickness and distance, and that each solid is closed, faces outward and
  matches its map. Odd and malformed lists were tried by hand.
- Both PNG files' checksums and sizes at every side from 2 to 299, and at 4096. Every glyph was
  looked at in a preview.
- The same files on 1, 3 and 4 threads, for twelve tiles.
- Four runs at once in one folder, 25 times. Also kills during a save, a limit on file size, links to
  the folder and to its files, odd folder names, and a folder where a file should be.

### What's called proved
These slips were put in a scratch copy together, and `stet prove` still passed. None is in the
program, and README.md now says that these parts are only tested.
- Ignoring `--distance`.
- Refusing a tile that fits its stock, with the error for another thickness.
- Printing the wrong height for white, and carving the map at half its height.
- Dropping every E from the message, in the step that removes a heart's color mark.
- Carrying on after failing to empty the old preview.
