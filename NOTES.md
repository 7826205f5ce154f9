# Notes

## Open questions
- The spec gives no number for "its share" or "a stated tolerance". Every cell gets an equal share
  of the tile, and may miss it by 0.01% of that share unless `--tolerance` says otherwise.
- The spec has threads "cut cells independently, finding neighbours through a spatial index". I take
  that to allow a pass to reuse what the index found. Each level's first pass gets its neighbours
  from the k-d tree, and later passes start from those, with cells telling each other of changes.
  Searching the tree for every cell in every pass made the solve several times slower.
- Should a small `--pixels` or a loose `--tolerance` get a warning, as too few cells do? Today
  `--pixels 2` saves a tile that can't write anything, and only the preview shows it.
- Is "failed to converge" enough if Newton's steps stall? Their directions are in 32-bit floats,
  which can be too rough if a million cells start far from their shares. No message is known to do
  that. 64-bit floats might help, and would double the memory that those vectors take.

## Rules that must always hold
1. The cells cover the tile, with no gaps and no overlaps, apart from rounding.
2. Every cell's area is within the stated tolerance of its share. If not, the command says that it
   failed to converge, and saves no tile.
3. The same message gives exactly the same tile, on any number of threads.
4. Each facet sends its light to its own point of the lettering.
5. The tile writes the message that I typed. No character is dropped or swapped without a word.
6. The preview shows what the saved height map does to sunlight, and not what it was meant to do.
7. A pass over a million cells takes seconds, and so does a whole solve of tens of thousands.

## Other rules
- A character that the lettering lacks, such as é, is refused by name. So is a blank message.
- A line break starts a new line. Blank lines are dropped, and a run of spaces counts as one.
- Lines are centred, and wrap where that makes the letters largest. A word is never split.
- Curly quotes are drawn as straight ones, and ❤ and ♡ as ♥.
- Letters under 7 mm tall, or with fewer than 200 cells each, get a warning. The tile is still made.
- The tolerance is about the cells. The height map samples them, so a patch between samples that
  crosses a crease scatters a little light, which the preview shows.
- The worst error is printed to two digits, or to more where two would put it on the wrong side of
  the tolerance.
- Cells that don't meet edge to edge, or don't add up to the tile, count as a failure to converge.
- Progress, warnings and errors go to standard error. Standard output has no timings.
- The files don't hold the message as text.
- heights.png is always a whole map, old or new, and wall.png never shows another map. After a failed
  save, a kill or a power cut, wall.png may be empty. Runs that share a folder take turns to save.
