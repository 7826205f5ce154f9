# Notes

## Open questions
None.

## Rules that must always hold
1. The cells cover the tile, with no gaps and no overlaps, apart from rounding.
2. Every cell's area is within the stated tolerance of its share. If not, the command says that it
   failed to converge, and saves no tile.
3. The same message gives exactly the same tile, on any number of threads.
4. Each facet sends its light to its own point of the lettering.
5. The tile writes the message that I typed. No character is dropped or swapped without a word.
6. The preview shows what the saved height map does to sunlight, and not what it was meant to do.
7. A pass over a million cells takes seconds, and so does a whole solve of tens of thousands.
8. The solid is closed: every edge joins exactly two triangles, and every triangle has area and
   faces outward.
9. A solid is always the whole of the tile that the map beside it shows, to within 0.001 mm, and
   never mirrored.
10. A tile whose relief reaches the wall, or leaves under 1 mm of its stock, is refused, and the
    folder is untouched. A thickness or a distance that the error suggests works when it's typed in.
11. At 4096 pixels and the default cells, a run stays under 300 MB of memory, for any message of up
    to 131,000 characters, with or without a solid.
12. The chosen sheet is one that I listed, and the order of the list never changes it.
13. A preview or a solid is never left beside another tile's map, even if the folder is moved or
    replaced during a save.

## Other rules
- A character that the lettering lacks, such as é, is refused by name. So is a blank message.
- A line break starts a new line. Blank lines are dropped, and a run of spaces counts as one.
- Lines are centred, and wrap where that makes the letters largest. A word is never split.
- Curly quotes are drawn as straight ones, and ❤ and ♡ as ♥.
- Letters under 2.5 times the sun's blur at the wall's distance, or with fewer than 200 cells each,
  get a warning. The tile is still made. Few pixels or a loose tolerance get none.
- A tile that fits gets a warning if over 5% of its rays stray, even at the default distance. The
  percentage comes from an even sample of patches, and is rounded up to a tenth.
- The blur warning advises fewer or shorter words, or a nearer wall. It leaves out the words if one
  character is drawn, and otherwise leaves out the wall at a distance of 50.
- The steepness warning advises fewer or shorter words if the letters are blurred too. If they
  aren't, it advises a farther wall, or at a distance of 5000 a smaller tile.
- A stray ray is measured from where its facet was aimed, over the whole distance. It starts at its
  patch's own height, as the preview's rays do.
- A tile that needs stock over 200 mm gets no thickness to type in. The error gives the thickness
  that's needed, and says that none up to 200 would do.
- `--sheets` takes the thinnest sheet that leaves 1 mm under the relief. If none does, the error is
  the one that the thickest gets from `--thickness`. A relief that touches the wall comes first.
- `--thickness` wins over `--sheets`, though the list still has to be well formed.
- If `--sheets` is given twice, the last list counts, as with any option. The lists aren't joined.
- The size, distance, index, thickness and sheets may have any number of decimal places, or an
  exponent as the tolerance may. The thickness at black is printed with all the places that it needs.
- The tolerance is about the cells. The height map samples them, so a patch between samples that
  crosses a crease scatters a little light, which the preview shows.
- The worst error is printed to two digits, or to more where two would put it on the wrong side of
  the tolerance.
- Cells that don't meet edge to edge, or don't add up to the tile, count as a failure to converge.
  So does a solve that stalls.
- Progress, warnings and errors go to standard error. Standard output has no timings.
- The files don't hold the message as text.
- heights.png is always a whole map, old or new, and wall.png never shows another map. After a failed
  save, a kill or a power cut, wall.png may be empty. Runs that share a folder take turns to save.
- tile.stl may be missing or empty after a failed save, a kill or a power cut.
- If tile.stl is a link, a run with no stock removes the link, and not the file that it leads to.
- `--thickness` and `--sheets` change neither picture, nor the map's comment.
- Between four pixels, the solid's shaped face is two flat triangles.
