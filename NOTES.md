# Notes

## Rules that must always hold
1. The cells cover the tile, with no gaps and no overlaps, apart from rounding.
2. Every cell's area is within the stated tolerance of its share. If not, the command says that it
   failed to converge, and saves no tile.
3. The same message gives exactly the same tile, on any number of threads.
4. Each facet sends its light to its own point of the lettering.
5. The tile writes the message that I typed. No character is dropped or swapped without a word.
6. The preview shows what the saved height map does to sunlight, and not what it was meant to do.
7. A pass over a million cells takes seconds, and so does a whole solve of tens of thousands.
8. The solid is the whole of the tile that its map shows, to within 0.001 mm, and never mirrored.
   It's closed: every edge joins exactly two triangles, and every triangle has area and faces
   outward.
9. heights.png is always a whole map, old or new, and a preview or a solid beside it is that map's
   own. That holds after a failed save, a kill, a power cut, two runs at once, or a move or
   replacement of the folder. A save that's cut short may leave wall.png empty, and tile.stl empty
   or missing.
10. A tile whose relief reaches the wall, or leaves under 1 mm of its stock, is refused, and the
    folder is untouched. A thickness or a distance that the error suggests works when it's typed in.
11. At 4096 pixels and the default cells, a run stays under 300 MB of memory, for any message of up
    to 131,000 characters, with or without a solid.
12. The chosen sheet is one that I listed, and the order of the list never changes it.

## Other rules
### The message
- Blank lines are dropped, and a run of spaces counts as one.
- Lines are centred, and wrap where that makes the letters largest. A word is never split.
- Curly quotes are drawn as straight ones, and ❤ and ♡ as ♥.

### Options
- If an option is given twice, the last one counts. Two lists of sheets aren't joined.
- A list of sheets has to be well formed, even if `--thickness` wins over it.
- The size, distance, index, thickness, sheets and tolerance may have any number of decimal places,
  or an exponent.

### Warnings
- Letters under 2.5 times the sun's blur at the wall's distance, or with fewer than 200 cells each,
  get a warning. Few pixels or a loose tolerance get none.
- The blur warning advises fewer or shorter words, or a nearer wall. It leaves out the words if one
  character is drawn, and otherwise leaves out the wall at a distance of 50.
- Only a tile that fits gets the steepness warning. Its percentage comes from an even sample of the
  map, and is rounded up to a tenth.
- A stray ray is measured from where its facet was aimed, over the whole distance. It starts at the
  map's own height there, as the preview's rays do.
- The steepness warning advises fewer or shorter words if the letters are blurred too. If they
  aren't, it advises a farther wall, or at a distance of 5000 a smaller tile.

### Reports and errors
- Progress, warnings and errors go to standard error. Standard output has no timings.
- The worst error is printed to two digits, or to more where two would put it on the wrong side of
  the tolerance. The thickness at black is printed with all the places that it needs.
- Cells that don't meet edge to edge, or don't add up to the tile, count as a failure to converge.
  So does a solve that stalls.
- A relief that touches the wall gets that error, even if the stock is too thin as well.
- A tile that needs stock over 200 mm gets no thickness to type in. The error gives the thickness
  that's needed, and says that none up to 200 would do.

### The files
- The files don't hold the message as text.
- The tolerance is about the cells. The height map samples them, so where a crease runs between
  pixels it scatters a little light, which the preview shows.
- Between four pixels, the solid's shaped face is two flat triangles.
- Runs that share a folder take turns to save.
- If tile.stl is a link, a run with no stock removes the link, and not the file that it leads to.
