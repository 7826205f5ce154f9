# Sunlight Message Tile

This command designs a clear tile that writes your message on the wall in sunlight. The tile looks
blank, but it gathers the light that falls on it into bright letters inside its own shadow. You get
a height map to carve it from, and a preview of the wall.

Build the command, and give it a message:

    stet build
    tmp/main "Will you marry me?"

It shows its progress on standard error, and then prints this report:

    Every cell is within 0.01% of its share. The worst is off by 0.0090%.
    Saved heights.png and wall.png in tile.
    The tile is 100 mm square, with a refractive index of 1.49.
    The map shows its shaped face, where white is 7.929 mm higher than black.
    Turn the flat face to the sun, and the shaped face to a wall 300 mm away.

Open tile/wall.png to see the message. The tile's face is divided into cells, which each catch an
equal share of the light. Each cell is carved as a facet that sends its light to one point of the
lettering.

No tile has been made and held in the sun yet. The preview leaves out reflections and color fringes.

## The message
A message can have A to Z, digits, ♥ and `. , : ; ! ? ' " - + = / ( ) &`. Small letters are drawn as
capitals. A character that can't be drawn, such as é, is refused by name. A blank message is
refused too. Lines wrap between words, and a line break starts a new one. If the message begins with
a dash, put `--` before it, after any options.

The sun blurs everything by about a hundredth of the distance to the wall, so by default words of up
to ten letters read best.

## The files
The command saves its files in the folder `tile`, or in the one that `--out` names. It replaces any
old ones.

- **heights.png** is the height map, in 16-bit gray. It shows the shaped face as you'd see it while
  carving, and its outer pixels are on the rim. Black is the lowest point. The height of white is
  called the *relief*, and it's in the report and in the file's comment. Add any thickness below the
  map, and polish both faces.
- **wall.png** is the wall, ray-traced from that map with Snell's law and the sun's real size.
- **tile.stl** is the solid, in binary STL and in millimetres. It's saved beside the same two
  pictures if you give `--thickness` or `--sheets`, and a run with neither removes any old one. The
  flat face is at z = 0, and white is at the thickness. From above it matches heights.png, with a
  corner for every pixel, and the bottom left one at x = y = 0. The file has 105 MB, or 1.7 GB at
  4096 pixels.

## Options
By default the tile is 100 mm square, in acrylic, and 300 mm from the wall. These runs ask for other
sizes, other stock and more detail:

    tmp/main "Happy birthday" --size 152.4 --distance 600 --index 1.52 --thickness 12.7
    tmp/main "Happy birthday" --sheets 6,8,10,12
    tmp/main "I ♥ you" --out gift --cells 200000 --tolerance 0.001 --pixels 2048 --threads 2

| Option | Default | What it sets |
|-|-|-|
| `--out FOLDER` | tile | The folder that the files are saved in. |
| `--size MM` | 100 | The tile's side, from 20 to 1000. The lettering and the preview scale with it. |
| `--distance MM` | 300 | How far the wall is from the shaped face's lowest point, from 50 to 5000. |
| `--index N` | 1.49 | The refractive index, from 1.3 to 2. |
| `--thickness MM` | none | The stock's thickness, from 2 to 200. |
| `--sheets LIST` | none | Thicknesses to choose from, each from 2 to 200, with commas and no spaces. |
| `--cells N` | 50000 | The number of facets. |
| `--tolerance PERCENT` | 0.01 | How far a cell's area may be from its equal share of the tile. |
| `--pixels N` | 1024 | The side of both pictures, up to 4096. Facets need a few pixels each. |
| `--threads N` | every core | The most threads to use. It never changes the result. |

**The tile has to fit.** The relief has to be less than the distance, and leave at least 1 mm of
your stock under it, or nothing is saved. If the stock is too thin, the error gives the least
thickness that would do, and the least whole distance at which yours would. It also says if the sun
would blur the letters at that distance. A smaller tile or a higher index lowers the relief too.

**The command can pick the sheet.** List the thicknesses on your shelf with `--sheets`, in any
order. It takes the thinnest that leaves 1 mm under the relief, and ends with a line such as "Use
the 12 mm sheet." If none will do, you get the error for the thickest. If you give `--thickness`
too, that wins.

## Warnings and errors
The command warns if the letters come out too small, or if there are too few cells for them. It also
warns that the tile is too steep if over 5% of the light can't leave it, or misses its aim by more
than a tenth of the letters' height. That happens with a near wall, since the facets are aimed for
small angles. A warning doesn't stop the tile from being saved.

| Exit code | What happened |
|-|-|
| 0 | The tile was saved. |
| 1 | The solve failed to converge. |
| 2 | The message or an option is bad. |
| 3 | The files couldn't be saved. |
| 4 | The tile doesn't fit the wall or the stock. |
| 101 | The report couldn't be written. |
| 102 | Memory ran out. |

A closed pipe ends the run by its signal, which a shell shows as 141.

If you press Ctrl-C while the solid is being written, a hidden file is left in the folder, and it
can be over a gigabyte. The next run that saves a solid there removes it.

### Moved folders and links
If the folder is moved, replaced or relinked during a save, the files all go to the folder that the
save began in, or none do, and the exit code is 3.

The folder may be a link. So may one of the three files, if it leads to a file of some other name
inside the folder. A link in place of a file is refused, with exit code 3, in these cases:
- It leaves the folder, even to come back by `..`.
- It leads to a file named heights.png, wall.png or tile.stl, which could be part of another tile.
- It leads to a missing file, and isn't written as a plain path such as `new.png` or `big/new.stl`.

## Time and memory
These are whole runs of "Will you marry me?" on four 2.7 GHz cores, including the audit and the
saving. Each is the median of nine. The solid's time depends mostly on the disk.

| Cells | Pixels | Solid | Time | Memory |
|-|-|-|-|-|
| 50,000 | 1024 | no | 0.09 s | 17 MB |
| 50,000 | 4096 | no | 0.44 s | 128 MB |
| 50,000 | 4096 | yes | 2.8 s | 127 MB |
| 1,000,000 | 1024 | no | 1.0 s | 169 MB |
| 1,000,000 | 2048 | no | 1.1 s | 168 MB |
| 1,000,000 | 4096 | no | 1.4 s | 174 MB |

## How it works
The names in brackets are files in src/.

1. The command reads its options, and takes the steps below (`main`, `options`). It then prints the
   report or the error (`wording`).
2. Points are scattered evenly over the lettering (`font`, `lettering`), and put in the order of a
   k-d tree (`index`). Each level of the solve is a level of that tree, with a quarter as many
   points as the next (`levels`, `transport`).
3. Each point's cell of a power diagram is clipped by itself, on any thread (`geometry`,
   `outlines`). A level's first pass finds its neighbours among the nearby nodes of the tree
   (`nearby`, `neighbors`). Later passes start from the last neighbours, and a cell whose edges
   change tips off those around it (`rings`, `patch`). A missed neighbour would show as an overlap,
   and then the pass searches the whole tree for every cell (`diagram`, `index`).
4. Damped Newton steps adjust the weights until the areas are equal (`newton`, `rates`, `linear`).
   The last few stray cells are mended where they are (`polish`). If a level's first guess is too
   poor to start from, or its steps stall, it starts again from a slower, careful guess.
5. Plain code measures each cell again, and checks that it meets its neighbours (`audit`).
6. Each cell becomes a shallow lens that's focused on its point, for small angles (`survey`,
   `relief`). The square between four pixels of the map is a *quad*, and sixteen rays go through
   each one to the wall (`rays`, `preview`).
7. A sheet is chosen, if there's a list (`shelf`). The relief is checked against the wall and the
   stock (`fit`), and the slopes against Snell's law (`steepness`, `legibility`).
8. The files are saved through one open folder (`saving`, `tile_file`). The solid is written a
   triangle at a time (`mesh`, `solid`).

## What's proved, and what's only tested
The main promise, that the light lands on the letters, is only tested. To run the proofs and the
tests, use these commands. Without `--thorough`, the scripts get a slow build.

    stet prove --thorough
    stet test --thorough --scripts

### Checked on every run
An audit checks the solver's cells:
- There's a cell for each point, and each one's area is within the tolerance of an equal share.
- Each edge of each cell is also an edge of the cell across it, to within rounding.
- The areas add up to the tile's, to within a billionth.

The last two leave no gap and no overlap, by an argument in src/audit.stet that isn't proved. The
audit doesn't use the solver's areas or its vector code, though they share the formulas for a
border, a corner and a cut.

Carving also checks that each height is between black and white.

### Proved
The proofs are about calls that return, and don't rule out a panic. They cover just what's said
here, and the next list has the rest of each subject, under the same heading.

**The cells**
- No file is saved unless the audit has passed, on the very points, weights and neighbours that are
  then carved.
- Clipping a cell by a line leaves the near part of each edge, in order, and loses no corner on the
  near side. It skips a neighbour that already has an edge.
- For places near the tile and weights of up to 4, a new corner is on that line, and the line is
  where the two cells' powers are equal. Both hold to within 1e-13.

**The lettering**
- Once the invisible mark that phones put after a heart is removed, each character gets its own
  glyph, in the order typed.
- Each letter is clear to the right of the last or on a lower line, and inside the lettering's
  square.
- The solver is given the points that were scattered over your message.

**The map and the preview**
- One map is carved, and it's used for the picture, the preview and the solid.
- The walk that finds a pixel's facet stops only where no neighbour has less power, as long as no
  power there is over a million.
- Each height goes to the nearest gray.
- Each ray is counted once, on its own pixel, and no count overflows.

**The fit and the sheet**
- If the relief reaches the wall or leaves under 1 mm of stock, no file is touched and the exit code
  is 4. The check never calls stock with more to spare too thin. That millimetre is proved to within
  a millionth.
- The thickness and the whole distance that are suggested for thin stock pass that same check, and
  no smaller ones do. If no distance is found, no whole one up to 5000 passes.
- The chosen sheet is the thinnest in your list that fits, whatever the order or repeats. If none
  fits, the thickest is chosen.
- The solid is made for the chosen sheet, unless there's a `--thickness`.

**The solid**
- Every edge joins exactly two triangles, and each triangle is encoded once.
- Each pixel's corner is within 0.001 mm of where the map shows it, unmirrored.

**Saving and reporting**
- A save opens just one folder.
- Failing to save a new file or to remove the old solid exits with 3.
- A failed solve exits with 1, and its error is given the tolerance that it missed.
- A good solve's report is given that tolerance, and the largest error that the audit found.

### Only tested
The proofs above all leave out three things:
- Your options are read and passed on correctly.
- A tile that fits does get saved.
- The right words, numbers and bytes reach the screen and each file.

**The cells**
- The audit measures cells and matches their edges correctly, both true cells and damaged ones.
- Most cells are clipped by quicker routes than the proved one. Those match a plain version, and
  their results are audited.
- The solver converges, and is quick enough at 50,000 cells and at a million. That includes a
  million cells from a spoiled guess. It keeps every point, though it reorders them.

**The lettering**
- Removing a heart's invisible mark removes nothing else.
- The wrapping, the centring, the gaps between words and the glyphs' shapes are right.
- The points are scattered on the glyphs, and match a plain version's.

**The map and the preview**
- Each facet slopes toward its point, and the preview follows Snell's law.
- A separate script reads the saved files, and checks that the light lands on the letter, the right
  way round.
- The heights and the preview match plain versions. That covers scaling the heights to millimetres,
  skipping down a column between walks, finding the lowest and highest points, where a ray lands,
  and adding the counts into a picture.
- At a million cells and 4096 pixels, samples of the cells, heights and rays match plain versions.
  The rays are traced in 32-bit floats, so one that lands on the line between two pixels may be
  counted in either.
- The heights, the preview and the warnings follow the size, the distance and the index.
- The share of stray light is within a percentage point of what a plain tracer finds in every quad.

**The fit and the sheet**
- Stock with exactly 1 mm under the relief will do.
- A second run takes the suggested thickness or distance, and the sentence about blur is right.
- If no sheet fits, the error is the thickest's.

**The solid**
- Its triangles have area and face outward, and the flat face's corners are in the right places.
- The separate script finds that the saved solid is the same tile as the saved map.

**Saving and reporting**
- wall.png and tile.stl never show another map than the one beside them, after a failing disk, a
  power cut, two runs at once or a move of the folder. Either may be left empty, and tile.stl may
  also be missing.
- Links are followed, a moved folder is noticed, and other disk faults are reported.

**Threads and memory**
- The files are the same, byte for byte, on 1, 2, 3 and all threads, at up to a million cells. So
  are the weights and areas on the two slow paths, at 140,000 cells.
- At 4096 pixels and the default cells, a run stays under 300 MB, with up to 131,000 characters.

### Checked by the compiler
- No code can ask how many threads there are, only the wait for the folder's lock can draw on
  chance, and only `main` can read the clock. That the tile is then the same on any number of
  threads rests on Stet's promise that a parallel loop gives a plain loop's result.
- Files are changed only through an open folder, and never by a path.
