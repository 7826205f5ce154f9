# Sunlight Message Tile

Type a message, and get the shape of a clear tile that writes it on the wall in sunlight. The tile
looks blank, but it gathers the light that falls on it into bright letters inside its own shadow.

    stet build
    tmp/main "Will you marry me?"
    tmp/main "I ♥ you" --out gift --cells 200000 --tolerance 0.001 --pixels 2048 --threads 2
    tmp/main "Happy birthday" --size 152.4 --distance 600 --index 1.52 --thickness 12.7
    tmp/main "Happy birthday" --sheets 6,8,10,12

It saves its files in the folder `tile`, or in the one that `--out` names, replacing any old ones.

- **heights.png** is the height map, in 16-bit gray. It shows the shaped face as you'd see it while
  carving, and its outer pixels are on the rim. Black is the lowest point. The height of white is
  printed, and is also in the file's comment. Add any thickness below it, and polish both faces.
- **wall.png** is the wall, ray-traced from that map with Snell's law and the sun's real size.
- **tile.stl** is the solid, in binary STL and in millimetres, if you give `--thickness` or
  `--sheets`. A run with neither removes any old one. The flat face is at z = 0, and white is at the
  thickness. From above it matches heights.png, with a corner for every pixel, and the bottom left
  one at x = y = 0. The file has 105 MB, or 1.7 GB at 4096 pixels.

**The files stay together.** If the folder is moved, replaced or relinked during a save, they all go
to the folder that the save began in, or none do, and the exit code is 3. The folder may be a link.
So may one of the three files, if it leads to a file of some other name inside the folder. These
links are refused, with exit code 3:
- One that leaves the folder, even to come back by `..`.
- One to a file named heights.png, wall.png or tile.stl, which could be part of another tile.
- One to a missing file, unless it's written as a plain path such as `new.png` or `big/new.stl`.

The tile's flat face points at the sun, and its shaped face at the wall. By default it's 100 mm
square, in acrylic, and 300 mm from the wall.

**It has to fit.** The relief is the height of white. It has to be less than the distance, and leave
at least 1 mm of your stock under it, or nothing is saved. If the stock is too thin, the error gives
the least thickness that would do, and the least whole distance at which yours would. It also says
if the sun would blur the letters at that distance. A smaller tile or a higher index lowers the
relief too.

**It can pick the sheet.** List the thicknesses on your shelf with `--sheets`, in any order. It takes
the thinnest that leaves that 1 mm under the relief, and ends with a line such as "Use the 12 mm
sheet." If none will do, you get the error for the thickest. If you give `--thickness` too, that
wins.

**A near wall bends the letters,** since the facets are aimed for small angles. If over 5% of the
light can't leave the tile, or misses its aim by more than a tenth of the letters' height, the
command warns that the tile is too steep.

A message can have A to Z, digits, ♥ and `. , : ; ! ? ' " - + = / ( ) &`. Small letters are drawn
as capitals, and lines wrap between words. The sun blurs everything by about a hundredth of the
distance, so by default words of up to ten letters read best. The command warns if the letters come
out too small.

| Option | Default | |
|-|-|-|
| `--size MM` | 100 | The tile's side, from 20 to 1000. The lettering and the preview scale with it. |
| `--distance MM` | 300 | From the shaped face's lowest point to the wall, from 50 to 5000. |
| `--index N` | 1.49 | The refractive index, from 1.3 to 2. |
| `--thickness MM` | none | The stock's thickness, from 2 to 200. |
| `--sheets LIST` | none | Thicknesses to choose from, each from 2 to 200, with commas and no spaces. |
| `--cells N` | 50000 | The number of facets. A million need about 160 MB. |
| `--tolerance PERCENT` | 0.01 | How far a cell's area may be from its equal share of the tile. |
| `--pixels N` | 1024 | The side of both pictures, up to 4096. Facets need a few pixels each. |
| `--threads N` | every core | The most threads to use. It never changes the result. |

The exit code is 1 if it failed to converge, 2 for a bad message or option, 3 if it couldn't save,
and 4 if the tile doesn't fit the wall or the stock.

## How it works
1. Points are scattered evenly over the lettering (`font`, `lettering`), and put in the order of a
   k-d tree (`index`). Each level of the solve is a level of that tree, with a quarter as many points
   as the next (`levels`, `transport`).
2. Each point's cell of a power diagram is clipped by itself, on any thread (`geometry`, `outlines`).
   A level's first pass finds its neighbours among the nearby nodes of the tree (`nearby`,
   `neighbors`). Later passes start from the last neighbours, and a cell whose edges change tips off
   those around it (`rings`, `patch`). A missed neighbour would show as an overlap, and then the pass
   searches the whole tree for every cell (`diagram`, `index`).
3. Damped Newton steps adjust the weights until the areas are equal (`newton`, `rates`, `linear`).
   The last few stray cells are mended where they are (`polish`). If a level's first guess is too
   poor to start from, or its steps stall, it starts again from a slower, careful guess.
4. Plain code measures each cell again, and checks that it meets its neighbours (`audit`).
5. Each cell becomes a shallow lens that's focused on its point, for small angles (`survey`,
   `relief`). Sixteen rays go through each quad of the map to the wall (`rays`, `preview`).
6. A sheet is chosen, if there's a list (`shelf`). The relief is checked against the wall and the
   stock (`fit`), and the slopes against Snell's law (`steepness`). The solid is written a triangle
   at a time (`mesh`, `solid`).

On four 2.2 GHz cores, the default tile takes 0.13 s in all, and 18 MB. A million cells are solved
in about a second. With both pictures they take 1.2 s at 2048 pixels, and 1.6 s at 4096. Those times
were taken before the audit, which adds about 0.06 s for a million cells. At 4096 pixels a solid adds
about 1.5 s, and no memory.

## What's proved, checked and tested
**Checked on every run,** by the audit. It's proved that no file is saved unless these checks have
passed, on the very points, weights and neighbours that are then carved.
- There's a cell for each point, and each one's area is within the tolerance of an equal share.
- Each edge of each cell is also an edge of the cell across it, to within rounding, and the areas
  add up to the tile's, to within a billionth. Together those leave no gap and no overlap.

The audit doesn't use the solver's areas or its vector code, though they share the formulas for a
border, a corner and a cut. Its own measuring and matching of edges are only tested, on true cells
and on damaged ones. Why its checks rule out gaps is argued in src/audit.stet, and not proved.

**Proved.** These rules share some gaps, which are only tested: that your options are read and
passed on correctly, that a tile which fits does get saved, and that the right words, numbers and
bytes reach the screen and each file.
- **A tile that doesn't fit is never saved.** If the relief reaches the wall or leaves under 1 mm of
  stock, no file is touched and the exit code is 4. The check never calls stock with more to spare
  too thin. That millimetre is proved to within a millionth, and exactly 1 mm is only tested.
- **The suggestions for thin stock are the least that work.** The thickness and the whole distance
  pass that same check, and no smaller ones do. If no distance is found, no whole one up to 5000
  passes. That a second run takes them is only tested, and so is the sentence about blur.
- **The chosen sheet is the thinnest in your list that fits,** whatever the order or repeats. The
  solid is made for it, unless there's a `--thickness`. If none fits, the thickest is chosen. That
  the error is then the thickest's is only tested.
- **The solid is closed, and matches the map.** Every edge joins exactly two triangles, and each
  triangle is encoded once. Each pixel's corner is within 0.001 mm of where the map shows it,
  unmirrored. That triangles have area and face outward, and where the flat face's corners are, are
  only tested.
- **All the files come from one tile.** The solver is given the points that were scattered over your
  message. One map is carved, and it's used for the picture, the preview and the solid.
- **Each character gets its own glyph, in the order typed.** Each letter is clear to the right of
  the last or on a lower line, and inside the lettering's square. An earlier step removes the
  invisible mark that phones put after a heart, and that it removes nothing else is only tested. So
  are wrapping, centring, word gaps, the glyphs' shapes and scattering points on them.
- **Failures are reported.** A failed solve exits with 1, and its error is given the tolerance that
  it missed. A good one's report is given that tolerance and the largest error that the audit found.
  Failing to save a new file or remove the old solid exits with 3. Other disk faults are only tested.

Three inner steps are proved too. They don't show that the light lands on the letters, which is only
tested.
- **Clipping** a cell by a line leaves the near part of each edge, in order, and loses no corner on
  the near side. It skips a neighbour that already has an edge. For places near the tile and weights
  of up to 4, new corners are on the line, and the line is where the two cells' powers are equal,
  both to within 1e-13. Most cells take quicker routes, which are only tested, and audited.
- **Carving** walks from cell to cell to find a pixel's facet. It stops only where no neighbour has
  less power, as long as no power there is over a million. Each height goes to the nearest gray, and
  that it's between black and white is checked on every call. Scaling the heights to millimetres,
  skipping down a column between walks, and finding the lowest and highest points are only tested.
- **Tracing** counts each ray once, on its own pixel, and no count overflows. Where a ray lands, and
  adding the counts into a picture, are only tested.

**Checked by the compiler.** No code can ask how many threads there are, only the wait for the
folder's lock can draw on chance, and only `main` can read the clock. That the tile is then the same
on any number of threads rests on Stet's promise that a parallel loop gives a plain loop's result.
Files are changed only through an open folder, and never by a path. It's proved that a save opens
just one.

**Only tested**
- The files are the same, byte for byte, on 1, 2, 3 and all threads, at up to a million cells. So
  are the weights and areas on the two slow paths, at 140,000 cells.
- wall.png never shows another map than the one beside it, after a failing disk, a power cut, two
  runs at once or a move of the folder. It may be left empty. The same goes for tile.stl, which may
  also be missing. Following links, and noticing that the folder has moved, are only tested too.
- The heights, the preview and the warnings follow the size, the distance and the index. The share
  of stray light is within a percentage point of what a plain tracer finds in every quad.
- At 4096 pixels and the default cells, a run stays under 300 MB, with up to 131,000 characters.
- The solver converges, and is quick enough at 50,000 cells and at a million. That includes a
  million cells from a spoiled guess. It keeps every point, though it reorders them.
- The cells, the points, the heights and the preview match plain versions. At a million cells and
  4096 pixels, samples of the cells, heights and rays do. The rays are traced in 32-bit floats, so
  one that lands on the line between two pixels may be counted in either.
- Each facet slopes toward its point, and the preview follows Snell's law. A separate script reads
  the saved files, and checks that the light lands on the letter, the right way round, and that
  the solid is that same tile.

The proofs are about calls that return, and don't rule out a panic. Run the scripts with
`stet test --thorough --scripts`, since without `--thorough` they get a slow build.

No tile has been made and held in the sun. The preview leaves out reflections and color fringes.
