# Sunlight Message Tile

Type a message, and get the shape of a clear tile that writes it on the wall in sunlight. The tile
looks blank, but it gathers the light that falls on it into bright letters inside its own shadow.

    stet build
    tmp/main "Will you marry me?"
    tmp/main "I ♥ you" --out gift --cells 200000 --tolerance 0.001 --pixels 2048 --threads 2

It saves two files in the folder `tile`, or in the one that `--out` names, replacing any old ones.

- **heights.png** is the height map, in 16-bit gray. It shows the shaped face as you'd see it while
  carving, and its outer pixels are on the rim. Black is the lowest point. The height of white is
  printed, and is also in the file's comment. Add any thickness below it, and polish both faces.
- **wall.png** is the wall, ray-traced from that map with Snell's law and the sun's real size.

The tile is 100 mm square, in acrylic (refractive index 1.49). Its flat face points at the sun, and
its shaped face at a wall 300 mm away. For another size, scale every length alike.

A message can have A to Z, digits, ♥ and `. , : ; ! ? ' " - + = / ( ) &`. Small letters are drawn
as capitals, and lines wrap between words. The sun blurs everything by about 3 mm, so words of up
to ten letters read best, and the command warns if the letters come out too small.

| Option | Default | |
|-|-|-|
| `--cells N` | 50000 | The number of facets. A million need about 160 MB. |
| `--tolerance PERCENT` | 0.01 | How far a cell's area may be from its equal share of the tile. |
| `--pixels N` | 1024 | The side of both pictures, up to 4096. Facets need a few pixels each. |
| `--threads N` | every core | The most threads to use. It never changes the result. |

The exit code is 1 if it failed to converge, 2 for a bad message or option, and 3 if it couldn't save.

## How it works
1. Points are scattered evenly over the lettering (`font`, `lettering`), and put in the order of a
   k-d tree (`index`). Each level of the solve is a level of that tree, with a quarter as many points
   as the next (`levels`, `transport`).
2. Each point's cell of a power diagram is clipped by itself, on any thread (`geometry`, `outlines`).
   A level's first pass finds its neighbours among the nearby nodes of the tree (`nearby`,
   `wrapping`). Later passes start from the last neighbours, and a cell whose edges change tips off
   those around it (`rings`, `patch`). A missed neighbour would show as an overlap, and then the pass
   searches the whole tree for every cell (`diagram`, `index`).
3. Damped Newton steps adjust the weights until the areas are equal (`newton`, `rates`, `linear`).
   The last few stray cells are mended where they are (`polish`).
4. Each cell becomes a shallow lens that's focused on its point, for small angles (`survey`,
   `relief`). Sixteen rays go through each patch of the map to the wall (`rays`, `preview`).

On four 2.2 GHz cores, the default tile takes 0.13 s in all, and 18 MB. A million cells are solved in
about a second. With both pictures they take 1.2 s at 2048 pixels, and 1.6 s at 4096.

## What's proved, checked and tested
**Proved**
- No file is saved unless the solver has returned, and so has passed the checks below.
- Wrapping a paragraph into lines loses, repeats and moves no word. Placing the letters is only tested.

**Checked on every run.** It's proved that the solver can't return without these checks. The
measuring of the areas, which they rely on, is only tested.
- There's a cell for each point, and each one's area is within the tolerance of an equal share.
- The areas add up to the tile's, to within a billionth.

**Only tested**
- The cells match those of a plain version that tries every point, and leave no gaps or overlaps.
- The points, the heights and the preview match plain versions too. The preview's rays are traced in
  32-bit floats, so a ray that lands on the line between two pixels may be counted in either.
- The solver converges, and is quick enough at 50,000 cells and at a million.
- The files are the same, byte for byte, on different numbers of threads.
- Each facet slopes toward its point, and the preview follows Snell's law. A separate script reads
  the saved files, and checks that the light lands on the letter, the right way round.

No tile has been made and held in the sun. The preview leaves out reflections and color fringes.
