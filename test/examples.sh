#!/bin/sh
# The owner's examples of stock, shelves, walls and folders, at the default cells and pixels.
set -eu

# Takes the exit code to expect, and the program's arguments.
run() {
  code=$1
  shift
  rm -rf tile
  "$PROGRAM" "$@" > report 2> log && ended=0 || ended=$?
  test "$ended" = "$code"
  if [ "$code" != 0 ]; then
    test ! -s report
    test ! -e tile
  fi
}

run 0 'Will you marry me?' --thickness 10
diff - report <<END
Every cell is within 0.01% of its share. The worst is off by 0.0090%.
Saved heights.png, wall.png and tile.stl in tile.
The tile is 100 mm square, with a refractive index of 1.49.
The map shows its shaped face, where white is 7.929 mm higher than black.
Turn the flat face to the sun, and the shaped face to a wall 300 mm away.
The solid is 10 mm thick at white, and 2.071 mm at black.
END

run 0 'Happy birthday' --size 152.4 --distance 600 --index 1.520
diff - report <<END
Every cell is within 0.01% of its share. The worst is off by 0.0090%.
Saved heights.png and wall.png in tile.
The tile is 152.4 mm square, with a refractive index of 1.52.
The map shows its shaped face, where white is 11.436 mm higher than black.
Turn the flat face to the sun, and the shaped face to a wall 600 mm away.
END

run 4 'Happy birthday' --thickness 10
grep -q -e 349 log

run 0 'Happy birthday' --thickness 10 --distance 349
diff - report <<END
Every cell is within 0.01% of its share. The worst is off by 0.0090%.
Saved heights.png, wall.png and tile.stl in tile.
The tile is 100 mm square, with a refractive index of 1.49.
The map shows its shaped face, where white is 8.983 mm higher than black.
Turn the flat face to the sun, and the shaped face to a wall 349 mm away.
The solid is 10 mm thick at white, and 1.017 mm at black.
END

run 0 'Happy birthday' --thickness 11.45
diff - report <<END
Every cell is within 0.01% of its share. The worst is off by 0.0090%.
Saved heights.png, wall.png and tile.stl in tile.
The tile is 100 mm square, with a refractive index of 1.49.
The map shows its shaped face, where white is 10.45 mm higher than black.
Turn the flat face to the sun, and the shaped face to a wall 300 mm away.
The solid is 11.45 mm thick at white, and 1 mm at black.
END

run 0 Love --distance 100
grep -q -e steep log
diff - report <<END
Every cell is within 0.01% of its share. The worst is off by 0.0087%.
Saved heights.png and wall.png in tile.
The tile is 100 mm square, with a refractive index of 1.49.
The map shows its shaped face, where white is 27.342 mm higher than black.
Turn the flat face to the sun, and the shaped face to a wall 100 mm away.
END

run 4 Love --distance 50
grep -q -e wall log

run 2 Love --index 1.29
grep -q -e --index log

run 0 'Happy birthday' --sheets 6,8,10,12,15
diff - report <<END
Every cell is within 0.01% of its share. The worst is off by 0.0090%.
Saved heights.png, wall.png and tile.stl in tile.
The tile is 100 mm square, with a refractive index of 1.49.
The map shows its shaped face, where white is 10.45 mm higher than black.
Turn the flat face to the sun, and the shaped face to a wall 300 mm away.
The solid is 12 mm thick at white, and 1.55 mm at black.
Use the 12 mm sheet.
END

run 0 'Will you marry me?' --sheets 200,10.0,2,15,6,10
diff - report <<END
Every cell is within 0.01% of its share. The worst is off by 0.0090%.
Saved heights.png, wall.png and tile.stl in tile.
The tile is 100 mm square, with a refractive index of 1.49.
The map shows its shaped face, where white is 7.929 mm higher than black.
Turn the flat face to the sun, and the shaped face to a wall 300 mm away.
The solid is 10 mm thick at white, and 2.071 mm at black.
Use the 10 mm sheet.
END

run 0 'Happy birthday' --size 152.4 --distance 600 --index 1.52 --sheets 6.35,9.525,12.70,19.05
diff - report <<END
Every cell is within 0.01% of its share. The worst is off by 0.0090%.
Saved heights.png, wall.png and tile.stl in tile.
The tile is 152.4 mm square, with a refractive index of 1.52.
The map shows its shaped face, where white is 11.436 mm higher than black.
Turn the flat face to the sun, and the shaped face to a wall 600 mm away.
The solid is 12.7 mm thick at white, and 1.264 mm at black.
Use the 12.7 mm sheet.
END

run 0 'Will you marry me?' --sheets 10,12 --thickness 15
diff - report <<END
Every cell is within 0.01% of its share. The worst is off by 0.0090%.
Saved heights.png, wall.png and tile.stl in tile.
The tile is 100 mm square, with a refractive index of 1.49.
The map shows its shaped face, where white is 7.929 mm higher than black.
Turn the flat face to the sun, and the shaped face to a wall 300 mm away.
The solid is 15 mm thick at white, and 7.071 mm at black.
END

run 4 'Happy birthday' --sheets 6,10,8
grep -q -e 349 log

run 4 Love --distance 50 --sheets 200
grep -q -e wall log

run 2 Love --sheets 6,,12
grep -q -e --sheets log

run 2 Love --sheets 12,200.5 --thickness 12
grep -q -e --sheets log

blurs=' or more\. At that distance the sun would blur the letters\. Nothing was saved\.$'
run 4 Happy --thickness 3
grep -q -e "--distance 1559$blurs" log

run 4 'Happy birthday' --sheets 3,6
grep -q -e "$blurs" log

run 4 Happy --thickness 6
grep -q -e '--distance 624 or more\. Nothing was saved\.$' log

run 0 Happy --thickness 3 --distance 1559
grep -q -e 'mm\. Try fewer or shorter words, or a nearer wall\.$' log
diff - report <<END
Every cell is within 0.01% of its share. The worst is off by 0.0090%.
Saved heights.png, wall.png and tile.stl in tile.
The tile is 100 mm square, with a refractive index of 1.49.
The map shows its shaped face, where white is 2 mm higher than black.
Turn the flat face to the sun, and the shaped face to a wall 1559 mm away.
The solid is 3 mm thick at white, and 1 mm at black.
END

run 0 I --size 20 --distance 5000
grep -q -e 'mm\. Try a nearer wall\.$' log
diff - report <<END
Every cell is within 0.01% of its share. The worst is off by 0.0087%.
Saved heights.png and wall.png in tile.
The tile is 20 mm square, with a refractive index of 1.49.
The map shows its shaped face, where white is 0.026 mm higher than black.
Turn the flat face to the sun, and the shaped face to a wall 5000 mm away.
END

run 0 Congratulations
grep -q -e 'strays\. Try fewer or shorter words\.$' log
diff - report <<END
Every cell is within 0.01% of its share. The worst is off by 0.0089%.
Saved heights.png and wall.png in tile.
The tile is 100 mm square, with a refractive index of 1.49.
The map shows its shaped face, where white is 9.008 mm higher than black.
Turn the flat face to the sun, and the shaped face to a wall 300 mm away.
END

run 0 Congratulations --size 1000 --distance 5000 --index 1.3
grep -q -e 'strays\. Try fewer or shorter words\.$' log

run 0 'Thank you' --size 1000 --distance 5000 --index 1.3 --cells 1
grep -q -e 'strays\. Try a smaller tile, with --size\.$' log
diff - report <<END
Every cell is within 0.01% of its share. The worst is off by 0%.
Saved heights.png and wall.png in tile.
The tile is 1000 mm square, with a refractive index of 1.3.
The map shows its shaped face, where white is 326.881 mm higher than black.
Turn the flat face to the sun, and the shaped face to a wall 5000 mm away.
END

mkdir gift
run 0 Hi --out gift/.
test -s gift/heights.png
diff - report <<END
Every cell is within 0.01% of its share. The worst is off by 0.0089%.
Saved heights.png and wall.png in gift/..
The tile is 100 mm square, with a refractive index of 1.49.
The map shows its shaped face, where white is 5.298 mm higher than black.
Turn the flat face to the sun, and the shaped face to a wall 300 mm away.
END

run 0 'ABCDEF GHIJKL MNOPQR STUVWX YZ' --out new/.
test -s new/heights.png
diff - report <<END
Every cell is within 0.01% of its share. The worst is off by 0.0093%.
Saved heights.png and wall.png in new/..
The tile is 100 mm square, with a refractive index of 1.49.
The map shows its shaped face, where white is 7.032 mm higher than black.
Turn the flat face to the sun, and the shaped face to a wall 300 mm away.
END
