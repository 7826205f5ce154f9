#!/bin/sh
# Runs the built program on the owner's cases, and then on a few of our own. Most have the default
# cells and pixels, which are too many for the tests in src/.
set -eu

# Takes the exit code to expect, and the program's arguments. A run that fails mustn't print a
# report or make a folder.
run() {
  code=$1
  shift
  rm -rf tile
  "$PROGRAM" "$@" > report 2> log && ended=0 || ended=$?
  test "$ended" = "$code"
  if [ "$code" != 0 ]; then
    test ! -s report
    test ! -e tile
  fi
}

# Compares the last run's whole report with the one that has these figures, each as NAME=VALUE.
reports() (
  tolerance=0.01 folder=tile size=100 index=1.49 distance=300 thickness='' sheet=''
  export "$@"
  files='heights.png and wall.png'
  if [ "$thickness" ]; then files='heights.png, wall.png and tile.stl'; fi
  {
    echo "Every cell is within $tolerance% of its share. The worst is off by $worst%."
    echo "Saved $files in $folder."
    echo "The tile is $size mm square, with a refractive index of $index."
    echo "The map shows its shaped face, where white is $white mm higher than black."
    echo "Turn the flat face to the sun, and the shaped face to a wall $distance mm away."
    if [ "$thickness" ]; then
      echo "The solid is $thickness mm thick at white, and $black mm at black."
    fi
    if [ "$sheet" ]; then echo "Use the $sheet mm sheet."; fi
  } | diff - report
)

# Looks for a pattern in the last run's standard error.
says() { grep -q -e "$1" log; }

# The owner's cases, with just what each one asks for.

run 0 'Will you marry me?' --thickness 10
reports worst=0.0090 white=7.929 thickness=10 black=2.071
run 0 'Happy birthday' --size 152.4 --distance 600 --index 1.520
reports worst=0.0090 white=11.436 size=152.4 distance=600 index=1.52
run 4 'Happy birthday' --thickness 10
says 349
run 0 'Happy birthday' --thickness 10 --distance 349
reports worst=0.0090 white=8.983 distance=349 thickness=10 black=1.017
run 0 'Happy birthday' --thickness 11.45
reports worst=0.0090 white=10.45 thickness=11.45 black=1
run 0 Love --distance 100
reports worst=0.0087 white=27.342 distance=100
says steep
run 4 Love --distance 50
says wall
run 2 Love --index 1.29
says --index

run 0 'Happy birthday' --sheets 6,8,10,12,15
reports worst=0.0090 white=10.45 thickness=12 black=1.55 sheet=12
run 0 'Will you marry me?' --sheets 200,10.0,2,15,6,10
reports worst=0.0090 white=7.929 thickness=10 black=2.071 sheet=10
run 0 'Happy birthday' --size 152.4 --distance 600 --index 1.52 --sheets 6.35,9.525,12.70,19.05
reports worst=0.0090 white=11.436 size=152.4 distance=600 index=1.52 \
  thickness=12.7 black=1.264 sheet=12.7
run 0 'Will you marry me?' --sheets 10,12 --thickness 15
reports worst=0.0090 white=7.929 thickness=15 black=7.071
run 4 'Happy birthday' --sheets 6,10,8
says 349
run 4 Love --distance 50 --sheets 200
says wall
run 2 Love --sheets 6,,12
says --sheets
run 2 Love --sheets 12,200.5 --thickness 12
says --sheets

run 4 Happy --thickness 3
says blur
run 4 'Happy birthday' --sheets 3,6
says blur
run 0 Happy --thickness 3 --distance 1559
reports worst=0.0090 white=2 distance=1559 thickness=3 black=1
says 'words, or a nearer wall\.'
run 0 I --size 20 --distance 5000
reports worst=0.0087 white=0.026 size=20 distance=5000
says 'Try a nearer wall\.'
run 0 Congratulations
reports worst=0.0089 white=9.008
says 'strays\. Try fewer or shorter words\.'
run 0 'Thank you' --size 1000 --distance 5000 --index 1.3 --cells 1
reports worst=0 white=326.881 size=1000 distance=5000 index=1.3
says --size

mkdir gift
echo 'For Sunday' > gift/note.txt
run 0 Hi --out gift/.
reports worst=0.0089 white=5.298 folder=gift/.
run 0 'ABCDEF GHIJKL MNOPQR STUVWX YZ' --out new/.
reports worst=0.0093 white=7.032 folder=new/.

run 2 "$(printf ' \n\t ')"
says blank
run 2 Zoë
says U+00EB
run 1 Hello --tolerance 1e-14
says converge
echo 'a file' > taken
run 3 Hi --out taken
says taken
run 0 --cells 799 -- '- hi -'
reports worst=0.0037 white=23.634
says patchy
run 4 Hi --sheets 20 --sheets 6
says 318
run 4 Love --size 1000 --distance 1000 --thickness 10
says '274\.416'

# A phone's heart, curly quotes, small letters and spare gaps give the files of the plain message.
options='--cells 20000 --tolerance 0.001 --pixels 512 --threads 2'
run 0 "$(printf 'i  ❤\357\270\217\n\n“u”')" $options
reports tolerance=0.001 worst=0.00090 white=8.819
mv tile from_phone
run 0 "$(printf 'I ♥\n"U"')" $options
diff -r from_phone tile

# The rest are our own checks.

# The tiles for gift/. and new/. are really in those folders.
test -s gift/heights.png
test -s new/heights.png

# The error for thin stock ends by telling of blur, only if its distance would have any.
blurs=' or more\. At that distance the sun would blur the letters\. Nothing was saved\.$'
run 4 Happy --thickness 3
says "--distance 1559$blurs"
run 4 'Happy birthday' --sheets 3,6
says "$blurs"
run 4 Happy --thickness 6
says '--distance 624 or more\. Nothing was saved\.$'

# Each warning ends with advice that can be followed, and has no other.
run 0 Happy --thickness 3 --distance 1559
says 'mm\. Try fewer or shorter words, or a nearer wall\.$'
run 0 I --size 20 --distance 5000
says 'mm\. Try a nearer wall\.$'
run 0 Congratulations
says 'strays\. Try fewer or shorter words\.$'
run 0 Congratulations --size 1000 --distance 5000 --index 1.3
says 'strays\. Try fewer or shorter words\.$'
run 0 'Thank you' --size 1000 --distance 5000 --index 1.3 --cells 1
says 'strays\. Try a smaller tile, with --size\.$'
