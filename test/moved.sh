#!/bin/sh
# On a real disk, Bob's folder takes the place of Alice's while she's saving. Whenever the swap
# lands, Bob's files stay as they were, unless Alice's take the place of them all.
set -eu

"$PROGRAM" Bob --thickness 30 --out gift
cp -R gift bob
"$PROGRAM" Alice --pixels 4096 --out alice

"$PROGRAM" Alice --pixels 4096 &
until [ -d tile ]; do kill -0 $!; done
sleep 0.01
mv tile kept
mv gift tile
wait $! && ended=0 || ended=$?

case $ended in
  0) diff -r alice tile || { diff -r alice kept && diff -r bob tile; } ;;
  3) diff -r bob tile ;;
  *) exit 1 ;;
esac
