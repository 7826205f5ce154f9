#!/bin/sh
# The same message gives exactly the same files and report on any number of threads. Only the built
# program, $PROGRAM, has real threads.
set -eu

# Takes a name, the exit code to expect, and the program's arguments.
expect_same() {
  name=$1 code=$2
  shift 2
  for threads in 1 2 3 64; do
    mkdir "$name-$threads"
    (
      cd "$name-$threads"
      "$PROGRAM" --threads "$threads" "$@" > report 2> log && ended=0 || ended=$?
      test "$ended" = "$code"

      # The steps and passes of each level have to match too, but not their times.
      sed 's/, [0-9.]* s$//' log > work
      rm log
    )
    diff -r "$name-1" "$name-$threads"
  done
  rm -r "$name"-*
}

# The patches have 128 cells up to 8,191 cells, and grow to 4,096 from 131,072 cells on.
expect_same few 0 'I ♥ you' --cells 1001 --pixels 97
expect_same usual 0 'Will you marry me?' --cells 30000
expect_same solid 0 'Love' --pixels 400 --distance 100 --thickness 30
expect_same blurred 0 'Love' --pixels 400 --size 20 --distance 5000
expect_same million 0 'Happy birthday mum' --cells 1000000 --pixels 2048

# Thin cells need shortened steps, and these stray ones need hundreds of rounds of tips.
expect_same thin 0 --cells 26447 --pixels 64 -- "$(cat "$(dirname "$0")/thin_start.txt")"
expect_same strays 0 'WWW..' --cells 803133 --pixels 64

# A solve that gives up has to do so at the same place.
expect_same stuck 1 'Hello' --cells 20000 --tolerance 1e-12
