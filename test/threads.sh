#!/bin/sh
# The same message gives exactly the same files and report on any number of threads. Only the built
# program, $PROGRAM, has real threads.
set -eu

for threads in 1 2 3 64; do
  mkdir "$threads"
  (cd "$threads" && "$PROGRAM" 'Will you marry me?' --cells 30000 --threads "$threads" > report)
  diff -r 1 "$threads"
done
