#!/bin/sh
# Runs the built program, $PROGRAM, in an empty folder.
set -e

# In every crater, a computer match replays exactly from its moves.
for crater in bowl twins kidney boot doughnut; do
  for seed in 0 1 2 3 18446744073709551615; do
    "$PROGRAM" watch --crater $crater --seed $seed -o watched.svg > story.txt
    "$PROGRAM" play --crater $crater --seed $seed $(sed -n 's/^Moves: //p' story.txt) > played.svg
    cmp watched.svg played.svg
  done
done

code=0
"$PROGRAM" play e6 2> error.txt || code=$?
test $code = 1
grep -q 'too few clean panels' error.txt
