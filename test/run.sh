#!/bin/sh
# Runs the built program, $PROGRAM, in an empty folder.
set -e

# In every crater, a computer match replays exactly from its moves, its comic is well-formed XML,
# and it has a flag just when it has a loser.
for crater in bowl twins kidney boot doughnut; do
  for seed in 0 1 2 3 18446744073709551615; do
    "$PROGRAM" watch --crater $crater --seed $seed -o watched.svg > story.txt
    "$PROGRAM" play --crater $crater --seed $seed $(sed -n 's/^Moves: //p' story.txt) > played.svg
    cmp watched.svg played.svg
    python3 -c 'import xml.dom.minidom as dom; dom.parse("watched.svg")'
    test "$(grep -c 'is spotless' story.txt)" = "$(grep -c 'threw it away' story.txt)"
  done
done

# The longest match, with the most searching.
"$PROGRAM" watch --pip perfect --mo perfect -o longest.svg > story.txt
grep -q '^14\. ' story.txt
grep -q "It's a draw" story.txt

code=0
"$PROGRAM" play e6 2> error.txt || code=$?
test $code = 1
grep -q 'too few clean panels' error.txt
