#!/bin/sh
# Runs the built program, $PROGRAM, in an empty folder.
set -e

# In every crater, a computer match replays exactly from its moves, its comic is well-formed XML,
# and it has a flag just when it has a loser.
for crater in bowl twins kidney boot doughnut; do
  for seed in 0 1 2 3 18446744073709551615; do
    "$PROGRAM" watch --crater $crater --seed $seed -o watched.svg > story.txt
    "$PROGRAM" play --crater $crater --seed $seed $(sed -n 's/^Moves: //p' story.txt) > played.svg
    cmp watched.svg played.svg
    python3 -c 'import xml.dom.minidom as dom; dom.parse("watched.svg")'
    test "$(grep -c 'is spotless' story.txt)" = "$(grep -c 'threw it away' story.txt)"
  done
done

# The longest match, with the most searching.
"$PROGRAM" watch --pip perfect --mo perfect -o longest.svg > story.txt
grep -q '^14\. ' story.txt
grep -q "It's a draw" story.txt

# Every handicap, with the most searching, replays from its moves and the same --dust.
for pip in 1 2 3 4; do
  for mo in 1 2 3 4; do
    "$PROGRAM" watch --dust $pip,$mo --pip perfect --mo perfect -o watched.svg > story.txt
    grep -qx "Dust: Pip $pip, Mo $mo" story.txt
    "$PROGRAM" play --dust $pip,$mo $(sed -n 's/^Moves: //p' story.txt) | cmp - watched.svg
  done
done

code=0
"$PROGRAM" play e6 2> error.txt || code=$?
test $code = 1
grep -q 'too few clean panels' error.txt

# A challenge through real pipes. Each prompt arrives before the answer is typed, with the comic
# already saved, and a save that fails in the middle of the match exits with 3.
mkdir comics
mkfifo typed printed
"$PROGRAM" challenge -o comics/live.svg < typed > printed 2> error.txt &
game=$!
exec 3> typed 4< printed
wait_for() {
  while read -r line <&4; do
    case $line in "$1"*) return ;; esac
  done
  return 1
}
wait_for 'Turn 1, Pip:'
echo e1 >&3
wait_for 'Turn 3, Pip:'
"$PROGRAM" play e1 e2 | cmp - comics/live.svg
rm -r comics
echo park >&3
code=0
wait $game || code=$?
test $code = 3
exec 3>&- 4<&-

# Neither a very long line nor a very long session changes the match.
python3 -c 'print("x" * 1_000_000); print("hint\npark\nundo\n" * 200 + "e1")' |
  "$PROGRAM" challenge > story.txt
test "$(tail -n 1 story.txt)" = 'Moves: e1 e2'
