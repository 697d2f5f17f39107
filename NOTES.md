# Notes

## Open questions
None.

## What must always hold
1. The total dust never changes during a match. Lumps that `--dust` leaves off are nowhere in the crater.
2. A rover never drives farther than its clean panels allow, or through a rock, the rim or its rival.
3. The first rover to get spotless wins, and nobody moves after that.
4. Every match is over by sunset, which calls a draw.
5. When the solver claims a forced win, it holds against every reply, under the same rules that the
   driver plays by.
6. The flag marks a move that really lost the match, and the escape beside it really saves it.
7. The same seed, options and moves always give the same comic, and it shows what really happened.
8. In a challenge, the rival's move depends only on the seed, the crater, the starting dust, its skill
   and the moves that stand. Hints, typos, undoing, retrying and resuming never change it.
9. A challenge's saved comic is exactly what `play` draws for the moves that stand.
10. A player whose every move is one that a hint lists, including any in the opening, never loses.
11. A lump's trail never crosses a rock, and the flag covers no face.
12. Only `challenge` reads standard input.
13. `--dust` never changes the crater, the starting squares or the forecast.
14. `--dust 4,4` is the same as no `--dust`, in every story, rating and comic.
15. A legal opening with a move of the player's is never refused, whatever the handicap.

## Other rules
- With four lumps each, every dealt day is a draw with best play, so every defeat has a flag. Pip also
  has a losing move on its first turn, and so has Mo whenever Pip's first move kept the draw.
- If the opening has no move of the player's, a refusal goes by their first turn. For Mo that's after
  Pip's first move, supplied or chosen, so a challenge is played if that move throws Pip's forced win away.
- A refusal names the rival, and suggests another `--dust` or `--seed`, or an opening with a move of the
  player's. It also suggests `--rival` whenever the computer chose Pip's first move, even if none would help.
- A bad supplied move is reported ahead of a `--dust` that leaves the player no chance.
- A draw or an unfinished match has no flag, even if someone missed a win.
- The fatal turn is the last one on which the loser could still have avoided losing.
- The flag stands on the square where the loser began the fatal turn, and that square is marked in red.
- Each square's letter and number are large and dark enough to read.
- If the supplied moves stop early, the comic ends with "To be continued".
- The story always goes to standard output, so `-o /dev/stdout` prints it after the comic.
- Getting spotless on turn 14 wins, and isn't a draw.
- A drive's range is counted before it starts, so dust that's kicked up on the way doesn't shorten it.
- A lump that falls in front of the rival doesn't cling, even on the very next square.
- A rover with six or more lumps can only park.
- A lump that has just landed on a rover is drawn on its face, and the panel that it costs is smeared.
- One bad move, or a move after the end, refuses the whole command, and nothing is written.
- With no `--seed` the seed is 45. `-o` replaces a file that's already there.
- A challenge saves the comic before it prints each reply, so a reply whose save fails isn't printed.
- Once an undo or a retry has taken back a rival's supplied move, the computer chooses that move.
- A typed line that isn't UTF-8 is refused like any other typo.
- An empty line at "Retry?" is skipped, as it is on a turn.
