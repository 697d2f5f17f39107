# Notes

## Open questions
None.

## What must always hold
1. The total dust never changes during a match. Lumps that `--dust` leaves off are nowhere in the crater.
2. A rover never drives farther than its clean panels allow, or through a rock, the rim or its rival.
3. A match ends as soon as a rover is spotless, which wins even on turn 14, or else in a draw at sunset.
   Nobody moves after that.
4. When the solver claims a forced win, it holds against every reply, under the same rules that the
   driver plays by.
5. The flag marks a move that really lost the match, and the escape beside it really saves it.
6. The same seed, options and moves always give the same comic, and it shows what really happened. A
   challenge saves exactly what `play` draws for the moves that stand.
7. A lump's trail never crosses a rock, and the flag covers no face.
8. `--dust` never changes the crater, the starting squares or the forecast.
9. In a challenge, the rival's move depends only on the seed, the crater, the starting dust, its skill
   and the moves that stand. Hints, typos, undoing, retrying and resuming never change it.
10. A player whose every move is one that a hint lists, including any in the opening, never loses.
11. A legal opening with a move of the player's is never refused, whatever the handicap.
12. Only `challenge` reads standard input.

## Other rules
The match:
- A drive's range is counted before it starts, so dust that's kicked up on the way doesn't shorten it.
  A rover with six or more lumps can only park.
- A lump that falls in front of the rival doesn't cling, even on the very next square.

The comic:
- The flag stands on the square where the loser began the flagged turn, and that square is marked in
  red. A draw or an unfinished match has no flag, even if someone missed a win.
- If the supplied moves stop early, the comic ends with "To be continued".
- A lump that has just landed on a rover is drawn on its face, and the panel that it costs is smeared.

The command line:
- `-o` replaces a file that's already there.
- The story always goes to standard output, so `-o /dev/stdout` prints it after the comic.
- A supplied move after the end is a bad move. A bad move is reported ahead of a `--dust` that leaves the
  player no chance.

A challenge:
- A refusal names the rival, and suggests another `--dust` or `--seed`, or an opening with a move of the
  player's. It also suggests `--rival` whenever the computer chose Pip's first move, even if none would help.
- The comic is saved before each reply is printed, so a reply whose save fails isn't printed.
- Once an undo or a retry has taken back a rival's supplied move, the computer chooses that move.
- An empty line is skipped, on a turn or at "Retry?". A line that isn't UTF-8 is a typo like any other.
