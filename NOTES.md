# Notes

## Open questions
- SPEC.md doesn't say where a lump goes if a rock or the rim is right downwind. Here it bounces back
  onto the rover, so a rover needs open ground to get clean.
- SPEC.md doesn't say which mistake "threw it away" if the loser made several. Here it's the last
  turn on which they could still have avoided losing.
- SPEC.md doesn't say what to draw if the supplied moves stop early. Here the comic ends with "To be
  continued".
- SPEC.md doesn't say where the story goes. Here it's always standard output, so `-o /dev/stdout`
  prints it after the comic, and the result isn't valid SVG. It could go to standard error instead.

## What must always hold
1. The total dust never changes.
2. A rover never drives farther than its clean panels allow, or through a rock, the rim or its rival.
3. The first rover to get spotless wins, and nobody moves after that.
4. Every match is over by sunset, which calls a draw.
5. When the solver claims a forced win, it holds against every reply, under the same rules that the
   driver plays by.
6. The flag marks a move that really lost the match, and the escape beside it really saves it.
7. The same seed and moves always give the same comic, and it shows what really happened.

## Other rules
- Every dealt day is a draw with best play, so every defeat has a flag. Pip also has a losing move on
  its first turn, and so has Mo, unless Pip has just played one.
- A draw or an unfinished match has no flag, even if someone missed a win.
- The flag stands on the square where the loser began the fatal turn.
- Getting spotless on turn 14 wins, and isn't a draw.
- A drive's range is counted before it starts, so dust that's kicked up on the way doesn't shorten it.
- A lump that falls in front of the rival doesn't cling, even on the very next square.
- A rover with six or more lumps can only park.
- A lump that has just landed on a rover is drawn on its face, and the panel that it costs is smeared.
- One bad move, or a move after the end, refuses the whole command, and nothing is written.
- With no `--seed` the seed is 45. `-o` replaces a file that's already there.
