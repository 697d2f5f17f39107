# Reviews

## 2027-01-06, after `--dust`

**No bug was found.** One deliberate gap needs the owner's decision.

### For the owner to decide: `challenge` refuses most head starts for the rival

The ticket asks for a handicap "for my rover or my rival's", in all four commands. An earlier one
says "If I follow the hints from dawn, I never lose". To keep that, `challenge` exits with 2 whenever
the rival has a forced win on your first turn. README.md and the open question in NOTES.md say so.
This is what it costs:

- `challenge --dust 4,3`, the smallest head start for the rival on the default day, is refused.
- It also refuses some head starts of your own, which README.md doesn't mention:
  `challenge --seed 1 --dust 2,3`, or `challenge --seed 9 --dust 2,1 --as mo`.
- It refuses a match that you're now winning. `solve --dust 4,3 park n3` gives Pip a forced win, but
  `challenge --dust 4,3 park n3` says that Mo has one, "so no hint could save you".
- As Mo, it can depend on `--rival`, which the message doesn't suggest.
  `challenge --seed 1 --dust 3,4 --as mo` is played, but is refused with `--rival perfect`.

Challenges that were refused on seeds 0 to 99, against a canny rival:

| Your lumps, then your rival's | 4,3 | 4,2 | 4,1 | 3,3 | 2,2 | 1,1 | 3,4 | 2,3 | 1,2 |
|-|-|-|-|-|-|-|-|-|-|
| As Pip | 88 | 98 | 100 | 36 | 31 | 30 | 0 | 3 | 3 |
| As Mo | 74 | 96 | 100 | 44 | 59 | 70 | 0 | 8 | 18 |

Should these be played, with "nothing saves you" as the first hint?

### What was tried

- 1,200 random matches, with every crater and handicap, against a separate model and solver written
  from README.md's rules. Every turn's line, rating, flagged turn, escape and line of best play agreed.
- A challenge on each of those days, as either rover and at every skill, with openings, hints, undos
  and retries. The 809 that began had the model's hints and `watch`'s replies, and ended with `play`'s
  comic. The 391 that were refused were lost on the first turn, and left the `-o` file alone.
- `watch`, `solve` and `challenge` on 100 seeds, against a build from before `--dust`. They gave the
  same bytes, with `--dust 4,4` and without.
- 4,000 watched matches, over all handicaps. None panicked, and the slowest took 0.14 s.
- Bad, empty, non-UTF-8 and repeated options and moves. As with other options, the last `--dust` counts.
- `-o` to a link, a dangling link, a folder, a missing folder, a device and a very long name. Two
  challenges saving to one file, a full output, closed input, CR LF, and one challenge piped into another.
- Four comics in Chromium, three of them with a handicap. One had the flag beside a rover that stood
  right in front of the other. The faces and lumps could still be made out.

## 2027-01-06, a second look: pictures, terminals and interruptions

**No bug was found.** The question above is still open.

### What was tried

- 4,525 matches through `play`, most of them picked for extremes: eight lumps on one rover, a heap of
  six, and six kicked up at once. None panicked, and every comic was well-formed XML with no broken reference.
- README.md's gap about what hides what. The 15,721 panels of 1,000 comics were measured in Chromium,
  with the clay filters off. No trail's crumb touched a rock, none of the 1,068 flags covered a face, and
  no caption or speech was too wide. No lump was wholly hidden, and three quarters of every face showed.
  Three extreme comics were also looked at with the filters on.
- `challenge` in a pseudo-terminal: Ctrl-D on a turn, in mid-line and at "Retry?", Ctrl-C, an arrow key,
  backspace, a hang-up, and stopping and continuing. Also non-blocking pipes, a byte-order mark, a
  player or a reader who waits for two minutes, and `-o` to a named pipe that's opened late.
- 180 challenges killed while saving over and over, with the comic being read all the while. It was
  always whole. One Ctrl-C left a hidden `.saving~` file beside it.
- The comic deleted, emptied, replaced, made private or turned into a link during a challenge. The next
  reply saved it again, and kept the mode and the link. `-o /dev/stdout >> FILE` kept what FILE had.
- 9,000 watched matches on random 64-bit seeds, at every pair of skills. Every day was different, and the
  slowest took 0.15 s. A perfect rover never lost, canny beat dozy by 1,008 to 447, and every defeat had a fatal turn.

### Noticed, but not bugs

- Ctrl-C prints no "Moves:" line, as `quit` and Ctrl-D do, so resuming means retyping the story's moves.
- `challenge -o FILE` replaces an earlier comic before the first move. Resuming that match draws it again.
