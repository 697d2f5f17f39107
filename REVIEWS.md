# Reviews

## 2027-01-06, after `--dust`

**No bug was found.** One deliberate gap needs the owner's decision.

### For the owner to decide: `challenge` refuses most head starts for the rival

The ticket asks for a handicap "for my rover or my rival's", in all four commands. An earlier one
says "If I follow the hints from dawn, I never lose". To keep that, `challenge` exits with 2 whenever
the rival has a forced win on your first turn. README.md and the open question in NOTES.md say so.
This is what it costs:

- `challenge --dust 4,3`, the smallest head start for the rival on the default day, is refused.
- It also refuses some head starts of your own, which README.md doesn't mention:
  `challenge --seed 1 --dust 2,3`, or `challenge --seed 9 --dust 2,1 --as mo`.
- It refuses a match that you're now winning. `solve --dust 4,3 park n3` gives Pip a forced win, but
  `challenge --dust 4,3 park n3` says that Mo has one, "so no hint could save you".
- As Mo, it can depend on `--rival`, which the message doesn't suggest.
  `challenge --seed 1 --dust 3,4 --as mo` is played, but is refused with `--rival perfect`.

Challenges that were refused on seeds 0 to 99, against a canny rival:

| Your lumps, then your rival's | 4,3 | 4,2 | 4,1 | 3,3 | 2,2 | 1,1 | 3,4 | 2,3 | 1,2 |
|-|-|-|-|-|-|-|-|-|-|
| As Pip | 88 | 98 | 100 | 36 | 31 | 30 | 0 | 3 | 3 |
| As Mo | 74 | 96 | 100 | 44 | 59 | 70 | 0 | 8 | 18 |

Should these be played, with "nothing saves you" as the first hint?

### What was tried

- 1,200 random matches, with every crater and handicap, against a separate model and solver written
  from README.md's rules. Every turn's line, rating, flagged turn, escape and line of best play agreed.
- A challenge on each of those days, as either rover and at every skill, with openings, hints, undos
  and retries. The 809 that began had the model's hints and `watch`'s replies, and ended with `play`'s
  comic. The 391 that were refused were lost on the first turn, and left the `-o` file alone.
- `watch`, `solve` and `challenge` on 100 seeds, against a build from before `--dust`. They gave the
  same bytes, with `--dust 4,4` and without.
- 4,000 watched matches, over all handicaps. None panicked, and the slowest took 0.14 s.
- Bad, empty, non-UTF-8 and repeated options and moves. As with other options, the last `--dust` counts.
- `-o` to a link, a dangling link, a folder, a missing folder, a device and a very long name. Two
  challenges saving to one file, a full output, closed input, CR LF, and one challenge piped into another.
- Four comics in Chromium, three of them with a handicap. One had the flag beside a rover that stood
  right in front of the other. The faces and lumps could still be made out.
