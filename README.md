# Eat My Dust

Pip and Mo are two rovers who share a tiny crater, each too dusty to call home. This command plays out
their duel and draws it as an SVG comic of plasticine scenes. Its solver plants a flag where the loser
threw the match away, and draws the escape that they missed. You can watch the computer play, or play
against it.

## The rules

Each rover has six solar panels, and starts with four lumps of dust, each of which covers a panel. Pip
goes first. The forecast shows a gust for every turn, with the way it blows and how far it carries:
`E3` is three squares to the east. On your turn, do one of these:

- **Drive** in a straight line, up to one square for each clean panel. Rocks, the rim and your rival
  block the way. All the fallen dust that you drive through or stop on is kicked onto you.
- **Park,** and the gust lifts one lump off you. The lump clings to your rival if it flies over them
  or right beside them. Otherwise it falls where the gust gives out, or in front of a rock or the
  rim. If one of those is right next to you, the lump bounces back onto you.

A rover with a rock right upwind of it is sheltered, so it neither loses dust nor gets hit.

The first to get spotless wins. After 14 turns the sun sets, and it's a draw. A rover has a
*forced win* if it can win whatever its rival does.

## Your first comic

Build the program with `stet build`, which writes it to tmp/main. Then let the computer play a match:

    tmp/main watch -o comic.svg

That saves comic.svg, which you can open in a browser, and prints the story:

      a b c d e
    1 # . . . #
    2 P . o . .
    3 . . . . .
    4 # M . . #
    Dust: Pip 4, Mo 4
    Forecast: S3 S3 S3 W2 S2 E3 W2 N3 W3 E3 W3 E3 W3 W2

     1. Pip parks, and a lump falls on a3.
     2. Mo drives 1 north.
     3. Pip parks, and a lump lands on Mo!
     4. Mo parks, and a lump lands on Pip!
     5. Pip parks, and a lump lands on Mo!
     6. Mo parks, and a lump falls on e3.
     7. Pip drives 1 south, and kicks up 1 lump.
     8. Mo parks, and a lump falls on b1.
     9. Pip parks. The lump bounces straight back.
    10. Mo parks, and a lump falls on e3.
    11. Pip parks. The lump bounces straight back.
    12. Mo parks, and a lump falls on e3.
    13. Pip drives 1 north.
    14. Mo parks, and a lump lands on Pip!
    Mo is spotless, and calls home!
    Moves: park n1 park park park park s1 park park park park park n1 park
    Pip threw it away on turn 1, by parking.
    The escape was driving 1 east, which keeps a draw.
    Best play: e1 e2 park park park w1 s1 park e3 n1 park park park park

On the board, north is at the top. `P` and `M` are the rovers, `o` is a rock, `#` is the rim and `.` is
floor. Later in a match, a digit counts the lumps that have fallen on a square.

## Commands and options

A move is `park` (or `p`), or a direction and a distance, such as `n1` or `e2`. Every command takes a
list of moves, starting with Pip's, which is called the *opening*.

| Command | What it does |
|-|-|
| `tmp/main watch --seed 1 e1 w1 -o comic.svg` | The computer finishes the match after your opening. |
| `tmp/main play --seed 1 e1 park s2 -o comic.svg` | It draws just the moves that you give. |
| `tmp/main solve --seed 1 e1` | It shows the board, and what each next move is worth. |
| `tmp/main challenge -o comic.svg` | You play against the computer. |

- `-o` saves the comic. Without it, `watch` and `play` print the comic in place of the story.
- `--seed` chooses the day: the crater, the starting squares and the forecast. It's 45 unless you give
  another. With four lumps each, every day is a draw if both rovers play their best.
- `--crater` chooses the crater, which is bowl, twins, kidney, boot or doughnut.
- `--pip` and `--mo` set each rover's skill in `watch`, which is dozy, canny (the default) or perfect.
- `--dust` gives a rover a head start, as described below.

The program exits with 1 for a bad supplied move, 2 for a bad option and 3 if it can't write its output
or read its input.

## Playing against the computer

In `challenge` you're Pip, unless you pass `--as mo`, and `--rival` sets the computer's skill. On each of
your turns it shows the board and your legal moves, and reads a line:

- A move is played, and your rival replies as `watch` would. A bad one is refused, and costs no turn.
- `hint` lists all of your best moves, and says whether they win or draw.
- `undo` takes back your last move, and everything after it.
- `quit`, or the end of input, stops. To resume, pass the words of the "Moves:" line, with the same
  options.

If you lose after having had a chance on any turn, it offers a retry from the flagged turn, and `y`
accepts. With `-o`, the file has the comic so far whenever it's waiting for you, so reload it in a browser
to follow along.

## A head start

`--dust P,M` works with every command. Pip starts with P lumps and Mo with M, each from 1 to 4, and the
default is `4,4`. Try `3,4` to help Pip, or `2,2` for a shorter comic. The crater, the starting squares
and the forecast stay the same, so you can try one day at several handicaps. To resume a match, give
the same `--dust` again.

With any `--dust` but `4,4`, one rover often has a forced win at dawn, and `solve` says so. A loser who
never had a chance gets no flag.

### If a challenge is refused

Following the hints must never lose. So if the opening has no move of yours, `challenge` refuses a
`--dust` that gives your rival a forced win on your first turn, or a win before it, and exits with 2.
That's most days if your rival has the head start, and many if you both have the same few lumps.
Even your own head start can be lost, and so refused, as in `challenge --seed 1 --dust 2,3` and
`challenge --seed 9 --dust 2,1 --as mo`. Another `--seed` may do, and the other commands refuse none.

As Mo, your first turn comes after Pip's first move, so a refusal can depend on `--rival`.
`challenge --seed 1 --dust 3,4 --as mo` is played, but it's refused with `--rival perfect`.

To play a lost start anyway, supply your first move. An opening with a move of yours is always played,
whether you're winning, losing or beaten. That takes one move as Pip, and two as Mo:

    tmp/main challenge --dust 4,3 park
    tmp/main challenge --seed 1 --dust 3,4 --as mo --rival perfect w1 park

`undo` can then go back to your first turn, where `hint` says that nothing saves you. If you stop
there, you'll need to supply a move of yours again to resume.

## What's proved

`stet prove` shows that each statement here holds for every input.

The rules are followed in any crater and under any forecast:

- The total dust on the rovers and the ground never changes. The rovers take turns, and never share a
  square.
- A drive is allowed exactly when the match is on, the rover has enough clean panels, and its way is
  clear floor. It kicks all of the dust on its way onto the driver, and moves no other dust.
- Parking moves one lump just as the rules above say: onto the rival, to the farthest square that the
  gust reaches, or nowhere if it bounces or the rover is sheltered. Dust only ever falls downwind,
  and on floor.
- A turn takes at most one lump off the mover, and never cleans or moves its rival.
- A rover has won exactly when it's spotless, and nobody moves after that. Otherwise the match goes
  on until sunset and no further, and a draw only comes then.

The deal is fair:

- A day starts at dawn, with both rovers on the floor and Pip to move.
- With four lumps each, neither rover has a forced win. Pip has a losing first move, and so has Mo
  after any move that keeps the draw. Every deal is checked for this, and dealt again until it passes.
- `--dust` never changes the crater, the starting squares or the forecast. Each rover starts with the
  lumps that it gives, and the ground with none. With `4,4`, the match starts just as it was dealt.

Matches are played and solved correctly:

- Your supplied moves are all played in order and by the rules, and a legal one is never refused. If
  one is bad, no comic or story is written.
- The solver finds a forced win exactly when there's one that holds against every legal reply, under
  those same rules. It never finds one for both rovers.
- In `watch`, the computer keeps your opening and always finishes the match. A perfect rover wins if
  it had a forced win when it took over, and only loses if its rival had one.
- The flagged turn is the loser's last chance: from then on, the winner always had a forced win.
  Every defeat has such a turn, unless `--dust` gave the winner a forced win that it kept from dawn.
- The escape is legal and doesn't lose, and it's rated a win exactly when it forces one. The line of
  play that follows it has the ending that was promised.

A challenge keeps these promises:

- You're only asked for a move on your own turn, and only offered a retry of your own move, after
  you've lost.
- A legal move is played, and followed by just the rival's reply. An undo takes back your last move
  and that reply, and a retry goes back to the turn that was offered. Nothing else changes the match.
- Hints, typos, undos and retries never change how the rival answers a position.
- The hint for a position says that you can force a win, or that nothing saves you, exactly when
  that's so. Unless nothing saves you, it has all of your best moves and no others, and at least one.
- If every move of yours is a hinted one, including any in the opening, you never lose. For that,
  a challenge in which you've yet to move is checked as it starts, and refused if your rival has a
  forced win on your first turn, or has already won.
- That check never refuses four lumps each, or any other start where your rival has no forced win at
  dawn. Nor does it refuse Mo if a supplied first move threw Pip's win away.
- A legal opening with a move of yours is never refused, whatever the handicap.
- A refused challenge saves nothing and prints no board. Without `-o`, no challenge saves anything.
- No other command reads standard input.

The compiler also checks that a command can't read the clock, a file or fresh random numbers.

The proofs have two gaps:

- They cover what the program works out, and not how it reads your words or shows its answers. So
  it's only tested that the hint, rating, story or comic that you see is the right one for your match.
- They don't rule out a crash or a hang while it deals, plays your moves, runs a challenge or plays
  out an escape. And they all assume that the stack and memory don't run out.

## What's only tested

`stet test --scripts` tries these on chosen and random examples, so a case that it doesn't try could
still be wrong.

- A comic shows what happened. The comics of 130 sample matches, 30 with a handicap, are read back from
  their SVG and compared with the matches. That covers the square of every rock, rover, lump and flag,
  the way that each arrow, breeze, track and trail goes, the clean panels and faces, the captions,
  scores and speech, the ending, and the "If only..." row. Random matches get some of the same checks.
- No trail crosses a rock. That's tried for every gust and every pair of squares in the five craters.
- The flag stands in its red square and covers no face, wherever it and the rovers are.
- Each square's letter and number are large and dark enough to read.
- No words, those labels included, are printed over by other words or by the flag, in 650 matches.
  That goes by an estimate of each letter's width in DejaVu Sans, and your browser may use another font.
- The story, `solve` and `challenge` print the right words.
- A challenge goes on until the match ends or you stop. A defeat offers a retry from the flagged turn
  just when you had a chance on some turn, and the saved comic is the one that `play` draws. Random
  sessions, at every handicap, are compared with a plain model that keeps only the moves that stand.
- A challenge's rival makes the move that `watch` would make, and so plays as well as it does there.
- A challenge also begins if the computer's own first move throws its forced win away.
- The options, a move, a typed line and a crater's map are read correctly, and the comic is saved.
- Dealing finds a day, the line after an escape is played out, and a seed gives the same match again.
- The escape is the best one, so it wins whenever the loser had a forced win.
- A dozy or canny rover makes a sensible move in a simple position.

Random matches are also compared with a separate, plain model of the rules. That checks the numbers,
such as six panels and 14 turns, which the claims take from the code.

Nothing checks how the props in props.svg look, such as that the breeze is modeled blowing east, or
how much of a rover is hidden by the flag's pole, a noise or the rover in front. A rover or a rock
hides its own square's label, and a rover's head hides part of the one behind it.

## The code

| In src/ | What it has |
|-|-|
| crater, handicap, rules | The reusable rules, with no input, output or randomness |
| duel, notation, deal, computer | The match driver, and what feeds it |
| solver, postmortem | Forced wins, the flag and the escape |
| challenge, hints, lost_start | A match against the computer: its dialogue, its hints and when it's refused |
| commentary, sulks | The words |
| comic, scene, trail, flag, finale, lettering, clay, props.svg | The pictures |
| main | The command line |
| fixtures.tests | The set-ups and sample matches that tests share |
| svg, reader and proofreader (.tests) | The helpers that read a comic back |
| end_to_end/, main.tests | The tests of whole commands, by topic, and the helpers that run them |
