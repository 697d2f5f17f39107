# Eat My Dust

Pip and Mo share a tiny crater, each too dusty to call home. This command plays out their duel and
draws it as an SVG comic of plasticine scenes. Its solver plants a flag where the loser threw the
match away, and draws the escape that they missed.

## Running it

`stet build` writes the program to tmp/main.

    tmp/main watch > comic.svg                    # a computer match. Open it in a browser
    tmp/main watch --seed 14 -o comic.svg         # -o saves the comic, and prints the story
    tmp/main watch --crater doughnut --pip perfect --mo dozy -o comic.svg
    tmp/main play --seed 1 e1 park s2 -o comic.svg   # your own moves, starting with Pip's
    tmp/main watch --seed 1 e1 w1 -o comic.svg    # your opening, and the computer finishes
    tmp/main solve --seed 1 e1                    # the board, and what each next move is worth

A move is `park` (or `p`), or a direction and a distance, such as `n1` or `e2`. The seed deals the
crater, the starting squares and the forecast. The craters are bowl, twins, kidney, boot and
doughnut. A computer rover is dozy, canny (the default) or perfect.

It exits with 1 for a bad move, 2 for a bad option and 3 if it can't write its output.

## The rules

Each rover has six solar panels, and starts with four lumps of dust. Pip goes first. The forecast
shows a gust for every turn, with the way it blows and how far it carries: `E3` is three squares to
the east. On your turn, do one of these:

- **Drive** in a straight line, up to one square for each clean panel. Rocks, the rim and your rival
  block the way. All the fallen dust that you drive through or stop on is kicked onto you.
- **Park,** and the gust lifts one lump off you. The lump clings to your rival if it flies over them
  or right beside them. Otherwise it falls where the gust gives out, or in front of a rock or the
  rim. If one of those is right next to you, the lump bounces back onto you.

A rover with a rock right upwind of it is sheltered, so it neither loses dust nor gets hit.

The first to get spotless wins. After 14 turns the sun sets, and it's a draw.

## What's proved

- The total dust on the rovers and the ground never changes, and the rovers never share a square.
- A drive is allowed exactly when the match is on, the rover has enough clean panels, and its way is
  clear floor. A turn takes at most one lump off the mover, and never cleans or moves its rival.
- A rover has won exactly when it's spotless, and nobody moves after that. No match goes past sunset,
  and a draw only comes then.
- The driver records only legal moves, each with the position that the rules give.
- The solver finds a forced win exactly when there's one that holds against every legal reply, under
  those same rules. It never finds one for both rovers.
- Neither rover has a forced win at the start of a dealt day.
- The blunder that the solver finds is the loser's last chance: the winner had a forced win after it,
  and for the rest of the match. The escape is legal and doesn't lose, and it's said to win exactly
  when it forces a win. The solver only finds no blunder in a lost match if there never was a chance.

## What's only tested

- The crater's geometry, where a lump lands and what a drive kicks up. Random matches are compared
  with a separate, plain model of the rules.
- The computer's play, including that a perfect rover never does worse than the solver's verdict.
- That dealing finds a fair day, that the search for a blunder returns, and that a seed repeats.
- Reading moves, and all of the words and pictures, including that every panel shows all eight lumps
  and that the flag is drawn on the right square.

## The code

| In src/ | What it has |
|-|-|
| crater, rules | The reusable rules, with no input, output or randomness |
| duel, notation, deal, computer | The match driver, and what feeds it |
| solver, postmortem | Forced wins, the flag and the escape |
| commentary, sulks | The words |
| comic, scene, finale, lettering, clay, props.svg | The pictures |
| main | The command line |
