// Challenges in which --dust may give the rival a forced win before the player can move.
import server/scenarios { CommandResult, read_file, run_command }
import ../computer { Skill }
import ../fixtures { handicaps }
import ../main { printed_by, transcript, with_tool }

test "a challenge that's lost before the player can move is refused, and nothing is saved"
    with scenarios {
  (arguments, winner, options) = each(
    ("--dust 4,3", "Mo", "--dust or --seed"),
    ("--dust 4,1", "Mo", "--dust or --seed"),
    ("--dust 4,1 --rival dozy", "Mo", "--dust or --seed"),
    ("--seed 1 --dust 2,3", "Mo", "--dust or --seed"),
    ("--dust 1,4 --as mo", "Pip", "--dust, --seed or --rival"),
    ("--dust 1,4 --as mo park", "Pip", "--dust or --seed"),
    ("--seed 9 --dust 2,1 --as mo", "Pip", "--dust, --seed or --rival"),
    ("--seed 1 --dust 3,4 --as mo --rival perfect", "Pip", "--dust, --seed or --rival"),
    ("--seed 1 --dust 3,4 --as mo w1", "Pip", "--dust or --seed"),
  )
  with_tool(() => {
    expect run_command("challenge {arguments} -o comic.svg", input: "hint\n") == CommandResult {
      exit_code: 2,
      stderr: "eat-my-dust: --dust gives {winner} a forced win before you can move. Try another {options}, or an opening with a move of yours\n",
    }

    expect read_file("comic.svg") is none
  })
}

test "if another rival or an opening would lift a refusal, the refusal says so" with scenarios {
  set_time_limit(120s)
  (start, own_move) = each(("--as pip", "park"), ("--as mo", "e1 park"), ("--as mo w1", "park"))
  command = "challenge --seed 1 --dust {each(handicaps)} {start}"
  with_tool(() => {
    results = Skill.all.map(skill => run_command("{command} --rival {skill}"))
    refusals = results.filter(result => result.exit_code != 0)
    if refusals.size < results.size {
      expect refusals.all(refusal => refusal.stderr.contains("--rival"))
    }

    expect run_command("{command} {own_move}").exit_code == 0
    expect refusals.all(refusal => refusal.stderr.contains("an opening with a move of yours"))
  })
}

test "a rival's head start is played if it leaves the player a chance" with scenarios {
  with_tool(() => {
    expect transcript("--seed 14 --dust 4,3 --rival perfect", "hint\n").contains("Hint (draw): ")

    // Pip had a forced win at dawn, and its first move threw that away.
    expect transcript("--seed 1 --dust 3,4 --as mo park", "hint\n").contains("Hint (win): ")

    // So does the move that a canny Pip chooses.
    expect transcript("--seed 1 --dust 3,4 --as mo", "hint\n").contains("Hint (win): ")
  })
}

test "as Pip, one supplied move is enough to play a lost start" with scenarios {
  with_tool(() => {
    expect transcript("--dust 4,1 --rival dozy e1", "").contains(" 1. Pip drives 1 east.\n")
  })
}

test "a lost opening with a move of Mo's is played" with scenarios {
  with_tool(() => {
    expect transcript("--seed 1 --dust 3,4 --as mo --rival perfect w1 park", "hint\nquit\n") == """
      You are Mo. Type a move, hint, undo or quit.
       1. Pip drives 1 west.
       2. Mo parks, and a lump falls on a3.
       3. Pip drives 2 south, and kicks up 1 lump.

        a b c d e
      1 . . . # #
      2 . o . # #
      3 P . . M .
      4 . . . o .
      Dust: Pip 4, Mo 3
      Forecast: N2 N2 N2 E3 E2 N3 N2 E3 E3 E3 N3
      Turn 4, Mo: park e1 w1 w2
      Hint: nothing saves you now.
      Turn 4, Mo: park e1 w1 w2
      To be continued. It's Mo's turn.
      Moves: w1 park s2

      """
  })
}

test "an opening that the player is winning is played, though their first turn was lost"
    with scenarios {
  with_tool(() => {
    expect transcript("--dust 4,3 park n3", "hint\nquit\n") == """
      You are Pip. Type a move, hint, undo or quit.
       1. Pip parks, and a lump falls on a3.
       2. Mo drives 3 north.

        a b c d e
      1 # M . . #
      2 P . o . .
      3 1 . . . .
      4 # . . . #
      Dust: Pip 3, Mo 3
      Forecast: S3 W2 S2 E3 W2 N3 W3 E3 W3 E3 W3 W2
      Turn 3, Pip: park e1 s1
      Hint (win): e1
      Turn 3, Pip: park e1 s1
      To be continued. It's Pip's turn.
      Moves: park n3

      """
  })
}

test "an opening in which the player is already beaten is played" with scenarios {
  moves = "park e2 park w2 park park park park park park"
  with_tool(() => {
    expect transcript("--dust 4,3 {moves} -o comic.svg", "y\n")
      .ends_with("Mo is spotless, and calls home!\nMoves: {moves}\n")
    expect read_file("comic.svg") == printed_by("play --dust 4,3 {moves}")
  })
}

test "undo goes back to a first turn that's lost, and no further" with scenarios {
  with_tool(() => {
    expect transcript("--dust 4,3 park n3", "undo\nhint\nundo\nquit\n") == """
      You are Pip. Type a move, hint, undo or quit.
       1. Pip parks, and a lump falls on a3.
       2. Mo drives 3 north.

        a b c d e
      1 # M . . #
      2 P . o . .
      3 1 . . . .
      4 # . . . #
      Dust: Pip 3, Mo 3
      Forecast: S3 W2 S2 E3 W2 N3 W3 E3 W3 E3 W3 W2
      Turn 3, Pip: park e1 s1
      Back to turn 1.

        a b c d e
      1 # . . . #
      2 P . o . .
      3 . . . . .
      4 # M . . #
      Dust: Pip 4, Mo 3
      Forecast: S3 S3 S3 W2 S2 E3 W2 N3 W3 E3 W3 E3 W3 W2
      Turn 1, Pip: park e1 s1
      Hint: nothing saves you now.
      Turn 1, Pip: park e1 s1
      Nothing to undo.
      Turn 1, Pip: park e1 s1
      To be continued. It's Pip's turn.

      """
  })
}

test "a player who never had a chance gets no flag and no retry" with scenarios {
  with_tool(() => {
    expect transcript("--dust 4,3 --rival perfect park", "park\npark\npark\npark\ny\nhint\n") == """
      You are Pip. Type a move, hint, undo or quit.
       1. Pip parks, and a lump falls on a3.
       2. Mo drives 2 east.

        a b c d e
      1 # . . . #
      2 P . o . .
      3 1 . . . .
      4 # . . M #
      Dust: Pip 3, Mo 3
      Forecast: S3 W2 S2 E3 W2 N3 W3 E3 W3 E3 W3 W2
      Turn 3, Pip: park e1 s1
       3. Pip parks, and a lump falls on a3.
       4. Mo drives 2 west.

        a b c d e
      1 # . . . #
      2 P . o . .
      3 2 . . . .
      4 # M . . #
      Dust: Pip 2, Mo 3
      Forecast: S2 E3 W2 N3 W3 E3 W3 E3 W3 W2
      Turn 5, Pip: park e1 s1
       5. Pip parks, and a lump falls on a3.
       6. Mo parks, and a lump falls on d4.

        a b c d e
      1 # . . . #
      2 P . o . .
      3 3 . . . .
      4 # M . 1 #
      Dust: Pip 1, Mo 2
      Forecast: W2 N3 W3 E3 W3 E3 W3 W2
      Turn 7, Pip: park e1 s1
       7. Pip parks. The lump bounces straight back.
       8. Mo parks, and a lump lands on Pip!

        a b c d e
      1 # . . . #
      2 P . o . .
      3 3 . . . .
      4 # M . 1 #
      Dust: Pip 2, Mo 1
      Forecast: W3 E3 W3 E3 W3 W2
      Turn 9, Pip: park e1 s1
       9. Pip parks. The lump bounces straight back.
      10. Mo parks, and a lump falls on d4.
      Mo is spotless, and calls home!
      Moves: park e2 park w2 park park park park park park

      """
  })
}

test "a player who was given a chance after a lost start gets the flag and the retry"
    with scenarios {
  with_tool(() => {
    expect transcript(
      "--dust 4,3 --rival perfect park n3",
      "park\npark\npark\npark\ny\nhint\nquit\n",
    ) == """
      You are Pip. Type a move, hint, undo or quit.
       1. Pip parks, and a lump falls on a3.
       2. Mo drives 3 north.

        a b c d e
      1 # M . . #
      2 P . o . .
      3 1 . . . .
      4 # . . . #
      Dust: Pip 3, Mo 3
      Forecast: S3 W2 S2 E3 W2 N3 W3 E3 W3 E3 W3 W2
      Turn 3, Pip: park e1 s1
       3. Pip parks, and a lump falls on a3.
       4. Mo drives 3 south.

        a b c d e
      1 # . . . #
      2 P . o . .
      3 2 . . . .
      4 # M . . #
      Dust: Pip 2, Mo 3
      Forecast: S2 E3 W2 N3 W3 E3 W3 E3 W3 W2
      Turn 5, Pip: park e1 s1
       5. Pip parks, and a lump falls on a3.
       6. Mo parks, and a lump falls on d4.

        a b c d e
      1 # . . . #
      2 P . o . .
      3 3 . . . .
      4 # M . 1 #
      Dust: Pip 1, Mo 2
      Forecast: W2 N3 W3 E3 W3 E3 W3 W2
      Turn 7, Pip: park e1 s1
       7. Pip parks. The lump bounces straight back.
       8. Mo parks, and a lump lands on Pip!

        a b c d e
      1 # . . . #
      2 P . o . .
      3 3 . . . .
      4 # M . 1 #
      Dust: Pip 2, Mo 1
      Forecast: W3 E3 W3 E3 W3 W2
      Turn 9, Pip: park e1 s1
       9. Pip parks. The lump bounces straight back.
      10. Mo parks, and a lump falls on d4.
      Mo is spotless, and calls home!
      Moves: park n3 park s3 park park park park park park
      Pip threw it away on turn 3, by parking.
      The escape was driving 1 east, which keeps a forced win for Pip.
      Best play: e1 e1 s1 park park w1 park e1 park
      Retry from turn 3? (y/n)
      Back to turn 3.

        a b c d e
      1 # M . . #
      2 P . o . .
      3 1 . . . .
      4 # . . . #
      Dust: Pip 3, Mo 3
      Forecast: S3 W2 S2 E3 W2 N3 W3 E3 W3 E3 W3 W2
      Turn 3, Pip: park e1 s1
      Hint (win): e1
      Turn 3, Pip: park e1 s1
      To be continued. It's Pip's turn.
      Moves: park n3

      """
  })
}
