// Playing a challenge: its turns, what may be typed, the rival's replies and the saved comic.
import server/scenarios { becomes_true, read_file, run_command, start_command, write_file }
import ../computer { Skill }
import ../main { moves_in, printed_by, story, transcript, with_tool }
import ../rules { Player }

test "a challenge shows each turn before it waits" with scenarios {
  with_tool(() => {
    game = start_command("challenge")
    expect becomes_true(1s, () => game.stdout().ends_with("Turn 1, Pip: park e1 s1\n"))
    game.type_text("e1\n")
    expect becomes_true(1s, () => game.stdout().ends_with("Turn 3, Pip: park n1 s1 w1 s2\n"))
    game.type_text("quit\n")
    expect game.wait_for_exit(1s) == 0
  })
}

test "a hint lists the moves that keep a draw, and the end of input stops" with scenarios {
  with_tool(() => {
    expect transcript("", "hint\ne1\n") == """
      You are Pip. Type a move, hint, undo or quit.

        a b c d e
      1 # . . . #
      2 P . o . .
      3 . . . . .
      4 # M . . #
      Dust: Pip 4, Mo 4
      Forecast: S3 S3 S3 W2 S2 E3 W2 N3 W3 E3 W3 E3 W3 W2
      Turn 1, Pip: park e1 s1
      Hint (draw): e1
      Turn 1, Pip: park e1 s1
       1. Pip drives 1 east.
       2. Mo drives 2 east.

        a b c d e
      1 # . . . #
      2 . P o . .
      3 . . . . .
      4 # . . M #
      Dust: Pip 4, Mo 4
      Forecast: S3 W2 S2 E3 W2 N3 W3 E3 W3 E3 W3 W2
      Turn 3, Pip: park n1 s1 w1 s2
      To be continued. It's Pip's turn.
      Moves: e1 e2

      """
  })
}

test "a challenge that's won ends with the rest of the story, and reads no more" with scenarios {
  with_tool(() => {
    expect transcript("--seed 4 --as mo --rival dozy park park n1 park park park park", "park\ny\n")
      == """
        You are Mo. Type a move, hint, undo or quit.
         1. Pip parks, and a lump falls on e2.
         2. Mo parks, and a lump falls on c2.
         3. Pip drives 1 north.
         4. Mo parks, and a lump falls on d4.
         5. Pip parks, and a lump falls on d2.
         6. Mo parks, and a lump lands on Pip!
         7. Pip parks, and a lump falls on e1.

          a b c d e
        1 # . . P 1
        2 . o 1 1 1
        3 . . . o .
        4 . . M 1 #
        Dust: Pip 2, Mo 1
        Forecast: N2 W3 S3 W2 N3 S2 S3
        Turn 8, Mo: park n1 e1 w1 n2 w2 n3
         8. Mo parks, and a lump falls on c2.
        Mo is spotless, and calls home!
        Moves: park park n1 park park park park park
        Pip threw it away on turn 1, by parking.
        The escape was driving 1 west, which keeps a draw.
        Best play: w1 park park park park park e2 park park w2 park park park park

        """
  })
}

test "a line that can't be played is refused with play's reason, and costs no turn" with scenarios {
  with_tool(() => {
    expect transcript("", "w1\ne2\n\ne3\njump\ne1 park\n  P \nhint\nQuit\n") == """
      You are Pip. Type a move, hint, undo or quit.

        a b c d e
      1 # . . . #
      2 P . o . .
      3 . . . . .
      4 # M . . #
      Dust: Pip 4, Mo 4
      Forecast: S3 S3 S3 W2 S2 E3 W2 N3 W3 E3 W3 E3 W3 W2
      Turn 1, Pip: park e1 s1
      Can't do that: the rim is in the way.
      Turn 1, Pip: park e1 s1
      Can't do that: a rock is in the way.
      Turn 1, Pip: park e1 s1
      Can't do that: the rover has too few clean panels to drive that far.
      Turn 1, Pip: park e1 s1
      Can't do that: a move is park, or n, e, s or w and a distance from 1 to 6.
      Turn 1, Pip: park e1 s1
      Can't do that: a move is park, or n, e, s or w and a distance from 1 to 6.
      Turn 1, Pip: park e1 s1
       1. Pip parks, and a lump falls on a3.
       2. Mo drives 2 east.

        a b c d e
      1 # . . . #
      2 P . o . .
      3 1 . . . .
      4 # . . M #
      Dust: Pip 3, Mo 4
      Forecast: S3 W2 S2 E3 W2 N3 W3 E3 W3 E3 W3 W2
      Turn 3, Pip: park e1 s1
      Hint (draw): park e1
      Turn 3, Pip: park e1 s1
      To be continued. It's Pip's turn.
      Moves: park e2

      """
  })
}

test "capitals, spaces, empty lines and line endings make no difference" with scenarios {
  typed = each(" E1\t\n", "\n \n\r\ne1\r\n", "e1", "e1\n QUIT \npark\n")
  with_tool(() => { expect transcript("", typed) == transcript("", "e1\n") })
}

test "a line that isn't UTF-8 is just a typo" with scenarios {
  with_tool(() => {
    expect transcript("", [0xff, 0, '\n', 'p']) == transcript("", "jump\np")
  })
}

test "the rival makes the move that watch would make next" with scenarios {
  (player, skill) = (each(Player.all), each(Skill.all))
  day = "--seed {each(2, 14)}"
  with_tool(() => {
    moves = moves_in(transcript("{day} --as {player} --rival {skill}", "park\n".repeat(7)))
    expect moves.size >= 7
    for at, move in moves {
      if rules.mover_on(at) == player { continue }
      watched = story("watch {day} --{player.rival()} {skill} {moves[..at].join(" ")}")
      expect moves_in(watched)[at] == move
    }
  })
}

test "whenever a challenge waits, and at its end, the file has play's comic of the moves that stand"
    with scenarios {
  with_tool(() => {
    game = start_command("challenge --seed 6 p p p p p p -o comic.svg")
    for (typed, question, moves) in [
      ("", "Turn 7", "p p p p p p"),
      ("hint\n", "Turn 7", "p p p p p p"),
      ("park\n", "Retry", "p p p p p p p p"),
      ("y\n", "Turn 3", "p p"),
      ("undo\n", "Turn 1", ""),
      ("oops\n", "Turn 1", ""),
      ("quit\n", "To be continued", ""),
    ] {
      seen = if typed == "" { 0 } else { game.stdout().size }
      game.type_text(typed)
      expect becomes_true(1s, () => game.stdout()[seen..].contains(question))
      expect read_file("comic.svg") == printed_by("play --seed 6 {moves}")
      write_file("comic.svg", "scribbled on")
    }

    expect game.wait_for_exit(1s) == 0
  })
}

test "saving the comic doesn't change what a challenge prints" with scenarios {
  typed = "park\n".repeat(7)
  with_tool(() => {
    printed = transcript("--as mo --crater twins", typed)
    expect transcript("--as mo --crater twins -o comic.svg", typed) == printed
    expect read_file("comic.svg") == printed_by("play --crater twins {moves_in(printed).join(" ")}")
  })
}

test "a challenge whose comic can't be saved exits with 3" with scenarios {
  with_tool(() => {
    unsaved = run_command("challenge -o missing/comic.svg", input: "e1\n")
    expect unsaved.exit_code == 3 and unsaved.stdout == "" and unsaved.stderr.contains("missing")
  })
}
