// --dust, in every command. Challenges that it decides from the start are in lost_starts.tests.
import server/scenarios { CommandResult, read_file, run_command }
import ../fixtures { handicaps }
import ../main { moves_in, printed_by, story, transcript, with_tool }
import ../reader

test "the help describes --dust" with scenarios {
  with_tool(() => {
    help = printed_by("{each("", "play", "watch", "solve", "challenge")} --help")
    line = help.lines().first_where(line => line.contains("--dust P,M")) else panic("it's missing")
    expect line.ends_with("each from 1 to 4 (4,4 by default)")
  })
}

test "a --dust that can't be used is refused, and nothing is saved" with scenarios {
  command = each("play -o comic.svg", "watch -o comic.svg", "solve", "challenge -o comic.svg")
  with_tool(() => {
    for dust in "0,4 5,4 4,0 4,5 3 3,4,4 3, ,4 34 3.4 03,4 +3,4 -3,4 a,4 ٣,4".words() {
      expect run_command("{command} --dust {dust}") == CommandResult {
        exit_code: 2,
        stderr: "eat-my-dust: --dust has to be two digits from 1 to 4 with a comma between them, such as 3,4 (see --help)\n",
      }
    }

    expect read_file("comic.svg") is none
  })
}

test "--dust 4,4 changes nothing" with scenarios {
  command = each("play e1 park", "watch", "watch -o comic.svg", "solve park", "challenge --as mo")
  with_tool(() => {
    expect run_command("{command} --seed 1 --dust 4,4") == run_command("{command} --seed 1")
  })
}

test "with --dust 4,4, the story starts with four lumps each" with scenarios {
  with_tool(() => {
    expect story("play --seed 1 --dust 4,4 e1 park") == """
        a b c d e
      1 . P . # #
      2 . o . # #
      3 . . . M .
      4 . . . o .
      Dust: Pip 4, Mo 4
      Forecast: S2 W3 N3 N2 N2 N2 E3 E2 N3 N2 E3 E3 E3 N3

       1. Pip drives 1 east.
       2. Mo parks, and a lump falls on a3.
      To be continued. It's Pip's turn.
      Moves: e1 park

      """
  })
}

test "--dust changes only the board's dust, and the comic has just those lumps" with scenarios {
  (day, dust) = (each("--seed 1", "--seed 14 --crater doughnut"), each(handicaps))
  with_tool(() => {
    expect story("play {day} --dust {dust}")
      == story("play {day}").replace("Dust: Pip 4, Mo 4", "Dust: Pip {dust.pip}, Mo {dust.mo}")

    dawn = reader.read(printed_by("--dust {dust} play {day}")).panels[0]
    lumps = dawn.pieces().filter(piece => piece.starts_with("lump"))
    expect lumps
      == List.filled(dust.mo, Text("lump on mo")) + List.filled(dust.pip, Text("lump on pip"))
    expect dawn.scores() == ["pip: Pip {dust.pip}", "mo: Mo {dust.mo}"]
  })
}

test "a cleaner rover can drive farther from its first turn" with scenarios {
  with_tool(() => {
    expect story("play --seed 14 --dust 3,4 e3 park") == """
        a b c d e
      1 . . . # #
      2 . o . # #
      3 . P . . .
      4 . . M o .
      Dust: Pip 3, Mo 4
      Forecast: W2 N2 E2 E2 W3 W3 S2 S2 W2 N2 E3 N3 S3 W3

       1. Pip drives 3 east.
       2. Mo parks, and a lump falls on c2.
      To be continued. It's Pip's turn.
      Moves: e3 park

      """
  })
}

test "a handicapped match replays from its moves and the same --dust" with scenarios {
  dust = each(handicaps)
  with_tool(() => {
    moves = moves_in(story("watch --seed 1 --dust {dust}")).join(" ")
    expect printed_by("play --seed 1 {moves} --dust {dust}") == read_file("comic.svg")
  })
}

test "a rover that never had a chance gets no flag" with scenarios {
  with_tool(() => {
    expect story("play --seed 45 --dust 1,4 park")
      .ends_with("Pip is spotless, and calls home!\nMoves: park\n")
    expect read_file("comic.svg") is some(comic)
      and reader.read(comic).panels.all(panel => panel.count("#flag") == 0)
  })
}

test "solve rates the moves with the lumps that --dust gives" with scenarios {
  with_tool(() => {
    expect printed_by("solve --dust 3,4") == """
        a b c d e
      1 # . . . #
      2 P . o . .
      3 . . . . .
      4 # M . . #
      Dust: Pip 3, Mo 4
      Forecast: S3 S3 S3 W2 S2 E3 W2 N3 W3 E3 W3 E3 W3 W2

      It's Pip's turn. With best play it's a draw.
        park  a forced win for Mo
        e1    a draw
        s1    a forced win for Mo

      """
    expect printed_by("solve --seed 1 --dust 3,4") == """
        a b c d e
      1 . P . # #
      2 . o . # #
      3 . . . M .
      4 . . . o .
      Dust: Pip 3, Mo 4
      Forecast: S2 W3 N3 N2 N2 N2 E3 E2 N3 N2 E3 E3 E3 N3

      It's Pip's turn. With best play it's a forced win for Pip.
        park  a forced win for Mo
        e1    a forced win for Mo
        w1    a forced win for Pip

      """
  })
}

test "with a head start, the first hint can be a win, even against a perfect rival" with scenarios {
  with_tool(() => {
    expect transcript("--seed 1 --dust 3,4 --rival perfect", "hint\nquit\n") == """
      You are Pip. Type a move, hint, undo or quit.

        a b c d e
      1 . P . # #
      2 . o . # #
      3 . . . M .
      4 . . . o .
      Dust: Pip 3, Mo 4
      Forecast: S2 W3 N3 N2 N2 N2 E3 E2 N3 N2 E3 E3 E3 N3
      Turn 1, Pip: park e1 w1
      Hint (win): w1
      Turn 1, Pip: park e1 w1
      To be continued. It's Pip's turn.

      """
  })
}

test "a challenge is resumed and undone with its handicap" with scenarios {
  with_tool(() => {
    expect transcript("--seed 14 --dust 4,3 --as mo e1 park park", "undo\nhint\nquit\n") == """
      You are Mo. Type a move, hint, undo or quit.
       1. Pip drives 1 east.
       2. Mo parks, and a lump lands on Pip!
       3. Pip parks, and a lump falls on e3.

        a b c d e
      1 . . . # #
      2 . o . # #
      3 . . P . 1
      4 . . M o .
      Dust: Pip 4, Mo 2
      Forecast: E2 W3 W3 S2 S2 W2 N2 E3 N3 S3 W3
      Turn 4, Mo: park w1 w2
      Back to turn 2.

        a b c d e
      1 . . . # #
      2 . o . # #
      3 . . P . .
      4 . . M o .
      Dust: Pip 4, Mo 3
      Forecast: N2 E2 E2 W3 W3 S2 S2 W2 N2 E3 N3 S3 W3
      Turn 2, Mo: park w1 w2
      Hint (draw): park w1 w2
      Turn 2, Mo: park w1 w2
      To be continued. It's Mo's turn.
      Moves: e1

      """
  })
}

test "a handicapped challenge's comic is play's, with the same --dust" with scenarios {
  with_tool(() => {
    printed = transcript("--dust 3,4 -o comic.svg", "park\n".repeat(7))
    expect read_file("comic.svg") == printed_by("play --dust 3,4 {moves_in(printed).join(" ")}")
  })
}
