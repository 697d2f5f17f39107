// Taking moves back in a challenge, by an undo or by a retry after a defeat.
import server/scenarios
import ../main { transcript, with_tool }

test "undo takes back a move at a time, and supplied ones too" with scenarios {
  with_tool(() => {
    expect transcript(
      "--seed 14 --crater doughnut --rival dozy park park",
      "park\nundo\nhint\npark\nundo\nundo\nundo\n",
    ) == """
      You are Pip. Type a move, hint, undo or quit.
       1. Pip parks, and a lump falls on a2.
       2. Mo parks, and a lump falls on d4.

        a b c d e
      1 # . . . #
      2 1 . o M .
      3 P . o . .
      4 # . . 1 #
      Dust: Pip 3, Mo 3
      Forecast: E3 S3 E2 S3 W3 E3 S2 S2 S3 E2 E2 N3
      Turn 3, Pip: park n1 e1
       3. Pip parks, and a lump falls on b3.
       4. Mo parks, and a lump falls on d4.

        a b c d e
      1 # . . . #
      2 1 . o M .
      3 P 1 o . .
      4 # . . 2 #
      Dust: Pip 2, Mo 2
      Forecast: E2 S3 W3 E3 S2 S2 S3 E2 E2 N3
      Turn 5, Pip: park n1 e1
      Back to turn 3.

        a b c d e
      1 # . . . #
      2 1 . o M .
      3 P . o . .
      4 # . . 1 #
      Dust: Pip 3, Mo 3
      Forecast: E3 S3 E2 S3 W3 E3 S2 S2 S3 E2 E2 N3
      Turn 3, Pip: park n1 e1
      Hint (draw): e1
      Turn 3, Pip: park n1 e1
       3. Pip parks, and a lump falls on b3.
       4. Mo parks, and a lump falls on d4.

        a b c d e
      1 # . . . #
      2 1 . o M .
      3 P 1 o . .
      4 # . . 2 #
      Dust: Pip 2, Mo 2
      Forecast: E2 S3 W3 E3 S2 S2 S3 E2 E2 N3
      Turn 5, Pip: park n1 e1
      Back to turn 3.

        a b c d e
      1 # . . . #
      2 1 . o M .
      3 P . o . .
      4 # . . 1 #
      Dust: Pip 3, Mo 3
      Forecast: E3 S3 E2 S3 W3 E3 S2 S2 S3 E2 E2 N3
      Turn 3, Pip: park n1 e1
      Back to turn 1.

        a b c d e
      1 # . . . #
      2 . . o M .
      3 P . o . .
      4 # . . . #
      Dust: Pip 4, Mo 4
      Forecast: N3 S2 E3 S3 E2 S3 W3 E3 S2 S2 S3 E2 E2 N3
      Turn 1, Pip: park n1 e1
      Nothing to undo.
      Turn 1, Pip: park n1 e1
      To be continued. It's Pip's turn.

      """
  })
}

test "Mo has nothing to undo before it has moved, and quit stops" with scenarios {
  with_tool(() => {
    expect transcript("--seed 1 --as mo --rival perfect e1", "undo\nhint\nw1\nquit\npark\n") == """
      You are Mo. Type a move, hint, undo or quit.
       1. Pip drives 1 east.

        a b c d e
      1 . . P # #
      2 . o . # #
      3 . . . M .
      4 . . . o .
      Dust: Pip 4, Mo 4
      Forecast: W3 N3 N2 N2 N2 E3 E2 N3 N2 E3 E3 E3 N3
      Turn 2, Mo: park e1 w1 w2
      Nothing to undo.
      Turn 2, Mo: park e1 w1 w2
      Hint (win): w1 w2
      Turn 2, Mo: park e1 w1 w2
       2. Mo drives 1 west.
       3. Pip drives 1 west.

        a b c d e
      1 . P . # #
      2 . o . # #
      3 . . M . .
      4 . . . o .
      Dust: Pip 4, Mo 4
      Forecast: N2 N2 N2 E3 E2 N3 N2 E3 E3 E3 N3
      Turn 4, Mo: park n1 e1 s1 w1 n2 e2 w2
      To be continued. It's Mo's turn.
      Moves: e1 w1 w1

      """
  })
}

test "a loser may retry from the flagged turn" with scenarios {
  with_tool(() => {
    expect transcript("--seed 6 park park park park park park", "hint\npark\ny\nhint\nquit\n")
      == """
        You are Pip. Type a move, hint, undo or quit.
         1. Pip parks. The lump bounces straight back.
         2. Mo parks, and a lump falls on c3.
         3. Pip parks, and a lump falls on a1.
         4. Mo parks, and a lump falls on a4.
         5. Pip parks, and a lump falls on c3.
         6. Mo parks, and a lump falls on a4.

          a b c d e
        1 1 . P # #
        2 . o . # #
        3 M . 2 . .
        4 2 . . o .
        Dust: Pip 2, Mo 1
        Forecast: S3 S3 S3 S2 W2 E3 W3 W2
        Turn 7, Pip: park s1 w1 s2 w2 s3
        Hint: nothing saves you now.
        Turn 7, Pip: park s1 w1 s2 w2 s3
         7. Pip parks, and a lump falls on c4.
         8. Mo parks, and a lump falls on a4.
        Mo is spotless, and calls home!
        Moves: park park park park park park park park
        Pip threw it away on turn 3, by parking.
        The escape was driving 2 west, which keeps a draw.
        Best play: w2 e2 e2 park park w2 s2 park park park park park
        Retry from turn 3? (y/n)
        Back to turn 3.

          a b c d e
        1 . . P # #
        2 . o . # #
        3 M . 1 . .
        4 . . . o .
        Dust: Pip 4, Mo 3
        Forecast: W2 S2 S2 S2 S3 S3 S3 S2 W2 E3 W3 W2
        Turn 3, Pip: park s1 w1 s2 w2
        Hint (draw): w2
        Turn 3, Pip: park s1 w1 s2 w2
        To be continued. It's Pip's turn.
        Moves: park park

        """
  })
}

test "an opening that ends in defeat offers a retry, which may be declined" with scenarios {
  with_tool(() => {
    expect transcript("--seed 4 park park park park park park park park", "n\nhint\n") == """
      You are Pip. Type a move, hint, undo or quit.
       1. Pip parks, and a lump falls on e2.
       2. Mo parks, and a lump falls on c2.
       3. Pip parks. The lump bounces straight back.
       4. Mo parks, and a lump falls on d4.
       5. Pip parks. The lump bounces straight back.
       6. Mo parks, and a lump falls on c1.
       7. Pip parks, and a lump falls on e2.
       8. Mo parks, and a lump falls on c2.
      Mo is spotless, and calls home!
      Moves: park park park park park park park park
      Pip threw it away on turn 1, by parking.
      The escape was driving 1 west, which keeps a draw.
      Best play: w1 park park park park park e2 park park w2 park park park park
      Retry from turn 1? (y/n)

      """
  })
}

test "only y accepts a retry, and any other answer stops without a word" with scenarios {
  lost = "--seed 4 p p p p p p p p"
  declined = each("yes", "undo", "hint", "park", "quit")
  with_tool(() => {
    expect transcript(lost, "{declined}\ny\n") == transcript(lost, "")
    expect transcript(lost, "\n Y \n").contains("(y/n)\nBack to turn 1.\n")
  })
}

test "y is just a typo when no retry is offered" with scenarios {
  with_tool(() => { expect transcript("", "y") == transcript("", "jump") })
}
