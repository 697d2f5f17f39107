import ./scenes { dawn, steady_day }

fn played(map: Str, pip: Str, mo: Str, moves: Str) -> Duel {
  var record = Duel(steady_day(map, :east, 1), dawn(pip, mo))
  for word in moves.words() { record.play(notation.read(word) else panic("not a move")) }
  record
}

const lanes = "..... ##### ##### ....."

test "a lost race is told, with its blunder" {
  expect story(played(lanes, "a1", "a4", "p p e2 p p p p p")) == """
      a b c d e
    1 P . . . .
    2 # # # # #
    3 # # # # #
    4 M . . . .
    Dust: Pip 4, Mo 4
    Forecast: E1 E1 E1 E1 E1 E1 E1 E1 E1 E1 E1 E1 E1 E1

     1. Pip parks, and a lump falls on b1.
     2. Mo parks, and a lump falls on b4.
     3. Pip drives 2 east, and kicks up 1 lump.
     4. Mo parks, and a lump falls on b4.
     5. Pip parks, and a lump falls on d1.
     6. Mo parks, and a lump falls on b4.
     7. Pip parks, and a lump falls on d1.
     8. Mo parks, and a lump falls on b4.
    Mo is spotless, and calls home!
    Moves: park park e2 park park park park park
    Pip threw it away on turn 3, by driving 2 east.
    The escape was parking, which keeps a forced win for Pip.
    Best play: park park park park park

    """
}

test "hits, bounces, shelter and clean drives are told" {
  text = story(played("..... o.... ..... .....", "d1", "e2", "p p s1 n1 w2 s1 p"))
  expect text.contains(" 1. Pip parks, and a lump lands on Mo!\n")
  expect text.contains(" 2. Mo parks. The lump bounces straight back.\n")
  expect text.contains(" 3. Pip drives 1 south.\n")
  expect text.contains(
    " 7. Pip parks, but a rock keeps the wind off.\nTo be continued. It's Mo's turn."
  )
}

test "the analysis rates every legal move" {
  expect analysis(played(lanes, "a1", "a4", "p p")) == """
      a b c d e
    1 P 1 . . .
    2 # # # # #
    3 # # # # #
    4 M 1 . . .
    Dust: Pip 3, Mo 3
    Forecast: E1 E1 E1 E1 E1 E1 E1 E1 E1 E1 E1 E1

    It's Pip's turn. With best play it's a forced win for Pip.
      park  a forced win for Pip
      e1    a forced win for Mo
      e2    a forced win for Mo
      e3    a forced win for Mo

    """
}
