import ./crater { squares }
import ./fixtures { dawn, sample_count, scripted_duel, steady_day, two_lanes }
import ./rules { Player }

fn played(map: Str, pip: Str, mo: Str, moves: Str) -> Duel {
  scripted_duel(steady_day(map, :east, 1), dawn(pip, mo), moves)
}

test "a lost race is told, with its blunder" {
  expect story(played(two_lanes, "a1", "a4", "p p e2 p p p p p")) == """
      a b c d e
    1 P . . . .
    2 # # # # #
    3 # # # # #
    4 M . . . .
    Dust: Pip 4, Mo 4
    Forecast: E1 E1 E1 E1 E1 E1 E1 E1 E1 E1 E1 E1 E1 E1

     1. Pip parks, and a lump falls on b1.
     2. Mo parks, and a lump falls on b4.
     3. Pip drives 2 east, and kicks up 1 lump.
     4. Mo parks, and a lump falls on b4.
     5. Pip parks, and a lump falls on d1.
     6. Mo parks, and a lump falls on b4.
     7. Pip parks, and a lump falls on d1.
     8. Mo parks, and a lump falls on b4.
    Mo is spotless, and calls home!
    Moves: park park e2 park park park park park
    Pip threw it away on turn 3, by driving 2 east.
    The escape was parking, which keeps a forced win for Pip.
    Best play: park park park park park

    """
}

test "hits, bounces, shelter and clean drives are told" {
  text = story(played("..... o.... ..... .....", "d1", "e2", "p p s1 n1 w2 s1 p"))
  expect text.contains(" 1. Pip parks, and a lump lands on Mo!\n")
  expect text.contains(" 2. Mo parks. The lump bounces straight back.\n")
  expect text.contains(" 3. Pip drives 1 south.\n")
  expect text.contains(
    " 7. Pip parks, but a rock keeps the wind off.\nTo be continued. It's Mo's turn."
  )
}

test "the analysis rates every legal move" {
  expect analysis(played(two_lanes, "a1", "a4", "p p")) == """
      a b c d e
    1 P 1 . . .
    2 # # # # #
    3 # # # # #
    4 M 1 . . .
    Dust: Pip 3, Mo 3
    Forecast: E1 E1 E1 E1 E1 E1 E1 E1 E1 E1 E1 E1

    It's Pip's turn. With best play it's a forced win for Pip.
      park  a forced win for Pip
      e1    a forced win for Mo
      e2    a forced win for Mo
      e3    a forced win for Mo

    """
}

test "the board shows the position, and the gusts that are still to come" {
  (_, duel) = fixtures.sample(each(0..sample_count))
  for position in duel.positions {
    lines = board(duel.day, position).lines()
    for square in squares {
      shown = lines[1 + square.y].words().get(1 + square.x) else panic("a row is too short")
      expect (shown == "P") == (square == position.pip.square)
      expect (shown == "M") == (square == position.mo.square)
      expect (shown == "o") == (duel.day.crater.at(square) == :rock)
      expect (shown == "#") == (duel.day.crater.at(square) == :rim)
      expect (shown.to_int() else 0) == position.fallen_on(square)
    }

    expect lines[5] == "Dust: Pip {position.pip.dust}, Mo {position.mo.dust}"
    var forecast = "Forecast:"
    for turn, gust in duel.day.forecast {
      if turn >= position.turns_played {
        forecast.add(" {gust.toward.name[..1].upper_ascii()}{gust.strength}")
      }
    }

    expect lines.get(6) == if position.is_over() { none } else { forecast[..] }
  }
}

test "a turn is told by what it really changed" {
  (_, duel) = fixtures.sample(each(0..sample_count))
  for at, move in duel.moves {
    (before, after) = (duel.positions[at], duel.positions[at + 1])
    (mover, rival) = (before.mover(), before.mover().rival())
    told = turn(duel.day, before, move)
    expect told.starts_with(
      if move is :drive(way, distance) {
        "{mover.title} drives {distance} {way}"
      } else {
        "{mover.title} parks"
      }
    )

    gained = after.rover(mover).dust - before.rover(mover).dust
    expect told.contains(if gained > 0 { "kicks up {gained} lump" } else { "kicks up" })
      == (gained > 0)
    expect told.contains("lands on {rival.title}")
      == (after.rover(rival).dust > before.rover(rival).dust)
    for square in squares {
      expect told.contains("falls on {square.label()}")
        == (after.fallen_on(square) > before.fallen_on(square))
    }
  }
}

test "the story names the winner and the loser, or whose turn it is" {
  (_, duel) = fixtures.sample(each(0..sample_count))
  (told, end) = (story(duel), duel.now())
  blunder = postmortem.find_blunder(duel)
  expect told.contains("It's a draw.") == (end.ending() == :draw)
  for player in Player.all {
    expect told.contains("{player.title} is spotless") == (end.rover(player).dust == 0)
    expect told.contains("It's {player.title}'s turn")
      == (not end.is_over() and end.mover() == player)
    expect told.contains("{player.title} threw it away") == (blunder?.loser == player)
    expect told.contains("keeps a forced win for {player.title}")
      == (blunder?.missed == :won(player))
  }

  expect told.contains("keeps a draw") == (blunder?.missed == :draw)
}

// What the solver's proved answers come to, in a reader's words.
fn worth(day: Day, position: Position) -> Text {
  var solver = Solver(day)
  winner =
    Player.all.first_where(player => solver.can_force_win(position, player)) else return "a draw"
  "a forced win for {winner.title}"
}

test "the analysis gives the position and each legal move its own worth" {
  (_, whole) = fixtures.sample(each(0..sample_count))
  var duel = Duel(whole.day, whole.positions[0])
  for move in whole.moves {
    now = duel.now()
    var expected = "It's {now.mover().title}'s turn. With best play it's {worth(duel.day, now)}.\n"
    for next in now.legal_moves(duel.day) {
      expected.add(
        "  {notation.write(next).pad_end(5)} {worth(duel.day, now.after(duel.day, next))}\n"
      )
    }

    expect analysis(duel).cut_text("\n\n").1 == expected
    duel.play(move)
  }
}

test "a reader who plays the story's best play never changes what the match is worth" {
  (_, duel) = fixtures.sample(each(0..sample_count))
  found = postmortem.find_blunder(duel) else return
  told = story(duel)
  (_, some(words)) = told.cut_text("Best play: ") else panic("the story has no best play")
  line = scripted_duel(duel.day, duel.positions[found.at], words)
  expect line.moves.first() == found.escape and line.now().is_over()
  for position in line.positions {
    expect told.contains("which keeps {worth(duel.day, position)}.")
  }
}
