import ./fixtures { dawn, open_ground, square, steady_day }

fn Position.after_all(self, day: Day, moves: [Move]) -> Position {
  var position = self
  for move in moves { position = position.after(day, move) }
  position
}

test "a lump flies as far as the gust is strong" {
  strength = each(1..=3)
  after = dawn("a1", "e4").after(steady_day(open_ground, :east, strength), :park)
  expect after.pip.dust == 3 and after.mo.dust == 4
  expect after.fallen_on(Square { x: strength, y: 0 }) == 1
}

test "a lump drops in front of a rock or the rim, or bounces back if there's no room" {
  day = steady_day(each("..o.. ..... ..... .....", "..#.. ..... ..... ....."), :east, 3)
  expect dawn("a1", "e4").flight(day) == :fell(square("b1"))
  expect dawn("b1", "e4").flight(day) == :bounced
  expect dawn("e1", "e4").flight(day) == :bounced
  expect dawn("b1", "e4").after(day, :park).pip.dust == 4
}

test "a lump clings to a rival that it flies over or beside" {
  day = steady_day(open_ground, :east, 2)
  hit = crater.squares.filter(
    at => at != square("b2") and dawn("b2", at.label()).flight(day) == :hit
  )
  expect hit.map(at => at.label()) == ["c1", "d1", "c2", "d2", "c3", "d3"]

  after = dawn("b2", "d3").after(day, :park)
  expect after.pip.dust == 3 and after.mo.dust == 5
}

test "a sheltered rover neither loses dust nor gets hit" {
  day = steady_day("..... .o... ..... .....", :east, 3)
  expect dawn("c2", "e2").flight(day) == :sheltered
  expect dawn("a1", "c2").flight(day) == :fell(square("d1"))
}

test "driving kicks up all the dust on the way, and where the rover stops" {
  day = steady_day(open_ground, :east, 1)
  after = dawn("a1", "a4").after_all(day, [:park, :park, :park, :park, :drive(:east, each(1, 3))])
  expect after.pip.dust == 4 and after.fallen_on(square("b1")) == 0
  expect after.fallen_on(square("b4")) == 2
}

test "a drive is refused with its reason" {
  day = steady_day(".#... o.... ..... .....", :east, 1)
  start = dawn("b2", "b4")
  expect start.refusal(day, :drive(:east, 2)) is none
  expect start.refusal(day, :drive(:east, 3)) == :too_far
  expect start.refusal(day, :drive(:north, 1)) == :rim
  expect start.refusal(day, :drive(:west, 1)) == :rock
  expect start.refusal(day, :drive(:south, 2)) == :rival
  expect start.legal_moves(day) == [:park, :drive(:east, 1), :drive(:south, 1), :drive(:east, 2)]
}

test "a rover with a head start can drive farther on its first turn, and win sooner" {
  day = steady_day(open_ground, :east, 1)
  start = dawn("a1", "a4", Handicap { pip: 3, mo: 1 })
  expect start.allows(day, :drive(:east, 3)) and start.refusal(day, :drive(:east, 4)) == :too_far
  expect start.after(day, :park).allows(day, :drive(:east, 4))
  expect start.after_all(day, [:park, :park]).ending() == :won(:mo)
}

test "a rover with every panel covered can only park" {
  day = steady_day(open_ground, :east, 3)
  buried = dawn("c2", "e2").after_all(day, [:park, :park, :park])
  expect buried.mo.dust == 6 and buried.legal_moves(day) == [:park]
}

test "the first to get spotless wins, and nobody moves after that" {
  day = steady_day(open_ground, :east, 1)
  end = dawn("a1", "a4").after_all(day, [Move.park; 7])
  expect end.ending() == :won(:pip) and end.mo.dust == 1
  expect end.refusal(day, :park) == :over and end.legal_moves(day).is_empty()
}

test "sunset calls a draw, unless the last turn wins" {
  day = steady_day(open_ground, :east, 1)
  expect dawn("e1", "e4").after_all(day, [Move.park; 13]).ending() is none
  expect dawn("e1", "e4").after_all(day, [Move.park; 14]).ending() == :draw

  late = dawn("e1", "e4").after_all(day, [Move.park; 5]).after(day, :drive(:west, 1))
  expect late.after_all(day, [Move.park; 8]).ending() == :won(:mo)
}
