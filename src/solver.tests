import ./crater { Site }
import ./fixtures { dawn, random_duel, steady_day, two_lanes }

test "whoever starts wins a plain race" {
  var solver = Solver(steady_day(two_lanes, :east, 1))
  expect solver.verdict(dawn("a1", "a4")) == :won(:pip)
}

test "a turn spent leaving the rim loses that race" {
  var solver = Solver(steady_day(two_lanes, :east, 1))
  expect solver.verdict(dawn("e1", "a4")) == :won(:mo)
}

test "it's a draw if nobody has room to get clean" {
  var solver = Solver(steady_day(two_lanes, :north, 3))
  expect solver.verdict(dawn("a1", "a4")) == :draw
}

// Tries every line of play, with no memory and no shortcuts.
fn plain_verdict(day: Day, position: Position) -> Ending {
  if position.ending() is some(ending) { return ending }
  endings = position.legal_moves(day).map(move => plain_verdict(day, position.after(day, move)))
  if endings.has(:won(position.mover())) { return :won(position.mover()) }
  if endings.has(:draw) { :draw } else { :won(position.mover().rival()) }
}

test "it agrees with a plain search near the end of a match" (site: Site, seed: u64) {
  duel = random_duel(site, seed)
  var solver = Solver(duel.day)
  for position in duel.positions {
    if position.turns_played >= sunset - 4 {
      expect solver.verdict(position) == plain_verdict(duel.day, position)
    }
  }
}
