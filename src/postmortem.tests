import ./crater { Site }
import ./fixtures { dawn, random_duel, steady_day, two_lanes }

// A plain race, which Pip wins by parking. After these moves, both rovers park until it's over.
fn race(moves: [Move]) -> Duel {
  var played = Duel(steady_day(two_lanes, :east, 1), dawn("a1", "a4"))
  for move in moves { played.play(move) }
  while not played.now().is_over() { played.play(:park) }
  played
}

test "a joyride throws away a race" {
  played = race([:park, :park, :drive(:east, 2)])
  blunder = find_blunder(played) else panic("Pip lost")
  expect blunder == Blunder { loser: :pip, at: 2, escape: :park, missed: :won(:pip) }
  expect blunder.what_if(played).now().ending() == :won(:pip)
}

test "a mistake that the rival handed back isn't the one that's flagged" {
  played = race([:drive(:east, 1), :drive(:east, 1), :drive(:east, 1)])
  expect find_blunder(played) == Blunder { loser: :pip, at: 2, escape: :park, missed: :won(:pip) }
}

test "there's no flag if the loser never had a chance, or nobody has lost" {
  expect race([]).now().ending() == :won(:pip) and find_blunder(race([])) is none

  drawn = race([:drive(:east, 2), :drive(:east, 2), :drive(:east, 2), :drive(:east, 2)])
  expect drawn.now().ending() == :draw and find_blunder(drawn) is none
  expect find_blunder(Duel(drawn.day, drawn.positions[0])) is none
}

test "the line that follows an escape ends as well as the loser could have forced" (
  site: Site,
  seed: u64,
) {
  played = random_duel(site, seed)
  blunder = find_blunder(played) else return
  line = blunder.what_if(played)
  var solver = Solver(played.day)
  expect line.moves[0] == blunder.escape and blunder.escape != played.moves[blunder.at]
  expect line.now().ending() == solver.verdict(played.positions[blunder.at])
  expect line.now().ending() == blunder.missed and blunder.missed != played.now().ending()
}
