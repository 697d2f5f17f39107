// Deals the crater, the forecast and the starting squares.
import random
import ./crater { Direction, Site }
import ./duel { Duel }
import ./rules { Day, Gust, Player, Position, sunset }
import ./solver { Solver, forces_win }

// Returns a match that hasn't begun. Most random days favor one rover, so it keeps dealing until it
// has one that's a draw with best play.
pub fn fair_start(site: Site, edit rng: random.Rng) -> Duel {
  // Nobody has lost before they've moved.
  claim every player: Player { not forces_win(result.day, result.now(), player) }

  crater = site.crater()
  loop {
    day = Day { crater, forecast: forecast(edit rng) }
    squares = rng.sample(crater.floor(), 2)
    start = Position.at_dawn(squares[0], squares[1])
    var solver = Solver(day)
    if solver.verdict(start) == :draw and is_tense(edit solver, start) { return Duel(day, start) }
  }
}

// Many days are fair only because nobody has time to get clean. On a tense one, each rover can go
// wrong on its very first turn.
fn is_tense(edit solver: Solver, start: Position) -> Bool {
  day = solver.day
  can_go_wrong(edit solver, start)
    and solver.best_moves(start).all(move => can_go_wrong(edit solver, start.after(day, move)))
}

fn can_go_wrong(edit solver: Solver, position: Position) -> Bool {
  solver.best_moves(position).size < position.legal_moves(solver.day).size
}

// The wind holds for about one turn in three, and otherwise swings to a new direction.
fn forecast(edit rng: random.Rng) -> [Gust; sunset] {
  var gusts = [Gust { toward: :north, strength: 1 }; sunset], heading = rng.below(4)
  for edit gust in gusts {
    gust = Gust { toward: Direction.all[heading], strength: rng.between(2, 3) }
    if rng.below(3) > 0 { heading = (heading + rng.between(1, 3)) % 4 }
  }

  gusts
}
