// Deals the forecast and the starting squares for a given crater, and applies a handicap.
import random
import ./crater { Direction, Site, Square }
import ./duel { Duel }
import ./handicap { Handicap, full_load }
import ./rules { Day, Gust, Move, Player, Position, sunset }
import ./solver { Solver, gives_nothing_away, is_level, wins_after }

// Returns a match that hasn't begun. Most random days favor one rover, so it keeps dealing until it
// has one that's a draw with best play.
pub fn fair_start(site: Site, edit rng: random.Rng) -> Duel {
  // Nobody has lost before they've moved.
  claim result.moves.is_empty() and is_level(result.day, result.now())

  // It's dawn in the site's crater. Pip goes first, and the rovers are on the floor, equally dusty.
  claim result.day.crater == site.crater()
  claim result.now().turns_played == 0 and result.now().mover() == :pip
  claim every player: Player {
    rover = result.now().rover(player)
    rover.dust == full_load and result.day.crater.at(rover.square) == :floor
  }

  claim both_can_lose(result.day, result.now())

  crater = site.crater()
  loop {
    day = Day { crater, forecast: forecast(edit rng) }
    squares = rng.sample(crater.floor(), 2)
    start = Position.at_dawn(squares[0], squares[1])
    var solver = Solver(day)
    if solver.verdict(start) == :draw and is_tense(edit solver, start) { return Duel(day, start) }
  }
}

// Returns the same day and starting squares with a handicap. It's applied after the deal, since a
// deal that took it into account would settle on another day. So this one may not be a draw.
pub fn with_handicap(fair: Duel, dust: Handicap) -> Duel {
  claim result.day == fair.day and result.moves.is_empty() and result.now().turns_played == 0
  claim every player: Player {
    result.now().rover(player).square == fair.positions[0].rover(player).square
  }

  // Each rover has its own lumps, and there are no others.
  claim result.now().pip.dust == dust.pip and result.now().mo.dust == dust.mo
  claim every square: Square { result.now().fallen_on(square) == 0 }

  start = fair.positions[0]
  Duel(fair.day, Position.at_dawn(start.pip.square, start.mo.square, dust))
}

// The mover has a losing move. So has their rival, after any move that keeps the match level.
pub spec fn both_can_lose(day: Day, start: Position) -> Bool {
  has_a_losing_move(day, start) and every move: Move {
    if start.after_if_legal(day, move) is some(next) and is_level(day, next) {
      has_a_losing_move(day, next)
    }
  }
}

pub spec fn has_a_losing_move(day: Day, position: Position) -> Bool {
  opaque

  any move: Move { wins_after(day, position, move, position.mover().rival()) }
}

// Many days are fair only because nobody has time to get clean. On a tense one, each rover can go
// wrong on its very first turn.
fn is_tense(edit solver: Solver, start: Position) -> Bool {
  claim if result and is_level(old solver.day, start) { both_can_lose(old solver.day, start) }

  day = solver.day
  if not can_go_wrong(edit solver, start) { return false }
  best = solver.best_moves(start)
  for at, move in best {
    invariant solver.day == day
    invariant every tried in best[..at] {
      if start.after_if_legal(day, tried) is some(next) and is_level(day, next) {
        has_a_losing_move(day, next)
      }
    }

    next = start.after_if_legal(day, move) else panic("a best move is legal")
    if not can_go_wrong(edit solver, next) { return false }
  }

  // The best moves are all of those that keep the match level.
  prove every move: Move {
    if is_level(day, start)
        and start.after_if_legal(day, move) is some(next)
        and is_level(day, next) {
      best.has(move)
    }
  } by {
    prove gives_nothing_away(day, start, move)
  }

  true
}

fn can_go_wrong(edit solver: Solver, position: Position) -> Bool {
  claim if result and is_level(solver.day, position) { has_a_losing_move(solver.day, position) }
  claim solver.day == old solver.day

  best = solver.best_moves(position)
  position.legal_moves(solver.day).any(move => not best.has(move))
}

// The wind holds for about one turn in three, and otherwise swings to a new direction.
fn forecast(edit rng: random.Rng) -> [Gust; sunset] {
  var gusts = [Gust { toward: :north, strength: 1 }; sunset], heading = rng.below(4)
  for edit gust in gusts {
    gust = Gust { toward: Direction.all[heading], strength: rng.between(2, 3) }
    if rng.below(3) > 0 { heading = (heading + rng.between(1, 3)) % 4 }
  }

  gusts
}
