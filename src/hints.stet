// A challenge's hints, and the proof that following them never loses.
import ./duel { Duel }
import ./lost_start { first_turn, lost_without_a_turn, started_with_a_chance }
import ./notation
import ./rules { Day, Move, Player, Position }
import ./solver { Solver, forces_win, gives_nothing_away, no_move_helps_its_mover }

// The mover's best moves, and what they're worth.
pub type Hint = win(List<Move>) | draw(List<Move>) | hopeless

spec fn Hint.lists(self, move: Move) -> Bool {
  match self {
    :win(moves) | :draw(moves) => moves.has(move)
    :hopeless => false
  }
}

pub fn hint(day: Day, position: Position) -> Hint {
  claim (result is :win(_)) == forces_win(day, position, position.mover())
  claim (result == :hopeless) == forces_win(day, position, position.mover().rival())
  claim every move: Move {
    result.lists(move) == (result != :hopeless and gives_nothing_away(day, position, move))
  }

  // There's always a move to follow, unless it's too late.
  claim if result is :win(moves) | :draw(moves) { moves.is_empty() == position.is_over() }

  var solver = Solver(day)
  match solver.verdict(position) {
    :won(winner) if winner == position.mover() => :win(solver.best_moves(position))
    :won(_) => :hopeless
    :draw => :draw(solver.best_moves(position))
  }
}

pub fn Hint.text(self) -> Text {
  match self {
    :win(moves) => "Hint (win): {notation.write_all(moves)}"
    :draw(moves) => "Hint (draw): {notation.write_all(moves)}"
    :hopeless => "Hint: nothing saves you now."
  }
}

// Whoever gets a turn, as `challenge.begin` makes sure, and only makes hinted moves, never loses.
// Their rival may play anything. A lost start has no hinted move, so such a player gets no further
// than that.
pub proof fn following_the_hints_never_loses(duel: Duel, player: Player, turns: Size) {
  require not lost_without_a_turn(duel, player)
  require first_turn(duel, player) <= turns <= duel.moves.size
  require every i in 0..duel.moves.size {
    if duel.positions[i].mover() == player {
      hint(duel.day, duel.positions[i]) returns _
        and hint(duel.day, duel.positions[i]).lists(duel.moves[i])
    }
  }

  claim if started_with_a_chance(duel, player) or turns > first_turn(duel, player) {
    not forces_win(duel.day, duel.positions[turns], player.rival())
  }

  claim duel.positions[turns].ending() != :won(player.rival())
  decreases turns

  if turns == first_turn(duel, player) { return }
  following_the_hints_never_loses(duel, player, turns - 1)
  (before, move) = (duel.positions[turns - 1], duel.moves[turns - 1])

  // A hinted move gives nothing away, and no move of the rival's improves on its best.
  if before.mover() == player {
    prove gives_nothing_away(duel.day, before, move)
  } else {
    no_move_helps_its_mover(duel.day, before, move)
  }
}
