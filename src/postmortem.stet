// Finds where the loser threw the match away, and the escape that they missed.
import random
import ./computer
import ./duel { Duel }
import ./rules { Ending, Move, Player, is_legal }
import ./solver { Solver, forces_win, is_level, one_move_settles, wins_after }

// `at` is the index of the move that lost, and `escape` is one that wouldn't have. With best
// play, the escape leads to the ending `missed`.
pub data Blunder { loser: Player, at: Size, escape: Move, missed: Ending }

// Whether the winner had a forced win in the match's position `first`, and in every later one.
pub spec fn is_decided_from(duel: Duel, winner: Player, first: Int) -> Bool {
  every i in first..duel.positions.size { forces_win(duel.day, duel.positions[i], winner) }
}

// Returns the loser's last chance. It's none if nobody has lost, or if the loser never had one.
pub fn find_blunder(duel: Duel) -> Blunder? {
  claim if result is some(blunder) { is_last_chance(duel, blunder) }
  claim if result is some(blunder) {
    every player: Player {
      (blunder.missed == :won(player))
        == wins_after(duel.day, duel.positions[blunder.at], blunder.escape, player)
    }
  }

  claim if result is none and duel.now().ending() is some(:won(winner)) {
    is_decided_from(duel, winner, 0)
  }

  claim never panics except ["deep recursion"]
  claim terminates

  some(:won(winner)) = duel.now().ending() else return none
  var solver = Solver(duel.day)
  for at in reverse 0..duel.moves.size {
    position = duel.positions[at]
    if solver.can_force_win(position, winner) { continue }

    // If this had been the winner's turn, the move that was played would have forced the win.
    proof if position.mover() == winner {
      one_move_settles(duel.day, position, winner, duel.moves[at])
    }

    // Of the best moves, prefer one that looks good too, since it makes a better picture.
    tempting = computer.most_tempting(duel.day, position, solver.best_moves(position), :perfect)
    return Blunder {
      loser: winner.rival(),
      at,
      escape: tempting[0],
      missed: solver.verdict(position),
    }
  }

  none
}

// The loser was to move, and had a legal escape. After the move that they made instead, the winner
// had a forced win for the rest of the match.
pub spec fn is_last_chance(duel: Duel, blunder: Blunder) -> Bool {
  winner = blunder.loser.rival()
  duel.now().ending() == :won(winner)
    and blunder.at < duel.moves.size
    and duel.positions[blunder.at].mover() == blunder.loser
    and is_legal(duel.day, duel.positions[blunder.at], blunder.escape)
    and not wins_after(duel.day, duel.positions[blunder.at], blunder.escape, winner)
    and is_decided_from(duel, winner, blunder.at + 1)
}

// Returns the rest of the match as it might have gone: the escape, and then best play by both.
pub fn Blunder.what_if(self, duel: Duel) -> Duel {
  claim result.day == duel.day and result.positions[0] == duel.positions[@at]
  claim result.moves.first() == @escape
  claim result.now().is_over()
  claim every player: Player {
    (result.now().ending() == :won(player))
      == wins_after(duel.day, duel.positions[@at], @escape, player)
  }

  var line = Duel(duel.day, duel.positions[@at]), rng = random.new(0)
  line.play(@escape) catch _ { panic("an escape is legal") }
  computer.finish(edit line, :perfect, :perfect, edit rng)
  line
}

// The line that's shown after an escape ends as was promised, and never in the loser's defeat.
pub proof fn the_escape_saves_the_loser(duel: Duel) {
  claim if find_blunder(duel) returns some(blunder) {
    if blunder.what_if(duel) returns line {
      line.now().ending() == blunder.missed and line.now().ending() != :won(blunder.loser.rival())
    }
  }
}

// A match that began level has a blunder exactly when it has a loser.
pub proof fn every_defeat_has_a_flag(duel: Duel) {
  require is_level(duel.day, duel.positions[0])
  claim (find_blunder(duel) is not none) == (duel.now().ending() is some(:won(_)))
}
