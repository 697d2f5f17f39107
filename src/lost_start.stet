// When a challenge is refused. Whoever follows the hints must never lose, but a handicap can lose
// them the match before they can move, and then there's no hint to follow.
import ./duel { Duel }
import ./rules { Player }
import ./solver { Solver, forces_win }

// The failure for a challenge that's refused.
pub data NoChance {
  player: Player,
  computer_opened: Bool,  // If so, a rival of another skill might open differently.
}

// Whether the player has yet to move, and is already lost. A player who has made a move from such a
// start wasn't following a hint, and may play on.
pub fn is_lost_start(duel: Duel, player: Player) -> Bool {
  claim result == not (has_moved(duel, player) or started_with_a_chance(duel, player))

  // The rival's opening move can't take away a chance that the player had at dawn.
  claim if result { forces_win(duel.day, duel.positions[0], player.rival()) }

  if duel.positions[..duel.moves.size].any(before => before.mover() == player) { return false }

  var solver = Solver(duel.day)
  solver.can_force_win(duel.now(), player.rival())
}

// Whether any of the match's moves is the player's.
pub spec fn has_moved(duel: Duel, player: Player) -> Bool {
  any i in 0..duel.moves.size { duel.positions[i].mover() == player }
}

// The index of the position in which the player first moves, or would have. Until the rival has
// opened the match there's no such position, so dawn stands in for it. That lets a claim speak of
// an empty opening too.
pub spec fn first_turn(duel: Duel, player: Player) -> Size {
  if duel.positions[0].mover() == player or duel.moves.is_empty() { 0 } else { 1 }
}

// Whether the rival had no forced win on the player's first turn. A player who starts without a
// chance may still be given one later.
pub spec fn started_with_a_chance(duel: Duel, player: Player) -> Bool {
  not forces_win(duel.day, duel.positions[first_turn(duel, player)], player.rival())
}

// Whether the rival had already won when the player's first turn was due.
pub spec fn lost_without_a_turn(duel: Duel, player: Player) -> Bool {
  duel.positions[first_turn(duel, player)].ending() == :won(player.rival())
}
