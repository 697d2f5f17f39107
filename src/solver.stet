// Works out exactly who can force a win, by searching all the way to sunset.
import ./rules { Day, Ending, Move, Player, Position, is_legal, sunset }

pub spec fn forces_win(day: Day, position: Position, player: Player) -> Bool {
  wins_within(day, position, player, sunset - position.turns_played)
}

// What a forced win is. On their own turn the player needs one move that keeps it, and on the
// rival's turn it has to hold against every reply.
pub spec fn wins_within(day: Day, position: Position, player: Player, turns: Int) -> Bool {
  decreases turns

  if turns <= 0 or position.is_over() { return position.rover(player).dust == 0 }
  if position.mover() == player {
    any move: Move {
      position.after_if_legal(day, move) is some(next) and wins_within(day, next, player, turns - 1)
    }
  } else {
    every move: Move {
      if is_legal(day, position, move) {
        position.after_if_legal(day, move) is some(next)
          and wins_within(day, next, player, turns - 1)
      }
    }
  }
}

// Whether the move is legal, and leaves the player with a forced win.
pub spec fn wins_after(day: Day, position: Position, move: Move, player: Player) -> Bool {
  position.after_if_legal(day, move) is some(next) and forces_win(day, next, player)
}

// Whether it's a draw with best play.
pub spec fn is_level(day: Day, position: Position) -> Bool {
  every player: Player { not forces_win(day, position, player) }
}

// Whether the player has kept any forced win that they had, and hasn't handed their rival one.
pub spec fn is_no_worse(day: Day, before: Position, after: Position, player: Player) -> Bool {
  (if forces_win(day, before, player) { forces_win(day, after, player) })
    and (if forces_win(day, after, player.rival()) { forces_win(day, before, player.rival()) })
}

// A Solver is for one day, and remembers its answers.
pub type Solver { pub readonly day: Day, known: Map<(Position, Player), Bool> }
  claim every key, wins in @known { wins == forces_win(@day, key.0, key.1) }

pub fn Solver.new(day: Day) -> Solver { Solver { day, known: Map() } }

pub fn Solver.can_force_win(edit self, position: Position, player: Player) -> Bool {
  claim result == forces_win(@day, position, player)
  claim @day == old @day
  claim terminates
  decreases sunset - position.turns_played

  if position.ending() is some(ending) { return ending == :won(player) }
  if position.rover(player).dust > turns_left(position, player) {
    proof too_dusty_to_win(@day, position, player)
    return false
  }

  if @known.get((position, player)) is some(wins) { return wins }

  // The mover looks for one move that goes their way.
  wanted = position.mover() == player
  var wins = not wanted
  moves = position.legal_moves(@day)
  for at, move in moves {
    invariant every tried in moves[..at] { wins_after(@day, position, tried, player) != wanted }

    next = position.after_if_legal(@day, move) else panic("a listed move is legal")
    if @can_force_win(next, player) == wanted {
      proof one_move_settles(@day, position, player, move)
      wins = wanted
      break
    }
  }

  proof if wins != wanted { all_moves_settle(@day, position, player) }
  @known[(position, player)] = wins
  wins
}

// Returns how the match ends if neither rover makes a mistake.
pub fn Solver.verdict(edit self, position: Position) -> Ending {
  claim every player: Player {
    (result == :won(player)) == forces_win(@day, position, player)
  }

  claim @day == old @day

  proof one_winner(@day, position)
  if @can_force_win(position, :pip) { return :won(:pip) }
  if @can_force_win(position, :mo) { :won(:mo) } else { :draw }
}

// Whether the move is legal, and neither throws away a forced win nor hands the rival one.
pub spec fn gives_nothing_away(day: Day, position: Position, move: Move) -> Bool {
  is_legal(day, position, move) and every player: Player {
    wins_after(day, position, move, player) == forces_win(day, position, player)
  }
}

pub fn Solver.best_moves(edit self, position: Position) -> List<Move> {
  claim every move in result { gives_nothing_away(@day, position, move) }
  claim every move: Move {
    if gives_nothing_away(@day, position, move) { result.has(move) }
  }

  claim result.is_empty() == position.is_over()
  claim @day == old @day

  verdict = @verdict(position)
  var best = List<Move>()
  moves = position.legal_moves(@day)
  for at, move in moves {
    // Of the moves so far, `best` has just those that give nothing away.
    invariant every kept in best { gives_nothing_away(@day, position, kept) }
    invariant every tried in moves[..at] {
      if gives_nothing_away(@day, position, tried) { best.has(tried) }
    }

    next = position.after_if_legal(@day, move) else panic("a listed move is legal")
    if @verdict(next) == verdict { best.push(move) }
  }

  proof if best.is_empty() { no_best_move_means_over(@day, position) }
  best
}

fn turns_left(position: Position, player: Player) -> Int {
  turns = sunset - position.turns_played
  if position.mover() == player { (turns + 1) / 2 } else { turns / 2 }
}

// One move settles a forced win if it goes the mover's way.
pub proof fn one_move_settles(day: Day, position: Position, player: Player, move: Move) {
  require is_legal(day, position, move)
  require wins_after(day, position, move, player) == (position.mover() == player)
  claim forces_win(day, position, player) == (position.mover() == player)
}

// If no move goes the mover's way, that settles it too.
proof fn all_moves_settle(day: Day, position: Position, player: Player) {
  require not position.is_over()
  require every move: Move {
    if is_legal(day, position, move) {
      wins_after(day, position, move, player) != (position.mover() == player)
    }
  }

  claim forces_win(day, position, player) != (position.mover() == player)
}

// The verdict already counts on the mover's best move, so no move leaves their rival worse off.
pub proof fn no_move_helps_its_mover(day: Day, position: Position, move: Move) {
  require is_legal(day, position, move)
  claim position.after_if_legal(day, move) is some(next)
    and is_no_worse(day, position, next, position.mover().rival())
}

// A rover sheds at most one lump a turn, which lets the search stop early.
proof fn too_dusty_to_win(day: Day, position: Position, player: Player) {
  require position.rover(player).dust > turns_left(position, player)
  claim not forces_win(day, position, player)
  decreases sunset - position.turns_played

  if position.is_over() { return }
  prove every move: Move { not wins_after(day, position, move, player) } by {
    if position.after_if_legal(day, move) is some(next) { too_dusty_to_win(day, next, player) }
  }

  if position.mover() == player {
    all_moves_settle(day, position, player)
  } else {
    one_move_settles(day, position, player, :park)
  }
}

// The solver can't promise a win to both rovers.
pub proof fn one_winner(day: Day, position: Position) {
  claim not (forces_win(day, position, :pip) and forces_win(day, position, :mo))
  decreases sunset - position.turns_played

  if position.is_over() { return }
  mover = position.mover()
  if forces_win(day, position, mover.rival()) {
    prove every move: Move {
      if is_legal(day, position, move) { not wins_after(day, position, move, mover) }
    } by {
      if position.after_if_legal(day, move) is some(next) { one_winner(day, next) }
    }
  }
}

// While the match is on, some move keeps the verdict, since the verdict comes from the moves.
proof fn no_best_move_means_over(day: Day, position: Position) {
  require every move: Move { not gives_nothing_away(day, position, move) }
  claim position.is_over()

  if position.is_over() { return }
  mover = position.mover()
  if forces_win(day, position, mover.rival()) {
    one_winner(day, position)
    keeps_the_verdict(day, position, :park)
    return
  }

  player = if forces_win(day, position, mover) { mover } else { mover.rival() }
  prove every move: Move {
    if is_legal(day, position, move) {
      wins_after(day, position, move, player) != (player == mover)
    }
  } by {
    if wins_after(day, position, move, player) == (player == mover) {
      keeps_the_verdict(day, position, move)
    }
  }

  all_moves_settle(day, position, player)
}

// A move can only make things worse for its mover, so one that doesn't gives nothing away.
proof fn keeps_the_verdict(day: Day, position: Position, move: Move) {
  require is_legal(day, position, move)

  spec mover = position.mover()

  require if forces_win(day, position, mover) {
    wins_after(day, position, move, mover)
  } else {
    forces_win(day, position, mover.rival()) or not wins_after(day, position, move, mover.rival())
  }

  claim gives_nothing_away(day, position, move)

  if position.after_if_legal(day, move) is some(next) { one_winner(day, next) }
}
