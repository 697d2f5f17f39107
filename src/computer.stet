// The computer's rovers.
import random
import ./duel { Duel }
import ./rules { Day, Move, Position, TurnCount, is_legal, sunset }
import ./solver { Solver, gives_nothing_away, is_no_worse, no_move_helps_its_mover }

// `foresight` is how many turns the rover looks ahead, counting its rival's. A perfect rover asks
// the solver first, and uses its foresight only to choose among the best moves.
pub table Skill | foresight: Int {
  dozy          | 1
  canny         | 3
  perfect       | 3
}

// Plays the rest of the match. The generator chooses among moves that look equally good.
pub fn finish(edit duel: Duel, pip: Skill, mo: Skill, edit rng: random.Rng) {
  claim duel.now().is_over()
  claim duel.continues(old duel)
  claim never panics except ["deep recursion"]
  claim terminates

  // A perfect rover wins if it could force a win, and only loses if its rival could.
  claim if pip == :perfect { is_no_worse(duel.day, (old duel).now(), duel.now(), :pip) }
  claim if mo == :perfect { is_no_worse(duel.day, (old duel).now(), duel.now(), :mo) }

  var solver = Solver(duel.day)
  while not duel.now().is_over() {
    // Moves are only added, and a perfect Pip has given nothing away so far.
    invariant solver.day == duel.day and duel.continues(old duel)
    invariant if pip == :perfect { is_no_worse(duel.day, (old duel).now(), duel.now(), :pip) }

    // The same goes for Mo.
    invariant if mo == :perfect { is_no_worse(duel.day, (old duel).now(), duel.now(), :mo) }
    decreases sunset - duel.now().turns_played

    skill = if duel.now().mover() == :pip { pip } else { mo }
    move = choose(edit solver, duel.now(), skill, edit rng)
    proof no_move_helps_its_mover(duel.day, duel.now(), move)
    duel.play(move) catch _ { panic("the computer only chooses legal moves") }
  }
}

// Returns the move that `finish` would begin with, if it were given this generator. It draws from a
// copy, so the same question always gets the same answer.
pub fn next_move(day: Day, position: Position, skill: Skill, rng: random.Rng) -> Move {
  require not position.is_over()

  var solver = Solver(day), own_rng = copy rng
  choose(edit solver, position, skill, edit own_rng)
}

fn choose(edit solver: Solver, position: Position, skill: Skill, edit rng: random.Rng) -> Move {
  require not position.is_over()
  claim is_legal(solver.day, position, result)
  claim if skill == :perfect { gives_nothing_away(solver.day, position, result) }
  claim solver.day == old solver.day

  day = solver.day
  moves = if skill == :perfect { solver.best_moves(position) } else { position.legal_moves(day) }

  rng.choice(most_tempting(day, position, moves, skill)) else panic("a rover can always park")
}

// Returns those of the moves that look best with this skill's foresight.
pub fn most_tempting(day: Day, position: Position, moves: [Move], skill: Skill) -> List<Move> {
  proved require every move in moves { is_legal(day, position, move) }
  claim every move in result { moves.has(move) }
  claim result.is_empty() == moves.is_empty()

  scored = moves.map(move => (move, -promise(day, position.after(day, move), skill.foresight - 1)))
  top = scored.map(((_, score)) => score).max()
  scored.filter_map(((move, score)) => if score == top { move } else { none })
}

// This is more than any lead in dust.
const winning_promise = 100

// Returns how much cleaner than its rival the mover can expect to be, some turns from now.
fn promise(day: Day, position: Position, turns: TurnCount) -> Int {
  claim result.abs() <= winning_promise + turns
  decreases turns

  mover = position.mover()

  // Only the rover that has just moved can have won, and sooner is better.
  if position.ending() is some(:won(_)) { return -winning_promise - turns }
  if turns == 0 or position.is_over() {
    return position.rover(mover.rival()).dust - position.rover(mover).dust
  }

  moves = position.legal_moves(day)
  prove moves.has(:park)
  moves.map(move => -promise(day, position.after(day, move), turns - 1)).max()
    else panic("a rover can always park")
}
