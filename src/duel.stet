// The match driver, which plays moves and keeps the record that the comic is drawn from.
import ./rules { Day, Move, Position, is_legal, sunset }

// moves[i] leads from positions[i] to positions[i + 1].
pub type Duel {
  pub readonly day: Day,
  pub readonly positions: List<Position>,
  pub readonly moves: List<Move>,
}
  claim @positions.size == @moves.size + 1
  // The record is of legal moves, and of what the rules say that they did.
  claim every i in 0..@moves.size {
    is_legal(@day, @positions[i], @moves[i])
      and @positions[i].after_if_legal(@day, @moves[i]) == @positions[i + 1]
  }
  // The total dust never changes.
  claim every position in @positions { position.total_dust() == @positions[0].total_dust() }
  // No match goes on past sunset.
  claim @moves.size <= @positions[@moves.size].turns_played <= sunset

pub fn Duel.new(day: Day, start: Position) -> Duel { Duel { day, positions: [start], moves: [] } }

pub fn Duel.now(self) -> Position { @positions[@moves.size] }

// Whether this is the same match as `earlier`, with any later moves added.
pub spec fn Duel.continues(self, earlier: Duel) -> Bool {
  @day == earlier.day
    and earlier.moves.is_prefix_of(@moves)
    and earlier.positions.is_prefix_of(@positions)
}

// Fails with the Refusal if the move is illegal.
pub fn Duel.play(edit self, move: Move) {
  claim succeeds == is_legal(@day, (old self).now(), move)
  claim @moves == if succeeds { old @moves + [move] } else { old @moves }
  claim @continues(old self)

  if @now().refusal(@day, move) is some(refusal) { fail refusal }
  @positions.push(@now().after_if_legal(@day, move) else panic("the move wasn't refused"))
  @moves.push(move)
}

// Keeps only the first `count` moves.
pub fn Duel.rewind(edit self, count: Size) {
  require count <= @moves.size
  claim @moves.size == count and (old self).continues(self)

  @moves.truncate(count)
  @positions.truncate(count + 1)
}
