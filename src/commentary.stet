// Puts a match into words, for the terminal and for the comic's captions.
import ./crater { Square, columns, rows }
import ./duel { Duel }
import ./notation
import ./postmortem { Blunder }
import ./rules { Day, Ending, Gust, Move, Position, sunset }
import ./solver { Solver }

// What a turn came to.
pub type Event = sheltered | bounced | hit | fell | drove | kicked_up

pub fn event(day: Day, before: Position, move: Move) -> Event {
  if move != :park {
    return if dust_gained(day, before, move) > 0 { :kicked_up } else { :drove }
  }

  match before.flight(day) {
    :sheltered => :sheltered
    :bounced => :bounced
    :hit => :hit
    :fell(_) => :fell
  }
}

fn dust_gained(day: Day, before: Position, move: Move) -> Int {
  before.after(day, move).rover(before.mover()).dust - before.rover(before.mover()).dust
}

pub fn turn(day: Day, before: Position, move: Move) -> Text {
  mover = before.mover().title
  match move {
    :park => match before.flight(day) {
      :sheltered => "{mover} parks, but a rock keeps the wind off."
      :bounced => "{mover} parks. The lump bounces straight back."
      :hit => "{mover} parks, and a lump lands on {before.mover().rival().title}!"
      :fell(square) => "{mover} parks, and a lump falls on {square.label()}."
    }
    :drive(direction, distance) => {
      drive = "{mover} drives {distance} {direction.name}"
      lumps = dust_gained(day, before, move)
      if lumps == 0 {
        "{drive}."
      } else {
        "{drive}, and kicks up {lumps.with_noun("lump", "lumps")}."
      }
    }
  }
}

pub fn ending(position: Position) -> Text {
  match position.ending() {
    some(:won(winner)) => "{winner.title} is spotless, and calls home!"
    some(:draw) => "The sun sets on two dusty rovers. It's a draw."
    none => "To be continued. It's {position.mover().title}'s turn."
  }
}

// Says how a match ends if both rovers play their best.
fn verdict(best_play: Ending) -> Text {
  match best_play {
    :won(winner) => "a forced win for {winner.title}"
    :draw => "a draw"
  }
}

pub fn blunder(duel: Duel, found: Blunder) -> Text {
  number = duel.positions[found.at].turns_played + 1
  "{found.loser.title} threw it away on turn {number}, by {doing(duel.moves[found.at])}."
}

pub fn escape(found: Blunder) -> Text {
  "The escape was {doing(found.escape)}, which keeps {verdict(found.missed)}."
}

fn doing(move: Move) -> Text {
  match move {
    :park => "parking"
    :drive(direction, distance) => "driving {distance} {direction.name}"
  }
}

// Tells the whole match.
pub fn story(duel: Duel) -> Text {
  "{board(duel.day, duel.positions[0])}\n{turns_from(duel, 0)}{epilogue(duel)}"
}

// The story's numbered lines, from the move with this index onward.
pub fn turns_from(duel: Duel, first: Size) -> Text {
  var text = ""
  for at in first..duel.moves.size {
    before = duel.positions[at]
    number = "{before.turns_played + 1}".pad_start(2)
    text.add("{number}. {turn(duel.day, before, duel.moves[at])}\n")
  }

  text
}

// The rest of the story, from the ending's line onward.
pub fn epilogue(duel: Duel) -> Text {
  var text = "{ending(duel.now())}\n"
  if not duel.moves.is_empty() { text.add("Moves: {notation.write_all(duel.moves)}\n") }
  text + inquest(duel)
}

// Shows the position that a match has reached, and what each move from there is worth.
pub fn analysis(duel: Duel) -> Text {
  now = duel.now()
  var text = board(duel.day, now) + "\n"
  if now.is_over() { return "{text}{ending(now)}\n{inquest(duel)}" }

  var solver = Solver(duel.day)
  text.add("It's {now.mover().title}'s turn. With best play it's {verdict(solver.verdict(now))}.\n")
  for move in now.legal_moves(duel.day) {
    worth = verdict(solver.verdict(now.after(duel.day, move)))
    text.add("  {notation.write(move).pad_end(5)} {worth}\n")
  }

  text
}

fn inquest(duel: Duel) -> Text {
  found = postmortem.find_blunder(duel) else return ""
  line = found.what_if(duel)
  "{blunder(duel, found)}\n{escape(found)}\nBest play: {notation.write_all(line.moves)}\n"
}

// Draws the crater in letters. A digit counts the lumps that have fallen on a square.
pub fn board(day: Day, position: Position) -> Text {
  var text = "  a b c d e\n"
  for y in 0..rows {
    symbols = List.filled_by(columns, x => symbol(day, position, Square { x, y }))
    text.add("{y + 1} {symbols.join(" ")}\n")
  }

  text.add("Dust: Pip {position.pip.dust}, Mo {position.mo.dust}\n")
  if position.is_over() { return text }
  gusts = day.forecast[position.turns_played..sunset].map(gust => forecast_entry(gust))
  "{text}Forecast: {gusts.join(" ")}\n"
}

fn forecast_entry(gust: Gust) -> Text { "{gust.toward.letter.upper_ascii()}{gust.strength}" }

fn symbol(day: Day, position: Position, square: Square) -> Text {
  if square == position.pip.square { return "P" }
  if square == position.mo.square { return "M" }
  lumps = position.fallen_on(square)
  if lumps > 0 { "{lumps}" } else { "{Char(day.crater.at(square).symbol)}" }
}
