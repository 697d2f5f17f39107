// The rules of the duel. Only this module can make a Position, so the driver, the computer players
// and the solver all move by `Position.after`.
import ./crater { Crater, Direction, Square, ahead, aside, is_on_the_way, square_count }
import ./handicap { Handicap, full_load }

pub const panel_count = 6
const max_dust = 2 * full_load

// The sun sets after this many turns, so each rover gets half of them.
pub const sunset = 14

pub type Dust = Int where 0 <= it <= max_dust
pub type TurnCount = Int where 0 <= it <= sunset
pub type Distance = Int where 1 <= it <= panel_count
pub type Strength = Int where 1 <= it <= 3

pub table Player | title: Str {
  pip            | "Pip"
  mo             | "Mo"
}

pub fn Player.rival(self) -> Player {
  if self == :pip { :mo } else { :pip }
}

// Turns are counted from 0.
pub fn mover_on(turn: Int) -> Player {
  if turn % 2 == 0 { :pip } else { :mo }
}

// A gust carries a lump up to `strength` squares.
pub data Gust { toward: Direction, strength: Strength }

// All that stays the same during a match. The forecast has a gust for each turn.
pub data Day { crater: Crater, forecast: [Gust; sunset] }

pub type Move = park | drive(Direction, Distance)
pub type Ending = won(Player) | draw

pub data Rover { square: Square, dust: Dust }

// Each lump covers a panel, and any more pile up on top.
pub fn Rover.clean_panels(self) -> Int { max(panel_count - @dust, 0) }

pub type Position {
  pub readonly turns_played: TurnCount,
  pub readonly pip: Rover,
  pub readonly mo: Rover,
  pub readonly fallen: [Dust; square_count],
}
  // All of the dust would fit on one rover, or on one square.
  claim @pip.dust + @mo.dust + @fallen.sum() <= max_dust
  // There can't be two winners.
  claim @pip.dust > 0 or @mo.dust > 0
  // The rovers never crash.
  claim @pip.square != @mo.square

pub spec fn Position.total_dust(self) -> Int { @pip.dust + @mo.dust + @fallen.sum() }

pub fn Position.at_dawn(pip: Square, mo: Square, dust: Handicap = Handicap {}) -> Position {
  require pip != mo

  // Lumps that are left off are nowhere in the crater.
  claim result.total_dust() == dust.pip + dust.mo

  Position {
    turns_played: 0,
    pip: Rover { square: pip, dust: dust.pip },
    mo: Rover { square: mo, dust: dust.mo },
    fallen: [0; square_count],
  }
}

pub fn Position.mover(self) -> Player {
  // The forecast's badges are colored by mover_on, so the two have to agree.
  claim result == mover_on(@turns_played)

  if @turns_played % 2 == 0 { :pip } else { :mo }
}

pub fn Position.rover(self, player: Player) -> Rover {
  if player == :pip { @pip } else { @mo }
}

pub fn Position.fallen_on(self, square: Square) -> Dust { @fallen[square.index()] }

// Returns none while the match goes on. Getting spotless on the very last turn still wins.
pub fn Position.ending(self) -> Ending? {
  claim every player: Player { (result == :won(player)) == (@rover(player).dust == 0) }
  claim if @turns_played == sunset { result is not none }
  claim if result == :draw { @turns_played == sunset }

  if @pip.dust == 0 { return :won(:pip) }
  if @mo.dust == 0 { return :won(:mo) }
  if @turns_played == sunset { :draw } else { none }
}

pub fn Position.is_over(self) -> Bool {
  // The other claims lean on this, so it's stated without any helper.
  claim result == (@pip.dust == 0 or @mo.dust == 0 or @turns_played == sunset)

  @ending() is not none
}

pub fn Position.gust(self, day: Day) -> Gust {
  require not @is_over()

  day.forecast[@turns_played]
}

pub table Refusal | reason: Str {
  over            | "the match is over"
  too_far         | "the rover has too few clean panels to drive that far"
  rim             | "the rim is in the way"
  rock            | "a rock is in the way"
  rival           | "the other rover is in the way"
}

// The rule of the road, for claims. A rover may always park while the match is on. It may drive one
// square for each clean panel, over floor that its rival isn't on.
pub spec fn is_legal(day: Day, position: Position, move: Move) -> Bool {
  if position.is_over() { return false }
  :drive(direction, distance) = move else return true
  rover = position.rover(position.mover())
  distance + rover.dust <= panel_count and every steps in 1..=distance {
    rover.square.toward(direction, steps) is some(square)
      and day.crater.at(square) == :floor
      and square != position.rover(position.mover().rival()).square
  }
}

// Returns why the mover can't make this move, or none if it can.
pub fn Position.refusal(self, day: Day, move: Move) -> Refusal? {
  claim (result is none) == is_legal(day, self, move)
  claim never panics
  claim terminates

  if @is_over() { return :over }
  :drive(direction, distance) = move else return none
  rover = @rover(@mover())
  if distance > rover.clean_panels() { return :too_far }

  for steps in 1..=distance {
    square = rover.square.toward(direction, steps) else return :rim
    match day.crater.at(square) {
      :rim => return :rim
      :rock => return :rock
      :floor => if square == @rover(@mover().rival()).square { return :rival }
    }
  }

  none
}

pub fn Position.allows(self, day: Day, move: Move) -> Bool { @refusal(day, move) is none }

// Parking comes first.
pub fn Position.legal_moves(self, day: Day) -> List<Move> {
  claim every move: Move { result.has(move) == is_legal(day, self, move) }

  every_move().filter(move => @allows(day, move))
}

fn every_move() -> List<Move> {
  claim every move: Move { result.has(move) }

  var moves: List<Move> = [:park]
  for distance in 1..=panel_count {
    moves.extend([
      :drive(:north, distance),
      :drive(:east, distance),
      :drive(:south, distance),
      :drive(:west, distance),
    ])
  }

  moves
}

// What the gust does with a lump of a parked rover's dust.
pub type Flight =
  | sheltered     // A rock kept the wind off, so the lump stays put.
  | bounced       // It hit a rock or the rim at once, and came straight back.
  | hit           // It landed on the rival.
  | fell(Square)  // It landed on the ground.

// Whether the gust can carry a lump over this square: it's straight downwind, within the gust's
// strength, and there's only floor on the way.
pub spec fn is_in_reach(crater: Crater, from: Square, gust: Gust, square: Square) -> Bool {
  is_on_the_way(from, square, gust.toward, gust.strength) and every passed: Square {
    if is_on_the_way(from, passed, gust.toward, ahead(from, square, gust.toward)) {
      crater.at(passed) == :floor
    }
  }
}

// Whether a lump would fly over or right beside a rover on `target` that has no shelter.
pub spec fn is_in_the_line_of_fire(
  crater: Crater,
  from: Square,
  gust: Gust,
  target: Square,
) -> Bool {
  not crater.shelters(target, gust.toward) and any square: Square {
    is_in_reach(crater, from, gust, square)
      and ahead(square, target, gust.toward) == 0
      and aside(square, target, gust.toward) <= 1
  }
}

// The rule of the wind, for claims. Just one flight fits it.
pub spec fn is_flight(day: Day, position: Position, flight: Flight) -> Bool {
  if position.is_over() { return false }
  gust = day.forecast[position.turns_played]
  from = position.rover(position.mover()).square
  target = position.rover(position.mover().rival()).square
  if day.crater.shelters(from, gust.toward) { return flight == :sheltered }
  if is_in_the_line_of_fire(day.crater, from, gust, target) { return flight == :hit }
  match flight {
    :sheltered | :hit => false
    :bounced => every square: Square { not is_in_reach(day.crater, from, gust, square) }
    :fell(landing) => is_in_reach(day.crater, from, gust, landing) and every square: Square {
      if is_in_reach(day.crater, from, gust, square) { ahead(landing, square, gust.toward) <= 0 }
    }
  }
}

// Returns what would happen if the mover parked.
pub fn Position.flight(self, day: Day) -> Flight {
  require not @is_over()
  claim every flight: Flight { (result == flight) == is_flight(day, self, flight) }

  gust = @gust(day)
  from = @rover(@mover()).square
  if day.crater.shelters(from, gust.toward) { return :sheltered }

  target = @rover(@mover().rival()).square
  is_exposed = not day.crater.shelters(target, gust.toward)
  var flight = Flight.bounced
  for steps in 1..=gust.strength {
    square = day.crater.floor_toward(from, gust.toward, steps) else break
    if is_exposed and clings(square, gust.toward, target) { return :hit }
    flight = :fell(square)
  }

  flight
}

// Dust is full of static, so a lump clings to a rover that it flies over or right beside.
fn clings(lump: Square, wind: Direction, rover: Square) -> Bool {
  if wind.dx == 0 {
    lump.y == rover.y and (lump.x - rover.x).abs() <= 1
  } else {
    lump.x == rover.x and (lump.y - rover.y).abs() <= 1
  }
}

// Whether the dust has moved just as this flight says, between two positions.
pub spec fn is_blown(before: Position, flight: Flight, after: Position) -> Bool {
  me = before.mover()
  shed = if flight is :hit | :fell(_) { 1 } else { 0 }
  caught = if flight == :hit { 1 } else { 0 }
  after.rover(me).dust == before.rover(me).dust - shed
    and after.rover(me.rival()).dust == before.rover(me.rival()).dust + caught
    and every square: Square {
      after.fallen_on(square)
        == before.fallen_on(square) + if flight == :fell(square) { 1 } else { 0 }
    }
}

// Whether the squares on a drive's way have been swept bare, and the rest of the ground and the
// rival have been left alone. All that has left the ground is on the driver.
pub spec fn is_kicked_up(
  before: Position,
  direction: Direction,
  distance: Int,
  after: Position,
) -> Bool {
  me = before.mover()
  after.rover(me.rival()).dust == before.rover(me.rival()).dust
    and after.rover(me).dust == before.rover(me).dust + before.fallen.sum() - after.fallen.sum()
    and every square: Square {
      is_swept = is_on_the_way(before.rover(me).square, square, direction, distance)
      after.fallen_on(square) == if is_swept { 0 } else { before.fallen_on(square) }
    }
}

// Returns the position that a legal move leads to.
pub fn Position.after(self, day: Day, move: Move) -> Position {
  require @allows(day, move)
  claim never panics
  claim terminates
  claim result.turns_played == @turns_played + 1 and result.mover() != @mover()
  spec me = @mover()

  // The total dust never changes.
  claim result.total_dust() == @total_dust()

  // A turn takes at most one lump off the mover. It never cleans or moves the rival.
  claim result.rover(me).dust >= @rover(me).dust - 1
  claim result.rover(me.rival()).dust >= @rover(me.rival()).dust
  claim result.rover(me.rival()).square == @rover(me.rival()).square
  claim match move {
    :park => result.rover(me).square == @rover(me).square
    :drive(direction, distance) =>
      result.rover(me).square == @rover(me).square.toward(direction, distance)
  }

  // Parking moves one lump to where the wind takes it, if it takes it anywhere, and no other dust.
  claim if move == :park { is_blown(self, @flight(day), result) }

  // Driving kicks all of the dust on the way onto the driver, and moves no other dust.
  claim if move is :drive(direction, distance) { is_kicked_up(self, direction, distance, result) }

  // Whatever the rule of the wind says, dust only ever falls downwind, and on floor.
  claim every square: Square {
    if result.fallen_on(square) > @fallen_on(square) {
      ahead(@rover(me).square, square, @gust(day).toward) > 0 and day.crater.at(square) == :floor
    }
  }

  var mover = @rover(@mover()), rival = @rover(@mover().rival()), fallen = @fallen
  match move {
    :park => match @flight(day) {
      :sheltered | :bounced => {}
      :hit => {
        mover.dust -= 1
        rival.dust += 1
      }
      :fell(square) => {
        mover.dust -= 1
        fallen[square.index()] += 1
      }
    }
    :drive(direction, distance) => for steps in 1..=distance {
      mover.square = @rover(@mover()).square.toward(direction, steps)
        else panic("a legal drive stays on the grid")
      mover.dust += replace(edit fallen[mover.square.index()], 0)
    }
  }

  (pip, mo) = if @mover() == :pip { (mover, rival) } else { (rival, mover) }
  Position { turns_played: @turns_played + 1, pip, mo, fallen }
}

// Like `after`, but returns none for an illegal move. Claims about every move need this form.
pub fn Position.after_if_legal(self, day: Day, move: Move) -> Position? {
  if @allows(day, move) { @after(day, move) } else { none }
}
