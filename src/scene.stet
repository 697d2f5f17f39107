// The picture in each panel of the comic.
import markup
import ./clay { Area, Mood, Moods, Point, scene_width }
import ./commentary { Event }
import ./crater { Direction, Square, squares }
import ./flag { Flag }
import ./rules { Day, Distance, Move, Position }
import ./trail

const horizon = 104

// The crater, with nothing happening in it.
pub fn still(day: Day, position: Position, moods: Moods = Moods {}, flag: Flag? = none) -> Html {
  "{backdrop(position)}{flagged(clay.pieces(day.crater, position, moods), flag)}"
}

fn flagged(picture: Html, flag: Flag?) -> Html {
  if flag is some(planted) { "{planted.paint()}{picture}{planted.draw()}" } else { picture }
}

fn backdrop(position: Position) -> Html {
  "{clay.landscape(position.turns_played, scene_width, horizon)}<use href='#crater'/>"
}

// How the mover and its rival take an event, and what it sounds like.
table reaction(event: Event) -> (Mood, Mood, Str) {
  :sheltered => (:glum, :smug, "zzz")
  :bounced   => (:splatted, :smug, "BOING!")
  :hit       => (:smug, :splatted, "SPLAT!")
  :fell      => (:smug, :glum, "plop")
  :drove     => (:calm, :calm, "vroom")
  :kicked_up => (:splatted, :smug, "FWUMP!")
}

// Something that shares a turn's picture, and that the noise has to keep clear of.
pub type Overlay =
  | flag(Flag)   // The solver's flag, which is drawn with the picture.
  | label(Area)  // The room for words that the caller adds afterward.

fn Overlay.area(self) -> Area {
  match self {
    :flag(planted) => planted.area()
    :label(area) => area
  }
}

// The crater just after a move, with the marks that the move left.
pub fn turn(day: Day, before: Position, move: Move, overlay: Overlay? = none) -> Html {
  after = before.after(day, move)
  (own, rival, sound) = reaction(commentary.event(day, before, move))
  pieces = clay.pieces(day.crater, after, Moods.of(before.mover(), own, rival))
  marks = match move {
    :park => gust_marks(day, before)
    :drive(direction, distance) => drive_marks(before, direction, distance)
  }

  action: Html = "{marks.under}{pieces}{marks.over}"
  flag: Flag? = if overlay is some(:flag(planted)) { planted } else { none }
  "{backdrop(after)}{flagged(action, flag)}{noise(sound, marks.loudest, after, overlay?.area())}"
}

// What's drawn under the pieces and over them, and the square that the noise comes from.
type Marks { under: Html, over: Html, loudest: Square }

fn gust_marks(day: Day, before: Position) -> Marks {
  wind = before.gust(day).toward
  from = before.rover(before.mover()).square
  target = before.rover(before.mover().rival()).square
  under = breezes(wind, from)
  match before.flight(day) {
    :sheltered => Marks { under, over: "", loudest: from }
    :bounced => Marks { under, over: trail.rebound(day.crater, from, wind), loudest: from }
    :hit => Marks { under, over: trail.hit(day.crater, from, wind, target), loudest: target }
    :fell(square) => Marks { under, over: trail.fall(day.crater, from, square), loudest: square }
  }
}

// Draws the wind on its way to a square, and passing on either side.
fn breezes(wind: Direction, square: Square) -> Html {
  spots = [(-58, 0), (-22, -56), (-10, 58)].map(((along, across)) => {
    clay.center(square)
      .moved(wind.dx * along + wind.dy * across, wind.dy * along + wind.dx * across)
  })

  "<g class='clay'>{spots.map(at => breeze(at, wind))}</g>"
}

fn breeze(at: Point, wind: Direction) -> Html {
  "<use href='#breeze' transform='translate({at.x} {at.y}) rotate({clay.degrees(wind)}) scale(.8)'/>"
}

// Tire tracks, and a puff wherever dust was lying.
fn drive_marks(before: Position, direction: Direction, distance: Distance) -> Marks {
  from = before.rover(before.mover()).square
  path =
    List.filled_by(distance, i => from.toward(direction, i + 1) else panic("the drive is legal"))
  start = clay.center(from)
  end = clay.center(path[distance - 1])
  length = (end.x - start.x).abs() + (end.y - start.y).abs()

  // The arrow stops short of the rover, whose head is in the way of one from the north.
  tip = length - if direction == :south { 66 } else { 52 }
  var puffs = List<Html>()
  for square in path {
    at = clay.center(square)
    if before.fallen_on(square) > 0 {
      puffs.push(
        "<use href='#puff' x='{at.x - 27}' y='{at.y + 16}'/><use href='#puff' x='{at.x + 27}' y='{at.y + 12}'/>"
      )
    }
  }

  under: Html = """
    <path transform="translate({start.x} {start.y}) rotate({clay.degrees(direction)})" d="M-20-15H{length}M-20 15H{length}" stroke="#9c6a3f" stroke-width="9" stroke-dasharray="4 4"/>
    <g class="clay {before.mover()}"><path class="line" transform="translate({start.x} {start.y}) rotate({clay.degrees(direction)})" d="M{tip - length + 36} 0H{tip}m-9-9l10 9l-10 9" stroke="currentColor" stroke-width="7"/></g>
    """
  Marks { under, over: "{puffs}", loudest: path[distance - 1] }
}

// Writes a noise next to its square, wherever that's farthest from covering a rover or a lump.
fn noise(sound: Str, square: Square, position: Position, reserved: Area?) -> Html {
  size = if sound.ends_with("!") { 23 } else { 17 }
  var busy = squares.filter(dusty => position.fallen_on(dusty) > 0).map(dusty => clay.ground(dusty))
  busy.extend([clay.deck(position.pip.square), clay.deck(position.mo.square)])

  // Each spot is at the back of a row, clear of the squares' labels, which are at the front.
  spots = [(0, 53), (76, -7), (-76, -7), (70, 53), (-70, 53), (0, -67)]
    .map(((dx, dy)) => clay.center(square).moved(dx, dy))
    .filter(at => 50 <= at.x <= scene_width - 50)
    .filter(at => not (reserved is some(area) and area.overlaps(noise_area(sound, size, at))))
  at = spots.max_by(spot => clearance(spot, busy))
    else panic("there's always room above a square or below it")
  "<text class='noise' font-size='{size}' transform='translate({at.x} {at.y}) rotate(-7)'>{sound}</text>"
}

// The room that a noise takes, with its tilt. The font is the reader's, so it's a generous guess.
fn noise_area(sound: Str, size: Int, at: Point) -> Area {
  half = sound.size * size * 2 / 5
  Area { top_left: at.moved(-half, -size - 4), bottom_right: at.moved(half, 11) }
}

// The distance from a word to the nearest busy point, as far as it matters.
fn clearance(word: Point, busy: [Point]) -> Int {
  var nearest = 50
  for point in busy {
    nearest = min(nearest, max((word.x - point.x).abs() - 25, (word.y - point.y).abs()))
  }

  nearest
}
