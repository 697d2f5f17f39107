// Places the plasticine props, which are modeled in props.svg.
import markup
import ./crater { Crater, Direction, Square, squares }
import ./rules { Dust, Player, Position, TurnCount, panel_count, sunset }

pub const props: Html = embed "props.svg"

// The size of a panel's picture.
pub const scene_width = 440
pub const scene_height = 436

pub data Point { x: Int, y: Int }

pub fn Point.moved(self, dx: Int, dy: Int) -> Point { Point { x: @x + dx, y: @y + dy } }

pub data Area { top_left: Point, bottom_right: Point }

pub fn Area.around(middle: Point, reach: Int) -> Area {
  Area { top_left: middle.moved(-reach, -reach), bottom_right: middle.moved(reach, reach) }
}

// The smallest area that holds both.
pub fn Area.joined(self, other: Area) -> Area {
  Area {
    top_left: Point {
      x: min(@top_left.x, other.top_left.x),
      y: min(@top_left.y, other.top_left.y),
    },
    bottom_right: Point {
      x: max(@bottom_right.x, other.bottom_right.x),
      y: max(@bottom_right.y, other.bottom_right.y),
    },
  }
}

pub fn Area.overlaps(self, other: Area) -> Bool {
  max(@top_left.x, other.top_left.x) < min(@bottom_right.x, other.bottom_right.x)
    and max(@top_left.y, other.top_left.y) < min(@bottom_right.y, other.bottom_right.y)
}

// The crater is seen from the south and above, so its squares look wider than they're deep.
const square_width = 70
const square_depth = 60

pub fn center(square: Square) -> Point {
  Point { x: 80 + square.x * square_width, y: 184 + square.y * square_depth }
}

// How far to rotate a prop that's modeled pointing east.
pub table degrees(direction: Direction) -> Int {
  :east  => 0
  :south => 90
  :west  => 180
  :north => 270
}

// The sky and the plain, at the time of day when this many turns have been played.
pub fn landscape(time: TurnCount, width: Int, horizon: Int) -> Html {
  day_gone = F64(time) / F64(sunset)
  sun_x = 40 + (width - 80) * time / sunset
  sun_y = horizon
    - 22
    - min(horizon - 82, 70) * 4 * time * (sunset - time) / (sunset * sunset)
    + 18 * time / sunset
  """
    <rect width="{width}" height="{horizon + 20}" fill="url(#noon)"/>
    <rect width="{width}" height="{horizon + 20}" fill="url(#dusk)" opacity="{day_gone.powi(3).to_fixed(2)}"/>
    <use href="#sun" x="{sun_x}" y="{sun_y}"/>
    <path class="slab" fill="#c98462" d="M-20 {horizon + 40}v-46q50-26 100-6t110-2t120 0t130-6t140 4t130-2t150 2t140-4t160 4t220 0v56z"/>
    <rect class="slab" x="-20" y="{horizon + 8}" width="{width + 40}" height="{scene_height - horizon + 20}" fill="#a9573d"/>

    """
}

// The rim and the floor. A page defines this once, as #crater, for all of its panels.
pub fn crater_model(crater: Crater) -> Html {
  inside = squares.filter(square => crater.at(square) != :rim)
  tiles = inside.map(square => tile(square))
  """
    <g id="crater">
    <g class="slab" fill="#d38a5c">{inside.map(square => pad(center(square), 28))}</g>
    <g fill="#8a4630">{inside.map(square => pad(center(square).moved(0, -4), 8))}</g>
    <g fill="#d9ae80">{inside.map(square => pad(center(square).moved(0, 1), 4))}</g>
    {tiles}</g>

    """
}

// A square's outline, pressed outward by a margin.
fn pad(at: Point, margin: Int) -> Html {
  "<rect x='{at.x - square_width / 2 - margin}' y='{at.y - square_depth / 2 - margin}' width='{square_width + 2 * margin}' height='{square_depth + 2 * margin}' rx='{14 + margin}'/>"
}

fn tile(square: Square) -> Html {
  at = center(square)
  print = at.moved(square.index() * 13 % 30 - 15, square.index() * 7 % 12 - 6)
  """
    <use href="#tile" x="{at.x}" y="{at.y}"/>
    <use href="#thumbprint" opacity=".5" transform="translate({print.x} {print.y}) rotate({square.index() * 77}) scale(1.5)"/>
    <text x="{at.x + 5}" y="{at.y + 22}" font-size="17" font-weight="bold" fill="#5a2f1c">{square.label()}</text>

    """
}

// Each mood has a face in props.svg.
pub type Mood = calm | smug | glum | splatted | joyful | asleep
pub data Moods { pip: Mood = :calm, mo: Mood = :calm }

pub fn Moods.of(player: Player, own: Mood, rival: Mood) -> Moods {
  if player == :pip { Moods { pip: own, mo: rival } } else { Moods { pip: rival, mo: own } }
}

fn Moods.mood(self, player: Player) -> Mood {
  if player == :pip { @pip } else { @mo }
}

// Where things are on a square. Dust lies at the back, where a rover in front doesn't hide it.
pub fn ground(square: Square) -> Point { center(square).moved(0, -16) }
pub fn wheels(square: Square) -> Point { center(square).moved(0, 19) }
pub fn deck(square: Square) -> Point { wheels(square).moved(0, -32) }
pub fn head(square: Square) -> Point { wheels(square).moved(0, -60) }

// The room that a rock takes.
pub fn rock_area(square: Square) -> Area {
  Area { top_left: center(square).moved(-30, -37), bottom_right: center(square).moved(31, 23) }
}

// The room that a rover's face takes, with any lump that has splatted on it.
pub fn face_area(square: Square) -> Area {
  Area { top_left: head(square).moved(-21, -16), bottom_right: head(square).moved(34, 16) }
}

// Where a square's dust is seen, in a heap or on a rover's panels.
pub fn dust_area(square: Square) -> Area {
  Area { top_left: ground(square).moved(-25, -14), bottom_right: ground(square).moved(25, 14) }
}

// The rocks, fallen dust and rovers, from the back of the crater to the front.
pub fn pieces(crater: Crater, position: Position, moods: Moods) -> Html {
  var placed = List<Html>()
  for square in squares {
    at = center(square)
    if crater.at(square) == :rock { placed.push("<use href='#rock' x='{at.x}' y='{at.y}'/>") }
    placed.push(heap(ground(square), position.fallen_on(square)))
    for player in Player.all {
      if position.rover(player).square == square {
        placed.push(rover(player, position.rover(player).dust, moods.mood(player), wheels(square)))
      }
    }
  }

  "{placed}\n"
}

// Where each lump of a heap goes.
const heap_spots = [(0, 5), (-15, 8), (15, 8), (-8, -3), (8, -3), (0, -12), (-21, -3), (21, -3)]

pub fn heap(at: Point, lumps: Dust) -> Html {
  "{heap_spots[..lumps].map(((dx, dy)) => lump(at.moved(dx, dy), 1.2))}"
}

fn lump(at: Point, scale: F64) -> Html {
  "<use href='#lump' transform='translate({at.x} {at.y}) scale({scale})'/>"
}

// Where each lump on a rover goes. The first six are its panels, and the others are on its head.
const dust_spots = [
  (-19, -36),
  (19, -36),
  (0, -36),
  (-19, -26),
  (19, -26),
  (0, -26),
  (-7, -75),
  (7, -77),
]

// `at` is the ground between its wheels.
pub fn rover(player: Player, dust: Dust, mood: Mood, at: Point) -> Html {
  var panels = List<Html>()
  unsplatted = if mood == :splatted { dust - 1 } else { dust }
  for i, (x, y) in dust_spots[..panel_count] {
    panels.push("<use href='#solar-panel' x='{x}' y='{y}'/>")

    // A lump that's splatted on the face still costs a panel.
    if unsplatted <= i < dust { panels.push("<use href='#smear' x='{x}' y='{y}'/>") }
  }

  lumps = dust_spots[..unsplatted].map(((x, y)) => lump(Point { x, y: y - 1 }, 0.9))
  """
    <g class="{player}" transform="translate({at.x} {at.y})"><use href="#chassis"/>{panels}
    <g transform="translate(0 -60)"><use href="#head-{player}"/><use href="#face-{mood}"/></g>{lumps}</g>
    """
}
