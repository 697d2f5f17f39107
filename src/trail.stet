// The crumbs that a flying lump leaves. Rocks stop lumps, so a trail must never seem to cross one.
// Each has a bold curve for open ground, and a tight one that keeps to the squares that the lump
// really passed over.
import markup
import ./clay { Area, Point, scene_width }
import ./crater { Crater, Direction, Square, squares }

// A cubic Bézier curve, by its control points.
type Curve = [Point; 4]

// A flight straight downwind, to the ground.
pub fn fall(crater: Crater, from: Square, to: Square) -> Html {
  (start, end) = (clay.deck(from), clay.ground(to))
  draw(crater, Arch.bold.between(start, end), Arch.tight.between(start, end))
}

// A flight to the face of the rover on `target`.
pub fn hit(crater: Crater, from: Square, wind: Direction, target: Square) -> Html {
  draw(crater, Arch.bold.between(clay.deck(from), clay.head(target)), swoop(from, wind, target))
}

// How far an arch is pulled from a straight line. Most are pulled up by `height`. One that goes
// straight north or south would hide the rovers, so it's pulled sideways by `bow`, and up by only
// `bow_height`.
table Arch | height: Int | bow: Int | bow_height: Int {
  bold     | 80          | 85       | 15
  tight    | 18          | 40       | 0
}

fn Arch.between(self, start: Point, end: Point) -> Curve {
  height = if start.x == end.x { @bow_height } else { @height }
  bend = halfway(start, end).moved(@sideways(start, end), -height)
  [start, bend, bend, end]
}

// How far to the east a flight bows. It always bows toward the middle of the picture.
fn Arch.sideways(self, start: Point, end: Point) -> Int {
  if start.x != end.x { return 0 }
  if start.x < scene_width / 2 { @bow } else { -@bow }
}

// A swoop comes up to a face from below, since a head overlaps any rock that's behind it.
const swoop_dip = 20

// Going north, it leans toward its target to get around the thrower's own face.
const swoop_lean = 45

// The tight curve of a hit. The lump goes straight downwind until it's level with `target`, which
// may be one square aside.
fn swoop(from: Square, wind: Direction, target: Square) -> Curve {
  (start, end) = (clay.deck(from), clay.head(target))
  passed = if wind.dx == 0 {
    Square { ..target, x: from.x }
  } else {
    Square { ..target, y: from.y }
  }

  level = clay.deck(passed)
  bow = Arch.tight.sideways(start, end)
  dip = if wind == :south { 0 } else { swoop_dip }
  lean = if wind == :north { swoop_lean * (end.x - start.x).sign() } else { 0 }
  [start, halfway(start, level).moved(bow + lean, 0), level.moved(bow, dip), end]
}

fn halfway(a: Point, b: Point) -> Point { Point { x: (a.x + b.x) / 2, y: (a.y + b.y) / 2 } }

// A loop out to the rock or the rim, and back to the rover's face.
pub fn rebound(crater: Crater, square: Square, wind: Direction) -> Html {
  (start, end) = (clay.deck(square), clay.head(square))
  wall = start.moved(wind.dx * 75, wind.dy * 85 - 14)
  (dx, dy) = (wind.dy.abs() * 55, wind.dx.abs() * 40)
  (out, back) = tight_loop(wind)
  draw(
    crater,
    [start, wall.moved(dx, dy), wall.moved(-dx, -dy), end],
    [start, start.moved(out.0, out.1), start.moved(back.0, back.1), end],
  )
}

// The middle control points of a loop that turns at the edge of its square, from the rover's deck.
table tight_loop(wind: Direction) -> ((Int, Int), (Int, Int)) {
  :north => ((125, -42), (-115, 22))
  :east  => ((41, 45), (47, 8))
  :south => ((115, 42), (-115, 46))
  :west  => ((-41, 45), (-47, 8))
}

const steps = 11

// A row of ever larger crumbs.
fn draw(crater: Crater, bold: Curve, tight: Curve) -> Html {
  curve = if is_near_a_rock(crater, bold) { tight } else { bold }
  var crumbs = List<Html>()
  for t in 2..steps {
    at = along(curve, t)
    crumbs.push("<circle cx='{at.x}' cy='{at.y}' r='{(1.6 + 0.36 * F64(t)).to_fixed(1)}'/>")
  }

  "<g fill='#ff8a24' stroke='#fff4dc' stroke-width='1.3'>{crumbs}</g>"
}

// Where the lump is after `t` of its steps.
fn along(curve: Curve, t: Int) -> Point {
  [a, b, c, d] = curve
  u = steps - t
  x = u * u * u * a.x + 3 * u * u * t * b.x + 3 * u * t * t * c.x + t * t * t * d.x
  y = u * u * u * a.y + 3 * u * u * t * b.y + 3 * u * t * t * c.y + t * t * t * d.y
  Point { x: x / steps.pow(3), y: y / steps.pow(3) }
}

// It looks in the whole box around the curve, since an arch that misses a rock can still seem to
// hop over it.
fn is_near_a_rock(crater: Crater, curve: Curve) -> Bool {
  var box = Area.around(curve[0], 0)
  for t in 0..=steps { box = box.joined(Area.around(along(curve, t), 6)) }
  squares.any(square => crater.at(square) == :rock and clay.rock_area(square).overlaps(box))
}
