// The crumbs that a flying lump leaves. Rocks stop lumps, so a trail must never seem to cross one.
// Each has a bold curve for open ground, and a tight one that keeps to the squares that the lump
// really passed over.
import markup
import ./clay { Area, Point, scene_width }
import ./crater { Crater, Direction, Square, squares }

// A cubic Bézier curve, by its control points.
type Curve = [Point; 4]

// A flight to `end`, which is a point on the square `to`. One that goes north or south bows
// sideways, so that it doesn't hide the rovers.
pub fn lob(crater: Crater, from: Square, wind: Direction, to: Square, end: Point) -> Html {
  start = clay.deck(from)
  middle = halfway(start, end)
  side = if start.x < scene_width / 2 { 1 } else { -1 }
  bend = if start.x == end.x { middle.moved(85 * side, -15) } else { middle.moved(0, -80) }

  // The lump goes straight downwind until it's level with `to`, which may be one square aside.
  level =
    clay.deck(if wind.dx == 0 { Square { ..to, x: from.x } } else { Square { ..to, y: from.y } })
  tight: Curve = if end == clay.ground(to) {
    arch = if wind.dx == 0 { middle.moved(40 * side, 0) } else { middle.moved(0, -18) }
    [start, arch, arch, end]
  } else {
    // It comes up to a face from below, since a head overlaps any rock that's behind it.
    bow = if start.x == end.x { 40 * side } else { 0 }
    dip = if wind == :south { 0 } else { 20 }

    // Going north, it leans toward its target to get around the thrower's own face.
    lean = if wind == :north { 45 * (end.x - start.x).sign() } else { 0 }
    [start, halfway(start, level).moved(bow + lean, 0), level.moved(bow, dip), end]
  }

  draw(crater, [start, bend, bend, end], tight)
}

fn halfway(a: Point, b: Point) -> Point { Point { x: (a.x + b.x) / 2, y: (a.y + b.y) / 2 } }

// A loop out to the rock or the rim, and back to the rover's face.
pub fn rebound(crater: Crater, square: Square, wind: Direction) -> Html {
  (start, end) = (clay.deck(square), clay.head(square))
  wall = start.moved(wind.dx * 75, wind.dy * 85 - 14)
  (dx, dy) = (wind.dy.abs() * 55, wind.dx.abs() * 40)
  (out, back) = tight_loop(wind)
  draw(
    crater,
    [start, wall.moved(dx, dy), wall.moved(-dx, -dy), end],
    [start, start.moved(out.0, out.1), start.moved(back.0, back.1), end],
  )
}

// The middle control points of a loop that turns at the edge of its square, from the rover's deck.
table tight_loop(wind: Direction) -> ((Int, Int), (Int, Int)) {
  :north => ((125, -42), (-115, 22))
  :east  => ((41, 45), (47, 8))
  :south => ((115, 42), (-115, 46))
  :west  => ((-41, 45), (-47, 8))
}

const steps = 11

// A row of ever larger crumbs.
fn draw(crater: Crater, bold: Curve, tight: Curve) -> Html {
  curve = if is_near_a_rock(crater, bold) { tight } else { bold }
  var crumbs = List<Html>()
  for t in 2..steps {
    at = along(curve, t)
    crumbs.push("<circle cx='{at.x}' cy='{at.y}' r='{(1.6 + 0.36 * F64(t)).to_fixed(1)}'/>")
  }

  "<g fill='#ff8a24' stroke='#fff4dc' stroke-width='1.3'>{crumbs}</g>"
}

// Where the lump is after `t` of its steps.
fn along(curve: Curve, t: Int) -> Point {
  [a, b, c, d] = curve
  u = steps - t
  x = u * u * u * a.x + 3 * u * u * t * b.x + 3 * u * t * t * c.x + t * t * t * d.x
  y = u * u * u * a.y + 3 * u * u * t * b.y + 3 * u * t * t * c.y + t * t * t * d.y
  Point { x: x / steps.pow(3), y: y / steps.pow(3) }
}

// It looks in the whole box around the curve, since an arch that misses a rock can still seem to
// hop over it.
fn is_near_a_rock(crater: Crater, curve: Curve) -> Bool {
  var box = Area.around(curve[0], 0)
  for t in 0..=steps { box = box.joined(Area.around(along(curve, t), 6)) }
  squares.any(square => crater.at(square) == :rock and clay.rock_area(square).overlaps(box))
}
