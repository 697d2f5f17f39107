// Looks at a comic as its reader would. It knows the props by name, but shares no measurements with
// the code that draws them: a thing is on the square whose tile it stands on, by that tile's label.
import ./svg { Frame, Shape, Spot }

// `tiles` has the center of each tile, as the page models it, by its label.
pub data Page { header: List<Shape>, tiles: Map<Text, Spot>, panels: List<View> }

// One panel. `tiles` and `labels` have where those are on the page, and are empty in a close-up.
pub data View { shapes: List<Shape>, tiles: Map<Text, Spot>, labels: List<Shape> = [] }

pub fn read(comic: Str) -> Page {
  shapes = svg.shapes(comic)
  model = shapes.filter(shape => shape.within.has("crater"))
  tiles = labeled_tiles(model)
  var header = List<Shape>(), panels = List<View>()
  for shape in take shapes {
    if shape.attribute("class") == "panel" { panels.push(View { shapes: [], tiles: Map() }) }
    edit panel = panels.last() else {
      header.push(shape)
      continue
    }

    if shape.name == "#crater" {
      for label, center in tiles { panel.tiles[label] = shape.frame.place(center.x, center.y) }
      panel.labels = model.filter(part => part.name == "text").map(label => placed(label, shape))
    }

    panel.shapes.push(shape)
  }

  Page { header, tiles, panels }
}

// A part of a prop, as it appears where the prop is used.
fn placed(part: Shape, usage: Shape) -> Shape {
  origin = usage.frame.place(part.at().x, part.at().y)
  Shape { ..part, frame: Frame { ..usage.frame, origin }, within: usage.within }
}

fn labeled_tiles(model: [Shape]) -> Map<Text, Spot> {
  labels = model.filter(shape => shape.name == "text")
  Map.of(model.filter(shape => shape.name == "#tile"), tile => {
    label =
      labels.first_where(text => is_on_tile(text.at(), tile.at())) else panic("a tile has no label")
    (label.words, tile.at())
  })
}

// The size of props.svg's #tile, with the crack around it.
fn is_on_tile(spot: Spot, tile: Spot) -> Bool {
  (spot.x - tile.x).abs() < 35.0 and (spot.y - tile.y).abs() < 30.0
}

// Names what's under a spot: a square, or "the plain".
pub fn View.place(self, spot: Spot) -> Text {
  for label, tile in @tiles {
    if is_on_tile(spot, tile) { return label }
  }

  "the plain"
}

// The shapes that the scenery hasn't been painted over.
pub fn View.foreground(self) -> [Shape] {
  scenery = @shapes.find_last_where(shape => shape.name == "#crater" or shape.within.has("slab"))
    else panic("a panel has no scenery")
  @shapes[scenery + 1..]
}

pub fn View.props(self, name: Str) -> List<Shape> {
  @foreground().filter(shape => shape.name == name)
}

// How many times a prop is used, even where the scenery hides it.
pub fn View.count(self, name: Str) -> Int { @shapes.count(shape => shape.name == name) }

// Whether the panel has all of this picture, shape for shape.
pub fn View.shows(self, picture: Str) -> Bool {
  parts = svg.shapes(picture)
  any first in 0..=@shapes.size - parts.size {
    every at in 0..parts.size { @shapes[first + at].is_like(parts[at]) }
  }
}

pub fn mentions(shapes: [Shape], phrase: Str) -> Bool {
  shapes.any(shape => shape.words.contains(phrase))
}

// The rover whose color a shape has.
pub fn owner(shape: Shape) -> Text? {
  shape.within.last_where(name => name == "pip" or name == "mo")
}

// Lists the rocks, rovers and lumps in sorted phrases, such as "lump on mo" and "mo on b2".
pub fn View.pieces(self) -> List<Text> {
  var seen = List<Text>()
  for shape in @foreground() {
    place = @place(shape.at())
    match shape.name {
      "#rock" => seen.push("rock on {place}")
      "#chassis" => seen.push("{owner(shape) else "nobody"} on {place}")
      "#lump" | "#face-splatted" => seen.push("lump on {owner(shape) else place}")
      else => {}
    }
  }

  seen.sorted()
}

// How many of a rover's solar panels have nothing on them. Their rows are 10 apart.
pub fn View.clean_panels(self, rover: Str) -> Int {
  parts = @foreground().filter(shape => owner(shape) == rover)
  parts.count(panel => {
    panel.name == "#solar-panel"
      and parts.count(part => part.name.starts_with("#") and part.at().distance(panel.at()) < 4.0)
        == 1
  })
}

// The compass point that a step on the page is nearest to.
pub fn bearing(step: Spot) -> Str {
  if step.x.abs() > step.y.abs() {
    if step.x > 0.0 { "east" } else { "west" }
  } else {
    if step.y > 0.0 { "south" } else { "north" }
  }
}

// An arrow ends in one of these heads, which point along its own x axis.
fn is_arrow(shape: Shape) -> Bool {
  ["l7 7l-7 7", "l10 9l-10 9"].any(head => shape.attribute("d").ends_with(head))
}

// Lists the badges for gusts from left to right, in phrases such as "mo: north 2".
pub fn gusts(shapes: [Shape]) -> List<Text> {
  arrows = shapes.filter(shape => is_arrow(shape) and shape.attribute("stroke") == "#fff")
  arrows.sorted_by(arrow => arrow.at().x).map(arrow => {
    dots = shapes.count(dot => {
      dot.name == "circle" and owner(dot) == owner(arrow) and dot.at().distance(arrow.at()) < 24.0
    })

    "{owner(arrow) else "nobody"}: {bearing(arrow.frame.axis)} {dots}"
  })
}

// Lists what a move has left in the picture, in sorted phrases such as "tracks from a1 to c1".
pub fn View.marks(self) -> List<Text> {
  var seen = List<Text>()
  for shape in @foreground() {
    heading = bearing(shape.frame.axis)
    if shape.name == "#breeze" { seen.push("breeze blowing {heading}") }
    if shape.name == "#puff" { seen.push("puff on {@place(shape.at())}") }
    if shape.name == "#face-splatted" { seen.push("splat on {owner(shape) else "nobody"}") }
    if is_arrow(shape) and shape.attribute("stroke") == "currentColor" {
      seen.push(
        "{owner(shape) else "nobody"}'s arrow from {@place(shape.at())}, pointing {heading}"
      )
    }

    // Tracks are dashed lines along their own x axis.
    if shape.attribute("stroke-dasharray") == "4 4" {
      length = svg.number(shape.attribute("d").cut_last('H').1 else "")
      seen.push("tracks from {@place(shape.at())} to {@place(shape.frame.place(length, 0.0))}")
    }
  }

  var sorted = seen.sorted()
  sorted.dedup()
  sorted
}

// The words in the caption, without the rovers' scores.
pub fn View.caption(self) -> Text {
  strip = @shapes.find_last_where(shape => shape.attribute("fill") == "#fbf1dc")
    else panic("a panel has no strip for its caption")
  @shapes[strip..]
    .filter(shape => shape.name == "text" and shape.within == ["panel"])
    .map(line => line.words)
    .join(" ")
}

// The scores beside the caption, in phrases such as "pip: Pip 4".
pub fn View.scores(self) -> List<Text> {
  @shapes
    .filter(shape => shape.name == "text" and shape.attribute("font-weight") == "bold")
    .map(score => "{owner(score) else "nobody"}: {score.words}")
}

// Where a rover's wheels are.
pub fn View.wheels(self, rover: Str) -> Spot {
  chassis =
    @props("#chassis").first_where(shape => owner(shape) == rover) else panic("a rover is missing")
  chassis.at()
}

// The names of the props that make up a rover, and those that go around it.
pub fn View.props_at(self, rover: Str) -> List<Text> {
  wheels = @wheels(rover)
  @foreground()
    .filter(
      shape => shape.name.starts_with("#") and (owner(shape) == rover or shape.at() == wheels)
    )
    .map(shape => shape.name)
}

// The mood on a rover's face, such as "smug".
pub fn View.face(self, rover: Str) -> Text {
  parts = @foreground().filter(shape => owner(shape) == rover)
  parts.filter_map(part => part.name.strip_prefix("#face-")).join(" ")
}

// The crumbs that a flying lump leaves, from the smallest and oldest to the largest.
pub fn View.trail(self) -> List<Spot> {
  @foreground()
    .filter(shape => shape.name == "circle" and owner(shape) is none)
    .sorted_by(crumb => svg.number(crumb.attribute("r")))
    .map(crumb => crumb.at())
}

// Whether a crumb touches a rock, or the line from one crumb to the next does.
pub fn View.trail_crosses_a_rock(self) -> Bool {
  crumbs = @foreground().filter(shape => shape.name == "circle" and owner(shape) is none)
  for at, crumb in crumbs {
    step = crumbs[min(at + 1, crumbs.size - 1)].at().minus(crumb.at())
    reach = svg.number(crumb.attribute("r")) + 0.65
    for rock in @props("#rock") {
      for tenths in 0..10 {
        spot = crumb.frame.place(step.x * F64(tenths) / 10.0, step.y * F64(tenths) / 10.0)
        if distance_from_rock(spot.minus(rock.at())) < reach { return true }
      }
    }
  }

  false
}

// This is the box around props.svg's #rock, with its pebble.
fn distance_from_rock(spot: Spot) -> F64 {
  spot.distance(Spot { x: spot.x.clamp(-29.0, 30.0), y: spot.y.clamp(-36.0, 22.0) })
}

// Follows a trail to both of its ends. Its crumbs are evenly timed along a cubic curve, which
// starts two steps before the first of them and ends one step after the last.
pub fn ends_of(trail: [Spot]) -> (Spot, Spot) {
  last = trail.size - 1
  (
    next_on_curve(trail[6], trail[4], trail[2], trail[0]),
    next_on_curve(trail[last - 3], trail[last - 2], trail[last - 1], trail[last]),
  )
}

fn next_on_curve(a: Spot, b: Spot, c: Spot, d: Spot) -> Spot {
  Spot { x: 4.0 * (b.x + d.x) - 6.0 * c.x - a.x, y: 4.0 * (b.y + d.y) - 6.0 * c.y - a.y }
}

// The words in a rover's speech bubble, or none if it's silent.
pub fn View.speech(self, rover: Str) -> Text? {
  @foreground()
    .first_where(
      shape => shape.name == "text"
        and owner(shape) == rover
        and shape.attribute("font-size") == "14"
    )
    .map(text => Text(text.words))
}

// How far to the right the tail of a rover's speech bubble ends, or none if it's silent.
pub fn View.tail(self, rover: Str) -> F64? {
  tail = try @foreground()
    .first_where(shape => owner(shape) == rover and shape.attribute("d").ends_with("z"))
  tip = try tail.attribute("d").split('L').get(1)
  tail.frame.place(svg.number(tip.cut(' ').0), 0.0).x
}

// How far across the panel the sun has come, and how dark the sky is.
pub fn View.daylight(self) -> (F64, F64) {
  sun = @shapes.first_where(shape => shape.name == "#sun") else panic("there's no sun")
  dusk = @shapes.first_where(shape => shape.attribute("fill") == "url(#dusk)")
    else panic("there's no sky")
  (sun.at().x - @corners().0.x, svg.number(dusk.attribute("opacity")))
}

// The words that are lettered over the picture.
pub fn View.noises(self) -> List<Text> {
  @foreground().filter(shape => shape.within.has("noise")).map(shape => shape.words)
}

// The panel's top left corner and its bottom right one.
pub fn View.corners(self) -> (Spot, Spot) {
  edge = @shapes.first_where(shape => shape.name == "rect") else panic("a panel has no frame")
  (
    edge.at(),
    edge.frame.place(svg.number(edge.attribute("width")), svg.number(edge.attribute("height"))),
  )
}
