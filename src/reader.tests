// Looks at a comic as its reader would. It knows the props by name, but shares no measurements with
// the code that draws them: a thing is on the square whose tile it stands on, by that tile's label.
import ./svg { Shape, Spot }

// `tiles` has the center of each tile, as the page models it, by its label.
pub data Page { header: List<Shape>, tiles: Map<Text, Spot>, panels: List<View> }

// One panel. `tiles` has where they are on the page, and is empty in a close-up.
pub data View { shapes: List<Shape>, tiles: Map<Text, Spot> }

pub fn read(comic: Str) -> Page {
  shapes = svg.shapes(comic)
  tiles = labeled_tiles(shapes.filter(shape => shape.within.has("crater")))
  var header = List<Shape>(), panels = List<View>()
  for shape in take shapes {
    if shape.attribute("class") == "panel" { panels.push(View { shapes: [], tiles: Map() }) }
    edit panel = panels.last() else {
      header.push(shape)
      continue
    }

    if shape.name == "#crater" {
      for label, center in tiles { panel.tiles[label] = shape.frame.place(center.x, center.y) }
    }

    panel.shapes.push(shape)
  }

  Page { header, tiles, panels }
}

fn labeled_tiles(model: [Shape]) -> Map<Text, Spot> {
  labels = model.filter(shape => shape.name == "text")
  Map.of(model.filter(shape => shape.name == "#tile"), tile => {
    label =
      labels.first_where(text => is_on_tile(text.at(), tile.at())) else panic("a tile has no label")
    (label.words, tile.at())
  })
}

// The size of props.svg's #tile, with the crack around it.
fn is_on_tile(spot: Spot, tile: Spot) -> Bool {
  (spot.x - tile.x).abs() < 35.0 and (spot.y - tile.y).abs() < 30.0
}

// Names what's under a spot: a square, or "the plain".
pub fn View.place(self, spot: Spot) -> Text {
  for label, tile in @tiles {
    if is_on_tile(spot, tile) { return label }
  }

  "the plain"
}

// The shapes that the scenery hasn't been painted over.
pub fn View.foreground(self) -> [Shape] {
  scenery = @shapes.find_last_where(shape => shape.name == "#crater" or shape.within.has("slab"))
    else panic("a panel has no scenery")
  @shapes[scenery + 1..]
}

pub fn View.props(self, name: Str) -> List<Shape> {
  @foreground().filter(shape => shape.name == name)
}

// The rover whose color a shape has.
pub fn owner(shape: Shape) -> Text? {
  shape.within.last_where(name => name == "pip" or name == "mo")
}

// Lists the rocks, rovers and lumps in sorted phrases, such as "lump on mo" and "mo on b2".
pub fn View.pieces(self) -> List<Text> {
  var seen = List<Text>()
  for shape in @foreground() {
    place = @place(shape.at())
    match shape.name {
      "#rock" => seen.push("rock on {place}")
      "#chassis" => seen.push("{owner(shape) else "nobody"} on {place}")
      "#lump" | "#face-splatted" => seen.push("lump on {owner(shape) else place}")
      else => {}
    }
  }

  seen.sorted()
}
