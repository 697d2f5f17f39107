// Reads SVG back for the tests, and works out where each shape ends up on the page.

// A point on the page, or a step from one. As in SVG, y grows down the page.
pub data Spot { x: F64, y: F64 }

pub fn Spot.minus(self, other: Spot) -> Spot { Spot { x: @x - other.x, y: @y - other.y } }

pub fn Spot.distance(self, other: Spot) -> F64 {
  ((@x - other.x).powi(2) + (@y - other.y).powi(2)).sqrt()
}

pub fn middle(spots: [Spot]) -> Spot {
  count = F64(spots.size)
  Spot { x: spots.sum(spot => spot.x) / count, y: spots.sum(spot => spot.y) / count }
}

// Where a shape's own 0, 0 is on the page, and what one step along its own x axis comes to.
pub data Frame { origin: Spot = Spot { x: 0.0, y: 0.0 }, axis: Spot = Spot { x: 1.0, y: 0.0 } }

pub fn Frame.place(self, x: F64, y: F64) -> Spot {
  Spot { x: @origin.x + @axis.x * x - @axis.y * y, y: @origin.y + @axis.y * x + @axis.x * y }
}

fn Frame.with_axis(self, x: F64, y: F64) -> Frame {
  Frame { origin: @origin, axis: @place(x, y).minus(@origin) }
}

fn Frame.transformed(self, transform: Str) -> Frame {
  var frame = self
  for step in transform.split(')') {
    (name, some(arguments)) = step.trim().cut('(') else continue
    frame = match (name, arguments.words().map(word => number(word))) {
      ("translate", [x, y]) => Frame { ..frame, origin: frame.place(x, y) }
      ("rotate", [degrees]) =>
        frame.with_axis(degrees.to_radians().cos(), degrees.to_radians().sin())
      ("scale", [factor]) => frame.with_axis(factor, 0.0)
      else => panic("a transform that the tests can't read")
    }
  }

  frame
}

pub fn number(word: Str) -> F64 { word.to_float() else panic("not a number") }

pub data Shape {
  name: Text,  // the tag, or for a `use`, what it refers to, such as "#lump"
  attributes: Map<Text, Text>,
  frame: Frame,
  within: List<Text>,  // its own classes and id, and those of the groups that it's in
  words: Text,         // the text that follows its tag, with that of any tspans in it
}

pub fn Shape.at(self) -> Spot { @frame.origin }

pub fn Shape.attribute(self, name: Str) -> Str { @attributes.get(name) else "" }

// Whether they're the same element, whatever groups they're in.
pub fn Shape.is_like(self, other: Shape) -> Bool {
  @name == other.name and @attributes == other.attributes and @words == other.words
}

// Returns every element, in the order that they're painted.
pub fn shapes(svg: Str) -> List<Shape> {
  var found = List<Shape>()
  var open: List<(Frame, List<Text>)> = [(Frame {}, [])]
  for piece in svg.split('<') {
    (tag, some(words)) = piece.cut('>') else continue
    if tag.starts_with("tspan") or tag == "/tspan" {
      edit text = found.last() else panic("a tspan is outside any text")
      text.words.add(words)
    } else if tag.starts_with("/") {
      _ = open.pop()
    } else if not tag.starts_with("!--") {
      (frame, within) = open.last() else panic("a tag is closed twice")
      shape = read_tag(tag, words, frame, within)
      if not tag.ends_with("/") { open.push((shape.frame, shape.within)) }
      found.push(shape)
    }
  }

  found
}

fn read_tag(tag: Str, words: Str, outer: Frame, groups: [Text]) -> Shape {
  (name, rest) = tag.cut(' ')
  attributes = read_attributes(rest else "")
  frame = outer.transformed(attributes.get("transform") else "")
  x = attributes.get("x") else attributes.get("cx") else "0"
  y = attributes.get("y") else attributes.get("cy") else "0"

  // Only a filter's x and y are percentages, and it has no place of its own.
  origin = if name == "filter" { frame.origin } else { frame.place(number(x), number(y)) }
  labels = "{attributes.get("class") else ""} {attributes.get("id") else ""}"
  Shape {
    name: attributes.get("href") else name,
    attributes,
    frame: Frame { ..frame, origin },
    within: groups + labels.words().map(word => Text(word)),
    words: words.replace("&#39;", "'"),
  }
}

fn read_attributes(text: Str) -> Map<Text, Text> {
  var attributes = Map<Text, Text>(), rest = text
  loop {
    (name, some(quoted)) = rest.cut('=') else return attributes
    (value, after) = if quoted.starts_with("'") {
      quoted[1..].cut('\'')
    } else {
      quoted[1..].cut('"')
    }

    attributes[name.trim()] = value
    rest = after else panic("an attribute's quote isn't closed")
  }
}

test "a shape is moved, turned and scaled by the groups that it's in" {
  [_, lump, words] = shapes("""
    <g class="pip" transform="translate(10 20) rotate(90) scale(2)"><use href='#lump' x='3' y='1'/></g>
    <text x="5">plop</text>
    """)
    else panic("there are three shapes")

  // SVG turns clockwise, so a quarter turn takes the x axis down the page.
  expect lump.name == "#lump" and lump.within == ["pip"]
  expect lump.at().distance(Spot { x: 8.0, y: 26.0 }) < 0.001
  expect words.at() == Spot { x: 5.0, y: 0.0 } and words.within.is_empty() and words.words == "plop"
}
