// Finds the words in a comic that can't be read, because something else is printed in their place.
import ./svg { Frame, Shape, Spot }

// An upright rectangle on the page.
type Patch { middle: Spot, width: F64, height: F64 }

fn Patch.overlaps(self, other: Patch) -> Bool {
  2.0 * (@middle.x - other.middle.x).abs() < @width + other.width
    and 2.0 * (@middle.y - other.middle.y).abs() < @height + other.height
}

// A text, with a patch for each of its letters, or the flag.
type Print { name: Text, patches: List<Patch> }

// Lists the clashes among these shapes in phrases such as "the flag over BOING!".
pub fn clashes(shapes: [Shape]) -> List<Text> {
  prints = shapes.filter_map(shape => print_of(shape)) + [flag_among(shapes)]
  var found = List<Text>()
  for at, upper in prints {
    for lower in prints[..at] {
      if upper.patches.any(patch => lower.patches.any(other => patch.overlaps(other))) {
        found.push("{upper.name} over {lower.name}")
      }
    }
  }

  found
}

// The foot, the pole and the pennant, as props.svg models them. It has no patches if there's no
// flag.
fn flag_among(shapes: [Shape]) -> Print {
  patches = shapes.filter_map(shape => match shape.name[..] {
    "#flag" => Patch { middle: shape.at(), width: 10.0, height: 8.0 }
    "#pennant-east" => Patch { middle: shape.frame.place(26.0, 18.0), width: 52.0, height: 36.0 }
    "#pennant-west" => Patch { middle: shape.frame.place(-26.0, 18.0), width: 52.0, height: 36.0 }
    "rect" if shape.within.has("pole") => {
      height = svg.number(shape.attribute("height"))
      Patch { middle: shape.frame.place(2.0, height / 2.0), width: 6.0, height }
    }
    else => none
  })

  Print { name: "the flag", patches }
}

// Whether any of the flag is on a rover's head, which is 40 by 30, or on a lump that's splatted
// there.
pub fn flag_covers_a_face(shapes: [Shape]) -> Bool {
  flag = flag_among(shapes)
  shapes.filter(shape => shape.name.starts_with("#face-")).any(face => {
    splat = if face.name == "#face-splatted" { 13.0 } else { 0.0 }
    head = Patch { middle: face.frame.place(splat / 2.0, 0.0), width: 40.0 + splat, height: 30.0 }
    flag.patches.any(patch => patch.overlaps(head))
  })
}

fn print_of(shape: Shape) -> Print? {
  // A prop's own lettering isn't on the page where it's modeled.
  if shape.name != "text" or shape.within.any(id => id is "crater" | "snoring") { return none }

  Print { name: shape.words, patches: letters(shape) }
}

fn letters(text: Shape) -> List<Patch> {
  is_noise = text.within.has("noise")
  size = svg.number(text.attribute("font-size"))
  natural = size * text.words.bytes.sum(letter => ems(letter))
  is_bold = is_noise or text.attribute("font-weight") == "bold"
  length = text.attribute("textLength").to_float()
    else if is_bold { 1.15 * natural } else { natural }

  var left = if is_noise or text.attribute("text-anchor") == "middle" { -length / 2.0 } else { 0.0 }
  var patches = List<Patch>()
  for letter in text.words.bytes {
    width = length * size * ems(letter) / natural
    middle = text.frame.place(left + width / 2.0, -0.3 * size)
    patches.push(Patch { middle, width, height: size })
    left += width
  }

  patches
}

// About how wide a letter is in DejaVu Sans, the last of the fonts that the comic asks for.
fn ems(letter: u8) -> F64 {
  if "MWmw".has(letter) { return 0.93 }
  if "Ifijlrt .,:'!".has(letter) { return 0.34 }
  if letter is 'A'..='Z' { 0.7 } else { 0.63 }
}

test "words clash where their letters meet, wherever they're anchored" {
  (x, expected) = each((60, "two over one more"), (130, ""))
  page = """
    <text font-size="20"><tspan>one</tspan> more</text>
    <text x="{x}" y="8" font-size="20" text-anchor="middle">two</text>
    """
  expect clashes(svg.shapes(page)).join(", ") == expected
}
