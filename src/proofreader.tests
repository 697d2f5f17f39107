// Finds the words in a comic that can't be read, because something else is printed in their place.
import ./svg { Frame, Shape, Spot }

// An upright rectangle on the page.
type Patch { middle: Spot, width: F64, height: F64 }

fn Patch.overlaps(self, other: Patch) -> Bool {
  2.0 * (@middle.x - other.middle.x).abs() < @width + other.width
    and 2.0 * (@middle.y - other.middle.y).abs() < @height + other.height
}

// A text, with a patch for each of its letters, or the flag.
type Print { name: Text, patches: List<Patch> }

// Lists the clashes among these shapes in phrases such as "the flag over BOING!".
pub fn clashes(shapes: [Shape]) -> List<Text> {
  prints = shapes.filter_map(shape => print_of(shape))
  var found = List<Text>()
  for at, upper in prints {
    for lower in prints[..at] {
      if upper.patches.any(patch => lower.patches.any(other => patch.overlaps(other))) {
        found.push("{upper.name} over {lower.name}")
      }
    }
  }

  found
}

fn print_of(shape: Shape) -> Print? {
  // These are the pole and the pennant of props.svg's #flag.
  if shape.name == "#flag" {
    pole = Patch { middle: shape.frame.place(0.0, -35.0), width: 5.0, height: 70.0 }
    pennant = Patch { middle: shape.frame.place(17.0, -60.0), width: 34.0, height: 23.0 }
    return Print { name: "the flag", patches: [pole, pennant] }
  }

  // A prop's own lettering isn't on the page where it's modeled.
  if shape.name != "text" or shape.within.any(id => id is "crater" | "flag" | "snoring") {
    return none
  }

  Print { name: shape.words, patches: letters(shape) }
}

fn letters(text: Shape) -> List<Patch> {
  is_noise = text.within.has("noise")
  size = svg.number(text.attribute("font-size"))
  natural = size * text.words.bytes.sum(letter => ems(letter))
  is_bold = is_noise or text.attribute("font-weight") == "bold"
  length = text.attribute("textLength").to_float()
    else if is_bold { 1.15 * natural } else { natural }

  var left = if is_noise or text.attribute("text-anchor") == "middle" { -length / 2.0 } else { 0.0 }
  var patches = List<Patch>()
  for letter in text.words.bytes {
    width = length * size * ems(letter) / natural
    middle = text.frame.place(left + width / 2.0, -0.3 * size)
    patches.push(Patch { middle, width, height: size })
    left += width
  }

  patches
}

// About how wide a letter is in DejaVu Sans, the last of the fonts that the comic asks for.
fn ems(letter: u8) -> F64 {
  if "MWmw".has(letter) { return 0.93 }
  if "Ifijlrt .,:'!".has(letter) { return 0.34 }
  if letter is 'A'..='Z' { 0.7 } else { 0.63 }
}

test "words clash where their letters meet, wherever they're anchored" {
  (x, expected) = each((60, "two over one more"), (130, ""))
  page = """
    <text font-size="20"><tspan>one</tspan> more</text>
    <text x="{x}" y="8" font-size="20" text-anchor="middle">two</text>
    """
  expect clashes(svg.shapes(page)).join(", ") == expected
}
