// Lays a match out as a page of panels.
import markup
import ./clay { scene_height, scene_width }
import ./commentary
import ./duel { Duel }
import ./scene

const panels_across = 3
const gutter = 20
const caption_height = 62
const panel_height = scene_height + caption_height
const header_height = 20
const page_width = panels_across * (scene_width + gutter) + gutter

type Panel { picture: Html, caption: Text }

// Returns the comic as an SVG file.
pub fn draw(duel: Duel) -> Text {
  var panels: List<Panel> = [
    Panel {
      picture: scene.still(duel.day, duel.positions[0]),
      caption: "Dawn. Two rovers, and both too dusty to call home.",
    },
  ]
  for at, move in duel.moves {
    panels.push(Panel {
      picture: scene.turn(duel.day, duel.positions[at], move),
      caption: commentary.turn(duel.day, duel.positions[at], move),
    })
  }

  page(duel, panels).xml()
}

fn page(duel: Duel, panels: [Panel]) -> Html {
  height = header_height + panels.size.ceil_div(panels_across) * (panel_height + gutter)
  framed = List.filled_by(panels.size, slot => frame(panels[slot], slot))
  """
    <svg xmlns="http://www.w3.org/2000/svg" width="{page_width}" height="{height}" viewBox="0 0 {page_width} {height}">
    <title>Eat My Dust</title>
    {clay.props}<defs>{clay.crater_model(duel.day.crater)}</defs>
    <rect width="{page_width}" height="{height}" fill="#3b2a33"/>
    {framed}</svg>

    """
}

// Slots are counted across the page, and then down.
fn frame(panel: Panel, slot: Int) -> Html {
  x = gutter + slot % panels_across * (scene_width + gutter)
  y = header_height + slot / panels_across * (panel_height + gutter)
  """
    <g class="panel" transform="translate({x} {y})">
    <clipPath id="frame-{slot}"><rect width="{scene_width}" height="{panel_height}" rx="16"/></clipPath>
    <g clip-path="url(#frame-{slot})">{panel.picture}
    <rect y="{scene_height}" width="{scene_width}" height="{caption_height}" fill="#fbf1dc"/></g>
    <text x="16" y="{scene_height + 36}" font-size="14" fill="#33222b">{panel.caption}</text>
    </g>

    """
}
