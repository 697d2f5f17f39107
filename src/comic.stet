// Lays a match out as a page of panels.
import markup
import random
import ./clay { scene_height, scene_width }
import ./commentary
import ./crater { Site }
import ./duel { Duel }
import ./finale
import ./lettering { caption_height, header_height }
import ./rules { Day, Gust, Player, Position }
import ./scene
import ./sulks { Line, Script }

const panels_across = 3
const gutter = 20
const panel_height = scene_height + caption_height
const page_width = panels_across * (scene_width + gutter) + gutter

// `shown` is the position in the picture.
type Panel {
  picture: Html,
  caption: Text,
  shown: Position,
  gust: (Player, Gust)? = none,
  slots: Int = 1,
}

// Returns the comic as an SVG file. The seed is shown as the day's number, and chooses the sulks.
pub fn draw(duel: Duel, site: Site, seed: u64) -> Text {
  var script = Script(random.new(seed))
  start = duel.positions[0]
  var panels: List<Panel> = [
    Panel {
      picture: with_speech(scene.still(duel.day, start), start, [
        script.say(:pip, :dawn),
        script.say(:mo, :dawn),
      ]),
      caption: "Dawn. Two rovers share a crater, each too dusty to call home.",
      shown: start,
    },
  ]
  for at in 0..duel.moves.size { panels.push(turn_panel(duel, at, edit script)) }

  // The ending takes the rest of its row.
  slots = panels_across - panels.size % panels_across
  panels.push(ending_panel(duel.now(), commentary.ending(duel.now()), slots, edit script))
  page(duel.day, "in {site.title}, on day {seed}", panels).xml()
}

fn turn_panel(duel: Duel, at: Int, edit script: Script) -> Panel {
  (before, move, after) = (duel.positions[at], duel.moves[at], duel.positions[at + 1])
  lines = script.banter(before.mover(), commentary.event(duel.day, before, move))
  Panel {
    picture: with_speech(scene.turn(duel.day, before, move), after, lines),
    caption: "{before.turns_played + 1}. {commentary.turn(duel.day, before, move)}",
    shown: after,
    gust: if move == :park { (before.mover(), before.gust(duel.day)) } else { none },
  }
}

fn ending_panel(end: Position, caption: Str, slots: Int, edit script: Script) -> Panel {
  Panel { picture: finale.close_up(end, width_of(slots), edit script), caption, shown: end, slots }
}

fn width_of(slots: Int) -> Int { slots * (scene_width + gutter) - gutter }

fn with_speech(picture: Html, shown: Position, lines: [Line]) -> Html {
  "{picture}{lettering.bubbles(lines, scene_width, clay.head(shown.pip.square), clay.head(shown.mo.square))}"
}

fn page(day: Day, subtitle: Str, panels: [Panel]) -> Html {
  var framed = List<Html>(), slot = 0
  for panel in panels {
    framed.push(frame(panel, slot))
    slot += panel.slots
  }

  height = header_height + slot.ceil_div(panels_across) * (panel_height + gutter)
  """
    <svg xmlns="http://www.w3.org/2000/svg" width="{page_width}" height="{height}" viewBox="0 0 {page_width} {height}">
    <title>Eat My Dust, {subtitle}</title>
    {clay.props}<defs>{clay.crater_model(day.crater)}</defs>
    <rect width="{page_width}" height="{height}" fill="#3b2a33"/>
    {lettering.header(day, subtitle)}{framed}</svg>

    """
}

// Slots are counted across the page, and then down.
fn frame(panel: Panel, slot: Int) -> Html {
  x = gutter + slot % panels_across * (scene_width + gutter)
  y = header_height + slot / panels_across * (panel_height + gutter)
  width = width_of(panel.slots)
  caption = lettering.caption(panel.caption, width, panel.gust, panel.shown)
  """
    <g class="panel" transform="translate({x} {y})">
    <clipPath id="frame-{slot}"><rect width="{width}" height="{panel_height}" rx="16"/></clipPath>
    <g clip-path="url(#frame-{slot})">{panel.picture}
    <rect y="{scene_height}" width="{width}" height="{caption_height}" fill="#fbf1dc"/></g>
    <g transform="translate(0 {scene_height})">{caption}</g>
    </g>

    """
}
