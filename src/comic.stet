// Lays a match out as a page of panels.
import markup
import random
import ./clay { Area, Moods, Point, scene_height, scene_width }
import ./commentary
import ./crater { Site }
import ./duel { Duel }
import ./finale
import ./flag
import ./lettering { caption_height, header_height }
import ./notation
import ./postmortem { Blunder }
import ./rules { Day, Gust, Player, Position }
import ./scene
import ./sulks { Line, Script }

const panels_across = 3
const gutter = 20
const panel_height = scene_height + caption_height
const page_width = panels_across * (scene_width + gutter) + gutter

// `shown` is the position in the picture.
type Panel {
  picture: Html,
  caption: Text,
  shown: Position,
  gust: (Player, Gust)? = none,
  slots: Int = 1,
  is_imagined: Bool = false,
}

// Returns the comic as an SVG file. The seed is shown as the day's number, and chooses the sulks.
pub fn draw(duel: Duel, site: Site, seed: u64) -> Text {
  var script = Script(random.new(seed))
  start = duel.positions[0]
  var panels: List<Panel> = [
    Panel {
      picture: with_speech(scene.still(duel.day, start), start, [
        script.say(:pip, :dawn),
        script.say(:mo, :dawn),
      ]),
      caption: "Dawn. Two rovers share a crater, each too dusty to call home.",
      shown: start,
    },
  ]
  found = postmortem.find_blunder(duel)
  for at in 0..duel.moves.size {
    panels.push(turn_panel(duel, at, found?.at == at, edit script))
  }

  // The ending takes the rest of its row.
  slots = panels_across - panels.size % panels_across
  panels.push(ending_panel(duel.now(), commentary.ending(duel.now()), slots, edit script))

  if found is some(blunder) { panels.append(inquest(duel, blunder, edit script)) }

  page(duel.day, "in {site.title}, on day {seed}", panels).xml()
}

fn turn_panel(duel: Duel, at: Int, is_fatal: Bool, edit script: Script) -> Panel {
  (before, move, after) = (duel.positions[at], duel.moves[at], duel.positions[at + 1])
  lines = script.banter(before.mover(), commentary.event(duel.day, before, move))
  picture: Html = if is_fatal {
    planted = flag.plant(before.rover(before.mover()).square, after)
    scene.turn(duel.day, before, move, :flag(planted))
  } else {
    scene.turn(duel.day, before, move)
  }

  Panel {
    picture: with_speech(picture, after, lines),
    caption: "{before.turns_played + 1}. {commentary.turn(duel.day, before, move)}",
    shown: after,
    gust: if move == :park { (before.mover(), before.gust(duel.day)) } else { none },
  }
}

// The solver's row: the flag, the escape, and where that would have led.
fn inquest(duel: Duel, blunder: Blunder, edit script: Script) -> List<Panel> {
  line = blunder.what_if(duel)
  (before, escaped) = (line.positions[0], line.positions[1])
  gust = (blunder.loser, before.gust(duel.day))
  planted = flag.plant(before.rover(blunder.loser).square, before)
  flagged = scene.still(duel.day, before, Moods.of(blunder.loser, :glum, :smug), planted)
  escape = scene.turn(duel.day, before, blunder.escape, :label(daydream_label_area))
  rest = "It could have gone: {notation.write_all(line.moves)}"
  [
    Panel {
      picture: with_speech(flagged, before, [script.say(blunder.loser, :regretting)]),
      caption: commentary.blunder(duel, blunder),
      shown: before,
      gust,
    },
    Panel {
      picture: with_speech(escape, escaped, [script.say(blunder.loser, :escaping)]),
      caption: commentary.escape(blunder),
      shown: escaped,
      gust: if blunder.escape == :park { gust } else { none },
      is_imagined: true,
    },
    Panel { ..ending_panel(line.now(), rest, 1, edit script), is_imagined: true },
  ]
}

fn ending_panel(end: Position, caption: Str, slots: Int, edit script: Script) -> Panel {
  Panel { picture: finale.close_up(end, width_of(slots), edit script), caption, shown: end, slots }
}

fn width_of(slots: Int) -> Int { slots * (scene_width + gutter) - gutter }

fn with_speech(picture: Html, shown: Position, lines: [Line]) -> Html {
  "{picture}{lettering.bubbles(lines, scene_width, clay.head(shown.pip.square), clay.head(shown.mo.square))}"
}

fn page(day: Day, subtitle: Str, panels: [Panel]) -> Html {
  var framed = List<Html>(), slot = 0
  for panel in panels {
    framed.push(frame(panel, slot))
    slot += panel.slots
  }

  height = header_height + slot.ceil_div(panels_across) * (panel_height + gutter)
  """
    <svg xmlns="http://www.w3.org/2000/svg" width="{page_width}" height="{height}" viewBox="0 0 {page_width} {height}">
    <title>Eat My Dust, {subtitle}</title>
    {clay.props}<defs>{clay.crater_model(day.crater)}</defs>
    <rect width="{page_width}" height="{height}" fill="#3b2a33"/>
    {lettering.header(day, subtitle)}{framed}</svg>

    """
}

// Slots are counted across the page, and then down.
fn frame(panel: Panel, slot: Int) -> Html {
  x = gutter + slot % panels_across * (scene_width + gutter)
  y = header_height + slot / panels_across * (panel_height + gutter)
  width = width_of(panel.slots)
  daydream: Html = if panel.is_imagined { daydream_edge(width) } else { "" }
  caption = lettering.caption(panel.caption, width, panel.gust, panel.shown)
  """
    <g class="panel" transform="translate({x} {y})">
    <clipPath id="frame-{slot}"><rect width="{width}" height="{panel_height}" rx="16"/></clipPath>
    <g clip-path="url(#frame-{slot})">{panel.picture}
    <rect y="{scene_height}" width="{width}" height="{caption_height}" fill="#fbf1dc"/></g>
    <g transform="translate(0 {scene_height})">{caption}</g>{daydream}
    </g>

    """
}

// Where "If only..." is written, and the room that it takes.
const daydream_label = Point { x: 64, y: scene_height - 12 }

const daydream_label_area = Area {
  top_left: daydream_label.moved(-54, -22),
  bottom_right: daydream_label.moved(54, 10),
}

// A border of cloud, so that nobody takes what might have been for what happened.
fn daydream_edge(width: Int) -> Html {
  """
    <rect class="line clay" x="-2" y="-2" width="{width + 4}" height="{panel_height + 4}" rx="16" stroke="#d5f5e0" stroke-width="15" stroke-dasharray="0 11"/>
    <text class="noise" font-size="19" transform="translate({daydream_label.x} {daydream_label.y}) rotate(-5)">If only...</text>
    """
}
