// The comic's title, forecast, captions and speech bubbles.
import markup
import ./clay { Point }
import ./rules { Day, Gust, Player, Position }
import ./sulks { Line }

pub const header_height = 190
pub const caption_height = 66

// The title, and the whole day's forecast.
pub fn header(day: Day, subtitle: Str) -> Html {
  var forecast = List<Html>()
  for turn, gust in day.forecast {
    at = Point { x: 712 + turn * 49, y: 92 }
    forecast.push(gust_badge(gust, rules.mover_on(turn), at))
    forecast.push(
      "<text x='{at.x}' y='{at.y + 42}' text-anchor='middle' font-size='13'>{turn + 1}</text>"
    )
  }

  """
    <g fill="#fbf1dc">
    <text class="clay" x="34" y="108" font-size="78" font-weight="bold" textLength="610" lengthAdjust="spacingAndGlyphs" fill="#ff7d14" stroke="#ff7d14" stroke-width="7" stroke-linejoin="round">EAT MY DUST</text>
    <text x="36" y="154" font-size="{subtitle_size(subtitle)}"><tspan class="pip" fill="currentColor" font-weight="bold">Pip</tspan> against <tspan class="mo" fill="currentColor" font-weight="bold">Mo</tspan>, {subtitle}</text>
    <text x="692" y="54" font-size="17" font-weight="bold">The forecast, from dawn to sunset</text>
    {forecast}
    <text x="692" y="162" font-size="13" opacity=".75">An arrow is the way that a gust blows, and its dots are how many squares it carries a lump.</text>
    </g>

    """
}

// A long seed is lettered smaller, so that it stops short of the forecast. A letter is at most 3/5
// of the font's size wide, on average.
fn subtitle_size(subtitle: Str) -> Int {
  room = 640
  letters = "Pip against Mo, ".size + subtitle.size
  min(20, room * 5 / (3 * letters))
}

// A button in the color of the rover whose gust it is.
fn gust_badge(gust: Gust, player: Player, at: Point) -> Html {
  dots = List.filled_by(gust.strength, i => dot(8 * i - 4 * (gust.strength - 1)))
  """
    <g class="{player}" transform="translate({at.x} {at.y})">
    <rect class="clay" x="-20" y="-24" width="40" height="48" rx="14" fill="currentColor"/>
    <path class="line" transform="translate(0 -6) rotate({clay.degrees(gust.toward)})" d="M-9 0h17m-6-7l7 7l-7 7" stroke="#fff" stroke-width="4"/>{dots}</g>
    """
}

fn dot(x: Int) -> Html { "<circle cx='{x}' cy='14' r='2.7' fill='#33222b'/>" }

const caption_columns = 40

// Draws a caption from 0, 0, between a rover's gust and the dust that's on each rover in `shown`.
pub fn caption(words: Str, width: Int, gust: (Player, Gust)?, shown: Position) -> Html {
  var parts = List<Html>(), left = 18
  if gust is some((player, blowing)) {
    parts.push(gust_badge(blowing, player, Point { x: 34, y: 33 }))
    left = 66
  }

  lines = wrap(words, caption_columns * width / clay.scene_width)
  for i, line in lines {
    parts.push(
      "<text x='{left}' y='{38 + 18 * i - 9 * (lines.size - 1)}' font-size='14'>{line}</text>"
    )
  }

  for i, player in Player.all {
    parts.push("""
      <g class="{player}" transform="translate({width - 66} {9 + 25 * i})"><rect class="clay" width="56" height="21" rx="10" fill="currentColor"/>
      <text x="28" y="15" text-anchor="middle" font-size="12" font-weight="bold">{player.title} {shown.rover(player).dust}</text></g>
      """)
  }

  "<g fill='#33222b'>{parts}</g>"
}

// Hangs speech bubbles in the sky, each with a tail toward its speaker's head. Each rover has the
// half of the sky that's on its side.
pub fn bubbles(lines: [Line], width: Int, pip_head: Point, mo_head: Point) -> Html {
  var drawn = List<Html>()
  for line in lines {
    head = if line.speaker == :pip { pip_head } else { mo_head }
    is_left = (line.speaker == :pip) == (pip_head.x <= mo_head.x)
    half = bubble_padding + line.words.size * letter_width / 2
    (low, high) = if is_left { (6, width / 2 - 2) } else { (width / 2 + 2, width - 6) }
    x = head.x.clamp(low + half, high - half)
    root = head.x.clamp(x - half + 16, x + half - 16)
    tip = Point { x: root + (head.x - root) * 34 / (head.y - 38), y: 72 }
    drawn.push("""
      <g class="{line.speaker}"><path class="clay" d="M{root - 9} 36L{tip.x} {tip.y}L{root + 9} 36z" fill="currentColor" stroke="currentColor" stroke-width="3" stroke-linejoin="round"/>
      <rect class="clay" x="{x - half}" y="9" width="{2 * half}" height="34" rx="16" fill="#fffdf6" stroke="currentColor" stroke-width="3"/>
      <text x="{x}" y="31" text-anchor="middle" font-size="14" fill="#33222b">{line.words}</text></g>
      """)
  }

  "{drawn}"
}

// The font is the reader's, so a letter's width is a generous guess.
const letter_width = 8
const bubble_padding = 10

// Breaks text between words, into lines of at most `columns` letters.
pub fn wrap(text: Str, columns: Int) -> List<Text> {
  var lines = List<Text>()
  for word in text.words() {
    if edit lines.last() is some(line) and line.size + 1 + word.size <= columns {
      line.add(" {word}")
    } else {
      lines.push(word)
    }
  }

  lines
}

expect wrap("a lump lands on Mo", 6) == ["a lump", "lands", "on Mo"]
expect wrap("", 6).is_empty()
