// The close-up that ends a match.
import markup
import ./clay { Mood, Point }
import ./lettering
import ./rules { Ending, Player, Position }
import ./sulks { Cue, Line, Script }

const horizon = 270
const wheel_line = 376

fn part(ending: Ending?, player: Player) -> (Mood, Cue, Html) {
  match ending {
    some(:won(winner)) if winner == player => (:joyful, :winning, "<use href='#calling-home'/>")
    some(:won(_)) => (:glum, :losing, "<use href='#sulking'/>")
    some(:draw) => (:asleep, :dozing, "<use href='#snoring'/>")
    none => (:calm, :waiting, "")
  }
}

// The rovers stand side by side, with all of the fallen dust swept into a heap between them.
pub fn close_up(end: Position, width: Int, edit script: Script) -> Html {
  middle = width / 2
  spread = 90 + width / 16
  pip = Point { x: middle - spread, y: wheel_line }
  mo = Point { x: middle + spread, y: wheel_line }
  var pieces = List<Html>(), lines = List<Line>()
  for player in Player.all {
    (mood, cue, extra) = part(end.ending(), player)
    rover = clay.rover(player, end.rover(player).dust, mood, Point { x: 0, y: 0 })
    pieces.push(enlarged("{rover}{extra}", if player == :pip { pip } else { mo }, 2.3))
    lines.push(script.say(player, cue))
  }

  heap = clay.heap(Point { x: 0, y: 0 }, end.fallen.sum())
  pieces.push(enlarged(heap, Point { x: middle, y: wheel_line + 22 }, 1.6))
  bubbles = lettering.bubbles(lines, width, pip.moved(0, -140), mo.moved(0, -140))
  "{clay.landscape(end.turns_played, width, horizon)}{pieces}{bubbles}"
}

fn enlarged(piece: Html, at: Point, scale: F64) -> Html {
  "<g transform='translate({at.x} {at.y}) scale({scale})'>{piece}</g>"
}
