// The picture in each panel of the comic.
import markup
import ./clay { scene_width }
import ./rules { Day, Position }

const horizon = 72

// The crater, with nothing happening in it.
pub fn still(day: Day, position: Position) -> Html {
  "{clay.landscape(position.turns_played, scene_width, horizon)}<use href='#crater'/>{clay.pieces(day.crater, position)}"
}
