// The solver's flag. It's planted in a square that's painted red, and flies wherever there's room.
import markup
import ./clay { Area, Point }
import ./crater { Square, squares }
import ./rules { Position }

type Side = east | west

// The ways to plant it, from the best. The foot and the top of the pole are measured from the
// square's center, and each top puts the pennant between two rows of the squares' labels.
table Pose   | x: Int | foot: Int | top: Int | flies: Side {
  middle     | -8     | 10        | -94      | :east
  tall_east  | -26    | 20        | -94      | :east
  tall_west  | -26    | 20        | -94      | :west
  short_east | -26    | 20        | -33      | :east
  short_west | -26    | 20        | -33      | :west
}

// These are the sizes of the props in props.svg.
const pennant_length = 52
const pennant_height = 36
const foot_radius = 5

pub type Flag { square: Square, pose: Pose }

// Plants it clear of the faces in a picture of `shown`, and where it hides the least dust.
pub fn plant(square: Square, shown: Position) -> Flag {
  rovers = [shown.pip.square, shown.mo.square]
  faces = rovers.map(at => clay.face_area(at))
  dust =
    squares.filter(at => rovers.has(at) or shown.fallen_on(at) > 0).map(at => clay.dust_area(at))
  Pose.all
      .map(pose => Flag { square, pose })
      .filter(
        flag => not faces.any(face => face.overlaps(flag.pole()) or face.overlaps(flag.pennant()))
      )
      .min_by(flag => dust.count(area => area.overlaps(flag.pennant())))
    else panic("two faces can't be in the way of every pose")
}

fn Flag.foot(self) -> Point { clay.center(@square).moved(@pose.x, @pose.foot) }
fn Flag.top(self) -> Point { clay.center(@square).moved(@pose.x, @pose.top) }

fn Flag.pole(self) -> Area {
  Area.around(@foot(), foot_radius).joined(Area.around(@top(), foot_radius))
}

fn Flag.pennant(self) -> Area {
  left = @top().moved(if @pose.flies == :east { 0 } else { -pennant_length }, 0)
  Area { top_left: left, bottom_right: left.moved(pennant_length, pennant_height) }
}

// The room that the pole and the pennant take.
pub fn Flag.area(self) -> Area { @pole().joined(@pennant()) }

// This goes under the pieces.
pub fn Flag.paint(self) -> Html {
  at = clay.center(@square)
  "<use href='#flagged-square' x='{at.x}' y='{at.y}'/>"
}

// This goes over them.
pub fn Flag.draw(self) -> Html {
  (foot, top) = (@foot(), @top())
  """
    <use href='#flag' x='{foot.x}' y='{foot.y}'/><use href='#pennant-{@pose.flies}' x='{top.x}' y='{top.y}'/>
    <rect class='pole' x='{top.x - 2}' y='{top.y - 2}' width='4' height='{foot.y - top.y + 2}' rx='2'/>
    """
}
