// Small set-ups for the tests of every module.
import ./crater { Crater, Direction, Square, squares }
import ./rules { Day, Gust, Position, Strength, sunset }

pub const open_ground = "..... ..... ..... ....."

pub fn square(label: Str) -> Square {
  squares.first_where(each_square => each_square.label() == label) else panic("no such square")
}

// A day on which the wind never changes.
pub fn steady_day(map: Str, toward: Direction, strength: Strength) -> Day {
  Day { crater: Crater.drawn(map), forecast: [Gust { toward, strength }; sunset] }
}

pub fn dawn(pip: Str, mo: Str) -> Position { Position.at_dawn(square(pip), square(mo)) }
