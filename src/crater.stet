// The ground that a match is played on: a small grid of floor and rocks, with a rim around it.

pub const columns = 5
pub const rows = 4
pub const square_count = columns * rows

pub table Direction | letter: Str | dx: Int | dy: Int {
  north             | "n"         | 0       | -1
  east              | "e"         | 1       | 0
  south             | "s"         | 0       | 1
  west              | "w"         | -1      | 0
}

pub table Direction.opposite(self) -> Direction {
  :north => :south
  :east  => :west
  :south => :north
  :west  => :east
}

pub type Column = Int where 0 <= it < columns
pub type Row = Int where 0 <= it < rows
pub type Steps = Int where 1 <= it <= square_count

// The north-west corner is at 0, 0.
pub data Square { x: Column, y: Row }

// Every square, from the northern row to the southern one.
pub const squares: List<Square> =
  List.filled_by(square_count, i => Square { x: i % columns, y: i / columns })

// Returns the square's position in `squares`.
pub fn Square.index(self) -> Int { @y * columns + @x }

// How many squares `to` lies ahead of `from`, for someone facing this way. It's negative if `to` is
// behind. Claims measure with this and `aside`, so that they don't rely on Direction's columns.
pub spec fn ahead(from: Square, to: Square, facing: Direction) -> Int {
  match facing {
    :north => from.y - to.y
    :east => to.x - from.x
    :south => to.y - from.y
    :west => from.x - to.x
  }
}

// How many squares `to` lies off that line, to the left or the right.
pub spec fn aside(from: Square, to: Square, facing: Direction) -> Int {
  match facing {
    :north | :south => (to.x - from.x).abs()
    :east | :west => (to.y - from.y).abs()
  }
}

// Whether `to` is one of the next `steps` squares in a straight line from `from`.
pub spec fn is_on_the_way(from: Square, to: Square, facing: Direction, steps: Int) -> Bool {
  aside(from, to, facing) == 0 and 1 <= ahead(from, to, facing) <= steps
}

// Returns the square that's `steps` away, or none if that's off the grid.
pub fn Square.toward(self, direction: Direction, steps: Steps = 1) -> Square? {
  claim every square: Square {
    (result == square)
      == (ahead(self, square, direction) == steps and aside(self, square, direction) == 0)
  }

  x = try Column.of(@x + direction.dx * steps)
  y = try Row.of(@y + direction.dy * steps)
  Square { x, y }
}

// Names the square as on a map, from a1 in the north-west to e4 in the south-east.
pub fn Square.label(self) -> Text { "{Char(u8('a' + @x))}{@y + 1}" }

pub table Terrain | symbol: u8 {
  floor           | '.'
  rock            | 'o'
  rim             | '#'
}

pub type Crater { terrain: [Terrain; square_count] }

// Reads a map that's written in the source, with a space between its rows.
pub fn Crater.drawn(map: Str) -> Crater {
  lines = map.words().list()
  if lines.size != rows or lines.any(line => line.size != columns) {
    panic("a crater's map has the wrong size")
  }

  var terrain = [Terrain.rim; square_count]
  for square in squares {
    terrain[square.index()] = Terrain.all.first_where(t => t.symbol == lines[square.y][square.x])
      else panic("a crater's map has an unknown symbol")
  }

  Crater { terrain }
}

pub fn Crater.at(self, square: Square) -> Terrain { @terrain[square.index()] }

pub fn Crater.floor(self) -> List<Square> { squares.filter(square => @at(square) == :floor) }

// Returns the square that's `steps` away if it's floor, whatever lies in between.
pub fn Crater.floor_toward(self, from: Square, direction: Direction, steps: Steps) -> Square? {
  square = try from.toward(direction, steps)
  if @at(square) == :floor { square } else { none }
}

// A rock shelters the one square that's right behind it. The rim shelters nothing.
pub fn Crater.shelters(self, square: Square, wind: Direction) -> Bool {
  claim result == any rock: Square { @at(rock) == :rock and is_on_the_way(rock, square, wind, 1) }

  square.toward(wind.opposite()) is some(upwind) and @at(upwind) == :rock
}

// The craters that matches are dealt in.
pub table Site | title: Str         | map: Str {
  bowl         | "the Pudding Bowl" | "#...# ..o.. ..... #...#"
  twins        | "Twin Pebbles"     | "#.... .o... ...o. ....#"
  kidney       | "the Kidney Bean"  | "..#.. ..... ..o.. #...#"
  boot         | "the Old Boot"     | "...## .o.## ..... ...o."
  doughnut     | "the Doughnut"     | "#...# ..o.. ..o.. #...#"
}

pub fn Site.crater(self) -> Crater { Crater.drawn(@map) }
