import ./fixtures { dawn, open_ground, read_picture, steady_day }
import ./proofreader
import ./reader { View }
import ./svg

const day = steady_day(open_ground, :east, 2)

fn picture_of(before: Position, move: Move) -> View {
  read_picture(day.crater, turn(day, before, move))
}

test "a hit splats on the rival's face" {
  picture = picture_of(dawn("a1", "c2"), :park)
  expect picture.marks() == ["breeze blowing east", "splat on mo"]
  expect picture.props_at("mo").has("#head-mo") and picture.noises() == ["SPLAT!"]
}

test "a drive leaves puffs only where it kicks up dust" {
  before = dawn("a1", "a4").after(day, :park).after(day, :park)
  expect picture_of(before, :drive(:east, 1)).count("#puff") == 0
  expect picture_of(before, :drive(:east, 3)).marks().filter(mark => mark.starts_with("puff"))
    == ["puff on c1"]
}

test "every noise finds room beside the flag, wherever the rovers are" {
  (pip, mo) = (each(squares), each(squares))
  if pip == mo { return }

  // It's planted under the mover, or where the mover has driven from.
  position = Position.at_dawn(pip, mo)
  for from in squares.filter(square => square.x == pip.x or square.y == pip.y) {
    planted = flag.plant(from, position)
    events = if from == pip {
      Event.all.map(event => event)
    } else {
      [Event.drove, Event.kicked_up]
    }

    for event in events {
      for square in squares.filter(square => from == pip or square == pip) {
        written = noise(reaction(event).2, square, position, planted.area())
        expect proofreader.clashes(svg.shapes("{written.text()}{planted.draw().text()}")) == []
      }
    }
  }
}
