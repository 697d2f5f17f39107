import ./fixtures { dawn, open_ground, steady_day }
import ./proofreader
import ./svg

const day = steady_day(open_ground, :east, 2)

test "a hit splats on the rival's face" {
  picture = turn(day, dawn("a1", "c2"), :park)
  expect picture.text().contains("#head-mo\"/><use href=\"#face-splatted")
  expect picture.text().contains("SPLAT!") and picture.text().contains("#breeze")
}

test "a drive leaves puffs only where it kicks up dust" {
  before = dawn("a1", "a4").after(day, :park).after(day, :park)
  expect not turn(day, before, :drive(:east, 1)).text().contains("#puff")
  expect turn(day, before, :drive(:east, 3)).text().contains("#puff")
}

test "every noise finds room beside the flag, wherever the rovers are" {
  (pip, mo) = (each(squares), each(squares))
  if pip == mo { return }

  // It's planted under the mover, or where the mover has driven from.
  position = Position.at_dawn(pip, mo)
  for from in squares.filter(square => square.x == pip.x or square.y == pip.y) {
    planted = flag.plant(from, position)
    events = if from == pip {
      Event.all.map(event => event)
    } else {
      [Event.drove, Event.kicked_up]
    }

    for event in events {
      for square in squares.filter(square => from == pip or square == pip) {
        written = noise(reaction(event).2, square, position, planted.area())
        expect proofreader.clashes(svg.shapes("{written.text()}{planted.draw().text()}")) == []
      }
    }
  }
}
