import ./fixtures { dawn, open_ground, square, steady_day }
import ./proofreader
import ./reader
import ./scene

const day = steady_day(open_ground, :north, 1)

test "wherever the rovers are, the flag stands in its own red square and covers no face or label" {
  (flagged, pip) = (each(squares), each(squares))
  model = clay.crater_model(day.crater).text()
  for mo in squares.filter(other => other != pip) {
    shown = Position.at_dawn(pip, mo)
    moods = clay.Moods { pip: :splatted, mo: :splatted }
    picture = scene.still(day, shown, moods, plant(flagged, shown)).text()
    panel = reader.read("{model}<g class='panel'>{picture}</g>").panels[0]
    expect not proofreader.flag_covers_a_face(panel.shapes)
    expect proofreader.clashes(panel.labels + panel.shapes) == []
    for part in ["#flag", "#flagged-square"] {
      expect panel.props(part).map(shape => panel.place(shape.at())) == [flagged.label()]
    }
  }
}

test "the flag takes the middle of an empty square, and flies away from fallen dust" {
  start = dawn("c3", "e4")
  expect plant(square("a2"), start).pose == :middle
  expect plant(square("c3"), start).pose == :tall_east
  expect plant(square("c3"), start.after(day, :park)).pose == :tall_west
}
