import ./fixtures { dawn, open_ground, read_picture, square, steady_day }
import ./proofreader
import ./scene

const day = steady_day(open_ground, :north, 1)

test "wherever the rovers are, the flag stands in its own red square and covers no face or label" {
  (flagged, pip) = (each(squares), each(squares))
  for mo in squares.filter(other => other != pip) {
    shown = Position.at_dawn(pip, mo)
    moods = clay.Moods { pip: :splatted, mo: :splatted }
    panel = read_picture(day.crater, scene.still(day, shown, moods, plant(flagged, shown)))
    expect not proofreader.flag_covers_a_face(panel.shapes)
    expect proofreader.clashes(panel.labels + panel.shapes) == []
    for part in ["#flag", "#flagged-square"] {
      expect panel.props(part).map(shape => panel.place(shape.at())) == [flagged.label()]
    }
  }
}

test "the flag takes the middle of an empty square, and flies away from fallen dust" {
  start = dawn("c3", "e4")
  expect plant(square("a2"), start).pose == :middle
  expect plant(square("c3"), start).pose == :tall_east
  expect plant(square("c3"), start.after(day, :park)).pose == :tall_west
}
