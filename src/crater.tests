const corner = Square { x: 0, y: 0 }

test "squares are named as on a map" {
  expect corner.label() == "a1"
  expect Square { x: 4, y: 3 }.label() == "e4"
}

test "a step stays on the grid" {
  expect corner.toward(:east, 4) == Square { x: 4, y: 0 }
  expect corner.toward(:south) == Square { x: 0, y: 1 }
  expect corner.toward(:east, 5) is none
  expect corner.toward(each(:north, :west)) is none
}

test "a rock shelters only the square right behind it" {
  crater = Crater.drawn("#.... .o... ..... .....")
  wind = each(Direction.all)
  sheltered = crater.floor().filter(square => crater.shelters(square, wind))
  expect sheltered.map(square => square.label()) == match wind {
    :north => ["b1"]
    :east => ["c2"]
    :south => ["b3"]
    :west => ["a2"]
  }
}

test "a rover can reach all of each crater's floor" {
  crater = each(Site.all).crater()
  var reached = Set.of(crater.floor().first_items(1))
  for _ in 0..square_count {
    for square in reached.keys() {
      reached.extend(Direction.all.filter_map(way => crater.floor_toward(square, way, 1)))
    }
  }

  expect reached == Set.of(crater.floor())
}
