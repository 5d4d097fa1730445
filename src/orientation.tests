test "a mirror and a rotation give different results in each order" {
  expect Turn.h.orientation.then(Turn.r90.orientation).turns() == [:d, :r180]
  expect Turn.r90.orientation.then(Turn.h.orientation).turns() == [:d]
}

test "quarter turns add up" {
  quarter = Turn.r90.orientation
  expect quarter.then(quarter).turns() == [:r180]
  expect quarter.then(quarter).then(quarter).turns() == [:r270]
  expect quarter.then(quarter).then(quarter).then(quarter).turns() == []
}

test "an orientation's turns add up to it" {
  orientation = Orientation {
    diagonal: each(false, true),
    horizontal: each(false, true),
    vertical: each(false, true),
  }

  var total = upright
  for turn in orientation.turns() { total = total.then(turn.orientation) }
  expect total == orientation
}
