import ./samples { pile }

test "a view shows the tallest column in each line" {
  views = pile("310/024").views()
  expect views.front == [3, 2, 4]
  expect views.side == [3, 4]
  expect views.top == [[true, true, false], [false, true, true]]
}

test "an empty line leaves a gap in the outline" {
  views = pile("102/000/301").views()
  expect views.front == [3, 0, 2]
  expect views.side == [2, 0, 3]
}

expect pile("310/024").crate_count() == 10
expect pile("0").crate_count() == 0
