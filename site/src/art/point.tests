test "points are spread evenly round a corner" {
  line = [Point(0, 0), Point(30, 0), Point(30, 10)]
  expect path_through(spread_along(line, 3)) == "M 0 0 L 20 0 L 30 10"
}

test "rounding keeps a line's ends" {
  expect path_through(rounded([Point(0, 0), Point(8, 4)])) == "M 0 0 L 2 1 L 6 3 L 8 4"
}
