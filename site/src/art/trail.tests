import ../rules/ship { gates }
import ./fixtures { position }

fn is_beside(waypoint: (F64, F64), place: Place) -> Bool {
  (Point(waypoint.0, waypoint.1) - position(place)).length() < 55.0
}

test "each trail runs from its room's gate to its place" (place: Place) {
  line = waypoints(place)
  expect is_beside(line[line.size - 1], place)
  if place.room > 0 { expect is_beside(line[0], gates[place.room - 1]) }
}
