// Points in a picture, with y pointing down, and the lines that run through them.

pub data Point { x: F64 = 0.0, y: F64 = 0.0 }
pub Point is vector

pub fn Point.new(x: F64, y: F64) -> Point { Point { x, y } }

pub fn Point.length(self) -> F64 { @x.hypot(@y) }

pub fn Point.unit(self) -> Point {
  if @length() == 0.0 { self } else { self / @length() }
}

pub fn Point.toward(self, other: Point, share: F64) -> Point { self + (other - self) * share }

// The point as SVG writes it.
pub fn Point.pair(self) -> Text { "{@x.round_to(1)} {@y.round_to(1)}" }

pub fn path_through(points: [Point]) -> Text {
  "M " + points.map(point => point.pair()).join(" L ")
}

pub fn total_length(line: [Point]) -> F64 {
  var length = 0.0
  for index in 1..line.size { length += (line[index] - line[index - 1]).length() }
  length
}

// Cuts each corner off a line, and leaves its ends where they are.
pub fn rounded(line: [Point]) -> List<Point> {
  var points: List<Point> = [line[0]]
  for index in 1..line.size {
    points.push(line[index - 1].toward(line[index], 0.25))
    points.push(line[index - 1].toward(line[index], 0.75))
  }

  points.push(line[line.size - 1])
  points
}

// Spaces `count` points evenly from one end of a line to the other.
pub fn spread_along(line: [Point], count: Size) -> List<Point> {
  gap = total_length(line) / F64(count - 1)
  List.filled_by(count, index => point_along(line, gap * F64(index)))
}

fn point_along(line: [Point], distance: F64) -> Point {
  var left = distance
  for index in 1..line.size {
    length = (line[index] - line[index - 1]).length()
    if left < length { return line[index - 1].toward(line[index], left / length) }
    left -= length
  }

  line[line.size - 1]
}

// The direction that's square to a line at one of its points.
pub fn sideways(line: [Point], index: Int) -> Point {
  along = (line[min(index + 1, line.size - 1)] - line[max(index - 1, 0)]).unit()
  Point(-along.y, along.x)
}
