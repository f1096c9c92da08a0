// The size of both pictures, the tank and the ship, in the units that they're drawn in.
import ./point { Point }

pub const width = 960.0
pub const height = 600.0

pub const view_box = "0 0 {width} {height}"

// Where a spot is for something that's laid over a picture, as percentages of its width and height.
pub fn in_percent(spot: Point) -> Point {
  Point(spot.x / (width / 100.0), spot.y / (height / 100.0))
}
