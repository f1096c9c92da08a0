// Where a puzzle's pieces are in the tank. The vessels lie on their sides with their mouths in a
// row, facing the octopus, so that an arm can be seen going in through each one.
import ../rules/pieces { Piece }
import ../rules/puzzle { Part, Puzzle }
import ./point { Point }

const sand_level = 532.0

// A vessel's outline, measured from the crab. `radius` and `opening` are half the heights of its
// body and its mouth.
pub data Shell { mouth: F64, back: F64, radius: F64, opening: F64 }

pub fn Shell.new(vessel: Piece, vessels_inside: Int) -> Shell {
  size = F64(vessels_inside)
  radius = 52.0 + 32.0 * size
  opening = match vessel {
    :flask => radius * 0.6
    :jar => radius - 12.0
    else => radius
  }

  Shell { mouth: -100.0 - 94.0 * size, back: 62.0 + 20.0 * size, radius, opening }
}

pub fn shell_of(puzzle: Puzzle, layer: Int) -> Shell {
  Shell(puzzle.layers[layer].vessel, puzzle.layers.size - 1 - layer)
}

// A small puzzle is drawn larger.
pub fn zoom(puzzle: Puzzle) -> F64 { [1.8, 1.8, 1.5, 1.25, 1.08][puzzle.layers.size] }

// Turns a place that's measured from the crab into a place in the tank.
pub fn in_tank(puzzle: Puzzle, spot: Point) -> Point {
  if puzzle.layers.is_empty() { return Point(650, sand_level - 40.0) + spot * zoom(puzzle) }
  outer = shell_of(puzzle, 0)
  foot = Point((outer.mouth + outer.back) / 2.0, outer.radius)
  Point(655, sand_level) + (spot - foot) * zoom(puzzle)
}

pub fn part_spot(puzzle: Puzzle, part: Part) -> Point {
  shell = shell_of(puzzle, part.layer)
  match part.slot {
    :upper => Point(shell.mouth, -shell.opening)
    :lower => Point(shell.mouth, shell.opening)
    :cover => Point(shell.mouth - 6.0, -shell.opening * 0.3)
  }
}

pub fn key_spot(puzzle: Puzzle) -> Point {
  if puzzle.key_depth > 0 {
    return Point(shell_of(puzzle, puzzle.key_depth - 1).mouth + 44.0, 12)
  }

  outer = shell_of(puzzle, 0)
  Point(outer.mouth - 62.0, outer.radius + 10.0)
}
