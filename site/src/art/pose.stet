// Where the octopus's head and arms should be at a given moment.
import math { pi }
import ../rules/novelty { Mood }
import ../rules/puzzle { Part, Puzzle, arm_count }
import ../rules/scene { Arm, Scene, Step }
import ../rules/souvenirs { Carried, most_souvenirs }
import ./layout { in_tank, shell_of }
import ./point { Point, rounded, spread_along }

const joints = 30
const floor_level = 572.0

// An idle arm begins to give way at this distance from the puzzle.
const cushion = 100.0

pub type Activity = waiting | working(Step) | feeling(Mood)

// Each arm is a line of joints, from its root to its tip. Each souvenir that there could be has a
// spot of its own, so that it glides from one arm to another.
pub data Pose { head: Point, arms: List<List<Point>>, souvenirs: List<Point> }

// A place on the puzzle, and how many vessels an arm has to enter to get to it.
data Grip { spot: Point, depth: Int }

// `finger` is where someone is touching the glass.
pub fn Pose.new(
  scene: Scene,
  activity: Activity,
  seconds: F64,
  finger: Point? = none,
  carried: [Carried] = [],
) -> Pose {
  head =
    home(scene.puzzle, activity) + Point((seconds * 0.7).sin() * 5.0, (seconds * 1.3).sin() * 7.0)
  arms = List.filled_by(arm_count, arm => {
    root = head + Point(F64(arm) * 10.0 - 35.0, 26)
    souvenir = carried.find_where(it => it.arm == arm)
    if souvenir is none and grip_of(scene, activity, arm, seconds) is some(grip) {
      return reaching(root, route_to(scene.puzzle, grip, arm), arm, seconds)
    }

    if scene.arms[arm] == :crab {
      return reaching(root, [head + Point(165, -25)], arm, seconds)
    }

    if arm == arm_count - 1 and activity == :waiting and finger is some(spot) {
      gap = spot - root
      return reaching(root, [root + gap.unit() * gap.length().clamp(130.0, 250.0)], arm, seconds)
    }

    if souvenir is some(index) {
      return reaching(root, [head + waved_about(index, activity, seconds)], arm, seconds)
    }

    drifting(root, arm, seconds, activity).map(joint => kept_outside(scene.puzzle, joint))
  })

  souvenirs = List.filled_by(most_souvenirs, index => {
    arm = carried.get(index)?.arm else return on_the_sand(index)
    arms[arm][joints - 1]
  })

  Pose { head, arms, souvenirs }
}

// Moves part of the way to another pose, which is what makes the arms flow between steps.
pub fn Pose.approach(edit self, goal: Pose, share: F64) {
  @head = @head.toward(goal.head, share)
  for arm in 0..arm_count {
    for joint in 0..joints {
      @arms[arm][joint] = @arms[arm][joint].toward(goal.arms[arm][joint], share)
    }
  }

  for index, edit spot in @souvenirs { spot = spot.toward(goal.souvenirs[index], share) }
}

pub fn Pose.tip(self, arm: Int) -> Point { @arms[arm][joints - 1] }

fn home(puzzle: Puzzle, activity: Activity) -> Point {
  match activity {
    :working(_) => Point(doorstep(puzzle, 0).x - 140.0, 262)
    :feeling(:sulking) => Point(160, 470)
    :feeling(:bored) => Point(250, 410)
    else => Point(285.0 - 20.0 * F64(puzzle.layers.size), 250)
  }
}

// Where a souvenir is held, measured from the head. The first keeps below the thoughts during
// dinner, and is otherwise above the crab.
fn waved_about(index: Int, activity: Activity, seconds: F64) -> Point {
  spot = match (index, activity) {
    (0, :working(_)) => Point(112, -36)
    (0, _) => Point(120, -110)
    (_, :working(_)) => Point(70, 190)
    (_, :feeling(:sulking)) => Point(115, -10)
    else => Point(110, 105)
  }

  swing = seconds * 2.4 + F64(index) * 2.0
  spot + Point(8.0 * swing.cos(), 16.0 * swing.sin())
}

fn on_the_sand(index: Int) -> Point { Point(200.0 - 100.0 * F64(index), 552) }

fn grip_of(scene: Scene, activity: Activity, arm: Arm, seconds: F64) -> Grip? {
  :working(step) = activity else return none
  puzzle = scene.puzzle
  if step.arm == arm {
    match step.act {
      :work(part, _) => return grip_on(puzzle, part)
      :take_key | :drop_key => return Grip {
        spot: layout.key_spot(puzzle),
        depth: puzzle.key_depth,
      }
      :take_crab | :steady(_) => {}
    }
  }

  match scene.arms[arm] else return exploring(puzzle, arm, seconds) {
    :part(part) => grip_on(puzzle, part)
    :jar(layer) => {
      shell = shell_of(puzzle, layer)
      Grip { spot: Point(shell.mouth + 50.0, shell.radius - 10.0), depth: layer }
    }
    :crab => Grip { spot: Point {}, depth: puzzle.layers.size }
    :key => none
  }
}

fn grip_on(puzzle: Puzzle, part: Part) -> Grip {
  Grip { spot: layout.part_spot(puzzle, part), depth: part.layer }
}

// While they have nothing to hold, the two nearest arms feel their way over the outside.
fn exploring(puzzle: Puzzle, arm: Arm, seconds: F64) -> Grip? {
  if arm < arm_count - 2 { return none }
  shell = shell_of(puzzle, 0)
  along =
    (if arm == arm_count - 1 { 115.0 } else { 60.0 }) + 22.0 * (seconds + F64(arm) * 2.0).sin()
  Grip { spot: Point(shell.mouth + along, -shell.radius - 14.0), depth: 0 }
}

fn doorstep(puzzle: Puzzle, layer: Int) -> Point {
  in_tank(puzzle, Point(shell_of(puzzle, layer).mouth - 34.0, 0))
}

// An arm goes in by the mouth of each vessel, and keeps to a lane of its own.
fn route_to(puzzle: Puzzle, grip: Grip, arm: Arm) -> List<Point> {
  lane = Point(0, 28.0 - F64(arm) * 8.0)
  var route = List.filled_by(grip.depth, layer => doorstep(puzzle, layer) + lane)
  if route.last() is some(last) { route.push(last + Point(70.0 * layout.zoom(puzzle), 0)) }
  route.push(in_tank(puzzle, grip.spot))
  route
}

fn reaching(root: Point, route: [Point], arm: Int, seconds: F64) -> List<Point> {
  // The fan is narrower for a reach, or the arms on the far side would have to double back.
  shoulder = root + direction(fan_angle(arm) * 0.7) * 52.0
  ripple = Point(0, 20.0 * (seconds * 1.8 + F64(arm) * 1.7).sin() + 52.0 - F64(arm) * 13.0)
  var line: List<Point> = [root, shoulder, shoulder.toward(route[0], 0.55) + ripple]
  line.extend(route[..route.size - 1])

  // The tip coils once around what it's touching.
  for coil in [Point(-8, 20), Point(24, 10), Point(14, -20), Point(-10, -10), Point {}] {
    line.push(route[route.size - 1] + coil)
  }

  // The joints are closer together toward the tip, where the curves are tighter.
  even = spread_along(rounded(rounded(line)), 120)
  List.filled_by(joints, joint => {
    from_tip = 1.0 - F64(joint) / F64(joints - 1)
    even[119 - (from_tip.pow(1.4) * 119.0).to_int_clamped(0, 119)]
  })
}

fn drifting(root: Point, arm: Int, seconds: F64, activity: Activity) -> List<Point> {
  (stride, sway) = match activity {
    :feeling(:sulking) => (5.2, 0.02)
    :feeling(:bored) => (8.5, 0.03)
    :feeling(:delighted) => (10.5, 0.13)
    else => (9.2, 0.075)
  }

  outward = if arm < arm_count / 2 { 1.0 } else { -1.0 }
  var line: List<Point> = [root]
  var angle = fan_angle(arm)
  for joint in 1..joints {
    along = F64(joint) / F64(joints)
    angle += outward * 0.8 * along.powi(4)
      + sway * (along * 7.0 - seconds * 1.6 + F64(arm) * 0.75).sin()
    next = line[joint - 1] + direction(angle) * (stride * (1.15 - 0.65 * along))
    line.push(Point(next.x, min(next.y, floor_level)))
  }

  line
}

// An idle arm stops short of the puzzle's mouth, or it would seem to have found a way in.
fn kept_outside(puzzle: Puzzle, joint: Point) -> Point {
  if puzzle.layers.is_empty() { return joint }
  edge = in_tank(puzzle, Point(shell_of(puzzle, 0).mouth - 12.0, 0)).x - cushion
  if joint.x <= edge { return joint }
  Point(edge + cushion * ((joint.x - edge) / cushion).tanh(), joint.y)
}

// The arms fan out from the left, through straight down, to the right.
fn fan_angle(arm: Int) -> F64 { pi / 2.0 + (3.5 - F64(arm)) * 0.32 }

fn direction(angle: F64) -> Point { Point(angle.cos(), angle.sin()) }
