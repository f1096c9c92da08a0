// The tank by day, with the octopus in motion.
import ../rules/scene { Scene }
import ../rules/souvenirs { Souvenir, carry }
import ./hardware
import ./layout
import ./loot
import ./octopus { Octopus }
import ./picture
import ./point { Point }
import ./pose { Activity, Pose }
import ./puzzle_box { PuzzleBox }
import ./seabed { Seabed }

// An arm covers about two thirds of the way to its goal in this time.
const settling_ms = 140.0

pub view Tank(scene: Scene, activity: Activity, souvenirs: [Souvenir], label: Str) {
  live carried = carry(souvenirs, scene, if activity is :working(step) { step } else { none })

  var pose = Pose(scene, activity, 0.0, carried: @carried)
  var finger: Point? = none

  live gaze = match activity {
    :working(step) => @pose.tip(step.arm)
    :feeling(:sulking | :bored) => Point(0, picture.height)
    else => @finger else layout.in_tank(scene.puzzle, Point {})
  }

  task swim {
    is_still = Window.matches_media("(prefers-reduced-motion: reduce)")
    var last_frame = await Window.next_frame()
    loop {
      now = await Window.next_frame()
      goal = Pose(
        scene,
        activity,
        if is_still { 0.0 } else { now / 1000.0 },
        finger: @finger,
        carried: @carried,
      )
      @pose.approach(
        goal,
        if is_still { 1.0 } else { 1.0 - ((last_frame - now) / settling_ms).exp() },
      )
      last_frame = now
    }
  }

  <svg
    class="tank"
    viewBox={picture.view_box}
    role="img"
    aria-label={label}
    on.pointermove={@finger = Point(event.x, event.y) * (picture.width / max(event.width, 1.0))}
    on.pointerleave={@finger = none}
  >
    <Seabed/>
    <PuzzleBox scene={scene} is_in_hand={activity is :working(_)}/>
    <Octopus pose={@pose} activity={activity} gaze={@gaze}/>
    for index, souvenir in souvenirs key index {
      <g transform="translate({@pose.souvenirs[index].pair()}) scale(1.6)">
        <loot.Drawing souvenir={souvenir}/>
      </g>
    }
    if scene.arm_holding(:key) is some(arm) {
      <g transform="translate({@pose.tip(arm).pair()}) scale(1.3)"><hardware.Key/></g>
    }
    if scene.arm_holding(:crab) is some(arm) {
      <g transform="translate({@pose.tip(arm).pair()}) rotate(-16) scale(1.2)">
        <g class="caught"><hardware.Crab/></g>
      </g>
    }
  </svg>
}
