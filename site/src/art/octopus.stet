// Draws the octopus in a pose.
import ./point { Point, path_through, sideways }
import ./pose { Activity, Pose }

// The outer arms are drawn first, so that the middle ones lie in front.
const back_to_front = [0, 7, 1, 6, 2, 5, 3, 4]

pub view Octopus(pose: Pose, activity: Activity, gaze: Point) {
  live look = (gaze - pose.head).unit() * 5.0

  <g class="octopus {if activity is :feeling(mood) { mood.name } else { "curious" }}">
    for arm in back_to_front {
      <path class="skin arm" d={outline(pose.arms[arm])}/>
      <path
        class="suckers"
        d={path_through(edge(pose.arms[arm], if arm < 4 { -0.5 } else { 0.5 })[4..25])}
      />
    }
    <g transform="translate({pose.head.pair()})"><Head look={@look}/></g>
  </g>
}

// A line beside an arm's middle, where a side of 1 or -1 is its edge.
fn edge(spine: [Point], side: F64) -> List<Point> {
  List.filled_by(spine.size, joint => {
    radius = 1.8 + 13.5 * (1.0 - F64(joint) / F64(spine.size - 1)).pow(1.1)
    spine[joint] + sideways(spine, joint) * (radius * side)
  })
}

fn outline(spine: [Point]) -> Text {
  path_through(edge(spine, 1.0) + edge(spine, -1.0).reversed())
}

view Head(look: Point) {
  <ellipse class="web" cy="24" rx="56" ry="32"/>
  <g class="mantle">
    <path
      class="skin"
      d="M -52 16 C -48 -8 -86 -36 -82 -84 C -78 -152 44 -168 60 -88 C 68 -48 46 -16 52 16"
    />
    <path class="sheen" d="M -62 -88 q 4 -28 34 -36"/>
    for spot in [Point(10, -108), Point(32, -86), Point(4, -80), Point(-20, -100), Point(-44, -58)]
        key spot.pair() {
      <circle class="freckle" cx={spot.x} cy={spot.y} r={spot.y / -16.0}/>
    }
  </g>
  for side in [-1, 1] {
    <g transform="translate({side * 29} -8)">
      <circle class="skin" r="22"/>
      <circle r="16.5" fill="#fff4d6"/>
      <g transform="translate({look.pair()})">
        <rect class="pupil" x="-10" y="-5.5" width="20" height="11" rx="5.5"/>
        <circle cx="4" cy="-3" r="2.4" fill="#fff"/>
      </g>
      <g transform="scale({side} 1)">
        <path class="skin eyelid" d="M -18 0 a 18 18 0 0 1 36 0 Z"/>
      </g>
    </g>
  }
}
