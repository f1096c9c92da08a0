// The ship in the morning.
import ../rules/puzzle { Puzzle }
import ../rules/scene { Scene }
import ../rules/ship { Place, Ship }
import ./cabins { Cabins, Harbor, Horizon }
import ./fixtures { Fixture, HiddenPrawn }
import ./octopus { Octopus }
import ./picture
import ./point { Point }
import ./pose { Activity, Pose }
import ./trail { Trail }

pub type Whereabouts = in_tank | in_port | missing | at_sea

pub view Cutaway(
  ship: Ship,
  found: [Place],
  inkling: Whereabouts,
  open: [Place] = [],
  trails: [Place] = [],
  hiding_place: Place? = none,
) {
  live prawn_note = hiding_place.map(place => ", with a prawn hidden in the {place.label}") else ""

  <svg
    class="cutaway"
    viewBox={picture.view_box}
    role="img"
    aria-label="The ship’s laboratory, store and deck{@prawn_note}"
  >
    <Horizon/>
    if inkling == :in_port { <Harbor/> }
    if inkling == :at_sea {
      <g class="at-sea" transform="translate(620 80) scale(2)">
        <Miniature at={Point {}} activity={:feeling(:delighted)}/>
        <rect x="-80" y="9" width="160" height="40" fill="#3589a6" opacity="0.6"/>
      </g>
    }
    <Cabins/>
    <rect
      x="40"
      y="340"
      width="180"
      height="115"
      rx="4"
      fill="#176f85"
      stroke="#bfe6ee"
      stroke-width="4"
    />
    <rect x="42" y="439" width="176" height="14" fill="#ab9d78"/>
    if inkling is :in_tank | :in_port { <Miniature at={Point(118, 394)} activity={:waiting}/> }
    for place in trails { <Trail place={place}/> }
    for place in Place.all {
      <Fixture
        place={place}
        fastening={ship.fastening(place)}
        is_open={open.has(place)}
        is_found={found.has(place)}
      />
    }
    if hiding_place is some(place) { <HiddenPrawn place={place} is_eaten={open.has(place)}/> }
  </svg>
}

view Miniature(at: Point, activity: Activity) {
  live still = Pose(Scene(Puzzle { layers: [] }), activity, 0.0)

  <g transform="translate({(at - @still.head * 0.25).pair()}) scale(0.25)">
    <Octopus pose={@still} activity={activity} gaze={Point {}}/>
  </g>
}
