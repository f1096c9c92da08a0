// The wet marks that lead to a place, from the gate of the room that it's in.
import ../rules/ship { Place }
import ./point { Point, path_through, rounded, sideways, spread_along, total_length }

table waypoints(place: Place) -> List<(F64, F64)> {
  :tank_lid    => [(178, 440), (206, 410), (196, 376), (206, 344)]
  :air_vent    => [(218, 328), (246, 290), (280, 236), (420, 232), (510, 262), (578, 268)]
  :deck_hatch  => [(646, 268), (720, 232), (800, 262), (862, 280), (860, 214)]
  :scupper     => [(822, 190), (720, 186), (620, 194), (400, 192), (280, 168), (220, 190), (156, 170)]
  :ink_bottle  => [(222, 334), (250, 360), (240, 420), (262, 456), (286, 452)]
  :biscuit_jar => [(222, 334), (270, 364), (340, 358), (392, 350), (402, 324)]
  :radio       => [(222, 334), (260, 384), (330, 376), (400, 392), (428, 416)]
  :chart_tube  => [(222, 334), (250, 360), (240, 440), (256, 584), (400, 574), (540, 586), (552, 544)]
  :crab_barrel => [(640, 290), (652, 340), (634, 410), (660, 450), (676, 478)]
  :paint_can   => [(640, 290), (646, 340), (680, 330), (702, 350)]
  :flag_locker => [(822, 190), (720, 186), (620, 194), (578, 170)]
}

const stride = 15.0

pub view Trail(place: Place) {
  live line = rounded(rounded(waypoints(place).map(((x, y)) => Point(x, y))))
  live prints = spread_along(@line, (total_length(@line) / stride).to_int_clamped(2, 100))

  <g class="trail to-{place.name}">
    <path class="smear" pathLength="1" d={path_through(@line)}/>
    for index, print in @prints key index {
      spot = print + sideways(@prints, index) * (if index % 2 == 0 { 4.5 } else { -4.5 })
      <circle
        class="print"
        cx={spot.x}
        cy={spot.y}
        r={3.4 + F64(index % 3) * 0.7}
        style.animation-delay="{index * 900 / @prints.size}ms"
      />
    }
  </g>
}
