// Chooses the picture for the time of day.
import ../art/cutaway { Cutaway }
import ../art/pose { Activity }
import ../art/tank { Tank }
import ../bench
import ../playback
import ../rules/scene { Scene }
import ../seen
import ../words
import ./dinner { Thought }
import ./help { Welcome }
import ./morning { WetMarks }

pub view Stage() {
  <div class="stage" id="stage">
    if seen.phase == :morning and playback.today is some(day) {
      <WetMarks visits={day.visits} hiding_place={day.hiding_place}/>
    } else if seen.phase is :over(ending) {
      <Cutaway
        ship={seen.voyage.ship}
        found={seen.found}
        inkling={if ending == :in_port { :in_port } else { :at_sea }}
      />
    } else {
      <Daytime/>
    }
  </div>
}

// One Tank serves for building and for dinner, so that the arms flow from the one into the other.
view Daytime() {
  live shown = in_the_tank()

  <Tank
    scene={@shown.0}
    activity={@shown.1}
    souvenirs={seen.souvenirs}
    label="Inkling’s tank, with {words.puzzle_name(@shown.0.puzzle)}"
  />
  if playback.beat is some(beat) { <Thought beat={beat}/> }
  if playback.today is none { <Welcome/> }
}

fn in_the_tank() -> (Scene, Activity) {
  if playback.beat is some(beat) { return (beat.scene, :working(beat.step)) }
  if seen.phase == :dinner and playback.today is some(day) {
    return (day.dinner.beats.last()?.scene else Scene(day.dinner.puzzle), :feeling(day.mood))
  }

  (Scene(bench.built), :waiting)
}
