// Chooses the picture for the time of day.
import ../art/cutaway { Cutaway }
import ../art/pose { Activity }
import ../art/tank { Tank }
import ../bench
import ../game
import ../playback
import ../rules/scene { Scene }
import ../words
import ./dinner { Thought }
import ./help { Welcome }
import ./morning { WetMarks }

pub view Stage() {
  <div class="stage" id="stage">
    if game.now.phase == :morning and playback.today is some(day) {
      <WetMarks visits={day.visits} prawn={day.prawn}/>
    } else if game.now.phase is :over(ending) {
      <Cutaway
        ship={game.now.ship}
        found={game.found}
        inkling={if ending == :in_port { :in_port } else { :at_sea }}
      />
    } else {
      <Daytime/>
    }
  </div>
}

// One Tank serves for building and for dinner, so that the arms flow from the one into the other.
view Daytime() {
  live shown = in_the_tank()

  <Tank
    scene={@shown.0}
    activity={@shown.1}
    souvenirs={game.souvenirs}
    label="Inkling’s tank, with {words.puzzle_name(@shown.0.puzzle)}"
  />
  if playback.beat is some(beat) { <Thought beat={beat}/> }
  if game.now.days.is_empty() { <Welcome/> }
}

fn in_the_tank() -> (Scene, Activity) {
  if playback.beat is some(beat) { return (beat.scene, :working(beat.step)) }
  if game.now.phase == :dinner and playback.today is some(day) {
    return (day.dinner.beats.last()?.scene else Scene(day.dinner.puzzle), :feeling(day.mood))
  }

  (Scene(bench.built), :waiting)
}
