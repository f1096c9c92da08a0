// The tank by day.
import ../rules/scene { Scene }
import ./puzzle_box { PuzzleBox }
import ./seabed { Seabed }

pub view Tank(scene: Scene) {
  <svg class="tank" viewBox="0 0 960 600" role="img" aria-label="The tank">
    <Seabed/>
    <PuzzleBox scene={scene}/>
  </svg>
}
