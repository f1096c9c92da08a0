// Draws a puzzle, as far as it has been taken apart.
import ../rules/puzzle { Part, Slot }
import ../rules/scene { Scene }
import ./hardware
import ./layout
import ./point { Point }

pub view PuzzleBox(scene: Scene) {
  live puzzle = scene.puzzle
  live origin = layout.in_tank(@puzzle, Point {})

  <g class="puzzle" transform="translate({@origin.pair()}) scale({layout.zoom(@puzzle)})">
    for depth, layer in @puzzle.layers key depth {
      <hardware.Vessel
        vessel={layer.vessel}
        shell={layout.shell_of(@puzzle, depth)}
        is_undone={scene.is_open(depth)}
      />
      for slot in [Slot.upper, Slot.lower] {
        latch = layer.piece(slot) else continue
        part = Part { layer: depth, slot }
        <g transform="translate({layout.part_spot(@puzzle, part).pair()})">
          <hardware.Latch latch={latch} is_undone={scene.undone.has(part)}/>
        </g>
      }
    }
    <g class="scuttling" class.taken={scene.holds(:crab)}><hardware.Crab/></g>
    if @puzzle.has_key() and not scene.holds(:key) {
      <g transform="translate({layout.key_spot(@puzzle).pair()})"><hardware.Key/></g>
    }
  </g>
}
