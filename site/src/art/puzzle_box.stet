// Draws a puzzle, as far as it has been taken apart.
import ../rules/puzzle { Part, Slot }
import ../rules/scene { Scene }
import ./hardware
import ./layout
import ./point { Point }

// Clips and flaps spring back once the puzzle is no longer in hand.
pub view PuzzleBox(scene: Scene, is_in_hand: Bool) {
  live puzzle = scene.puzzle
  live origin = layout.in_tank(@puzzle, Point {})

  <g class="puzzle" transform="translate({@origin.pair()}) scale({layout.zoom(@puzzle)})">
    for depth, layer in @puzzle.layers key depth {
      <hardware.Vessel
        vessel={layer.vessel}
        shell={layout.shell_of(@puzzle, depth)}
        is_undone={scene.is_open(depth) and (is_in_hand or not layer.vessel.springs_back)}
      />
      for slot in [Slot.upper, Slot.lower] {
        latch = layer.piece(slot) else continue
        part = Part { layer: depth, slot }
        <g transform="translate({layout.part_spot(@puzzle, part).pair()})">
          <hardware.Latch
            latch={latch}
            is_undone={scene.undone.has(part) and (is_in_hand or not latch.springs_back)}
          />
        </g>
      }
    }
    <g class="scuttling" class.taken={scene.holds(:crab)}><hardware.Crab/></g>
    if @puzzle.has_key() and not scene.holds(:key) {
      <g transform="translate({layout.key_spot(@puzzle).pair()})"><hardware.Key/></g>
    }
  </g>
}
