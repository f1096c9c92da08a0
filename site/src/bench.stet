// The workbench. It keeps yesterday's puzzle, as a start on today's.
import ./rules/draft { Draft }
import ./rules/pieces { Latch, Vessel }
import ./rules/puzzle { Slot }

const first_draft = Draft.of([:flask, :box])

pub var work = first_draft
pub live built = @work.puzzle()

pub fn wrap(vessel: Vessel) { @work.wrap(vessel) }
pub fn remove(id: Int) { @work.remove(id) }
pub fn move(id: Int, depth: Size) { @work.move(id, depth) }
pub fn set_latch(id: Int, slot: Slot, latch: Latch?) { @work.set_latch(id, slot, latch) }
pub fn hide_key(depth: Size) { @work.key_depth = depth }
pub fn start_over() { @work = first_draft }
