// The workbench. It keeps yesterday's puzzle, as a start on today's.
import storage
import ./rules/draft { Draft }
import ./rules/pieces { Latch, Vessel }
import ./rules/puzzle { Slot }

must not panic

const first_draft = Draft.of([:flask, :box])

live save = storage.slot("bench", first_draft)

pub live work = @save.value
pub live built = @work.puzzle()

pub fn wrap(vessel: Vessel) { @save.change(it => it.wrap(vessel)) }
pub fn remove(id: Int) { @save.change(it => it.remove(id)) }
pub fn move(id: Int, depth: Size) { @save.change(it => it.move(id, depth)) }

pub fn set_latch(id: Int, slot: Slot, latch: Latch?) {
  @save.change(it => it.set_latch(id, slot, latch))
}

pub fn hide_key(depth: Size) { @save.change(it => it.hide_key(depth)) }
pub fn start_over() { @save.set(first_draft) }
