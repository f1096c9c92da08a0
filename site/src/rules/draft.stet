// The puzzle that's on the workbench.
import json { Json }
import ./pieces { Latch, Vessel }
import ./puzzle { Layer, Puzzle, Slot, max_layers }

must not panic

// A draft that has room for a vessel always has one of these left for it.
const ids = List.filled_by(max_layers, id => id)

pub data Row { key id: Int, layer: Layer }

pub data Draft { rows: List<Row> = [], key_depth: Size = 0 }
  where rows.size <= max_layers and key_depth <= rows.size

pub Draft is Json

pub fn Draft.of(vessels_from_inside: [Vessel]) -> Draft {
  var draft = Draft {}
  for vessel in vessels_from_inside { draft.wrap(vessel) }
  draft
}

pub fn Draft.puzzle(self) -> Puzzle {
  Puzzle { layers: @rows.map(row => row.layer), key_depth: @key_depth }
}

pub fn Draft.is_full(self) -> Bool { @rows.size == max_layers }

// A key that's in a vessel stays in that vessel.
pub fn Draft.wrap(edit self, vessel: Vessel) {
  claim if not old @is_full() { @rows.size == old @rows.size + 1 }

  if @is_full() { return }
  id = ids.first_where(free => not @rows.any(row => row.id == free)) else return
  @rows.insert(0, Row { id, layer: Layer { vessel } })
  if @key_depth > 0 { @key_depth += 1 }
}

// If the key was in this vessel, it drops into whatever was around that.
pub fn Draft.remove(edit self, id: Int) {
  depth = @rows.find_where(row => row.id == id) else return
  if @key_depth > depth { @key_depth -= 1 }
  @rows.remove(depth)
}

pub fn Draft.set_latch(edit self, id: Int, slot: Slot, latch: Latch?) {
  depth = @rows.find_where(row => row.id == id) else return
  edit layer = @rows[depth].layer
  if slot == :upper { layer.upper = latch } else { layer.lower = latch }
}

// Another tab may have just removed the vessel at that depth, and then the key stays where it is.
pub fn Draft.hide_key(edit self, depth: Size) {
  if depth <= @rows.size { @key_depth = depth }
}

// Moves a vessel to another depth, with its latches and the key if it has that.
pub fn Draft.move(edit self, id: Int, depth: Size) {
  from = @rows.find_where(row => row.id == id) else return
  key_holder = @rows.get(@key_depth - 1)?.id
  var rows = copy @rows
  moved = rows.remove(from)
  rows.insert(min(depth, rows.size), moved)
  key_depth = (rows.find_where(row => row.id == key_holder) else -1) + 1
  self = Draft { rows, key_depth }
}
