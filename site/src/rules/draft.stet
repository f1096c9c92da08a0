// The puzzle that's on the workbench.
import json { Json }
import ./pieces { Latch, Vessel }
import ./puzzle { Layer, Puzzle, Slot, max_layers }

must not panic

pub data Row { key id: Int, layer: Layer }

pub data Draft { rows: List<Row> = [], key_depth: Size = 0 }
  where rows.size <= max_layers and key_depth <= rows.size

pub Draft is Json

pub fn Draft.of(vessels_from_inside: [Vessel]) -> Draft {
  var draft = Draft {}
  for vessel in vessels_from_inside { draft.wrap(vessel) }
  draft
}

pub fn Draft.puzzle(self) -> Puzzle {
  Puzzle { layers: @rows.map(row => row.layer), key_depth: @key_depth }
}

pub fn Draft.is_full(self) -> Bool { @rows.size == max_layers }

// A key that's in a vessel stays in that vessel.
pub fn Draft.wrap(edit self, vessel: Vessel) {
  if @is_full() { return }
  id = (@rows.map(row => row.id).max() else 0) + 1
  @rows.insert(0, Row { id, layer: Layer { vessel } })
  if @key_depth > 0 { @key_depth += 1 }
}

// If the key was in this vessel, it drops into whatever was around that.
pub fn Draft.remove(edit self, id: Int) {
  depth = @rows.find_where(row => row.id == id) else return
  if @key_depth > depth { @key_depth -= 1 }
  @rows.remove(depth)
}

pub fn Draft.set_latch(edit self, id: Int, slot: Slot, latch: Latch?) {
  depth = @rows.find_where(row => row.id == id) else return
  edit layer = @rows[depth].layer
  if slot == :upper { layer.upper = latch } else { layer.lower = latch }
}

// Moves a vessel to another depth, with its latches and the key if it has that.
pub fn Draft.move(edit self, id: Int, depth: Size) {
  from = @rows.find_where(row => row.id == id) else return
  key_holder = @rows.get(@key_depth - 1)?.id
  var rows = copy @rows
  moved = rows.remove(from)
  rows.insert(min(depth, rows.size), moved)
  key_depth = (rows.find_where(row => row.id == key_holder) else -1) + 1
  self = Draft { rows, key_depth }
}
