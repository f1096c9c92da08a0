// The controls for building the day's puzzle.
import icons { Icon }
import extra/sortable { Sortable }
import widgets/menus
import ../art/hardware { Badge, SouvenirBadge }
import ../bench
import ../keeper
import ../rules/draft { Row }
import ../rules/pieces { Piece, latches, vessels }
import ../rules/puzzle { Slot }
import ../seen
import ../words { boast, capitalized }
import ./forecast { Forecast }

pub view Builder() {
  if not seen.souvenirs.is_empty() {
    <p class="boast">
      for souvenir in seen.souvenirs { <SouvenirBadge souvenir={souvenir}/> }
      {boast(seen.souvenirs)}
    </p>
  }
  <h2>"Build today’s dinner"</h2>
  <p class="muted">
    if bench.work.is_full() {
      "Only four vessels fit in the tank. Drag to reorder them."
    } else {
      "Wrap the crab in up to four vessels, and latch them."
    }
  </p>
  <div class="shelf">
    for vessel in vessels {
      <button
        aria-label="Wrap it in a {vessel.label}"
        data-tip={hint(vessel)}
        disabled={bench.work.is_full()}
        on.click={bench.wrap(vessel)}
      >
        <Badge piece={vessel}/>
        {capitalized(vessel.label)}
      </button>
    }
  </div>
  <div class="layers">
    <Sortable
      items={bench.work.rows}
      id={row => row.id}
      name={row => "{row.layer.vessel.label}"}
      label="Vessels, from the outside in"
      on.move={bench.move(value.id, value.to.index)}
    >
      view row(row) { <LayerRow row={row}/> }
    </Sortable>
  </div>
  if bench.built.has_key() { <KeyPicker/> }
  if bench.built.layers.is_empty() {
    <p class="empty">"A bare crab is no puzzle. Choose a vessel to put it in."</p>
  } else {
    <Forecast puzzle={bench.built}/>
  }

  // A dinner is final, so this button isn't pinned, and is never seen before the forecast.
  <button
    class="primary onward"
    disabled={bench.built.layers.is_empty()}
    on.click={keeper.give(:serve(bench.built))}
  >
    "Lower it into the tank"
  </button>
}

table hint(piece: Piece) -> Str {
  :flask   => "One good pull opens it."
  :box     => "Its lid slides off."
  :jar     => "One arm has to keep steadying it."
  :tube    => "One arm has to keep its flap open."
  :hook    => "Lifts off its peg."
  :clip    => "One arm has to keep pressing it."
  :knot    => "Takes some unpicking."
  :padlock => "Needs the key, which you can hide."
}

view LayerRow(row: Row) {
  live number = (bench.work.rows.find_where(other => other.id == row.id) else 0) + 1

  <div class="layer">
    <Badge piece={row.layer.vessel}/>
    <strong>{capitalized(row.layer.vessel.label)}</strong>
    <LatchPicker row={row} slot={:upper} number={@number}/>
    <LatchPicker row={row} slot={:lower} number={@number}/>
    <button
      class="ghost icon small"
      aria-label="Remove vessel {@number}"
      on.click={bench.remove(row.id)}
    >
      <Icon name={icons.x}/>
    </button>
  </div>
}

view LatchPicker(row: Row, slot: Slot, number: Int) {
  live fitted = row.layer.piece(slot)

  <menus.Select
    class="latch-picker small"
    aria-label="{capitalized(slot.name)} latch of vessel {number}"
  >
    view label() {
      if @fitted is some(latch) {
        <Badge piece={latch}/>
        <span class="sr-only">{latch.label}</span>
      } else {
        "Latch"
      }
    }
    for latch in latches {
      <menus.Option
        aria-label={capitalized(latch.label)}
        selected={@fitted == latch}
        on.click={bench.set_latch(row.id, slot, latch)}
      >
        <Badge piece={latch}/>
        <span class="choice">{capitalized(latch.label)} <small>{hint(latch)}</small></span>
        if not seen.mind.knows(latch.move) { <span class="badge primary">"new"</span> }
      </menus.Option>
    }
    <menus.Option selected={@fitted is none} on.click={bench.set_latch(row.id, slot, none)}>
      "No latch"
    </menus.Option>
  </menus.Select>
}

view KeyPicker() {
  <label class="key-picker">
    "The key is"
    <select value={bench.work.key_depth} on.change={bench.hide_key(value)}>
      <option value="0">"on the sand"</option>
      for depth, row in bench.work.rows key depth {
        <option value="{depth + 1}">"in vessel {depth + 1}, the {row.layer.vessel.label}"</option>
      }
    </select>
  </label>
}
