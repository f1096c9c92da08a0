// The gates between the tank and the sea, and how much of each the octopus could undo.
import icons { Icon }
import widgets/menus
import ../art/hardware { Badge }
import ../keeper
import ../rules/pieces { latches }
import ../rules/ship { Place, gates }
import ../seen
import ../words { capitalized }

pub view Route() {
  live missing = seen.voyage.ship.moves_to_the_sea().count(move => not seen.mind.knows(move))

  <section class="route">
    <header>
      <h2>"The way to the sea"</h2>
      <p class="margin" class.gone={@missing == 0}>
        if @missing == 0 {
          "Inkling knows every move that it needs"
        } else {
          "Inkling is {@missing.with_noun("move", "moves")} short"
        }
      </p>
      <p class="spares">{seen.voyage.spares.with_noun("spare latch", "spare latches")}</p>
    </header>
    <ol>
      for gate in gates {
        <li class="tile">
          <header>
            <h3>{capitalized(gate.label)}</h3>
            if seen.can_fit(gate) { <SpareMenu gate={gate}/> }
          </header>
          <Needs place={gate}/>
        </li>
      }
    </ol>
  </section>
}

// The moves that open a place, with a mark on those that the octopus knows.
pub view Needs(place: Place) {
  <div class="needs">
    for index, piece in seen.voyage.ship.fastening(place).pieces() key index {
      is_known = seen.mind.knows(piece.move)
      <span
        class="need"
        class.known={is_known}
        data-tip="Inkling {if is_known { "can" } else { "can’t yet" }} {piece.move.name}"
      >
        <Badge piece={piece}/>
        {piece.move.name}
        if is_known {
          <span class="tick" role="img" aria-label="known"><Icon name={icons.check}/></span>
        }
      </span>
    }
  </div>
}

view SpareMenu(gate: Place) {
  <menus.Menu class="small spare" aria-label="Add a latch to the {gate.label}">
    view label() { "+ latch" }

    // A menu opens with the focus on its first item, and a spare is final.
    <menus.MenuItem on.click={}>"Not now"</menus.MenuItem>
    for latch in latches {
      <menus.MenuItem aria-label="Fit a {latch.label}" on.click={keeper.give(:fit(gate, latch))}>
        <Badge piece={latch}/>
        "Fit a {latch.label}"
        if seen.mind.knows(latch.move) { <span class="badge warning">"it knows this one"</span> }
      </menus.MenuItem>
    }
  </menus.Menu>
}
