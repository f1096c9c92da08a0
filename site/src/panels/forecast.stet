// What a puzzle would be worth, and what it might cost.
import ../rules/novelty { Novelty, Pairing, amused_from, delighted_from, points_for_move }
import ../rules/pieces { Move }
import ../rules/puzzle { Puzzle }
import ../rules/ship { gates }
import ../rules/voyage { Warning }
import ../seen
import ../words { capitalized, listed, pairing_name }
import ./trials { Reward }

pub view Forecast(puzzle: Puzzle) {
  live fresh = seen.voyage.novelty(puzzle)
  live warnings = seen.voyage.warnings(puzzle)

  <div class="forecast" aria-live="polite">
    if puzzle.flaw() is none {
      <Tally
        fresh={@fresh}
        arms={puzzle.arms_needed()}
        title="If it gets in: {@fresh.mood(true).name}"
      />
    }
    <Reward lead="If it gets in, it passes" trials={seen.voyage.would_pass(puzzle)}/>
    <Risks moves={@fresh.moves}/>
    if @fresh.points() < amused_from { <Ideas counted={@fresh.pairings}/> }
    for index, warning in @warnings key index {
      <p class="caution">{wording(warning, puzzle)}</p>
    }
  </div>
}

fn wording(warning: Warning, puzzle: Puzzle) -> Text {
  limit = "It gives up after {seen.voyage.patience()} wrong guesses."
  match warning {
    :flaw(:key_locked_in) => "The key is behind a padlock. Inkling can’t solve this, and will sulk."
    :flaw(:too_few_arms) =>
      "This takes {puzzle.arms_needed()} arms at once. Inkling has eight, and will sulk."
    :lot_to_learn => "That’s a lot to learn at once. {limit}"
    :too_hard_today => "That’s too hard for Inkling today. {limit}"
  }
}

view Ideas(counted: List<Pairing>) {
  live ideas =
    seen.voyage.memory.safe_pairings(seen.mind.known).filter(idea => not counted.has(idea))

  if not @ideas.is_empty() {
    <p class="caution idea">
      "Still fresh, with nothing to teach: {@ideas[..min(@ideas.size, 4)].map(pairing_name).join(", ")}."
    </p>
  }
}

view Risks(moves: List<Move>) {
  live at_risk = gates.filter(
    gate => seen.voyage.ship.fastening(gate).pieces().any(piece => moves.has(piece.move))
  )

  if not @at_risk.is_empty() {
    <p class="caution risk">
      "What this teaches also works on {listed(@at_risk.map(gate => "the {gate.label}"))}."
    </p>
  }
}

pub view Tally(fresh: Novelty, arms: Int, title: Str) {
  <ul class="tally">
    if not fresh.moves.is_empty() {
      <Line points={fresh.moves.size * points_for_move}>
        "Learning {listed(fresh.moves.map(move => "to {move.name}"))}"
      </Line>
    }
    if not fresh.pairings.is_empty() {
      <Line points={fresh.pairings.size}>
        "First {fresh.pairings.map(pairing_name).join(", ")}"
      </Line>
    }
    if fresh.is_arm_record { <Line points={1}>"A record {arms} arms at once"</Line> }
    if fresh.points() == 0 { <Line points={0}>"It has seen all of this before"</Line> }
    <li class="total">
      <span>
        {title} <small>"{amused_from} fun amuses it, and {delighted_from} delights it"</small>
      </span>
      <b>"{fresh.points()} fun"</b>
    </li>
  </ul>
}

view Line(points: Int, children: view()) {
  <li><span>children()</span> <b>"+{points}"</b></li>
}
