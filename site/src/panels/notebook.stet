// The keeper's notebook, with what's needed to plan the days ahead.
import fields { Fields }
import extra/data_table
import widgets/tabs
import ../art/hardware { Badge, CrabBadge }
import ../rules/night { Visit }
import ../rules/novelty { Pairing, all_partners }
import ../rules/pieces { Piece, vessels }
import ../rules/ship { mischief_places, way_in }
import ../rules/trials { Trial }
import ../seen
import ../stories { prawn_news }
import ../words { capitalized, pairing_name, puzzle_name, trial_names }
import ./route { Needs }

type Chapter = repertoire | pairings | mischief | log

pub view Notebook() {
  var open = Chapter.repertoire

  <section class="notebook">
    <tabs.Tabs
      id="notebook"
      aria-label="Notebook"
      items={Chapter.all}
      selected={@open}
      on.select={@open = value}
    >
      view label(chapter) { {capitalized(chapter.name)} }
    </tabs.Tabs>
    <tabs.Panel id="notebook">
      match @open {
        :repertoire => <Repertoire/>
        :pairings => <Pairings/>
        :mischief => <Mischief/>
        :log => <Logbook/>
      }
    </tabs.Panel>
  </section>
}

view Repertoire() {
  <p>
    "Inkling plans with the moves that it has learned. For the rest it guesses, and it never makes the same wrong guess twice."
  </p>
  <ul class="repertoire">
    for piece in Piece.all {
      <li class="tile move" class.done={seen.mind.knows(piece.move)}>
        <Badge piece={piece}/>
        <h3>"{capitalized(piece.move.name)} · {piece.label}"</h3>
        <small>{progress(piece)}</small>
      </li>
    }
  </ul>
}

fn progress(piece: Piece) -> Text {
  if seen.mind.knows(piece.move) { return "Learned" }
  count = seen.mind.count_ruled_out(piece)
  if count == 0 {
    "Never tried"
  } else {
    "{count.with_noun("wrong guess", "wrong guesses")} so far"
  }
}

view Pairings() {
  <p>
    "Each pairing is worth 1 fun, the first time that Inkling solves it. The bright ones are still fresh, and have to last the voyage."
  </p>
  <ul>
    for vessel in vessels {
      <li class="tile">
        <h3>"In or on a {vessel.label}"</h3>
        <div class="partners">
          for index, partner in all_partners key index {
            <Stamp pairing={Pairing { vessel, partner }}/>
          }
        </div>
      </li>
    }
  </ul>
}

view Stamp(pairing: Pairing) {
  live is_seen = seen.voyage.memory.seen.has(pairing)
  live label = "{capitalized(pairing_name(pairing))}: {if @is_seen { "seen" } else { "fresh" }}"

  <span class="stamp" class.seen={@is_seen} role="img" aria-label={@label} data-tip={@label}>
    match pairing.partner {
      :crab => <CrabBadge/>
      :inner(vessel) => <Badge piece={vessel}/>
      :latch(latch) => <Badge piece={latch}/>
    }
  </span>
}

view Mischief() {
  <p>
    "These are harmless, more or less. Teach Inkling to open one, and it may spend a night on that instead of on the way to the sea."
  </p>
  <ul class="mischief">
    for place in mischief_places {
      <li class="tile" class.done={seen.found.has(place)}>
        <h3>{capitalized(place.label)}</h3>
        <Needs place={place}/>
        <small>
          if seen.found.has(place) { "Raided" } else { "Beyond the {way_in(place).label}" }
        </small>
      </li>
    }
  </ul>
}

data Entry { day: Int, dinner: Text, mood: Text, trials: Text, night: Text, prawn: Text }
Entry is Fields

view Logbook() {
  live entries = List.filled_by(seen.voyage.days.size, index => {
    day = seen.voyage.days[index]
    Entry {
      day: index + 1,
      dinner: capitalized(puzzle_name(day.dinner.puzzle)),
      mood: capitalized(day.mood.name),
      trials: trial_news(day.passed, index + 1),
      night: day.visits.filter_map(news).join(" "),
      prawn: day.hiding_place.map(place => prawn_news(day.visits, place)) else "",
    }
  })

  live columns = [
    data_table.column("day", "Day", width: 70),
    data_table.column("dinner", "Dinner", sortable: false),
    data_table.column("mood", "Mood", width: 100),
    data_table.column("trials", "Trials", sortable: false, width: 130),
    data_table.column("night", "Night", sortable: false),
    data_table.column("prawn", "Prawn", sortable: false, width: 150),
  ]
  live table = data_table.table(@entries, entry => "{entry.day}", @columns, is_paged: false)

  <data_table.Table
    table={@table}
    label="Log"
    empty="Nothing to report until after the first dinner."
  />
}

fn trial_news(passed: [Trial], day_number: Int) -> Text {
  missed =
    Trial.all.filter(trial => trial.due == day_number and seen.voyage.standing(trial) == :missed)
  var sentences = List<Text>()
  if not passed.is_empty() {
    sentences.push("Passed {trial_names(passed, seen.voyage.ship)}.")
  }

  if not missed.is_empty() {
    sentences.push("Missed {trial_names(missed, seen.voyage.ship)}.")
  }

  sentences.join(" ")
}

fn news(visit: Visit) -> Text? {
  if not visit.attempt.is_solved { return "Tried the {visit.place.label}." }
  if visit.is_breakthrough() { "Opened the {visit.place.label}." } else { none }
}
