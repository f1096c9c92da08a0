// Following the wet marks. The keeper has inspected the first `playback.position` visits, and can
// see the marks as far as the next one.
import ../art/cutaway { Cutaway }
import ../art/fixtures
import ../art/hardware { Badge, PrawnBadge }
import ../art/picture
import ../art/point { Point }
import ../keeper
import ../playback
import ../rules/night { Visit }
import ../rules/ship { Place }
import ../seen
import ../stories
import ../words { capitalized }
import ./last_words { LastWords }

const pin_height = 52.0  // Above its place, in the picture's units.

pub view WetMarks(visits: [Visit], hiding_place: Place?) {
  live in_sight = visits[..min(playback.position + 1, visits.size)].map(visit => visit.place)

  <Cutaway
    ship={seen.voyage.ship}
    found={seen.found}
    inkling={if seen.is_tank_empty { :missing } else { :in_tank }}
    open={playback.inspected.filter(visit => visit.attempt.is_solved).map(visit => visit.place)}
    trails={@in_sight}
    hiding_place={hiding_place}
  />
  for index, place in @in_sight key index {
    spot = picture.in_percent(fixtures.position(place) - Point(0, pin_height))
    <div class="pin" style.left="{spot.x}%" style.top="{spot.y}%">
      if index < playback.inspected.size {
        <span class="number-tag" aria-hidden="true">"{index + 1}"</span>
      } else {
        <button
          class="plain number-tag"
          aria-label="Inspect the {place.label}"
          on.click={playback.advance()}
        >
          "?"
        </button>
      }
    </div>
  }
  <div class="nightfall" aria-hidden="true">"That night…"</div>
}

pub view Morning(visits: [Visit], hiding_place: Place?) {
  <h2>"The next morning"</h2>
  <p class="muted">"There are wet marks on the glass. Where did Inkling go?"</p>
  <ol class="clues" aria-live="polite">
    for index, visit in playback.inspected key index {
      <Clue number={index + 1} visit={visit} text={stories.clue(visits, index)}/>
    }
  </ol>
  if hiding_place is some(place) {
    <p class="prawn-news" role="status">
      <PrawnBadge/>
      if playback.is_telling {
        "You hid a prawn in the {place.label}."
      } else {
        {stories.prawn_news(visits, place)}
      }
    </p>
  }
  if playback.is_telling {
    <button class="follow" autofocus on.click={playback.advance()}>"Follow the marks"</button>
  } else {
    <LastWords text="The trail ends here."/>
    <button class="primary onward pinned" on.click={keeper.give(:next_day)}>
      if seen.voyage.ending() is none {
        "Start day {seen.voyage.day_number() + 1}"
      } else {
        "See how it ends"
      }
    </button>
  }
}

view Clue(number: Int, visit: Visit, text: Str) {
  <li>
    <header>
      <span class="number-tag" aria-hidden="true">"{number}"</span>
      <h3>{capitalized(visit.place.label)}</h3>
      for index, piece in visit.attempt.puzzle.pieces() key index { <Badge piece={piece}/> }
    </header>
    <p>{text}</p>
    if stories.lesson(visit.attempt) is some(lesson) { <p class="lesson">{lesson}</p> }
  </li>
}
