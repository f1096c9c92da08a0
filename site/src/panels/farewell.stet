// How the voyage ended.
import icons { Icon }
import ../best
import ../rules/novelty { Mood }
import ../rules/pieces { Move }
import ../rules/ship { mischief_places }
import ../rules/trials { Trial }
import ../rules/voyage { Ending, most_stars }
import ../seen

table headline(ending: Ending) -> Str {
  :in_port  => "Land ho!"
  :escaped  => "Gone to sea"
  :released => "The captain steps in"
}

table epilogue(ending: Ending, spirits: Int) -> Str {
  :escaped  | _        => "Inkling has solved the biggest puzzle aboard. To keep the next one, hold back a move or two on the way to the sea, and fit the spare latches."
  :released | _        => "Inkling has stopped coming out of its pot, so the captain has it lowered gently over the side. It cheers up at once."
  :in_port  | 75..=100 => "Inkling arrives in splendid spirits, and a good deal cleverer. You advise the marine station to change its locks."
  :in_port  | 40..=74  => "Inkling arrives in fair spirits. It gives you one long look, and starts on the marine station’s filter."
  :in_port  | _        => "Inkling arrives, and squirts you on the way down the gangplank. You kept it aboard, but you hardly kept it busy."
}

pub view Farewell(ending: Ending, on.restart) {
  <h2>{headline(ending)}</h2>
  <p role="status">{epilogue(ending, seen.voyage.spirits)}</p>
  <Score/>
  <dl class="summary">
    <div><dt>"Days aboard"</dt><dd>"{seen.voyage.days.size}"</dd></div>
    <div><dt>"Moves learned"</dt><dd>"{seen.mind.known.size} of {Move.all.size}"</dd></div>
    <div>
      <dt>"Mischief done"</dt>
      <dd>"{mischief_places.count(place => seen.found.has(place))} of {mischief_places.size}"</dd>
    </div>
    for mood in Mood.all {
      <div>
        <dt>"Days {mood.name}"</dt><dd>"{seen.voyage.days.count(day => day.mood == mood)}"</dd>
      </div>
    }
  </dl>

  // This may appear where the last button was, but Stet drops the rest of a double click.
  <button class="primary" on.click={on.restart()}>"Sail again"</button>
}

view Score() {
  live stars = seen.voyage.stars()

  <div class="score">
    <div class="stars" aria-hidden="true">
      for star in 0..most_stars {
        <span class.earned={star < @stars}><Icon name={icons.star}/></span>
      }
    </div>
    <strong>
      if @stars == 0 { "No stars" } else { {@stars.with_noun("star", "stars")} }
    </strong>
    <p>"{seen.voyage.trials_passed()} of {Trial.all.size} trials passed"</p>
    <p>"Best in this browser: {best.stars.with_noun("star", "stars")}"</p>
  </div>
}
