// How the voyage ended.
import ../game
import ../rules/novelty { Mood }
import ../rules/pieces { Move }
import ../rules/ship { diversions }
import ../rules/voyage { Ending }

table headline(ending: Ending) -> Str {
  :in_port  => "Land ho!"
  :escaped  => "Gone to sea"
  :released => "The captain steps in"
}

table epilogue(ending: Ending, spirits: Int) -> Str {
  :escaped  | _        => "Inkling has solved the biggest puzzle aboard. To keep the next one, hold back a move or two on the way to the sea, and fit the spare latches."
  :released | _        => "Inkling has stopped coming out of its pot, so the captain has it lowered gently over the side. It cheers up at once."
  :in_port  | 75..=100 => "Inkling arrives in splendid spirits, and a good deal cleverer. You advise the marine station to change its locks."
  :in_port  | 40..=74  => "Inkling arrives in fair spirits. It gives you one long look, and starts on the marine station’s filter."
  :in_port  | _        => "Inkling arrives, and squirts you on the way down the gangplank. You kept it aboard, but you hardly kept it busy."
}

pub view Farewell(ending: Ending, on.restart) {
  <h2>{headline(ending)}</h2>
  <p role="status">{epilogue(ending, game.now.spirits)}</p>
  <dl class="summary">
    <div><dt>"Days aboard"</dt><dd>"{game.now.days.size}"</dd></div>
    <div><dt>"Moves learned"</dt><dd>"{game.mind.known.size} of {Move.all.size}"</dd></div>
    <div>
      <dt>"Mischief done"</dt>
      <dd>"{diversions.count(place => game.found.has(place))} of {diversions.size}"</dd>
    </div>
    for mood in Mood.all {
      <div>
        <dt>"Days {mood.name}"</dt><dd>"{game.now.days.count(day => day.mood == mood)}"</dd>
      </div>
    }
  </dl>

  // This isn't where the last button was, so that a double click can't skip the ending.
  <button class="primary" on.click={on.restart()}>"Sail again"</button>
}
