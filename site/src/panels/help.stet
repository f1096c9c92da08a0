// How to play.
import widgets/dialog
import ../rules/novelty { Mood, amused_from, delighted_from, points_for_move }
import ../rules/trials { Trial }
import ../rules/voyage { days_to_port }
import ../words { capitalized, listed }

pub view Welcome() {
  <p class="welcome">
    <strong>"Meet Inkling, the ship’s octopus. "</strong>
    "Keep it amused, and aboard, for the {days_to_port} days to port. Only new puzzles interest it, and"
    " every latch that it masters is one that it may try on its tank."
  </p>
}

pub view Help(on.close) {
  <dialog.Dialog class="help light" aria-label="How to play" on.close={on.close()}>
    <h2 tabindex="-1" autofocus>"How to play"</h2>
    <p>
      <strong>"By day, build a puzzle. "</strong>
      "A new move is worth {points_for_move} fun. A new pairing, such as a hook on a jar, is worth 1, and so"
      " is a record number of arms at once. There’s only so much novelty aboard, so ration it."
    </p>
    <ul>
      for mood in Mood.all {
        <li class="mood-{mood.name}">
          <strong>{capitalized(mood.name)}</strong> ", {cause(mood)}: {effect(mood)}"
        </li>
      }
    </ul>
    <p>
      <strong>"By night, Inkling roams. "</strong>
      "If it knows how to open the next thing on the way to the sea, it does. Failing that, it gets up to"
      " some mischief that it knows how to do. A bored or sulking octopus does two such things a night."
      " With no plan for either, it guesses at whatever is in its way, and sooner or later it guesses right."
      " On the day after a raid it shows off a souvenir, which is worth no fun and makes no puzzle easier or"
      " harder."
    </p>
    <p>
      <strong>"Keep a secret or two. "</strong>
      "Fit your spare latches with moves that you don’t mean to teach. The voyage is lost if Inkling"
      " reaches the sea, or if its spirits fall to 0."
    </p>
    <p>
      <strong>"Pass the scientist’s trials. "</strong>
      "Each asks for one latch on one vessel, copied from a place on the ship, and they’re due on days"
      " {listed(Trial.all.map(trial => "{trial.due}"))}. The first dinner that Inkling solves with that pair, in any layer, on or before"
      " that day, passes the trial and earns a prawn. A dinner that bores it counts, but a sulk or a night’s"
      " work doesn’t. One dinner can pass several, and a missed trial costs nothing else."
    </p>
    <p>
      <strong>"Steer the night with a prawn. "</strong>
      "After dinner, you can hide one in a mischief place that hasn’t been raided, and change your mind until"
      " the lights go out. It’s then spent, eaten or not. Inkling can’t smell it from another room. But once"
      " it’s in that room, and isn’t tired out, it goes there before anything else, even the sea. It plans or"
      " guesses as usual, and keeps what it learns. If it gets in, it eats the prawn and the place is raided."
      " Either way, the night ends there."
    </p>
    <p>
      <strong>"Earn your stars. "</strong>
      "Reaching port earns one, and each trial passed earns one more. A lost voyage earns none. This browser"
      " remembers your best."
    </p>
    <button class="primary" on.click={on.close()}>"Back to the tank"</button>
  </dialog.Dialog>
}

fn cause(mood: Mood) -> Text {
  match mood {
    :delighted => "from {delighted_from} fun"
    :amused => "from {amused_from} fun"
    :bored => "with less"
    :sulking => "if it can’t get in"
  }
}

fn effect(mood: Mood) -> Text {
  sign = if mood.spirits > 0 { "+" } else { "−" }
  "{sign}{mood.spirits.abs()} spirits, and up to {mood.restlessness.with_noun("wrong guess", "wrong guesses")} that night"
}
