// The chief scientist's trials, and the prawns that they've paid.
import icons { Icon }
import ../art/hardware { Badge, PrawnBadge }
import ../rules/trials { Standing, Trial }
import ../seen
import ../words { trial_names, trial_title }

pub view Trials() {
  <section class="trials">
    <header>
      <h2>"The scientist’s trials"</h2>
      <p class="prawns"><PrawnBadge/>"{seen.prawns.with_noun("prawn", "prawns")} in hand"</p>
    </header>
    <ol>
      for trial in Trial.all {
        standing = seen.voyage.standing(trial)
        <li class="tile trial is-{standing.name}">
          <span class="pieces">
            for index, piece in seen.voyage.ship.fastening(trial.place).pieces() key index {
              <Badge piece={piece}/>
            }
          </span>
          <h3>{trial_title(trial, seen.voyage.ship)}</h3>
          <small>
            if standing == :passed { <Icon name={icons.check}/> }
            {progress(trial, standing)}
          </small>
        </li>
      }
    </ol>
  </section>
}

fn progress(trial: Trial, standing: Standing) -> Text {
  match standing {
    :open => "Open, due on day {trial.due}"
    :passed => "Passed"
    :missed => "Missed on day {trial.due}"
    :cut_short => "The voyage ended first"
  }
}

// Names the trials that a dinner would pass, or has passed.
pub view Reward(lead: Str, trials: [Trial]) {
  if not trials.is_empty() {
    <p class="reward">
      <PrawnBadge/>
      "{lead} {trial_names(trials, seen.voyage.ship)}, for {trials.size.with_noun("prawn", "prawns")}."
    </p>
  }
}
