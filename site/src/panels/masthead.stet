// The title, and how the voyage is going.
import icons { Icon }
import ../game
import ../rules/voyage { days_to_port }

pub view Masthead() {
  <header>
    <h1>"Keeping the Octopus Busy"</h1>
    <div class="gauge">
      <span class="day">"Day {game.now.day_number()} of {days_to_port}"</span>
      <div class="course" aria-hidden="true">
        for day in 0..days_to_port {
          <span
            class="leg mood-{game.told.days.get(day)?.mood.name else "unknown"}"
            class.today={day + 1 == game.now.day_number()}
          ></span>
        }
        <Icon name={icons.anchor}/>
      </div>
    </div>
    <div class="gauge">
      <span class="spirits">"Spirits {game.told.spirits}"</span>
      <div class="course" aria-hidden="true">
        <div class="level"><div style.width="{game.told.spirits}%"></div></div>
      </div>
    </div>
  </header>
}
