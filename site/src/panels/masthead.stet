// The title, and how the voyage is going.
import icons { Icon }
import widgets/dialog
import ../rules/voyage { days_to_port }
import ../seen
import ./help { Help }

pub view Masthead(on.restart) {
  var is_help_open = false

  fn ask_to_restart() {
    is_sure = await dialog.confirm(
      "Start a new voyage?",
      detail: "This one will be lost.",
      accept: "Start over",
      decline: "Keep going",
      is_destructive: true,
    )
    if is_sure { await on.restart() }
  }

  <header>
    <h1>"Keeping the Octopus Busy"</h1>
    <div class="gauge">
      <span class="day">"Day {seen.voyage.day_number()} of {days_to_port}"</span>
      <div class="course" aria-hidden="true">
        for day in 0..days_to_port {
          <span
            class="leg mood-{seen.voyage.days.get(day)?.mood.name else "unknown"}"
            class.today={day + 1 == seen.voyage.day_number()}
          ></span>
        }
        <Icon name={icons.anchor}/>
      </div>
    </div>
    <div class="gauge">
      <span class="spirits">"Spirits {seen.voyage.spirits}"</span>
      <div class="course" aria-hidden="true">
        <div class="level"><div style.width="{seen.voyage.spirits}%"></div></div>
      </div>
    </div>
    <div class="row">
      <button class="small" on.click={@is_help_open = true}>"How to play"</button>
      <button class="small" on.click={await ask_to_restart()}>"New voyage"</button>
    </div>
  </header>
  if @is_help_open { <Help on.close={@is_help_open = false}/> }
}
