// The commentary on a dinner, and the verdict at its end.
import ../art/hardware { Badge, CrabBadge, KeyBadge, SouvenirBadge }
import ../keeper
import ../playback
import ../rules/attempt { Beat, wrong_guesses }
import ../rules/scene { Scene, Step, Thing }
import ../rules/souvenirs { carry }
import ../rules/voyage { Day }
import ../scrolling
import ../seen
import ../words
import ./forecast { Tally }
import ./last_words { LastWords }
import ./prawn { PrawnPicker }
import ./trials { Reward }

pub view Dinner(day: Day) {
  // A dinner ends by itself, so its verdict takes the focus only if the commentary had it.
  var has_focus = true

  if playback.beat is some(beat) {
    so_far = day.dinner.beats[..playback.position + 1]
    <div class="commentary" on.focusin={@has_focus = true} on.focusout={@has_focus = false}>
      <h2>"Inkling gets to work"</h2>
      <div class="row">
        <button class="small" autofocus on.click={playback.set_paused(not playback.is_paused)}>
          if playback.is_paused { "Play" } else { "Pause" }
        </button>
        <button
          class="small"
          on.click={
            playback.set_paused(true)
            playback.advance()
          }
        >
          "One step"
        </button>
        <button class="small" on.click={playback.skip()}>"Skip to the end"</button>
      </div>
      <Arms scene={beat.scene} step={beat.step}/>
      <p class="patience">
        "Wrong guesses: {wrong_guesses(so_far)} of the {seen.voyage.patience()} that it will put up with"
      </p>
      <Steps beats={so_far}/>
    </div>
  } else {
    if @has_focus { <scrolling.AtVerdict/> }
    <LastWords text="Inkling is {day.mood.name}" is_heading takes_focus={@has_focus}/>
    <p role="status">{words.verdict(day)}</p>
    <Reward lead="It passed" trials={day.passed}/>
    if day.dinner.is_solved {
      <Tally fresh={day.novelty} arms={day.dinner.puzzle.arms_needed()} title="In all"/>
    }
    <Steps beats={day.dinner.beats}/>
    <div class="row"><button class="small" on.click={playback.rewind()}>"Watch again"</button></div>

    // The choice is pinned with the button, so that the lights can't go out with it out of sight.
    <div class="pinned">
      if seen.prawns > 0 { <PrawnPicker/> }
      <button class="primary onward" on.click={keeper.give(:lights_out)}>
        "Turn out the lights"
      </button>
    </div>
  }
}

view Arms(scene: Scene, step: Step) {
  live carried = carry(seen.souvenirs, scene, step)
  live put_down = @carried.filter(it => it.arm is none).map(it => "the {it.souvenir.label}")

  <ol class="arms" aria-label="What each arm holds">
    for arm, held in scene.arms key arm {
      shown_off = @carried.first_where(it => it.arm == arm)?.souvenir
      <li class.active={arm == step.arm}>
        if held is some(thing) {
          <Held scene={scene} thing={thing}/>
        } else if shown_off is some(souvenir) {
          <SouvenirBadge souvenir={souvenir}/>
        } else {
          <span class="free"></span>
        }
        "{arm + 1}"
        <span class="sr-only">
          if held is some(thing) {
            " holds {words.thing_name(scene.puzzle, thing)}"
          } else if shown_off is some(souvenir) {
            " holds the {souvenir.label}"
          } else {
            " is free"
          }
        </span>
      </li>
    }
  </ol>
  if not @put_down.is_empty() {
    <p class="put-down">"With no arm to spare, it has put down {words.listed(@put_down)}."</p>
  }
}

view Held(scene: Scene, thing: Thing) {
  match thing {
    :part(part) => if scene.puzzle.piece(part) is some(piece) { <Badge piece={piece}/> }
    :jar(_) => <Badge piece={:jar}/>
    :key => <KeyBadge/>
    :crab => <CrabBadge/>
  }
}

view Steps(beats: [Beat]) {
  <ol class="steps" aria-label="Steps so far" tabindex="0" follow={beats.size}>
    for index, beat in beats key index {
      <li class={beat.lesson.name}>
        <small>
          if beat.plan.is_empty() { "guess" } else { "plan" }
        </small>
        <span>{words.narration(beat)}</span>
      </li>
    }
  </ol>
}

// What's going through the octopus's mind, shown over the tank.
pub view Thought(beat: Beat) {
  <div class="thought {beat.lesson.name}">
    if not beat.plan.is_empty() {
      "The plan"
      for index, step in beat.plan key index {
        match step.act {
          :work(part, _) => <Held scene={beat.scene} thing={:part(part)}/>
          :take_key => <KeyBadge/>
          :take_crab => <CrabBadge/>
          else => {}
        }
      }
    } else if beat.step.act is :work(_, move) {
      if beat.lesson == :discovery {
        "Aha! {words.capitalized(move.gerund)}!"
      } else {
        "No plan. Try {move.gerund}?"
      }
    } else {
      "No plan. What if…"
    }
  </div>
}
