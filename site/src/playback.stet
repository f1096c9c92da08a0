// A dinner or a night is worked out all at once, and then told as a story, a beat or a visit at a
// time. This is how far the telling has got.
import ./game
import ./rules/attempt { Beat }
import ./rules/night { Visit }

pub var position: Size = 0
pub var is_paused = false

// The day whose story it is, ending and all.
pub live today = game.now.days.last()

live story_length = match game.now.phase {
  :dinner => @today?.dinner.beats.size else 0
  :morning => @today?.visits.size else 0
  else => 0
}

pub live is_telling = @position < @story_length

pub live beat: Beat? = if game.now.phase == :dinner and @today is some(day) {
  day.dinner.beats.get(@position)
} else {
  none
}

pub live inspected: List<Visit> = if game.now.phase == :morning and @today is some(day) {
  day.visits[..min(@position, day.visits.size)].list()
} else {
  []
}

pub fn rewind() {
  @position = 0
  @is_paused = false
}

pub fn advance() {
  if @is_telling { @position += 1 }
}

pub fn skip() { @position = @story_length }
pub fn set_paused(value: Bool) { @is_paused = value }

task play_dinner {
  run while @beat is not none and not @is_paused
  restart on @position

  await sleep(if @beat?.lesson == :discovery { 1900ms } else { 1100ms })
  advance()
}
