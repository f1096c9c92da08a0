// The voyage as far as the keeper has seen it. Panels read this, since `game.now` already knows how
// a story ends.
//
// While a story is being told, the keeper has seen the voyage as it stood before, their own order,
// and the steps so far. `voyage` is the first of those, so it's sometimes late but never gives
// anything away. Where this file has a name of its own for something, read that instead.
import ./game
import ./playback
import ./rules/night { Visit, finds }
import ./rules/ship { Place }

pub live voyage = if playback.is_telling { game.before_story() } else { game.now }

// These are plain to see as soon as the order is given.

pub live phase = game.now.phase
pub live prawns = if @phase == :morning { game.now.prawns } else { @voyage.prawns }
pub live souvenirs = game.now.souvenirs()
pub live is_tank_empty = game.now.ending() == :escaped

pub fn can_fit(gate: Place) -> Bool { game.now.can_fit(gate) }

// These add the steps so far to `voyage`.

live visits: List<Visit> = if playback.is_telling { playback.inspected } else { [] }

pub live found = @voyage.found() + finds(@visits)

pub live mind =
  playback.beat?.mind else @visits.last()?.attempt.beats.last()?.mind else @voyage.mind
