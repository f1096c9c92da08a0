// The most stars that a voyage has earned in this browser. It's saved apart from the voyage, so
// that it outlasts a new one.
import json { Json }
import storage
import ./game
import ./rules/voyage { Stars }

data Best { stars: Stars = 0 }
Best is Json

live save = storage.slot("best", Best {})

pub live stars = max(@save.value.stars, game.now.stars())

// This follows the voyage and not a button, since one may have ended before there were stars.
task keep_best {
  run while game.now.stars() > @save.value.stars

  earned = game.now.stars()
  @save.change(it => it.stars = max(it.stars, earned))
}
