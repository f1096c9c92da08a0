// The most stars that a voyage has earned in this browser. It's saved apart from the voyage, so
// that it outlasts a new one.
import json { Json }
import storage
import ./rules/voyage { Stars }
import ./seen

data Best { stars: Stars = 0 }
Best is Json

live save = storage.slot("best", Best {})

pub live stars = max(@save.value.stars, seen.voyage.stars())

// This follows the voyage and not a button, since one may have ended before there were stars.
task keep_best {
  run while seen.voyage.stars() > @save.value.stars

  earned = seen.voyage.stars()
  @save.change(it => it.stars = max(it.stars, earned))
}
