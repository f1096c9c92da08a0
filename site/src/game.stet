// The voyage that's being played. Only its seed and its orders are saved, and the rest is replayed.
import json { Json }
import storage
import ./rules/voyage { Order, Voyage }

data Save { seed: Int, orders: List<Order> = [] }
Save is Json

var first_seed = Random.below(1_000_000)
live save = storage.slot("voyage", Save { seed: @first_seed })

pub live now = Voyage(@save.value.seed, orders: @save.value.orders)
