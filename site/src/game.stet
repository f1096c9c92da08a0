// Saves the voyage, and keeps every tab in step with it. Only its seed and its orders are saved,
// and the rest is replayed. Panels read it through seen.stet, and change it through keeper.stet.
import json { Json }
import storage
import ./playback
import ./rules/voyage { Order, Voyage }

data Save { seed: Int, orders: List<Order> = [] }
Save is Json

const seed_count = 1_000_000

var first_seed = Random.below(seed_count)
live save = storage.slot("voyage", Save { seed: @first_seed }, on.outside_change: keep_up())
var story = story_of(@save.value)  // The one that's being played back.

// The first ship is saved as soon as it's shown, or a reload would deal another. A save that can't
// be read may be from another version, so that's left until the keeper gives an order.
task save_first_ship {
  if @save.found is none and not @save.is_unreadable { @save.set(@save.value) }
}

pub live now = Voyage(@save.value.seed, orders: @save.value.orders)

// The voyage as it stood before the order that started the latest story.
pub fn before_story() -> Voyage {
  saved = story_of(@save.value)
  Voyage(saved.seed, orders: saved.orders[..saved.orders.size - 1])
}

// Returns false if the rules refuse the order, or another tab got in first.
pub fn record(order: Order) -> Bool {
  var rehearsal = copy @now
  if not rehearsal.obey(order) { return false }
  save_over(Save { seed: @save.value.seed, orders: @save.value.orders + [order] })
}

// Returns false if another tab got in first.
pub fn start_over() -> Bool { save_over(Save { seed: Random.below(seed_count) }) }

// A press is meant for the voyage that's on the screen. If another tab has changed that unheard,
// this one only catches up, and returns false.
fn save_over(next: Save) -> Bool {
  shown = copy @save.value
  is_saved = @save.change(it => {
    if it != shown { return false }
    it = next
    true
  })

  keep_up()
  is_saved
}

// A new story is told from its start, whichever tab began it.
fn keep_up() {
  latest = story_of(@save.value)
  if latest == @story { return }
  @story = latest
  playback.rewind()
}

// Choosing where to hide a prawn starts no story, so the dinner before it is still the one to tell.
fn story_of(saved: Save) -> Save {
  var orders = copy saved.orders
  while orders.last() is some(:hide_prawn(_)) { _ = orders.pop() }
  Save { ..saved, orders }
}
