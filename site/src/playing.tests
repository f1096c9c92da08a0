// Steps that the page tests share.
import json
import random
import test_tabs { BrowserTab, css, open_tab }
import ./rules/draft { Draft, Row }
import ./rules/puzzle { Puzzle }
import ./rules/samples { orders_for, random_puzzle }
import ./rules/voyage { Order }

pub fn save_text(seed: Int, orders: [Order]) -> Text {
  "\{\"seed\": {seed}, \"orders\": {json.encode(orders.list())}}"
}

// Opens the page on a known voyage, since the seed decides the ship's latches and the hunches.
pub fn set_sail(dinners: [Str] = [], seed: Int = 1) -> BrowserTab {
  resume(seed, orders_for(dinners))
}

pub fn resume(seed: Int, orders: [Order]) -> BrowserTab {
  tab = open_tab("/")
  tab.set_frame_rate(2)
  tab.store(:local, "voyage", save_text(seed, orders))
  tab
}

// Clears the bench, and wraps the crab in these vessels from the inside out.
pub fn build(tab: BrowserTab, vessels: [Str]) {
  while tab.count(css(".layer")) > 0 { tab.click("Remove vessel 1") }
  for vessel in vessels { tab.click("Wrap it in a {vessel}") }
}

pub fn fill_bench(tab: BrowserTab, edit rng: random.Rng) {
  put_on_bench(tab, random_puzzle(edit rng))
}

pub fn put_on_bench(tab: BrowserTab, puzzle: Puzzle) {
  rows = List.filled_by(puzzle.layers.size, id => Row { id, layer: puzzle.layers[id] })
  tab.store(:local, "bench", json.encode(Draft { rows, key_depth: puzzle.key_depth }))
}

pub fn fasten(tab: BrowserTab, side: Str, vessel: Int, latch: Str) {
  tab.click("{side} latch of vessel {vessel}")
  tab.click(latch)
}

// A voyage on seed 7 with one latched vessel on the bench. Any key is on the sand.
pub fn consider(vessel: Str, latch: Str, dinners: [Str] = []) -> BrowserTab {
  tab = set_sail(dinners: dinners, seed: 7)
  build(tab, [vessel])
  fasten(tab, "Upper", 1, latch)
  tab
}

pub fn serve_and_sleep(tab: BrowserTab) {
  serve(tab)
  tab.click("Turn out the lights")
}

pub fn serve(tab: BrowserTab) {
  tab.click("Lower it into the tank")
  tab.click("Skip to the end")
}

pub fn hide_prawn(tab: BrowserTab, place: Str) {
  tab.click("Hide a prawn")
  tab.click(css("[role=option]", showing: place))
}

// The start of day 3 on seed 7. The keeper has both spares and a prawn, and Inkling has the pen.
pub fn day_three() -> BrowserTab { set_sail(dinners: ["box", "box+knot"], seed: 7) }

// That day's verdict, after a plain tube.
pub fn evening_with_a_prawn() -> BrowserTab {
  tab = day_three()
  build(tab, ["flap tube"])
  serve(tab)
  tab
}

pub fn follow_the_marks(tab: BrowserTab) {
  while tab.is_visible("Follow the marks") { tab.click("Follow the marks") }
}

// Turns out the lights and follows the marks, and returns the places that they led to. The keeper
// has taken back any souvenirs by then, so every night checks that none is drawn.
pub fn pass_the_night(tab: BrowserTab) -> List<Text> {
  tab.click("Turn out the lights")
  expect tab.count(css(".souvenir")) == 0
  follow_the_marks(tab)
  expect tab.count(css(".souvenir")) == 0
  tab.texts(css(".clues h3"))
}

pub fn live_a_day(tab: BrowserTab) {
  serve_and_sleep(tab)
  follow_the_marks(tab)
  tab.click(css(".onward"))
}
