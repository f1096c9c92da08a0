import test_tabs { BrowserTab, css, open_blank_tab, open_tab }
import ./playing {
  build, fasten, follow_the_marks, hide_prawn, live_a_day, save_text, serve, set_sail,
}
import ./rules/samples { orders_for }

with test_tabs

pub fn saved_voyage(tab: BrowserTab) -> Voyage {
  saved = json.decode<Save>(tab.stored(:local, "voyage") else "")
  Voyage(saved.seed, orders: saved.orders)
}

fn route(tab: BrowserTab) -> List<Text> { tab.texts(css(".route .need")) }

test "a reload before the first dinner keeps the ship that the puzzle was built for" {
  tab = open_tab("/")
  tab.click("Wrap it in a screw jar")
  dealt = route(tab)
  for _ in 0..3 {
    tab.reload()
    expect route(tab) == dealt
  }
}

// What the page shows of the voyage and the workbench, once any story has been told.
fn standing(tab: BrowserTab) -> List<Text> {
  if tab.is_visible("Skip to the end") { tab.click("Skip to the end") }
  follow_the_marks(tab)
  tab.texts(css(".gauge, .panel, .trials, .route, .repertoire"))
}

test "from the first visit on, a reload or a new tab shows the same voyage" {
  set_time_limit(120s)
  tab = open_tab("/")
  presses: List<List<Text>> = [
    [],
    ["Wrap it in a screw jar"],
    ["Add a latch to the tank lid", "Fit a knot"],
    ["Lower it into the tank"],
    ["Turn out the lights"],
    ["Start day 2"],
    ["New voyage", "Start over"],
  ]

  for buttons in presses {
    tab.set_frame_rate(2)
    for button in buttons { tab.click(button) }
    shown = standing(tab)
    other = open_tab("/")
    expect standing(other) == shown
    other.close()
    tab.reload()
    expect standing(tab) == shown
  }
}

test "opening the page doesn't overwrite a save that it can't read" {
  tab = open_tab("/")
  tab.store(:local, "voyage", "from another version")
  tab.reload()
  expect tab.is_visible("Day 1 of 12") and tab.stored(:local, "voyage") == "from another version"
  tab.click("Lower it into the tank")
  expect tab.is_visible("Inkling gets to work")
  expect tab.stored(:local, "voyage.unread") == "from another version"
}

test "a tab that's a day behind doesn't serve a dinner on yesterday's forecast" {
  tab = set_sail()
  tab.store(:local, "voyage", save_text(1, orders_for(["box flask"])), is_heard: false)
  expect tab.has_text(css(".total"), "If it gets in: delighted")
  tab.click("Lower it into the tank")
  expect tab.texts(css(".panel h2")) == ["Build today’s dinner"] and tab.is_visible("Day 2 of 12")
  expect tab.has_text(css(".total"), "If it gets in: bored")
}

test "a press never changes a voyage that the tab wasn't showing, and the tab catches up" {
  set_time_limit(120s)

  // Five of the same flask end the voyage, so these stop at each time of day, and at the end.
  orders = orders_for(["flask", "flask", "flask", "flask", "flask"])
  (count, buttons): (Int, List<Text>) = each(
    (0, ["Lower it into the tank"]),
    (0, ["Add a latch to the tank lid", "Fit a knot"]),
    (1, ["Skip to the end", "Turn out the lights"]),
    (2, ["Follow the marks", "Follow the marks", "Start day 2"]),
    (15, ["Sail again"]),
  )

  tab = set_sail()
  tab.click("Wrap it in a screw jar")
  bench = tab.stored(:local, "bench")
  for (seed, newer_count) in [(1, 4), (1, 6), (2, count)] {
    tab.store(:local, "voyage", save_text(1, orders[..count]))
    tab.store(:local, "voyage", save_text(seed, orders[..newer_count]), is_heard: false)
    for button in buttons { tab.click(button) }
    expect json.decode<Save>(tab.stored(:local, "voyage") else "")
      == Save { seed, orders: orders[..newer_count].list() }
    expect tab.stored(:local, "bench") == bench
    shown = standing(tab)
    tab.reload()
    expect standing(tab) == shown
  }
}

// Keepers' browsers hold saves like this, so it must never change. It has every kind of order.
const saved_day_two = `{"seed":7,"orders":[{"serve":{"layers":[{"vessel":"box"}],"key_depth":0}},"lights_out","next_day",{"fit":["deck_hatch","clip"]},{"serve":{"layers":[{"vessel":"box","upper":"knot"}],"key_depth":0}},{"hide_prawn":"radio"}]}`

test "a save is written letter for letter as it always was" {
  tab = set_sail(seed: 7)
  build(tab, ["sliding box"])
  live_a_day(tab)
  tab.click("Add a latch to the deck hatch")
  tab.click("Fit a spring clip")
  fasten(tab, "Upper", 1, "Knot")
  serve(tab)
  hide_prawn(tab, "Radio cabinet")
  expect tab.stored(:local, "voyage") == saved_day_two
}

test "a save with every kind of order opens where it left off" {
  tab = open_blank_tab()
  tab.store(:local, "voyage", saved_day_two)
  tab.visit("/")
  tab.click("Skip to the end")
  for words in [
    "Day 2 of 12", "Inkling is amused", "Spirits 56", "1 prawn in hand", "1 spare latch",
  ] {
    expect tab.is_visible(words)
  }

  expect tab.texts(css(".prawn-picker > button")) == ["Radio cabinet"]
  expect tab.texts(css(".route li:nth-child(3) :is(h3, .need)")) == ["Deck hatch", "press", "twist"]
  tab.click("Turn out the lights")
  follow_the_marks(tab)
  expect tab.texts(css(".clues h3")) == ["Tank lid", "Radio cabinet"]
  expect tab.is_visible("The prawn in the radio cabinet was eaten.")
}
