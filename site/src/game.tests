import test_tabs { BrowserTab, css, open_tab }
import ./playing { follow_the_marks, orders_for, save_text, set_sail }

with test_tabs

fn route(tab: BrowserTab) -> List<Text> { tab.texts(css(".route .need")) }

test "a reload before the first dinner keeps the ship that the puzzle was built for" {
  tab = open_tab("/")
  tab.click("Wrap it in a screw jar")
  dealt = route(tab)
  for _ in 0..3 {
    tab.reload()
    expect route(tab) == dealt
  }
}

// What the page shows of the voyage and the workbench, once any story has been told.
fn standing(tab: BrowserTab) -> List<Text> {
  if tab.is_visible("Skip to the end") { tab.click("Skip to the end") }
  follow_the_marks(tab)
  tab.texts(css(".gauge, .panel, .route, .repertoire"))
}

test "from the first visit on, a reload or a new tab shows the same voyage" {
  set_time_limit(120s)
  tab = open_tab("/")
  presses: List<List<Text>> = [
    [],
    ["Wrap it in a screw jar"],
    ["Add a latch to the tank lid", "Fit a knot"],
    ["Lower it into the tank"],
    ["Turn out the lights"],
    ["Start day 2"],
    ["New voyage", "Start over"],
  ]

  for buttons in presses {
    tab.set_frame_rate(2)
    for button in buttons { tab.click(button) }
    shown = standing(tab)
    other = open_tab("/")
    expect standing(other) == shown
    other.close()
    tab.reload()
    expect standing(tab) == shown
  }
}

test "opening the page doesn't overwrite a save that it can't read" {
  tab = open_tab("/")
  tab.store(:local, "voyage", "from another version")
  tab.reload()
  expect tab.is_visible("Day 1 of 12") and tab.stored(:local, "voyage") == "from another version"
}

test "a tab that's a day behind doesn't serve a dinner on yesterday's forecast" {
  tab = set_sail()
  tab.store(:local, "voyage", save_text(1, orders_for(["box flask"])), is_heard: false)
  expect tab.has_text(css(".total"), "If it gets in: delighted")
  tab.click("Lower it into the tank")
  expect tab.texts(css(".panel h2")) == ["Build today’s dinner"] and tab.is_visible("Day 2 of 12")
  expect tab.has_text(css(".total"), "If it gets in: bored")
}
