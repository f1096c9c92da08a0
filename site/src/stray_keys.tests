// A press of Enter or Space that's late, or one too many, never costs a move.
import test_tabs { BrowserTab, css, wait }
import ./game { saved_voyage }
import ./playing { build, day_three, evening_with_a_prawn, fasten, live_a_day, save_text, set_sail }
import ./rules/samples { orders_for }
import ./rules/voyage { Order }

with test_tabs

fn serve_a_tube() -> BrowserTab {
  tab = day_three()
  build(tab, ["flap tube"])
  tab.click("Lower it into the tank")
  tab
}

fn press_times(tab: BrowserTab, key: Str, count: Int) {
  for _ in 0..count { tab.press(key) }
}

test "a press that's too late to pause leaves the verdict, and the chance to hide a prawn" {
  tab = serve_a_tube()
  wait(8s)
  for key in ["space", "enter"] {
    tab.press(key)
    expect tab.texts(css(".panel h2")) == ["Inkling is delighted"]
  }

  expect tab.is_visible("Spirits 66") and tab.is_visible("1 prawn in hand")
  press_times(tab, "tab", 3)
  expect tab.is_focused("Hide a prawn")
  for key in ["enter", "down", "down", "enter", "tab", "enter"] { tab.press(key) }
  for key in ["enter", "enter", "tab", "enter"] { tab.press(key) }
  expect tab.is_visible("Day 4 of 12") and tab.has_text(css(".boast"), "knob")
}

test "one Enter too many on the commentary leaves the lights on" {
  (control, count): (Str, Int) = each(("One step", 10), ("Skip to the end", 3))
  tab = serve_a_tube()
  for _ in 0..2 {
    tab.focus(control)
    press_times(tab, "enter", count)
    expect tab.texts(css(".panel h2")) == ["Inkling is delighted"]
    tab.click("Watch again")
  }
}

test "one Enter too many on the trail leaves the last clue to be read" {
  tab = evening_with_a_prawn()
  tab.click("Turn out the lights")
  if each(true, false) {
    tab.focus("Follow the marks")
  } else {
    tab.press_in("Inspect the tank lid", "enter")
    tab.focus("Inspect the air vent")
  }

  press_times(tab, "enter", 5)
  expect tab.texts(css(".clues h3")) == ["Tank lid", "Air vent"] and tab.is_visible("Day 3 of 12")
  tab.press("tab")
  expect tab.is_focused("Start day 4")
  tab.press("enter")
  expect tab.is_visible("Day 4 of 12")
}

// The first press is the keeper's choice. Wherever the page then puts the focus, at once or when a
// dinner has played itself out, the presses that follow aren't.
fn expect_only_first_press_to_count(tab: BrowserTab) {
  tab.press("enter")
  chosen = saved_voyage(tab)
  for count in 0..8 {
    if count >= 6 and tab.is_visible("Pause") { wait(8s) }
    tab.press(if count % 3 == 1 { "space" } else { "enter" })
  }

  is_unchanged = saved_voyage(tab) == chosen
  expect is_unchanged
}

// The controls that Tab stops at, down to the notebook, which gives no orders.
fn tab_stops(tab: BrowserTab) -> List<Text> {
  var names = List<Text>()
  tab.focus("How to play")
  while tab.count(css(".notebook :focus")) == 0 {
    names.push(tab.name_of(css(":focus")))
    tab.press("tab")
  }

  names
}

fn go_to(tab: BrowserTab, orders: [Order], clicks: [Text]) {
  tab.store(:local, "bench", `{"rows": [{"id": 0, "layer": {"vessel": "tube"}}]}`)
  tab.store(:local, "voyage", save_text(7, orders))
  tab.reload()
  tab.set_frame_rate(1)
  for button in clicks { tab.click(button) }
}

test "from any control, at any time of day, only the first press of a key can change the voyage" {
  set_time_limit(120s)

  // This voyage has a prawn in hand on day 3, and ends after its fifth night.
  orders = orders_for(["box", "box+knot", "tube", "jar", "box+hook"])
  (count, clicks): (Int, List<Text>) = each(
    (6, []),
    (7, []),
    (7, ["Skip to the end"]),
    (8, []),
    (8, ["Follow the marks"]),
    (8, ["Follow the marks", "Follow the marks"]),
    (14, ["Follow the marks", "Follow the marks", "Follow the marks", "Follow the marks"]),
    (15, []),
  )

  tab = set_sail()
  go_to(tab, orders[..count], clicks)
  controls = tab_stops(tab)
  expect controls.size > 2
  for control in controls {
    go_to(tab, orders[..count], clicks)
    tab.focus(control)
    expect_only_first_press_to_count(tab)
  }
}

test "a dinner that has no steps still stops at its verdict" {
  tab = day_three()
  build(tab, ["screw jar"])
  fasten(tab, "Upper", 1, "Padlock")
  tab.type("The key is", "in vessel 1, the screw jar")
  live_a_day(tab)
  tab.focus("Lower it into the tank")
  expect_only_first_press_to_count(tab)
  expect tab.is_visible("Inkling is sulking") and tab.count(css(".steps li")) == 0
}
