// A press of Enter or Space that's late, or one too many, never costs a move.
import test_tabs { BrowserTab, css, wait }
import ./playing { build, day_three, evening_with_a_prawn }

with test_tabs

fn serve_a_tube() -> BrowserTab {
  tab = day_three()
  build(tab, ["flap tube"])
  tab.click("Lower it into the tank")
  tab
}

fn press_times(tab: BrowserTab, key: Str, count: Int) {
  for _ in 0..count { tab.press(key) }
}

test "a press that's too late to pause leaves the verdict, and the chance to hide a prawn" {
  tab = serve_a_tube()
  wait(8s)
  for key in ["space", "enter"] {
    tab.press(key)
    expect tab.texts(css(".panel h2")) == ["Inkling is delighted"]
  }

  expect tab.is_visible("Spirits 66") and tab.is_visible("1 prawn in hand")
  press_times(tab, "tab", 3)
  expect tab.is_focused("Hide a prawn")
  for key in ["enter", "down", "down", "enter", "tab", "enter"] { tab.press(key) }
  for key in ["enter", "enter", "tab", "enter"] { tab.press(key) }
  expect tab.is_visible("Day 4 of 12") and tab.has_text(css(".boast"), "knob")
}

test "one Enter too many on the commentary leaves the lights on" {
  (control, count): (Str, Int) = each(("One step", 10), ("Skip to the end", 3))
  tab = serve_a_tube()
  for _ in 0..2 {
    tab.focus(control)
    press_times(tab, "enter", count)
    expect tab.texts(css(".panel h2")) == ["Inkling is delighted"]
    tab.click("Watch again")
  }
}

test "one Enter too many on the trail leaves the last clue to be read" {
  tab = evening_with_a_prawn()
  tab.click("Turn out the lights")
  if each(true, false) {
    tab.focus("Follow the marks")
  } else {
    tab.press_in("Inspect the tank lid", "enter")
    tab.focus("Inspect the air vent")
  }

  press_times(tab, "enter", 5)
  expect tab.texts(css(".clues h3")) == ["Tank lid", "Air vent"] and tab.is_visible("Day 3 of 12")
  tab.press("tab")
  expect tab.is_focused("Start day 4")
  tab.press("enter")
  expect tab.is_visible("Day 4 of 12")
}
