import test_tabs { BrowserTab, css }
import ../playing { build, day_three, follow_the_marks, serve_and_sleep, set_sail }

with test_tabs

test "the route marks a move at the moment that it's learned" {
  tab = set_sail()
  expect tab.texts(css(".route .need")) == ["slide", "press", "squeeze", "twist", "unlock", "pull"]
  tab.click("Lower it into the tank")
  expect tab.texts(css(".route .known")) == ["pull"] and tab.is_visible("Inkling is 5 moves short")
  tab.click("One step")
  expect tab.texts(css(".route .known")) == ["slide", "pull"]
  expect tab.is_visible("Inkling is 4 moves short")
}

test "the route doesn't give away what was learned in the night" {
  tab = set_sail()
  build(tab, ["plugged flask"])
  serve_and_sleep(tab)
  expect tab.texts(css(".route .known")) == ["pull"]
  tab.click("Follow the marks")
  expect tab.texts(css(".route .known")) == ["slide", "pull"]
}

test "spare latches keep the octopus in, and run out after two" {
  tab = set_sail()
  tab.click("Add a latch to the tank lid")
  tab.click("Fit a knot")
  expect tab.is_visible("1 spare latch") and tab.is_visible("Inkling is 6 moves short")

  // The scupper already has a padlock, so a second one adds no move to learn.
  tab.click("Add a latch to the deck hatch")
  tab.click("Fit a padlock")
  expect tab.is_visible("0 spare latches") and tab.is_visible("Inkling is 6 moves short")
  expect not tab.is_visible("Add a latch to the tank lid")
  serve_and_sleep(tab)
  follow_the_marks(tab)
  expect tab.has_text(css(".clues"), "The knot is covered in sucker marks, but it held.")
  expect tab.count(css(".at-tank_lid .is-knot")) == 1
}

fn lid_needs(tab: BrowserTab) -> List<Text> { tab.texts(css(".route li:first-child .need")) }

test "a spare is fitted only once its latch has been picked" {
  tab = day_three()
  tab.focus("Add a latch to the tank lid")
  for key in ["enter", "space"] {
    for _ in 0..4 { tab.press(key) }
    expect tab.is_visible("2 spare latches") and lid_needs(tab) == ["slide"]
  }

  match each("keys", "clicks", "taps") {
    "keys" => for key in ["enter", "down", "down", "down", "down", "enter"] { tab.press(key) }
    "clicks" => for control in ["Add a latch to the tank lid", "Fit a padlock"] {
      tab.click(control)
    }
    else => for control in ["Add a latch to the tank lid", "Fit a padlock"] { tab.tap(control) }
  }

  expect tab.is_visible("1 spare latch") and lid_needs(tab) == ["unlock", "slide"]
}

test "the menu of spares marks the latches that Inkling knows, and can be left with none fitted" {
  tab = day_three()
  tab.click("Add a latch to the tank lid")
  expect tab.texts(css("[role=menuitem] .badge")) == ["it knows this one"]
  expect tab.has_text("Fit a knot", "it knows this one")
  tab.click("Not now")
  expect tab.is_visible("2 spare latches") and not tab.is_visible("Fit a knot")
}
