// The souvenirs, as the page shows them. Each voyage is on seed 7.
import test_tabs { BrowserTab, css }
import ./playing {
  build, evening_with_a_prawn, fasten, follow_the_marks, hide_prawn, serve, set_sail,
}

with test_tabs

const pen_line = "Inkling has a pen from the ink bottle."

fn day_with_the_pen() -> BrowserTab { set_sail(dinners: ["box", "box+knot"], seed: 7) }

fn line(tab: BrowserTab) -> List<Text> { tab.texts(css(".boast")) }

// Turns out the lights and starts the next day, and returns the places on the trail.
fn pass_the_night(tab: BrowserTab) -> List<Text> {
  tab.click("Turn out the lights")
  expect tab.count(css(".souvenir")) == 0
  follow_the_marks(tab)
  expect tab.count(css(".souvenir")) == 0
  places = tab.texts(css(".clues h3"))
  tab.click(css(".onward"))
  places
}

fn expect_none(tab: BrowserTab) {
  expect line(tab).is_empty() and tab.count(css(".souvenir")) == 0
}

test "the first souvenir comes on the day after the first raid, and not after a gate" {
  set_time_limit(120s)
  tab = set_sail(seed: 7)
  expect_none(tab)
  build(tab, ["sliding box"])
  serve(tab)
  expect pass_the_night(tab) == ["Tank lid"]
  expect_none(tab)
  fasten(tab, "Upper", 1, "Knot")
  serve(tab)
  expect pass_the_night(tab) == ["Tank lid", "Ink bottle"]
  expect line(tab) == [pen_line]
}

test "the pen is taken back, and a later night's two raids give two souvenirs" {
  set_time_limit(120s)
  tab = evening_with_a_prawn()
  expect pass_the_night(tab) == ["Tank lid", "Air vent"]
  expect_none(tab)
  build(tab, ["sliding box"])
  serve(tab)
  expect tab.is_visible("Inkling is bored")
  expect pass_the_night(tab) == ["Tank lid", "Radio cabinet", "Chart tube"]
  expect line(tab)
    == ["Inkling has a knob from the radio cabinet and a scrap of chart from the chart tube."]
}

test "a raid for a prawn gives a souvenir" {
  set_time_limit(120s)
  tab = evening_with_a_prawn()
  hide_prawn(tab, "Radio cabinet")
  expect pass_the_night(tab) == ["Tank lid", "Radio cabinet"]
  expect line(tab) == ["Inkling has a knob from the radio cabinet."]
}

test "a place that held gives none, prawn or no prawn" {
  set_time_limit(120s)
  tab = evening_with_a_prawn()
  hide_prawn(tab, "Biscuit jar")
  expect pass_the_night(tab) == ["Tank lid", "Biscuit jar"]
  expect_none(tab)
}

test "a new voyage starts with no souvenir" {
  tab = day_with_the_pen()
  expect line(tab) == [pen_line]
  tab.click("New voyage")
  tab.click("Start over")
  expect_none(tab)
}
