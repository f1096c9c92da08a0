import test_tabs { BrowserTab, css }
import ../playing { build, follow_the_marks, set_sail }

with test_tabs

// The mood that each day's dot shows, for the first four days.
fn dots(tab: BrowserTab) -> List<Text> {
  List.filled_by(4, day => {
    shown = ["delighted", "amused", "bored", "sulking", "unknown"].filter(
      mood => tab.count(css(".leg:nth-child({day + 1}).mood-{mood}")) == 1
    )
    shown.join(" ")
  })
}

fn is_today(tab: BrowserTab, day: Int) -> Bool {
  tab.count(css(".today")) == 1 and tab.count(css(".today:nth-child({day})")) == 1
}

fn is_level(tab: BrowserTab, spirits: Int) -> Bool {
  tab.attribute(css(".level div"), "style")?.contains(" {spirits}%") == true
}

test "the gauges show each day's mood and the spirits, but only once its dinner has been seen" {
  tab = set_sail(dinners: ["box flask", "box flask"])
  expect tab.count(css(".leg")) == 12 and is_today(tab, 3) and is_level(tab, 48)
  build(tab, ["screw jar"])
  tab.click("Lower it into the tank")
  expect dots(tab) == ["delighted", "bored", "unknown", "unknown"] and is_level(tab, 48)
  tab.click("Skip to the end")
  expect dots(tab) == ["delighted", "bored", "delighted", "unknown"] and is_level(tab, 58)
  tab.click("Turn out the lights")
  follow_the_marks(tab)
  expect is_today(tab, 3)
  tab.click("Start day 4")
  expect is_today(tab, 4) and is_level(tab, 58)
}
