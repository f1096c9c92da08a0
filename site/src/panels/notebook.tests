import test_tabs { css }
import ../playing { evening_with_a_prawn, follow_the_marks, hide_prawn, serve_and_sleep, set_sail }

with test_tabs

test "the repertoire counts wrong guesses from the night too" {
  tab = set_sail(dinners: ["jar"])
  expect tab.texts(css(".repertoire small"))[..4]
    == ["Learned", "1 wrong guess so far", "Learned", "Never tried"]
}

test "just the pairings that have been solved are dimmed" {
  tab = set_sail(dinners: ["box flask"])
  tab.click("Pairings")
  expect tab.count(css(".stamp")) == 36 and tab.count(css(".stamp.seen")) == 2
  for label in ["Flask in box: seen", "Crab in flask: seen", "Box in flask: fresh"] {
    expect tab.count(css("[aria-label='{label}']")) == 1
  }
}

test "mischief lists what's been raided, and where the rest is" {
  tab = set_sail(dinners: ["box flask", "jar"])
  tab.click("Mischief")
  expect tab.texts(css(".mischief .done h3")) == ["Ink bottle"]
  expect tab.texts(css(".mischief small"))[3..] == [
    "Beyond the tank lid",
    "Beyond the air vent",
    "Beyond the air vent",
    "Beyond the deck hatch",
  ]
}

test "the log starts empty" {
  tab = set_sail()
  tab.click("Log")
  expect tab.is_visible("Nothing to report until after the first dinner.")
}

test "the log has each day, but not a night whose marks haven't been followed" {
  tab = set_sail(dinners: ["flask+hook", "box"])
  serve_and_sleep(tab)
  tab.click("Log")
  expect tab.texts(css("tbody :is(td, th)")) == [
    "1",
    "A crab in a plugged flask with a hook",
    "Delighted",
    "",
    "Tried the tank lid.",
    "",
    "2",
    "A crab in a sliding box",
    "Amused",
    "",
    "Opened the tank lid.",
    "",
    "3",
    "A crab in a plugged flask, in a sliding box",
    "Bored",
    "Missed the padlock trial.",
    "",
    "",
  ]
}

test "the log has a night's prawn only once its trail has been followed" {
  tab = evening_with_a_prawn()
  tab.click("Log")
  hide_prawn(tab, "Radio cabinet")
  prawns = css("tbody tr > :nth-child(6)")
  expect tab.texts(prawns) == ["", "", ""]
  tab.click("Turn out the lights")
  tab.click("Follow the marks")
  expect tab.texts(prawns) == ["", "", ""]
  follow_the_marks(tab)
  expect tab.texts(prawns) == ["", "", "The prawn in the radio cabinet was eaten."]
}

test "the log can be sorted by day, either way" {
  tab = evening_with_a_prawn()
  tab.click("Turn out the lights")
  follow_the_marks(tab)
  tab.click("Start day 4")
  tab.click("Log")
  days = css("tbody tr > :first-child")
  tab.click("Day")
  expect tab.texts(days) == ["1", "2", "3"]
  tab.click("Day")
  expect tab.texts(days) == ["3", "2", "1"]
}
