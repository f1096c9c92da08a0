import test_tabs { BrowserTab, css }
import ../playing { build, fasten, follow_the_marks, live_a_day, serve_and_sleep, set_sail }

with test_tabs

fn standings(tab: BrowserTab) -> List<Text> { tab.texts(css(".trial small")) }
fn reward(tab: BrowserTab) -> List<Text> { tab.texts(css(".reward")) }

fn knot_a_box(tab: BrowserTab) {
  build(tab, ["sliding box"])
  fasten(tab, "Upper", 1, "Knot")
}

test "the four trials are shown from the first day" {
  tab = set_sail(seed: 7)
  expect tab.texts(css(".trial h3"))
    == ["Knot on a box", "Clip on a flask", "Padlock on a jar", "Hook on a box"]
  expect standings(tab)
    == ["Open, due on day 3", "Open, due on day 5", "Open, due on day 7", "Open, due on day 9"]
  expect tab.is_visible("0 prawns in hand") and reward(tab).is_empty()
}

test "a trial is forecast, is shown as passed only after its dinner, and isn't forecast again" {
  tab = set_sail(dinners: ["box"], seed: 7)
  knot_a_box(tab)
  expect reward(tab) == ["If it gets in, it passes the knot trial, for 1 prawn."]
  tab.click("Lower it into the tank")
  expect standings(tab)[0] == "Open, due on day 3" and tab.is_visible("0 prawns in hand")
  expect reward(tab).is_empty()
  tab.click("Skip to the end")
  expect tab.is_visible("Inkling is amused") and tab.is_visible("Spirits 56")
  expect reward(tab) == ["It passed the knot trial, for 1 prawn."]
  expect standings(tab)[0] == "Passed" and tab.is_visible("1 prawn in hand")

  tab.click("Turn out the lights")
  follow_the_marks(tab)
  tab.click("Start day 3")
  expect reward(tab).is_empty()
  tab.click("Lower it into the tank")
  tab.click("Skip to the end")
  expect tab.is_visible("Inkling is bored") and reward(tab).is_empty()
  expect standings(tab)[0] == "Passed" and tab.is_visible("1 prawn in hand")
}

test "the forecast and the verdict name both trials of one dinner" {
  tab = set_sail(dinners: ["box", "flask+knot"], seed: 7)
  knot_a_box(tab)
  fasten(tab, "Lower", 1, "Hook")
  expect reward(tab)
    == ["If it gets in, it passes the knot trial and the hook trial, for 2 prawns."]
  tab.click("Lower it into the tank")
  tab.click("Skip to the end")
  expect reward(tab) == ["It passed the knot trial and the hook trial, for 2 prawns."]
  expect tab.is_visible("2 prawns in hand")
}

test "no trial is forecast for a puzzle that can't be solved, and one is missed only after its dinner" {
  tab = set_sail(dinners: ["box"], seed: 7)
  build(tab, ["screw jar", "sliding box"])
  fasten(tab, "Upper", 1, "Knot")
  fasten(tab, "Upper", 2, "Padlock")
  expect reward(tab).size == 1
  tab.type("The key is", "in vessel 2, the screw jar")
  expect reward(tab).is_empty()
  live_a_day(tab)
  expect tab.count(css(".trial.is-open")) == 4

  build(tab, ["screw jar"])
  tab.click("Lower it into the tank")
  expect tab.count(css(".trial.is-open")) == 4
  tab.click("Skip to the end")
  expect standings(tab)[..2] == ["Missed on day 3", "Open, due on day 5"]
  expect tab.is_visible("0 prawns in hand")
}

test "the log has the trials that each day passed or missed, once its dinner has been seen" {
  tab = set_sail(dinners: ["box", "flask+hook"], seed: 7)
  build(tab, ["sliding box"])
  fasten(tab, "Upper", 1, "Hook")
  tab.click("Log")
  tab.click("Lower it into the tank")
  expect tab.texts(css("tbody tr > :nth-child(4)")) == ["", ""]
  tab.click("Skip to the end")
  expect tab.texts(css("tbody tr > :nth-child(4)"))
    == ["", "", "Passed the hook trial. Missed the knot trial."]
}

test "the trials of a lost voyage stay open until its ending is shown, and no longer" {
  tab = set_sail(dinners: ["flask", "flask", "flask", "flask"], seed: 7)
  build(tab, ["plugged flask"])
  serve_and_sleep(tab)
  follow_the_marks(tab)
  expect standings(tab)[2..] == ["Open, due on day 7", "Open, due on day 9"]
  tab.click("See how it ends")
  for _ in 0..2 {
    expect standings(tab)
      == ["Missed on day 3", "Missed on day 5", "The voyage ended first", "The voyage ended first"]
    expect tab.is_visible("The captain steps in") and tab.is_visible("0 of 4 trials passed")
    tab.reload()
  }

  tab.click("Sail again")
  expect tab.count(css(".trial.is-open")) == 4
}

test "an escape leaves the trials that were passed or missed as they were" {
  tab = set_sail(dinners: ["box", "box+knot", "tube", "jar", "box+hook"], seed: 7)
  expect standings(tab) == ["Passed", "Missed on day 5", "The voyage ended first", "Passed"]
  expect tab.is_visible("Gone to sea") and tab.is_visible("2 of 4 trials passed")
  expect tab.is_visible("No stars")
  tab.click("Log")
  expect tab.texts(css("tbody tr > :nth-child(4)"))
    == ["", "Passed the knot trial.", "", "", "Passed the hook trial. Missed the clip trial."]
}
