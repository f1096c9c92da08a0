import test_tabs { css, open_tab, wait }
import ./playing { build, fasten, follow_the_marks, live_a_day, resume, serve_and_sleep, set_sail }
import ./rules/samples { ten_days_on_seed_one }

with test_tabs

test "the first day goes as README.md says, on any ship" {
  tab = set_sail(seed: each(0, 2, 7, 4242, 999_999))
  expect tab.texts(css(".layer strong")) == ["Sliding box", "Plugged flask"]
  expect tab.is_visible("5 fun") and tab.is_visible("Spirits 50")
  expect tab.is_visible("What this teaches also works on the tank lid.")
  tab.click("Lower it into the tank")
  wait(10s)
  expect tab.is_visible("Inkling is delighted") and tab.is_visible("Spirits 60")
  tab.click("Turn out the lights")
  tab.click("Follow the marks")
  expect tab.texts(css(".clues p"))[0].starts_with("The lid is ajar")
  tab.click("Start day 2")
  expect tab.is_visible("It has seen all of this before")
}

test "a keeper who never changes the puzzle loses the octopus, and can sail again" {
  tab = set_sail(dinners: ["flask", "flask", "flask", "flask"])
  build(tab, ["plugged flask"])
  live_a_day(tab)
  expect tab.is_visible("The captain steps in") and tab.is_visible("Spirits 0")
  expect tab.count(css(".at-sea .octopus")) == 1 and tab.count(css(".octopus")) == 1
  tab.click("Sail again")
  expect tab.is_visible("Day 1 of 12") and tab.is_visible("Spirits 50")
  expect tab.texts(css(".layer strong")) == ["Sliding box", "Plugged flask"]
}

test "a spare latch in the nick of time gets the octopus to port" {
  set_time_limit(120s)
  tab = resume(1, ten_days_on_seed_one())
  tab.click("Add a latch to the tank lid")
  tab.click("Fit a knot")
  build(tab, ["screw jar", "flap tube", "sliding box", "sliding box"])
  live_a_day(tab)
  build(tab, ["plugged flask", "screw jar", "flap tube", "screw jar"])
  for vessel in 1..=2 { fasten(tab, "Upper", vessel, "Spring clip") }
  live_a_day(tab)
  expect tab.is_visible("Land ho!") and tab.count(css(".harbor")) == 1
  expect tab.has_text(css(".panel"), "in splendid spirits") and tab.is_visible("Spirits 99")

  // The one dull day was the seventh, since it had taught itself the clip the night before.
  expect tab.texts(css(".summary dd")) == ["12", "6 of 8", "5 of 7", "4", "7", "1", "0"]

  // The fifth dinner had a hook on a jar, which is this ship's third trial.
  expect tab.texts(css(".score strong, .score p"))
    == ["2 stars", "1 of 4 trials passed", "Best in this browser: 2 stars"]
}

test "a keeper who teaches every move finds the tank empty" {
  tab = set_sail(dinners: ["box flask", "jar", "tube", "box+clip", "box+padlock"])
  serve_and_sleep(tab)
  expect tab.count(css(".octopus")) == 0
  follow_the_marks(tab)
  expect tab.texts(css(".clues h3")) == ["Tank lid", "Air vent", "Deck hatch", "Scupper"]
  tab.click("See how it ends")
  expect tab.is_visible("Gone to sea") and tab.is_visible("Inkling knows every move that it needs")
}

test "a voyage is given up only once that's confirmed" {
  tab = set_sail(dinners: ["box flask"])
  tab.click("Lower it into the tank")
  tab.click("New voyage")
  tab.click("Keep going")
  expect tab.is_visible("Day 2 of 12")
  tab.click("New voyage")
  tab.click("Start over")
  wait(10s)
  expect tab.is_visible("Day 1 of 12") and tab.is_visible("Build today’s dinner")
}

test "two tabs play the same voyage" {
  first = set_sail()
  second = open_tab("/")
  second.set_frame_rate(2)
  first.click("Lower it into the tank")
  first.click("Skip to the end")
  second.click("Skip to the end")
  second.click("Turn out the lights")
  expect first.is_visible("Follow the marks") and first.count(css(".clues li")) == 0
}

test "a damaged save starts a new voyage" {
  tab = set_sail(dinners: ["box flask"])
  tab.store(
    :local,
    "voyage",
    `{"seed": 1, "orders": [{"serve": {"layers": [{"vessel": "hook"}]}}]}`,
  )
  tab.reload()
  expect tab.is_visible("Day 1 of 12") and tab.is_visible("Build today’s dinner")
}

test "the game goes on when nothing can be saved" {
  tab = set_sail()
  tab.set_storage_full(true)
  tab.click("Wrap it in a plugged flask")
  live_a_day(tab)
  expect tab.is_visible("Day 2 of 12") and tab.count(css(".layer")) == 3
  tab.click("New voyage")
  tab.click("Start over")
  expect tab.is_visible("Day 1 of 12") and tab.count(css(".layer")) == 2
}

test "a double click serves one dinner, and skips nothing" {
  tab = set_sail()
  tab.double_click("Lower it into the tank")
  expect tab.is_visible("Inkling gets to work") and tab.count(css(".steps li")) == 1
  tab.click("Skip to the end")
  tab.double_click("Turn out the lights")
  expect tab.is_visible("Follow the marks") and tab.is_visible("Spirits 60")
}

test "clicking about at random breaks nothing" {
  set_time_limit(120s)
  set_sail(dinners: ["box flask", "jar+clip"]).run_random_steps(60)
}
