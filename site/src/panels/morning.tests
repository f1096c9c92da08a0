import test_tabs { BrowserTab, css }
import ../playing {
  build, day_three, evening_with_a_prawn, fasten, follow_the_marks, hide_prawn, live_a_day, serve,
  serve_and_sleep, set_sail,
}

with test_tabs

test "the marks show one leg at a time, and a place opens once it's inspected" {
  tab = set_sail()
  live_a_day(tab)

  // The same dinner again is a bore, which leaves energy for more than one find. Only the ink
  // opens by pulling or sliding alone, so the rest goes on the next gate.
  serve_and_sleep(tab)
  expect tab.count(css(".trail")) == 1 and tab.count(css(".fixture.open")) == 0
  tab.click("Inspect the tank lid")
  expect tab.count(css(".trail")) == 2 and tab.count(css(".trail.to-ink_bottle")) == 1
  expect tab.count(css(".at-tank_lid.open")) == 1 and tab.count(css(".mess")) == 0
  follow_the_marks(tab)
  expect tab.texts(css(".clues h3")) == ["Tank lid", "Ink bottle", "Air vent"]
  expect tab.is_visible("Opened again. The marks lead on.")
  expect tab.count(css(".mess")) == 1 and tab.count(css(".at-ink_bottle .mess")) == 1
  expect tab.has_text(css(".clues"), "The spring clip is covered in sucker marks, but it held.")
  tab.click("Start day 3")
  expect tab.is_visible("Day 3 of 12") and tab.is_visible("Spirits 48")
}

test "a bored octopus teaches itself to open its tank" {
  tab = set_sail()
  build(tab, ["plugged flask"])
  serve_and_sleep(tab)
  follow_the_marks(tab)
  expect tab.texts(css(".lesson")) == ["It taught itself to slide."]
}

test "a delighted octopus makes one guess at a lid that it doesn't know" {
  tab = set_sail()
  build(tab, ["screw jar"])
  serve_and_sleep(tab)
  follow_the_marks(tab)
  expect tab.texts(css(".clues p"))
    == ["The tank lid is covered in sucker marks, but it held. Inkling has ruled out pulling."]
  expect tab.count(css(".fixture.open")) == 0
}

// It's day 2, and the tank lid, which was opened last night, now has a spare hook.
fn sail_with_a_hooked_lid() -> BrowserTab {
  tab = set_sail(dinners: ["box flask"], seed: 7)
  tab.click("Add a latch to the tank lid")
  tab.click("Fit a hook")
  tab
}

test "the marks go no farther when a spare latch took the whole night" {
  tab = sail_with_a_hooked_lid()
  serve_and_sleep(tab)
  expect tab.count(css(".at-tank_lid .is-hook:not(.undone)")) == 1
  follow_the_marks(tab)
  expect tab.count(css(".at-tank_lid .is-hook.undone")) == 1
  expect tab.texts(css(".clues h3")) == ["Tank lid"] and tab.is_visible("The trail ends here.")
  expect tab.texts(css(".clues p"))
    == ["Opened again, spare latch and all. The marks go no farther.", "It taught itself to lift."]
}

test "the marks lead on past a spare latch, even before the next place is inspected" {
  tab = sail_with_a_hooked_lid()
  build(tab, ["sliding box", "sliding box", "plugged flask"])
  serve_and_sleep(tab)
  follow_the_marks(tab)
  expect tab.has_text(css(".clues"), "The hook is covered in sucker marks, but it held.")
  tab.click("Start day 3")

  build(tab, ["plugged flask", "sliding box"])
  serve_and_sleep(tab)
  tab.click("Inspect the tank lid")
  at_the_lid = tab.texts(css(".clues p"))
  expect at_the_lid == ["Opened again. The marks lead on.", "It taught itself to lift."]
  follow_the_marks(tab)
  expect tab.texts(css(".clues h3")) == ["Tank lid", "Ink bottle"]
  expect tab.texts(css(".clues p"))[..2] == at_the_lid
}

test "the picture shows where the prawn was, and only the trail's end tells what became of it" {
  (place, name, second_stop, ending): (Str, Str, Str, Str) = each(
    ("Radio cabinet", "radio", "Radio cabinet", "was eaten"),
    ("Biscuit jar", "biscuit_jar", "Biscuit jar", "was tried for in vain"),
    ("Crab barrel", "crab_barrel", "Air vent", "was never reached"),
  )

  label = place.lower_ascii()
  tab = evening_with_a_prawn()
  hide_prawn(tab, place)
  tab.click("Turn out the lights")
  for _ in 0..2 {
    expect tab.texts(css(".prawn-news")) == ["You hid a prawn in the {label}."]
    expect tab.count(css(".hidden-prawn.in-{name}")) == 1 and tab.count(css(".eaten")) == 0
    tab.click("Follow the marks")
  }

  expect tab.texts(css(".clues h3")) == ["Tank lid", second_stop]
  expect tab.texts(css(".prawn-news")) == ["The prawn in the {label} {ending}."]
  expect tab.count(css(".hidden-prawn.in-{name}")) == 1
  expect tab.count(css(".eaten")) == (if name == "radio" { 1 } else { 0 })

  tab.click("Start day 4")
  tab.click("Mischief")
  expect tab.texts(css(".mischief .done h3")).has(place) == (name == "radio")
  expect tab.is_visible("0 prawns in hand")
  serve_and_sleep(tab)
  expect tab.count(css(".hidden-prawn, .prawn-news")) == 0
}

test "a prawn can teach it a move" {
  tab = day_three()
  build(tab, ["sliding box"])
  fasten(tab, "Upper", 1, "Knot")
  serve(tab)
  hide_prawn(tab, "Chart tube")
  tab.click("Turn out the lights")
  follow_the_marks(tab)
  expect tab.texts(css(".clues h3")) == ["Tank lid", "Chart tube"]
  expect tab.texts(css(".lesson")) == ["It taught itself to squeeze."]
  expect tab.texts(css(".prawn-news")) == ["The prawn in the chart tube was eaten."]
}
