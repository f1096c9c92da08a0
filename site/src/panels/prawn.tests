import test_tabs { BrowserTab, css, open_tab }
import ../playing {
  build, evening_with_a_prawn, fasten, follow_the_marks, hide_prawn, pass_the_night, save_text,
  serve, set_sail,
}
import ../rules/samples { day_of, orders_for, puzzle_named }
import ../rules/ship { Place }
import ../rules/voyage { Order }

with test_tabs

fn choice(tab: BrowserTab) -> List<Text> { tab.texts(css(".prawn-picker > button")) }

test "there's a choice only after the verdict, and only with a prawn in hand" {
  tab = set_sail(seed: 7)
  build(tab, ["sliding box"])
  serve(tab)
  expect choice(tab).is_empty()
  _ = pass_the_night(tab)
  tab.click("Start day 2")
  fasten(tab, "Upper", 1, "Knot")
  tab.click("Lower it into the tank")
  expect choice(tab).is_empty()
  tab.click("Skip to the end")
  expect choice(tab) == ["Not tonight"]
}

test "the choice has each unraided place, with its room, its moves and those that Inkling knows" {
  tab = evening_with_a_prawn()
  tab.click("Hide a prawn")
  expect tab.texts(css(".place b"))
    == ["Biscuit jar", "Radio cabinet", "Chart tube", "Crab barrel", "Paint can", "Flag locker"]
  expect tab.texts(css(".place small")) == [
    "Laboratory, beyond the tank lid",
    "Laboratory, beyond the tank lid",
    "Laboratory, beyond the tank lid",
    "Store, beyond the air vent",
    "Store, beyond the air vent",
    "Deck, beyond the deck hatch",
  ]
  expect tab.texts(css("[role=option] .need"))
    == ["twist", "unpick", "slide", "squeeze", "press", "pull", "unlock", "twist", "lift", "slide"]
  expect tab.texts(css("[role=option] .known")) == ["unpick", "slide", "squeeze", "pull", "slide"]
}

test "a prawn stays in hand until the lights go out, and then turns Inkling from the vent" {
  tab = evening_with_a_prawn()
  hide_prawn(tab, "Paint can")
  hide_prawn(tab, "Radio cabinet")
  expect choice(tab) == ["Radio cabinet"] and tab.is_visible("Inkling is delighted")
  expect tab.is_visible("1 prawn in hand")
  tab.click("Turn out the lights")
  expect tab.is_visible("0 prawns in hand")
  follow_the_marks(tab)
  expect tab.texts(css(".clues h3")) == ["Tank lid", "Radio cabinet"]
}

test "choosing a place and then none keeps the prawn" {
  tab = evening_with_a_prawn()
  hide_prawn(tab, "Radio cabinet")
  hide_prawn(tab, "Not tonight")
  expect pass_the_night(tab) == ["Tank lid", "Air vent"] and tab.is_visible("1 prawn in hand")
}

test "the choice outlasts a replay and a reload, which still give nothing away" {
  tab = set_sail(dinners: ["box"], seed: 7)
  build(tab, ["sliding box"])
  fasten(tab, "Upper", 1, "Knot")
  serve(tab)
  hide_prawn(tab, "Chart tube")
  if each(true, false) { tab.reload() } else { tab.click("Watch again") }
  expect tab.is_visible("Spirits 53") and tab.is_visible("0 prawns in hand")
  expect tab.count(css(".trial.is-open")) == 4
  tab.click("Skip to the end")
  expect choice(tab) == ["Chart tube"] and tab.is_visible("Spirits 56")
  tab.click("Turn out the lights")
  expect tab.is_visible("Follow the marks") and tab.count(css(".clues li")) == 0
}

test "a second tab shows the choice, and doesn't start the dinner again" {
  first = evening_with_a_prawn()
  second = open_tab("/")
  second.set_frame_rate(2)
  second.click("Skip to the end")
  hide_prawn(first, "Radio cabinet")
  expect choice(second) == ["Radio cabinet"]
  hide_prawn(second, "Biscuit jar")
  expect pass_the_night(first) == ["Tank lid", "Biscuit jar"]
  expect second.is_visible("Follow the marks") and second.count(css(".clues li")) == 0
}

test "a tab that has missed another's choice shows it, and doesn't spend the prawn unseen" {
  tab = evening_with_a_prawn()
  orders = orders_for(["box", "box+knot", "tube"])[..7] + [:hide_prawn(:radio)]
  tab.store(:local, "voyage", save_text(7, orders), is_heard: false)
  tab.click("Turn out the lights")
  expect choice(tab) == ["Radio cabinet"] and tab.is_visible("1 prawn in hand")
}

test "a prawn can be hidden by keyboard" {
  tab = evening_with_a_prawn()
  expect tab.is_focused(css("h2", text: "Inkling is delighted"))
  for key in ["tab", "tab", "tab", "enter", "down", "down", "enter"] { tab.press(key) }
  expect choice(tab) == ["Radio cabinet"] and tab.is_focused("Hide a prawn")
  for key in ["tab", "enter"] { tab.press(key) }
  expect tab.is_visible("The next morning") and tab.is_visible("0 prawns in hand")
}

test "the keeper is told when there's a prawn, but nowhere left to hide it" {
  var orders: List<Order> = [:fit(:deck_hatch, :hook), :fit(:tank_lid, :clip)]
  orders += orders_for([
    "box", "tube", "flask", "jar", "flask+clip jar", "flask+knot flask", "jar+padlock",
    "jar tube tube",
  ])
  for (dinner, place) in [("box+hook", Place.paint_can), ("flask", Place.flag_locker)] {
    orders += day_of(puzzle_named(dinner), hiding_place: place)
  }

  tab = set_sail()
  tab.store(:local, "voyage", save_text(7, orders))
  serve(tab)
  expect tab.is_visible("1 prawn in hand") and choice(tab).is_empty()
  expect tab.is_visible("Every place has been raided, so there’s nowhere to hide a prawn.")
}

test "clicking about at random with a prawn in hand breaks nothing" {
  set_time_limit(120s)
  evening_with_a_prawn().run_random_steps(40)
}
