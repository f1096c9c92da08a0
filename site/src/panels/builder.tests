import test_tabs { css }
import ../playing { build, day_three, fasten, set_sail }

with test_tabs

test "the first puzzle is worth five, and is a risk to the tank lid" {
  tab = set_sail()
  expect tab.texts(css(".layer strong")) == ["Sliding box", "Plugged flask"]
  expect tab.texts(css(".tally b")) == ["+3", "+2", "5 fun"]
  expect tab.is_visible("Learning to slide") and tab.is_visible("First flask in box, crab in flask")
  expect tab.has_text(css(".total"), "If it gets in: delighted")
  expect tab.texts(css(".caution")) == ["What this teaches also works on the tank lid."]
}

test "the tank shows the pieces that are chosen" {
  tab = set_sail()
  build(tab, ["flap tube", "screw jar"])
  fasten(tab, "Lower", 2, "Knot")
  expect tab.count(css(".tank .piece")) == 3
  expect tab.count(css(".tank .is-jar, .tank .is-tube, .tank .is-knot")) == 3
  expect tab.texts(css(".tally b")) == ["+9", "+3", "+1", "13 fun"]
  expect tab.is_visible("A record 3 arms at once")
  expect tab.is_visible("That’s a lot to learn at once. It gives up after 7 wrong guesses.")
  fasten(tab, "Lower", 2, "No latch")
  expect tab.count(css(".tank .piece")) == 2
}

test "a fifth vessel can't be added" {
  tab = set_sail()
  build(tab, ["screw jar", "screw jar", "screw jar", "screw jar"])
  expect tab.is_disabled("Wrap it in a flap tube")
}

test "the workbench says that it's full at the fourth vessel" {
  tab = set_sail(seed: 7)
  tab.click("Wrap it in a screw jar")
  expect tab.is_visible("Wrap the crab in up to four vessels, and latch them.")
  tab.click("Wrap it in a flap tube")
  expect tab.is_visible("Only four vessels fit in the tank. Drag to reorder them.")
}

test "a vessel's menu marks the latches that would be new to Inkling" {
  tab = day_three()
  tab.click("Upper latch of vessel 1")
  expect tab.texts(css("[role=option] .badge")) == ["new", "new", "new"]
  expect ["Hook", "Spring clip", "Knot", "Padlock"].filter(latch => tab.has_text(latch, "new"))
    == ["Hook", "Spring clip", "Padlock"]
}

test "vessels can be dragged into another order" {
  tab = set_sail()
  tab.drag(css(".layer strong", text: "Sliding box"), css(".layer strong", text: "Plugged flask"))
  expect tab.is_visible("First box in flask, crab in box")
}

test "the keeper is warned of a key that's locked in" {
  tab = set_sail()
  fasten(tab, "Upper", 2, "Padlock")
  tab.type("The key is", "in vessel 1, the sliding box")
  expect tab.count(css(".tank .key")) == 1 and tab.count(css(".tally")) == 1
  tab.type("The key is", "in vessel 2, the plugged flask")
  expect tab.is_visible("The key is behind a padlock. Inkling can’t solve this, and will sulk.")
  expect tab.is_visible("What this teaches also works on the tank lid and the scupper.")
}

test "the keeper is warned of a puzzle that takes nine arms" {
  tab = set_sail()
  build(tab, ["screw jar", "flap tube", "screw jar", "flap tube"])
  for vessel in 1..=4 { fasten(tab, "Upper", vessel, "Spring clip") }
  expect tab.is_visible("This takes 9 arms at once. Inkling has eight, and will sulk.")
}

test "a dull puzzle gets ideas that use only known moves" {
  tab = set_sail(dinners: ["box flask"])
  expect tab.is_visible("It has seen all of this before") and tab.has_text(css(".total"), "bored")
  tab.click("Wrap it in a plugged flask")
  expect tab.texts(css(".caution"))
    == ["Still fresh, with nothing to teach: flask in flask, crab in box, box in box."]
}

test "a half-built puzzle survives a reload" {
  tab = set_sail()
  tab.click("Wrap it in a flap tube")
  fasten(tab, "Upper", 3, "Hook")
  tab.reload()
  expect tab.attribute(css(".tank"), "aria-label")
    == "Inkling’s tank, with a crab in a plugged flask with a hook, in a sliding box, in a flap tube"
}

test "the key stays put if its vessel has been removed in another tab" {
  tab = set_sail()
  fasten(tab, "Upper", 1, "Padlock")
  one_box = `{"rows": [{"id": 2, "layer": {"vessel": "box", "upper": "padlock"}}]}`
  tab.store(:local, "bench", one_box, is_heard: false)
  tab.type("The key is", "in vessel 2, the plugged flask")
  expect tab.count(css(".layer")) == 1 and tab.value("The key is") == "0"
}

test "a vessel can be added whatever the ids in the saved workbench" {
  tab = set_sail()
  tab.store(:local, "bench", `{"rows": [{"id": 9223372036854775807, "layer": {"vessel": "box"}}]}`)
  tab.click("Wrap it in a screw jar")
  expect tab.texts(css(".layer strong")) == ["Screw jar", "Sliding box"]
}
