// These measure the picture itself, since the drawing could ignore a layout that's right.
import test_tabs { BoundingBox, BrowserTab, css, wait }
import ../playing { build, fasten, set_sail }

with test_tabs

fn middle(box: BoundingBox) -> Point { Point(box.x + box.width / 2.0, box.y + box.height / 2.0) }

fn has_middle_in(box: BoundingBox, outer: BoundingBox) -> Bool {
  spot = middle(box)
  outer.x < spot.x < outer.x + outer.width and outer.y < spot.y < outer.y + outer.height
}

// A padlocked flask in a box, which has the key. Inkling knows how to open both vessels.
fn lock_the_flask() -> BrowserTab {
  tab = set_sail(dinners: ["box flask"])
  tab.set_reduced_motion(true)
  tab.reload()
  fasten(tab, "Upper", 2, "Padlock")
  tab.type("The key is", "in vessel 1, the sliding box")
  tab
}

// Steps through the dinner, and then gives the arms a frame to get there.
fn step_until(tab: BrowserTab, words: Str) {
  while not tab.has_text(css(".steps"), words) { tab.click("One step") }
  wait(1s)
}

test "each vessel, each latch and the key is drawn where the keeper put it" {
  set_time_limit(120s)
  tab = lock_the_flask()
  fasten(tab, "Lower", 2, "Knot")
  fasten(tab, "Lower", 1, "Hook")
  box = tab.bounding_box(css(".puzzle .is-box .glass"))
  flask = tab.bounding_box(css(".puzzle .is-flask .glass"))
  expect flask.width < box.width and has_middle_in(flask, box)

  // A latch sits at its own vessel's mouth, above or below the cover.
  for (latch, vessel, is_upper) in [
    ("padlock", flask, true),
    ("knot", flask, false),
    ("hook", box, false),
  ] {
    spot = middle(tab.bounding_box(css(".puzzle .piece.is-{latch}")))
    expect (spot.x - vessel.x).abs() < 10.0 and (spot.y < middle(vessel).y) == is_upper
  }

  key = tab.bounding_box(css(".puzzle .key"))
  expect has_middle_in(key, box) and not has_middle_in(key, flask)
}

test "the key and the crab are each drawn once, at the tip of the arm that has them" {
  set_time_limit(120s)
  tab = lock_the_flask()
  key = tab.bounding_box(css(".puzzle .key"))
  padlock = tab.bounding_box(css(".puzzle .piece.is-padlock"))
  flask = tab.bounding_box(css(".puzzle .is-flask .glass"))
  tab.click("Lower it into the tank")
  step_until(tab, "picks up the key")
  expect has_middle_in(tab.bounding_box(css(".tank .key")), key)
  step_until(tab, "it works!")
  expect has_middle_in(tab.bounding_box(css(".tank .key")), padlock)
  expect tab.count(css(".taken")) == 0 and tab.count(css(".caught")) == 0
  step_until(tab, "takes the crab")
  expect has_middle_in(tab.bounding_box(css(".caught")), flask)
  expect tab.count(css(".puzzle:has(.taken)")) == 1
}

test "a clip springs back once the octopus lets go, and a hook stays off" {
  tab = set_sail(dinners: ["flask+hook", "flask+clip"])
  build(tab, ["plugged flask"])
  fasten(tab, "Upper", 1, "Spring clip")
  fasten(tab, "Lower", 1, "Hook")
  tab.click("Lower it into the tank")
  step_until(tab, "takes the crab")
  expect tab.count(css(".tank .undone:is(.is-clip, .is-hook)")) == 2
  tab.click("One step")
  expect tab.count(css(".tank .is-clip.undone")) == 0
    and tab.count(css(".tank .is-hook.undone")) == 1
}
