import test_tabs { BrowserTab, css }
import ../playing { build, fasten, set_sail }

with test_tabs

// A voyage with one latched vessel on the bench. Any key is on the sand.
fn consider(vessel: Str, latch: Str, dinners: [Str] = []) -> BrowserTab {
  tab = set_sail(dinners: dinners, seed: 7)
  build(tab, [vessel])
  fasten(tab, "Upper", 1, latch)
  tab
}

// The cautions that are about getting in.
fn warnings(tab: BrowserTab) -> List<Text> { tab.texts(css(".caution:not(.risk, .idea)")) }

fn expect_dinner(tab: BrowserTab, mood: Str, spirits: Int) {
  tab.click("Lower it into the tank")
  tab.click("Skip to the end")
  expect tab.is_visible("Inkling is {mood}") and tab.is_visible("Spirits {spirits}")
}

test "the keeper is warned of one new move that's too hard, and can still serve it" {
  tab = consider("plugged flask", "Padlock")
  expect tab.has_text(css(".total"), "If it gets in: delighted") and tab.is_visible("5 fun")
  expect warnings(tab) == ["That’s too hard for Inkling today. It gives up after 7 wrong guesses."]
  expect tab.has_text(css(".repertoire li", showing: "padlock"), "Never tried")
  expect_dinner(tab, "sulking", 32)
  expect tab.count(css(".steps .wrong_guess")) == 7
}

test "there's no warning once every other move has been ruled out" {
  tab = consider("plugged flask", "Padlock", dinners: ["flask+padlock"])
  expect warnings(tab).is_empty()
  expect_dinner(tab, "delighted", 42)
}

test "there's no warning when high spirits give it just enough patience" {
  tab = consider("plugged flask", "Padlock", dinners: ["box flask"])
  expect warnings(tab).is_empty() and tab.is_visible("Spirits 60")
  expect_dinner(tab, "amused", 63)
  expect tab.count(css(".steps .wrong_guess")) == 7
}

test "low spirits make an easier latch too hard" {
  tab = consider("plugged flask", "Spring clip", dinners: ["flask"])
  expect tab.is_visible("Spirits 38")
  expect warnings(tab) == ["That’s too hard for Inkling today. It gives up after 6 wrong guesses."]
  expect_dinner(tab, "sulking", 20)
}

test "two new moves are only called a lot to learn" {
  tab = consider("sliding box", "Padlock")
  expect warnings(tab) == ["That’s a lot to learn at once. It gives up after 7 wrong guesses."]
}

test "a key that's locked in can come with a lot to learn, but isn't called too hard" {
  locked_in = "The key is behind a padlock. Inkling can’t solve this, and will sulk."
  tab = consider("plugged flask", "Padlock")
  tab.type("The key is", "in vessel 1, the plugged flask")
  expect warnings(tab) == [locked_in] and tab.count(css(".tally")) == 0
  tab.click("Wrap it in a sliding box")
  expect warnings(tab)
    == [locked_in, "That’s a lot to learn at once. It gives up after 7 wrong guesses."]
}

test "the warning follows the workbench, and looking at it teaches Inkling nothing" {
  tab = set_sail(seed: 7)
  build(tab, ["plugged flask"])
  for latch in ["Padlock", "Hook", "Padlock", "No latch"] {
    fasten(tab, "Upper", 1, latch)
    expect warnings(tab).size == (if latch == "Padlock" { 1 } else { 0 })
    expect tab.texts(css(".repertoire small")).count(text => text == "Never tried") == 7
  }
}

// Scrolls down to the button that serves the dinner. For as long as that's near the foot of the
// screen, each warning has to be on the screen too, and clear of it.
fn expect_warnings_beside_button(tab: BrowserTab, width: Int, height: Int, count: Int) {
  tab.resize(width, height)
  tab.scroll_by(css("h1"), 0.0, -5000.0)
  var sightings = 0
  for _ in 0..40 {
    button = tab.bounding_box("Lower it into the tank")
    if button.y < F64(height) {
      cautions = tab.bounding_boxes(css(".caution:not(.risk, .idea)"))
      expect cautions.size == count
      expect cautions.all(caution => caution.y >= 0.0 and caution.y + caution.height <= button.y)
      sightings += 1
      if button.y < F64(height) - 100.0 { break }
    }

    tab.scroll_by(css(".page"), 0.0, 60.0)
  }

  expect sightings > 1
}

test "on a phone, the button that serves a dinner is never in sight before its warning" {
  set_time_limit(120s)
  expect_warnings_beside_button(consider("plugged flask", "Padlock"), 390, 800, 1)
}

test "both warnings of a long puzzle stay with the button, on any small screen" {
  set_time_limit(120s)
  tab = consider("plugged flask", "Padlock")
  tab.type("The key is", "in vessel 1, the plugged flask")
  for vessel in ["sliding box", "screw jar", "flap tube"] { tab.click("Wrap it in a {vessel}") }
  for (width, height) in [(360, 640), (800, 360), (1280, 480)] {
    expect_warnings_beside_button(tab, width, height, 2)
  }
}

test "a phone doesn't offer the first dinner without saying that it teaches the tank lid" {
  tab = set_sail()
  tab.resize(390, 800)
  risk = tab.bounding_box(css(".risk", text: "What this teaches also works on the tank lid."))
  expect risk.y + risk.height <= tab.bounding_box("Lower it into the tank").y
}
