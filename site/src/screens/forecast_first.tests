// A dinner is final, so the keeper sees its forecast before the button that serves it.
import random
import test_tabs { BrowserTab, css }
import ../playing { consider, fill_bench, set_sail }
import ./measuring { scroll_to_top, small_screens }

with test_tabs

test "the whole forecast comes before the button that serves the dinner" {
  set_time_limit(120s)
  var rng = random.new(1)
  tab = set_sail(dinners: ["box flask"])
  for (width, height) in small_screens {
    tab.resize(width, height)
    for _ in 0..3 {
      fill_bench(tab, edit rng)
      scroll_to_top(tab)
      for _ in 0..4 {
        button = tab.bounding_box("Lower it into the tank")
        lines = tab.bounding_boxes(css(".tally li, .reward, .caution"))
        expect lines.all(line => line.y + line.height <= button.y)
        tab.scroll_by(css(".page"), 0.0, 200.0)
      }
    }
  }
}

// Scrolls down to the button that serves the dinner. For as long as that's near the foot of the
// screen, each warning has to be on the screen too, and clear of it.
fn expect_warnings_beside_button(tab: BrowserTab, width: Int, height: Int, count: Int) {
  tab.resize(width, height)
  scroll_to_top(tab)
  var sightings = 0
  for _ in 0..40 {
    button = tab.bounding_box("Lower it into the tank")
    if button.y < F64(height) {
      cautions = tab.bounding_boxes(css(".caution:not(.risk, .idea)"))
      expect cautions.size == count
      expect cautions.all(caution => caution.y >= 0.0 and caution.y + caution.height <= button.y)
      sightings += 1
      if button.y < F64(height) - 100.0 { break }
    }

    tab.scroll_by(css(".page"), 0.0, 60.0)
  }

  expect sightings > 1
}

test "on a phone, the button that serves a dinner is never in sight before its warning" {
  set_time_limit(120s)
  expect_warnings_beside_button(consider("plugged flask", "Padlock"), 390, 800, 1)
}

test "both warnings of a long puzzle stay with the button, on any small screen" {
  set_time_limit(120s)
  tab = consider("plugged flask", "Padlock")
  tab.type("The key is", "in vessel 1, the plugged flask")
  for vessel in ["sliding box", "screw jar", "flap tube"] { tab.click("Wrap it in a {vessel}") }
  for (width, height) in [(360, 640), (800, 360), (1280, 480)] {
    expect_warnings_beside_button(tab, width, height, 2)
  }
}
