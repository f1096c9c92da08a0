// The page fits any screen from 320 wide up.
import random
import test_tabs { BrowserTab, css, open_blank_tab }
import ../playing { build, fasten, fill_bench, follow_the_marks, save_text, set_sail }
import ../rules/samples { orders_for }
import ./measuring { is_inside }

with test_tabs

fn expect_to_fit_every_width(tab: BrowserTab) {
  // The layout changes on either side of 360, 560 and 992, if the screen is short.
  for width in [320, 340, 359, 360, 559, 560, 667, 992, 993] {
    tab.resize(width, 480)
    panel = tab.bounding_box(css(".panel"))
    controls = tab.bounding_boxes(css(".panel button, .panel select"))
    expect controls.all(control => is_inside(control, panel))
    expect not tab.overflows_horizontally(css("html"))
  }
}

test "from 320 wide up, each control is inside the panel, and the page never scrolls sideways" {
  set_time_limit(120s)
  var rng = random.new(3)
  tab = open_blank_tab()

  // A finger gets bigger buttons.
  if each(true, false) { tab.add_touch_screen() }
  tab.visit("/")
  tab.set_frame_rate(2)

  // There are prawns in hand, and the next night is the last.
  tab.store(:local, "voyage", save_text(7, orders_for(["box", "box+knot", "tube", "jar"])))
  for _ in 0..6 {
    fill_bench(tab, edit rng)
    expect_to_fit_every_width(tab)
  }

  build(tab, ["sliding box"])
  fasten(tab, "Upper", 1, "Hook")
  for button in ["Log", "Lower it into the tank", "Skip to the end", "Turn out the lights"] {
    tab.click(button)
    expect_to_fit_every_width(tab)
  }

  follow_the_marks(tab)
  expect_to_fit_every_width(tab)
  tab.click("See how it ends")
  expect_to_fit_every_width(tab)
}

test "the first day fits too, with its welcome, a full workbench, an empty log and a sulk" {
  set_time_limit(120s)
  tab = set_sail()
  crosses = css(".panel button[aria-label^='Remove vessel']")
  expect tab.bounding_boxes(crosses).size == 2
  expect_to_fit_every_width(tab)
  for vessel in ["screw jar", "flap tube"] { tab.click("Wrap it in a {vessel}") }
  expect tab.bounding_boxes(crosses).size == 4
  expect_to_fit_every_width(tab)
  for vessel in 1..=4 {
    fasten(tab, "Upper", vessel, "Padlock")
    fasten(tab, "Lower", vessel, "Knot")
  }

  for button in ["Log", "Lower it into the tank", "Skip to the end", "Turn out the lights"] {
    tab.click(button)
    expect_to_fit_every_width(tab)
  }

  expect tab.is_visible("Spirits 32")
}
