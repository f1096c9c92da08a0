// What has to be in sight, on screens that are too small for the whole panel.
import random
import test_tabs { BrowserTab, css, open_blank_tab, wait }
import ./playing {
  build, evening_with_a_prawn, fasten, fill_bench, follow_the_marks, hide_prawn, is_inside,
  save_text, set_sail,
}
import ./rules/samples { orders_for }

with test_tabs

const screens = [(360, 640), (390, 800), (800, 360), (1280, 480)]

test "the whole forecast comes before the button that serves the dinner" {
  set_time_limit(120s)
  var rng = random.new(1)
  tab = set_sail(dinners: ["box flask"])
  for (width, height) in screens {
    tab.resize(width, height)
    for _ in 0..3 {
      fill_bench(tab, edit rng)
      tab.scroll_by(css(".page"), 0.0, -5000.0)
      for _ in 0..4 {
        button = tab.bounding_box("Lower it into the tank")
        lines = tab.bounding_boxes(css(".tally li, .reward, .caution"))
        expect lines.all(line => line.y + line.height <= button.y)
        tab.scroll_by(css(".page"), 0.0, 200.0)
      }
    }
  }
}

// Tabs from the top of the page down to the button that moves the day along.
fn expect_focus_in_sight(tab: BrowserTab) {
  tab.scroll_by(css(".page"), 0.0, -5000.0)
  tab.focus("New voyage")
  loop {
    tab.press("tab")
    if tab.is_focused(css(".onward")) { return }
    focused = tab.bounding_box(css(":focus"))
    expect not tab.bounding_boxes(css(".onward, .caution")).any(other => other.overlaps(focused))
  }
}

test "nothing covers the control that has the keyboard's focus, at any time of day" {
  set_time_limit(120s)
  var rng = random.new(2)
  tab = set_sail(dinners: ["box flask"])
  for (width, height) in screens {
    tab.resize(width, height)
    fill_bench(tab, edit rng)
    expect_focus_in_sight(tab)
    tab.click("Lower it into the tank")
    tab.click("Skip to the end")
    expect_focus_in_sight(tab)
    tab.click("Turn out the lights")
    follow_the_marks(tab)
    expect_focus_in_sight(tab)
    tab.click(css(".onward"))
  }
}

fn expect_focus_at_rest(tab: BrowserTab, height: Int) {
  focused = tab.bounding_box(css(":focus"))
  expect focused.y >= 0.0 and focused.y + focused.height <= F64(height)
  expect not focused.overlaps(tab.bounding_box(css(".pinned")))
  tab.press("space")
  wait(1s)
  expect tab.bounding_box(css(":focus")) == focused
}

test "the end of a dinner or a trail has the focus in the clear, and Space doesn't scroll it away" {
  set_time_limit(120s)
  (width, height) = screens[each(0..screens.size)]
  tab = evening_with_a_prawn()
  tab.resize(width, height)
  tab.click("Watch again")
  tab.click("Skip to the end")
  expect_focus_at_rest(tab, height)
  tab.click("Turn out the lights")
  follow_the_marks(tab)
  expect_focus_at_rest(tab, height)
}

test "on any screen, the prawn's choice is in sight with the lights' button, and covers no control" {
  set_time_limit(120s)
  tab = evening_with_a_prawn()
  for (width, height) in screens {
    tab.resize(width, height)
    tab.scroll_by(css(".page"), 0.0, -5000.0)
    tab.focus("New voyage")
    for control in ["Steps so far", "Watch again"] {
      tab.press("tab")
      expect tab.is_focused(control)
      expect not tab.bounding_box(css(".pinned")).overlaps(tab.bounding_box(control))
    }

    for control in ["Hide a prawn", "Turn out the lights"] {
      tab.press("tab")
      box = tab.bounding_box(control)
      expect tab.is_focused(control) and box.y + box.height <= F64(height)
      expect tab.bounding_box("Hide a prawn").y >= 0.0
    }

    tab.click("Hide a prawn")
    list = tab.bounding_box(css(".hiding-places"))
    expect list.x >= 0.0 and list.x + list.width <= F64(width)
    expect list.y >= 0.0 and list.y + list.height <= F64(height)
    tab.press("escape")
    hide_prawn(tab, "Flag locker")
    expect not tab.overflows_horizontally(css("html"))
  }
}

fn expect_to_fit_every_width(tab: BrowserTab) {
  // The layout changes on either side of 360, 560 and 992, if the screen is short.
  for width in [320, 340, 359, 360, 559, 560, 667, 992, 993] {
    tab.resize(width, 480)
    panel = tab.bounding_box(css(".panel"))
    controls = tab.bounding_boxes(css(".panel button, .panel select"))
    expect controls.all(control => is_inside(control, panel))
    expect not tab.overflows_horizontally(css("html"))
  }
}

test "from 320 wide up, each control is inside the panel, and the page never scrolls sideways" {
  set_time_limit(120s)
  var rng = random.new(3)
  tab = open_blank_tab()

  // A finger gets bigger buttons.
  if each(true, false) { tab.add_touch_screen() }
  tab.visit("/")
  tab.set_frame_rate(2)

  // There are prawns in hand, and the next night is the last.
  tab.store(:local, "voyage", save_text(7, orders_for(["box", "box+knot", "tube", "jar"])))
  for _ in 0..6 {
    fill_bench(tab, edit rng)
    expect_to_fit_every_width(tab)
  }

  build(tab, ["sliding box"])
  fasten(tab, "Upper", 1, "Hook")
  for button in ["Log", "Lower it into the tank", "Skip to the end", "Turn out the lights"] {
    tab.click(button)
    expect_to_fit_every_width(tab)
  }

  follow_the_marks(tab)
  expect_to_fit_every_width(tab)
  tab.click("See how it ends")
  expect_to_fit_every_width(tab)
}
