// The control that has the keyboard's focus is in sight, and nothing covers it.
import random
import test_tabs { BrowserTab, css, wait }
import ../playing { evening_with_a_prawn, fill_bench, follow_the_marks, hide_prawn, set_sail }
import ./measuring { scroll_to_top, small_screens }

with test_tabs

// Tabs from the top of the page down to the button that moves the day along.
fn expect_focus_in_sight(tab: BrowserTab) {
  scroll_to_top(tab)
  tab.focus("New voyage")
  loop {
    tab.press("tab")
    if tab.is_focused(css(".onward")) { return }
    focused = tab.bounding_box(css(":focus"))
    expect not tab.bounding_boxes(css(".onward, .caution")).any(other => other.overlaps(focused))
  }
}

test "nothing covers the control that has the keyboard's focus, at any time of day" {
  set_time_limit(120s)
  var rng = random.new(2)
  tab = set_sail(dinners: ["box flask"])
  for (width, height) in small_screens {
    tab.resize(width, height)
    fill_bench(tab, edit rng)
    expect_focus_in_sight(tab)
    tab.click("Lower it into the tank")
    tab.click("Skip to the end")
    expect_focus_in_sight(tab)
    tab.click("Turn out the lights")
    follow_the_marks(tab)
    expect_focus_in_sight(tab)
    tab.click(css(".onward"))
  }
}

fn expect_focus_at_rest(tab: BrowserTab, height: Int) {
  focused = tab.bounding_box(css(":focus"))
  expect focused.y >= 0.0 and focused.y + focused.height <= F64(height)
  expect not focused.overlaps(tab.bounding_box(css(".pinned")))
  tab.press("space")
  wait(1s)
  expect tab.bounding_box(css(":focus")) == focused
}

test "the end of a dinner or a trail has the focus in the clear, and Space doesn't scroll it away" {
  set_time_limit(120s)
  (width, height) = small_screens[each(0..small_screens.size)]
  tab = evening_with_a_prawn()
  tab.resize(width, height)
  tab.click("Watch again")
  tab.click("Skip to the end")
  expect_focus_at_rest(tab, height)
  tab.click("Turn out the lights")
  follow_the_marks(tab)
  expect_focus_at_rest(tab, height)
}

test "on any screen, the prawn's choice is in sight with the lights' button, and covers no control" {
  set_time_limit(120s)
  tab = evening_with_a_prawn()
  for (width, height) in small_screens {
    tab.resize(width, height)
    scroll_to_top(tab)
    tab.focus("New voyage")
    for control in ["Steps so far", "Watch again"] {
      tab.press("tab")
      expect tab.is_focused(control)
      expect not tab.bounding_box(css(".pinned")).overlaps(tab.bounding_box(control))
    }

    for control in ["Hide a prawn", "Turn out the lights"] {
      tab.press("tab")
      box = tab.bounding_box(control)
      expect tab.is_focused(control) and box.y + box.height <= F64(height)
      expect tab.bounding_box("Hide a prawn").y >= 0.0
    }

    tab.click("Hide a prawn")
    list = tab.bounding_box(css(".hiding-places"))
    expect list.x >= 0.0 and list.x + list.width <= F64(width)
    expect list.y >= 0.0 and list.y + list.height <= F64(height)
    tab.press("escape")
    hide_prawn(tab, "Flag locker")
    expect not tab.overflows_horizontally(css("html"))
  }
}
