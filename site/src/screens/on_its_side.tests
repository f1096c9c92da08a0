// On a phone that's on its side, the picture and the words about it are on the screen together.
import random
import test_tabs { BoundingBox, BrowserTab, becomes_true, css, wait }
import ../playing {
  build, day_three, evening_with_a_prawn, fill_bench, follow_the_marks, hide_prawn,
}
import ./measuring { is_inside, scroll_to_top }

with test_tabs

const phones = [(844, 390), (800, 360), (667, 375)]

fn expect_on_screen(tab: BrowserTab, phone: (Int, Int), targets: List<Text>) {
  screen = BoundingBox { x: 0.0, y: 0.0, width: F64(phone.0), height: F64(phone.1) }
  for target in targets { expect is_inside(tab.bounding_box(target), screen) }
}

test "a tube's dinner, its verdict and its morning need no scrolling" {
  set_time_limit(120s)
  phone = phones[each(0..phones.size)]
  tab = day_three()
  tab.resize(phone.0, phone.1)
  build(tab, ["flap tube"])
  tab.click("Lower it into the tank")
  for step in 1..=6 {
    expect becomes_true(2s, () => tab.count(css(".steps li")) == step)
    expect_on_screen(tab, phone, [css(".tank"), css(".thought"), "Pause"])
  }

  expect becomes_true(2s, () => tab.is_visible("Inkling is delighted"))
  expect_on_screen(tab, phone, [css(".tank"), css(".panel h2")])
  tab.click("Turn out the lights")
  expect_on_screen(tab, phone, [css(".cutaway"), "Follow the marks"])
}

fn reload_from_the_top(tab: BrowserTab) {
  scroll_to_top(tab)
  tab.reload()
  wait(500ms)  // For the first frame.
}

test "whatever the puzzle, and however its story starts or ends, the picture is beside the words" {
  set_time_limit(120s)

  // The others are the smallest phone, the largest, and one whose browser's bars take some height.
  screens = phones[..] + [(568, 320), (956, 440), (844, 290)]
  index = each(0..screens.size)
  phone = screens[index]
  var rng = random.new(index)
  tab = day_three()
  tab.resize(phone.0, phone.1)
  fill_bench(tab, edit rng)
  at_dinner: List<Text> = [css(".tank"), css(".thought"), "Pause"]
  at_verdict: List<Text> = [css(".tank"), css(".panel h2")]
  in_the_morning: List<Text> = [css(".cutaway"), "Follow the marks"]

  tab.click("Lower it into the tank")
  while tab.is_visible("Pause") {
    expect_on_screen(tab, phone, at_dinner)
    wait(3s)
  }

  expect_on_screen(tab, phone, at_verdict)
  tab.press_in("Watch again", "enter")
  expect_on_screen(tab, phone, at_dinner)
  tab.focus("Steps so far")
  tab.scroll_by(css(".patience"), 0.0, 200.0)
  tab.click("Skip to the end")
  expect_on_screen(tab, phone, at_verdict)

  reload_from_the_top(tab)
  expect_on_screen(tab, phone, at_dinner)
  tab.click("Skip to the end")
  hide_prawn(tab, "Radio cabinet")
  tab.click("Turn out the lights")
  expect_on_screen(tab, phone, in_the_morning)
  reload_from_the_top(tab)
  expect_on_screen(tab, phone, in_the_morning)
}

test "the next day's workbench is seen from its top, and the picture stays beside it" {
  phone = phones[0]
  tab = evening_with_a_prawn()
  tab.resize(phone.0, phone.1)
  tab.click("Turn out the lights")
  follow_the_marks(tab)
  tab.click("Start day 4")
  expect_on_screen(tab, phone, [css(".tank"), css(".panel h2")])
  for vessel in ["screw jar", "sliding box", "plugged flask"] { tab.click("Wrap it in a {vessel}") }
  tab.scroll_by(css(".shelf"), 0.0, 150.0)
  expect tab.bounding_box(css(".panel h2")).y < 0.0
  expect_on_screen(tab, phone, [css(".tank"), "Remove vessel 4"])
}

test "a dinner that ends while the keeper reads the notebook doesn't scroll the page" {
  tab = day_three()
  tab.resize(844, 390)
  tab.click("Lower it into the tank")
  wait(1s)
  tab.click("Log")
  title = tab.bounding_box(css("h1"))
  expect tab.is_visible("Pause")
  expect becomes_true(20s, () => tab.is_visible("Watch again"))
  expect tab.bounding_box(css("h1")) == title and tab.is_focused("Log")
}

test "the picture keeps clear of the trials and the gates, however far the page is scrolled" {
  tab = day_three()
  tab.resize(800, 360)
  for control in ["Lower it into the tank", "Add a latch to the tank lid", "Repertoire"] {
    tab.focus(control)
    picture = tab.bounding_box(css(".stage"))
    expect not tab.bounding_boxes(css(":focus, .trials, .route")).any(it => it.overlaps(picture))
  }
}

test "on any other screen, a story that starts or ends by itself leaves the page at its top" {
  tab = evening_with_a_prawn()
  (width, height) = each((1280, 800), (390, 1000))
  tab.resize(width, height)
  reload_from_the_top(tab)
  expect tab.is_visible("Pause") and tab.bounding_box(css("h1")).y > 0.0
  expect becomes_true(20s, () => tab.is_visible("Watch again"))
  expect tab.bounding_box(css("h1")).y > 0.0
}
