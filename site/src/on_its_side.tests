// On a phone that's on its side, the picture and the words about it are on the screen together.
import random
import test_tabs { BoundingBox, BrowserTab, becomes_true, css, wait }
import ./playing { build, day_three, fill_bench, hide_prawn, is_inside }

with test_tabs

const phones = [(844, 390), (800, 360), (667, 375)]

fn expect_on_screen(tab: BrowserTab, phone: (Int, Int), targets: List<Text>) {
  screen = BoundingBox { x: 0.0, y: 0.0, width: F64(phone.0), height: F64(phone.1) }
  for target in targets { expect is_inside(tab.bounding_box(target), screen) }
}

test "a tube's dinner, its verdict and its morning need no scrolling" {
  set_time_limit(120s)
  phone = phones[each(0..phones.size)]
  tab = day_three()
  tab.resize(phone.0, phone.1)
  build(tab, ["flap tube"])
  tab.click("Lower it into the tank")
  for step in 1..=6 {
    expect becomes_true(2s, () => tab.count(css(".steps li")) == step)
    expect_on_screen(tab, phone, [css(".tank"), css(".thought"), "Pause"])
  }

  expect becomes_true(2s, () => tab.is_visible("Inkling is delighted"))
  expect_on_screen(tab, phone, [css(".tank"), css(".panel h2")])
  tab.click("Turn out the lights")
  expect_on_screen(tab, phone, [css(".cutaway"), "Follow the marks"])
}

test "whatever the puzzle, and however its story starts or ends, the picture is beside the words" {
  set_time_limit(120s)

  // The others are the smallest phone, the largest, and one whose browser's bars take some height.
  screens = phones[..] + [(568, 320), (956, 440), (844, 290)]
  index = each(0..screens.size)
  phone = screens[index]
  var rng = random.new(index)
  tab = day_three()
  tab.resize(phone.0, phone.1)
  fill_bench(tab, edit rng)
  at_dinner: List<Text> = [css(".tank"), css(".thought"), "Pause"]
  at_verdict: List<Text> = [css(".tank"), css(".panel h2")]
  in_the_morning: List<Text> = [css(".cutaway"), "Follow the marks"]

  tab.click("Lower it into the tank")
  while tab.is_visible("Pause") {
    expect_on_screen(tab, phone, at_dinner)
    wait(3s)
  }

  expect_on_screen(tab, phone, at_verdict)
  tab.press_in("Watch again", "enter")
  expect_on_screen(tab, phone, at_dinner)
  tab.focus("Steps so far")
  tab.scroll_by(css(".patience"), 0.0, 200.0)
  tab.click("Skip to the end")
  expect_on_screen(tab, phone, at_verdict)

  tab.scroll_by(css(".page"), 0.0, -5000.0)
  tab.reload()
  expect_on_screen(tab, phone, at_dinner)
  tab.click("Skip to the end")
  hide_prawn(tab, "Radio cabinet")
  tab.click("Turn out the lights")
  expect_on_screen(tab, phone, in_the_morning)
  tab.scroll_by(css(".page"), 0.0, -5000.0)
  tab.reload()
  expect_on_screen(tab, phone, in_the_morning)
}
