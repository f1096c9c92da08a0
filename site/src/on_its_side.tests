// On a phone that's on its side, the picture and the words about it are on the screen together.
import test_tabs { BoundingBox, BrowserTab, becomes_true, css }
import ./playing { build, day_three, is_inside }

with test_tabs

const phones = [(844, 390), (800, 360), (667, 375)]

fn expect_on_screen(tab: BrowserTab, phone: (Int, Int), targets: List<Text>) {
  screen = BoundingBox { x: 0.0, y: 0.0, width: F64(phone.0), height: F64(phone.1) }
  for target in targets { expect is_inside(tab.bounding_box(target), screen) }
}

test "a tube's dinner, its verdict and its morning need no scrolling" {
  set_time_limit(120s)
  phone = phones[each(0..phones.size)]
  tab = day_three()
  tab.resize(phone.0, phone.1)
  build(tab, ["flap tube"])
  tab.click("Lower it into the tank")
  for step in 1..=6 {
    expect becomes_true(2s, () => tab.count(css(".steps li")) == step)
    expect_on_screen(tab, phone, [css(".tank"), css(".thought"), "Pause"])
  }

  expect becomes_true(2s, () => tab.is_visible("Inkling is delighted"))
  expect_on_screen(tab, phone, [css(".tank"), css(".panel h2")])
  tab.click("Turn out the lights")
  expect_on_screen(tab, phone, [css(".cutaway"), "Follow the marks"])
}
