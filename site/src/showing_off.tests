// The souvenirs, as the page shows them. Each voyage is on seed 7.
import test_tabs { BrowserTab, css, wait }
import ./art/point { Point }
import ./playing {
  build, day_three, evening_with_a_prawn, fasten, hide_prawn, pass_the_night, resume, serve,
  set_sail,
}
import ./rules/samples { orders_for, puzzle_named }

with test_tabs

const pen_line = "Inkling has a pen from the ink bottle."

// Day 5, with the knob and the scrap of chart.
const four_days: List<Str> = ["box", "box+knot", "tube", "box"]

// Stops at the first step of this dinner.
fn watch(earlier: [Str], dinner: Str) -> BrowserTab {
  tab = resume(7, orders_for(earlier) + [:serve(puzzle_named(dinner))])
  tab.click("Pause")
  tab
}

fn arms(tab: BrowserTab) -> List<Text> { tab.texts(css(".arms li")) }

// Steps on to the verdict, and returns what the row said of arms 7 and 8 at each step.
fn last_two_arms(tab: BrowserTab) -> List<Text> {
  var seen = List<Text>()
  while tab.is_visible("One step") {
    seen.push(arms(tab)[6..].join(", "))
    tab.click("One step")
  }

  seen
}

fn point(pair: Str) -> Point {
  [x, y] = pair.words().list().filter_map(word => word.to_float()) else panic("not a point")
  Point(x, y)
}

// The arms whose tips are drawn at this souvenir, once they've had time to get there.
fn drawn_in(tab: BrowserTab, name: Str) -> List<Int> {
  wait(2s)
  shift =
    tab.attribute(css(".tank g:has(> .souvenir.is-{name})"), "transform") else panic("no {name}")
  spot = point(shift["translate(".size..].cut(')').0)
  var holders = List<Int>()
  for order, arm in [1, 8, 2, 7, 3, 6, 4, 5] {
    outline = tab.attribute(css(".tank .arm:nth-child({2 * order + 1})"), "d") else panic("no arm")
    edge = outline.split('L').list()
    if (point(edge[edge.size / 2]) - spot).length() < 3.0 { holders.push(arm) }
  }

  holders
}

fn line(tab: BrowserTab) -> List<Text> { tab.texts(css(".boast")) }

fn expect_none(tab: BrowserTab) {
  expect line(tab).is_empty() and tab.count(css(".souvenir")) == 0
}

test "the first souvenir comes on the day after the first raid, and not after a gate" {
  set_time_limit(120s)
  tab = set_sail(seed: 7)
  expect_none(tab)
  build(tab, ["sliding box"])
  serve(tab)
  expect pass_the_night(tab) == ["Tank lid"]
  tab.click(css(".onward"))
  expect_none(tab)
  fasten(tab, "Upper", 1, "Knot")
  serve(tab)
  expect pass_the_night(tab) == ["Tank lid", "Ink bottle"]
  tab.click(css(".onward"))
  expect line(tab) == [pen_line] and drawn_in(tab, "pen") == [8]
}

test "the pen is taken back, and a later night's two raids give two souvenirs" {
  set_time_limit(120s)
  tab = evening_with_a_prawn()
  expect pass_the_night(tab) == ["Tank lid", "Air vent"]
  tab.click(css(".onward"))
  expect_none(tab)
  build(tab, ["sliding box"])
  serve(tab)
  expect tab.is_visible("Inkling is bored")
  expect pass_the_night(tab) == ["Tank lid", "Radio cabinet", "Chart tube"]
  tab.click(css(".onward"))
  expect line(tab)
    == ["Inkling has a knob from the radio cabinet and a scrap of chart from the chart tube."]
  expect drawn_in(tab, "knob") == [8] and drawn_in(tab, "chart") == [7]
}

test "a raid for a prawn gives a souvenir" {
  set_time_limit(120s)
  tab = evening_with_a_prawn()
  hide_prawn(tab, "Radio cabinet")
  expect pass_the_night(tab) == ["Tank lid", "Radio cabinet"]
  tab.click(css(".onward"))
  expect line(tab) == ["Inkling has a knob from the radio cabinet."]
  expect drawn_in(tab, "knob") == [8] and tab.count(css(".is-pen")) == 0
}

test "a place that held gives none, prawn or no prawn" {
  set_time_limit(120s)
  tab = evening_with_a_prawn()
  hide_prawn(tab, "Biscuit jar")
  expect pass_the_night(tab) == ["Tank lid", "Biscuit jar"]
  tab.click(css(".onward"))
  expect_none(tab)
}

test "a new voyage starts with no souvenir" {
  tab = day_three()
  expect line(tab) == [pen_line]
  tab.click("New voyage")
  tab.click("Start over")
  expect_none(tab)
}

test "arm 8 holds the pen all through dinner, after a reload, and when that's watched again" {
  set_time_limit(120s)
  tab = day_three()
  build(tab, ["flap tube"])
  tab.click("Lower it into the tank")
  expect line(tab).is_empty() and tab.count(css(".arms li:nth-child(8) .is-pen")) == 1
  six_steps = List.filled(6, Text("7 is free, 8 holds the pen"))
  expect last_two_arms(tab) == six_steps
  expect tab.is_visible("Inkling is delighted") and tab.is_visible("Spirits 66")
  expect tab.texts(css(".total b")) == ["5 fun"]
  expect tab.count(css(".tank .flap")) == 2 and tab.count(css(".caught")) == 1
  expect drawn_in(tab, "pen") == [8]
  tab.click("Watch again")
  tab.click("Pause")
  expect drawn_in(tab, "pen") == [8] and last_two_arms(tab) == six_steps
  tab.reload()
  tab.click("Pause")
  expect drawn_in(tab, "pen") == [8]
  expect last_two_arms(tab) == six_steps
}

test "two souvenirs stay in arms 8 and 7 through a short dinner, and are worth no fun" {
  tab = watch(four_days, "flask box")
  expect last_two_arms(tab) == List.filled(3, Text("7 holds the scrap of chart, 8 holds the knob"))
  expect tab.is_visible("Inkling is bored") and tab.is_visible("Spirits 42")
  expect tab.texts(css(".total b")) == ["1 fun"]
  expect drawn_in(tab, "knob") == [8] and drawn_in(tab, "chart") == [7]
}

test "it keeps the pen through a sulk, and has just that night's souvenir the next day" {
  set_time_limit(120s)
  tab = day_three()
  build(tab, ["screw jar"])
  fasten(tab, "Upper", 1, "Padlock")
  tab.type("The key is", "in vessel 1, the screw jar")
  tab.click("Lower it into the tank")
  expect last_two_arms(tab) == List.filled(7, Text("7 is free, 8 holds the pen"))
  expect tab.count(css(".steps .wrong_guess")) == 7
  expect tab.is_visible("Inkling is sulking") and tab.is_visible("Spirits 38")
  expect drawn_in(tab, "pen") == [8]
  expect pass_the_night(tab) == ["Tank lid", "Radio cabinet", "Air vent"]
  tab.click(css(".onward"))
  expect line(tab) == ["Inkling has a knob from the radio cabinet."]
}

test "when the dinner needs arms 7 and 8, spare arms take the souvenirs" {
  tab = watch(four_days, "tube+knot+knot tube+knot+knot tube")
  for _ in 0..7 { tab.click("One step") }
  expect arms(tab) == [
    "1 is free", "2 is free", "3 holds the tube’s flap", "4 holds the scrap of chart",
    "5 holds the knob", "6 holds the tube’s flap", "7 holds the tube’s flap", "8 holds the crab",
  ]
  expect tab.count(css(".put-down")) == 0
  expect drawn_in(tab, "knob") == [5] and drawn_in(tab, "chart") == [4]
  tab.click("One step")
  expect drawn_in(tab, "knob") == [6] and drawn_in(tab, "chart") == [7]
}

test "when it needs all eight, the souvenirs are put down until the verdict" {
  tab = watch(four_days, "tube+clip+clip tube+clip+clip tube")
  while tab.count(css(".caught")) == 0 { tab.click("One step") }
  expect tab.count(css(".arms .souvenir, .arms .free")) == 0
  expect tab.texts(css(".put-down"))
    == ["With no arm to spare, it has put down the knob and the scrap of chart."]
  expect drawn_in(tab, "knob").is_empty() and drawn_in(tab, "chart").is_empty()
  tab.click("One step")
  expect drawn_in(tab, "knob") == [8] and drawn_in(tab, "chart") == [7]
}

test "on a phone, the souvenirs are big enough to make out, and no thought covers them" {
  set_time_limit(120s)
  tab = watch(four_days, "tube+knot+knot box+knot+knot box+knot")
  (width, height) = each((360, 640), (667, 375))
  tab.resize(width, height)
  while tab.is_visible("One step") {
    wait(1s)
    thought = tab.bounding_box(css(".thought"))
    boxes = tab.bounding_boxes(css(".tank .souvenir"))
    expect boxes.size == 2
    expect boxes.all(box => min(box.width, box.height) >= 22.0 and not box.overlaps(thought))
    tab.click("One step")
  }
}
