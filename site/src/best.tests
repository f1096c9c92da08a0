import test_tabs { BrowserTab, css }
import ./playing { follow_the_marks, live_a_day, save_text, set_sail }
import ./rules/samples { five_star_orders, orders_for, ten_days_on_seed_one }
import ./screens/measuring { scroll_to_top }

with test_tabs

fn score(tab: BrowserTab) -> List<Text> { tab.texts(css(".score strong, .score p")) }

// Goes to the last morning of the five-star voyage, with its prawns or without.
fn near_the_end(tab: BrowserTab, has_prawns: Bool) {
  orders = five_star_orders(has_prawns)
  tab.store(:local, "voyage", save_text(7, orders[..orders.size - 1]))
  follow_the_marks(tab)
}

fn finish(tab: BrowserTab, has_prawns: Bool) {
  near_the_end(tab, has_prawns)
  tab.click("See how it ends")
}

test "five stars are still the best after a new voyage, a reload and a loss" {
  set_time_limit(120s)
  tab = set_sail()
  finish(tab, true)
  expect score(tab) == ["5 stars", "4 of 4 trials passed", "Best in this browser: 5 stars"]
  expect tab.count(css(".stars .earned")) == 5
  expect tab.is_visible("Spirits 93") and tab.is_visible("1 prawn in hand")

  buttons: List<Text> = each(["Sail again"], ["New voyage", "Start over"])
  for button in buttons { tab.click(button) }
  expect tab.is_visible("0 prawns in hand") and tab.count(css(".trial.is-open")) == 4
  tab.reload()
  finish(tab, false)
  expect tab.is_visible("Gone to sea") and tab.count(css(".stars .earned")) == 0
  expect score(tab) == ["No stars", "4 of 4 trials passed", "Best in this browser: 5 stars"]
}

test "a voyage that's given up on its last morning earns nothing" {
  tab = set_sail()
  near_the_end(tab, true)
  tab.click("New voyage")
  tab.click("Start over")
  finish(tab, false)
  expect score(tab)[2] == "Best in this browser: 0 stars"
}

test "a damaged best counts as none, and the best lasts the visit when nothing can be saved" {
  set_time_limit(120s)
  tab = set_sail()
  tab.store(:local, "best", `{"stars": 99}`)
  near_the_end(tab, true)
  tab.set_storage_full(true)
  tab.click("See how it ends")
  expect score(tab)[2] == "Best in this browser: 5 stars"
  tab.click("Sail again")
  while not tab.is_visible("Sail again") { live_a_day(tab) }
  expect score(tab)[0] == "No stars"
  expect score(tab)[2] == "Best in this browser: 5 stars"
}

// A win with one trial passed, made of just the orders that there were before the trials.
fn old_win() -> Text {
  orders = ten_days_on_seed_one()
    + [:fit(:tank_lid, :knot)]
    + orders_for(["box box tube jar", "jar+clip tube+clip jar flask"])
  save_text(1, orders)
}

test "a voyage that was won before there were stars has its stars, and they're kept" {
  tab = set_sail()
  tab.store(:local, "voyage", old_win())
  tab.reload()
  expect tab.is_visible("Land ho!") and tab.is_visible("Spirits 99")
  expect score(tab) == ["2 stars", "1 of 4 trials passed", "Best in this browser: 2 stars"]
  tab.click("Sail again")
  finish(tab, false)
  expect score(tab)[2] == "Best in this browser: 2 stars"
}

test "a tab that missed another's better voyage doesn't lower the best" {
  tab = set_sail()
  tab.store(:local, "best", `{"stars": 4}`, is_heard: false)
  tab.store(:local, "voyage", old_win())
  expect score(tab) == ["2 stars", "1 of 4 trials passed", "Best in this browser: 4 stars"]
  expect json.decode<Best>(tab.stored(:local, "best") else "") == Best { stars: 4 }
}

test "the second half of a double click doesn't skip the stars" {
  tab = set_sail()
  near_the_end(tab, true)

  // At this size, "Sail again" appears just where the last button was.
  tab.resize(1280, 660)
  scroll_to_top(tab)
  pressed = tab.bounding_box("See how it ends")
  tab.double_click("See how it ends")
  expect tab.is_visible("5 stars") and tab.bounding_box("Sail again").overlaps(pressed)
}
