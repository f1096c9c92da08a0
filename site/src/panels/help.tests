import test_tabs { css }
import ../playing { live_a_day, set_sail }

with test_tabs

test "the welcome is for the first day only" {
  tab = set_sail()
  expect tab.count(css(".welcome")) == 1
  live_a_day(tab)
  expect tab.count(css(".welcome")) == 0
}

test "the help gives each mood's cause and effect" {
  tab = set_sail()
  tab.click("How to play")
  expect tab.texts(css("dialog li")) == [
    "Delighted, from 5 fun: +10 spirits, and up to 1 wrong guess that night",
    "Amused, from 3 fun: +3 spirits, and up to 3 wrong guesses that night",
    "Bored, with less: −12 spirits, and up to 6 wrong guesses that night",
    "Sulking, if it can’t get in: −18 spirits, and up to 6 wrong guesses that night",
  ]
  tab.click("Back to the tank")
  expect tab.count(css("dialog")) == 0
}

test "the help explains the trials, the prawns and the stars, and can be read to its end on a phone" {
  tab = set_sail()
  tab.resize(360, 640)
  tab.click("How to play")
  expect tab.texts(css("dialog p strong"))[3..]
    == ["Pass the scientist’s trials.", "Steer the night with a prawn.", "Earn your stars."]
  expect tab.has_text(css("dialog"), "they’re due on days 3, 5, 7 and 9.")
  expect tab.bounding_box(css("dialog h2")).y >= 0.0
  tab.scroll_by(css("dialog"), 0.0, 5000.0)
  button = tab.bounding_box("Back to the tank")
  expect button.y + button.height <= 640.0
}

test "the help has a sentence about souvenirs" {
  tab = set_sail()
  tab.click("How to play")
  expect tab.has_text(
    css("dialog"),
    "On the day after a raid it shows off a souvenir, which is worth no fun and makes no puzzle easier or harder.",
  )
}
