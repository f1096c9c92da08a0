import test_tabs { BrowserTab, css }
import ../playing { build, consider, fasten, set_sail }

with test_tabs

// The cautions that are about getting in.
fn warnings(tab: BrowserTab) -> List<Text> { tab.texts(css(".caution:not(.risk, .idea)")) }

fn expect_dinner(tab: BrowserTab, mood: Str, spirits: Int) {
  tab.click("Lower it into the tank")
  tab.click("Skip to the end")
  expect tab.is_visible("Inkling is {mood}") and tab.is_visible("Spirits {spirits}")
}

test "the keeper is warned of one new move that's too hard, and can still serve it" {
  tab = consider("plugged flask", "Padlock")
  expect tab.has_text(css(".total"), "If it gets in: delighted") and tab.is_visible("5 fun")
  expect warnings(tab) == ["That’s too hard for Inkling today. It gives up after 7 wrong guesses."]
  expect tab.has_text(css(".repertoire li", showing: "padlock"), "Never tried")
  expect_dinner(tab, "sulking", 32)
  expect tab.count(css(".steps .wrong_guess")) == 7
}

test "there's no warning once every other move has been ruled out" {
  tab = consider("plugged flask", "Padlock", dinners: ["flask+padlock"])
  expect warnings(tab).is_empty()
  expect_dinner(tab, "delighted", 42)
}

test "there's no warning when high spirits give it just enough patience" {
  tab = consider("plugged flask", "Padlock", dinners: ["box flask"])
  expect warnings(tab).is_empty() and tab.is_visible("Spirits 60")
  expect_dinner(tab, "amused", 63)
  expect tab.count(css(".steps .wrong_guess")) == 7
}

test "low spirits make an easier latch too hard" {
  tab = consider("plugged flask", "Spring clip", dinners: ["flask"])
  expect tab.is_visible("Spirits 38")
  expect warnings(tab) == ["That’s too hard for Inkling today. It gives up after 6 wrong guesses."]
  expect_dinner(tab, "sulking", 20)
}

test "two new moves are only called a lot to learn" {
  tab = consider("sliding box", "Padlock")
  expect warnings(tab) == ["That’s a lot to learn at once. It gives up after 7 wrong guesses."]
}

test "a key that's locked in can come with a lot to learn, but isn't called too hard" {
  locked_in = "The key is behind a padlock. Inkling can’t solve this, and will sulk."
  tab = consider("plugged flask", "Padlock")
  tab.type("The key is", "in vessel 1, the plugged flask")
  expect warnings(tab) == [locked_in] and tab.count(css(".tally")) == 0
  tab.click("Wrap it in a sliding box")
  expect warnings(tab)
    == [locked_in, "That’s a lot to learn at once. It gives up after 7 wrong guesses."]
}

test "the warning follows the workbench, and looking at it teaches Inkling nothing" {
  tab = set_sail(seed: 7)
  build(tab, ["plugged flask"])
  for latch in ["Padlock", "Hook", "Padlock", "No latch"] {
    fasten(tab, "Upper", 1, latch)
    expect warnings(tab).size == (if latch == "Padlock" { 1 } else { 0 })
    expect tab.texts(css(".repertoire small")).count(text => text == "Never tried") == 7
  }
}
