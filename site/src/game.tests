import test_tabs { BrowserTab, css, open_tab }

with test_tabs

fn route(tab: BrowserTab) -> List<Text> { tab.texts(css(".route .need")) }

test "a reload before the first dinner keeps the ship that the puzzle was built for" {
  tab = open_tab("/")
  tab.click("Wrap it in a screw jar")
  dealt = route(tab)
  for _ in 0..3 {
    tab.reload()
    expect route(tab) == dealt
  }
}
