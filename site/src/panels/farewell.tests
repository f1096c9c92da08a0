import test_tabs { css }
import ../playing { resume }
import ../rules/puzzle { Puzzle }
import ../rules/samples { five_star_orders, puzzle_named }

with test_tabs

test "Inkling arrives in splendid spirits, in fair spirits or with a squirt, for the same stars" {
  flask = puzzle_named("flask")
  locked_jar = Puzzle { ..puzzle_named("jar+padlock"), key_depth: 1 }
  (dinner, days, spirits, arrival): (Puzzle, Int, Int, Str) = each(
    (flask, 1, 78, "Inkling arrives in splendid spirits"),
    (locked_jar, 1, 72, "Inkling arrives in fair spirits."),
    (locked_jar, 3, 30, "Inkling arrives, and squirts you on the way down the gangplank."),
  )

  // The five-star voyage has that dinner on its last days.
  var orders = five_star_orders(true)
  var replaced = 0
  for index in reverse 0..orders.size {
    if orders[index] is :serve(_) and replaced < days {
      orders[index] = :serve(dinner)
      replaced += 1
    }
  }

  tab = resume(7, orders)
  expect tab.is_visible("Spirits {spirits}") and tab.is_visible("5 stars")
  expect tab.texts(css(".panel [role=status]"))[0].starts_with(arrival)
}
