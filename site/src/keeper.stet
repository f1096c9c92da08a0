// What the keeper can do to the voyage.
import ./bench
import ./game
import ./rules/voyage { Order }
import ./scrolling

pub fn give(order: Order) {
  is_obeyed = game.record(order)
  if is_obeyed and order is :serve(_) | :lights_out | :next_day { scrolling.after_order() }
}

pub fn start_over() {
  if game.start_over() { bench.start_over() }
}
