// All the scrolling that the page does by itself. It does so on three occasions: after an order
// that moves the day along, as a story starts, and at a verdict.
import ./playback

// On a small screen, the button that gave the order may have been a long way below the picture.
pub fn after_order() {
  Window.scroll_into_view("stage")
  line_up()
}

// A story also starts with no order given, as after a reload or when it's watched again.
task as_story_starts {
  run while playback.is_telling

  _ = await Window.next_frame()  // Any sooner, and a page that has just loaded is scrolled back.
  line_up()
}

// Draw this with a verdict that the keeper is waiting for. They may have scrolled down the steps.
pub view AtVerdict() {
  task as_it_appears { line_up() }
}

// A phone on its side has room for just the picture and the head of the panel, so those go to the
// top of the screen. On any other screen style.css hides the mark, and nothing moves.
fn line_up() { Window.scroll_to("line-up-mark") }

// This goes just above the picture.
pub view LineUpMark() { <div id="line-up-mark"></div> }
