// The words that end a story, which take the keyboard's focus from its controls. A key that's late,
// or one too many, lands here, where it neither gives an order nor scrolls the page.

pub view LastWords(text: Str, is_heading: Bool = false, takes_focus: Bool = true) {
  if is_heading {
    <h2 tabindex="-1" autofocus={takes_focus} on.keydown.space.prevent={}>{text}</h2>
  } else {
    <p class="muted" tabindex="-1" autofocus={takes_focus} on.keydown.space.prevent={}>{text}</p>
  }
}
