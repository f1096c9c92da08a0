// What the checks of layout share. They run in Chromium.
import test_tabs { BoundingBox, BrowserTab, css }

// Screens that are too small for the whole panel.
pub const small_screens = [(360, 640), (390, 800), (800, 360), (1280, 480)]

const more_than_any_page = 5000.0

pub fn scroll_to_top(tab: BrowserTab) { tab.scroll_by(css(".page"), 0.0, -more_than_any_page) }

// Whether the whole of one box is within another.
pub fn is_inside(inner: BoundingBox, outer: BoundingBox) -> Bool {
  outer.x <= inner.x
    and inner.x + inner.width <= outer.x + outer.width
    and outer.y <= inner.y
    and inner.y + inner.height <= outer.y + outer.height
}
