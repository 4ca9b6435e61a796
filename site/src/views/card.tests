// What a player can see of the three cards: the title, the interval and the review.
import test_tabs { BoundingBox, BrowserTab, css, wait }
import ../helpers { open_in_window, text_of }

with test_tabs

const card = ":is(.poster, .interval)"

// The name, the lessons, the bills and "Take the stage".
const essentials = ":is(h1, .lessons li, .segmented button, .primary)"

fn bottom_of(box: BoundingBox) -> F64 { box.y + box.height }

fn encloses(outer: BoundingBox, inner: BoundingBox) -> Bool {
  outer.x <= inner.x
    and inner.x + inner.width <= outer.x + outer.width
    and outer.y <= inner.y
    and bottom_of(inner) <= bottom_of(outer)
}

// How many of the card's parts that match a selector can be seen whole.
fn count_in_view(tab: BrowserTab, selector: Str) -> Int {
  window = tab.bounding_box(css(".theater"))
  frame = tab.bounding_box(css(card))
  tab.bounding_boxes(css("{card} {selector}"))
    .count(box => encloses(window, box) and encloses(frame, box))
}

test "on a small phone the title shows its essentials, when it's opened and on coming back" {
  set_time_limit(2m)
  (width, height) = each((667, 320), (844, 340), (360, 560))
  tab = open_in_window(width, height)
  expect count_in_view(tab, essentials) == 8

  tab.store(:local, "records", `{"applause":{"evening":12500}}`)
  for button in ["Take the stage", "Pause", "Leave the stage"] { tab.tap(button) }
  expect text_of(tab, ".aside") == "A brisk pace · Your best is 12,500"
  expect count_in_view(tab, essentials) == 8 and count_in_view(tab, ".aside") == 1
}
