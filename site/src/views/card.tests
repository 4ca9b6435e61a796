// What a player can see of the three cards: the title, the interval and the review.
import random
import test_tabs { BoundingBox, BrowserTab, css, wait }
import ../helpers { open_in_window, text_of }

with test_tabs

const card = ":is(.poster, .interval)"

// The name, the lessons, the bills and "Take the stage".
const essentials = ":is(h1, .lessons li, .segmented button, .primary)"

fn bottom_of(box: BoundingBox) -> F64 { box.y + box.height }

fn encloses(outer: BoundingBox, inner: BoundingBox) -> Bool {
  outer.x <= inner.x
    and inner.x + inner.width <= outer.x + outer.width
    and outer.y <= inner.y
    and bottom_of(inner) <= bottom_of(outer)
}

// How many of the card's parts that match a selector can be seen whole.
fn count_in_view(tab: BrowserTab, selector: Str) -> Int {
  window = tab.bounding_box(css(".theater"))
  frame = tab.bounding_box(css(card))
  tab.bounding_boxes(css("{card} {selector}"))
    .count(box => encloses(window, box) and encloses(frame, box))
}

test "on a small phone the title shows its essentials, when it's opened and on coming back" {
  set_time_limit(2m)
  (width, height) = each((667, 320), (844, 340), (360, 560))
  tab = open_in_window(width, height)
  expect count_in_view(tab, essentials) == 8

  tab.store(:local, "records", `{"applause":{"evening":12500}}`)
  for button in ["Take the stage", "Pause", "Leave the stage"] { tab.tap(button) }
  expect text_of(tab, ".aside") == "A brisk pace · Your best is 12,500"
  expect count_in_view(tab, essentials) == 8 and count_in_view(tab, ".aside") == 1
}

// The smallest windows, both sides of each change of layout, and then some that are drawn.
fn windows() -> List<(Int, Int)> {
  var rng = random.new(1)
  var sizes: List<(Int, Int)> = [
    (360, 560), (375, 553), (560, 560), (561, 560), (601, 561), (667, 320), (1920, 320),
    (667, 440), (667, 441), (601, 681), (682, 681), (800, 800), (601, 940), (601, 941), (941, 941),
  ]

  for _ in 0..10 {
    sizes.push((360 + rng.below(600), 560 + rng.below(400)))
    sizes.push((667 + rng.below(600), 320 + rng.below(400)))
  }

  sizes
}

fn is_at_its_top(tab: BrowserTab) -> Bool {
  heading = css("{card} :is(h1, h2)")
  before = tab.bounding_box(heading)
  tab.scroll_by(css(card), 0.0, -2000.0)
  tab.bounding_box(heading) == before
}

// Pauses an act and leaves it, so that each card opens afresh in this window.
fn look_at_both_cards(tab: BrowserTab, width: Int, height: Int, look: fn(Bool)) {
  tab.resize(width, height)
  tab.click("Take the stage")
  tab.press("p")
  look(false)
  tab.click("Leave the stage")
  look(true)
}

test "in any window, the interval and the title open at their top, with their essentials in view" {
  set_time_limit(5m)
  tab = open_in_window(390, 800, is_touch: each(true, false))
  tab.set_frame_rate(1)
  tab.store(:local, "records", `{"applause":{"evening":12500}}`)
  var faults = List<Text>()
  for (width, height) in windows() {
    look_at_both_cards(tab, width, height, is_title => {
      is_whole = if is_title {
        count_in_view(tab, essentials) == 8
      } else {
        count_in_view(tab, ":is(h2, .primary)") == 2
      }

      if not (is_at_its_top(tab) and is_whole) { faults.push("{width}x{height}") }
    })
  }

  expect faults == []
}

test "where even its essentials can't fit, the title opens at its top, and Enter begins the act" {
  tab = open_in_window(480, 240)
  expect count_in_view(tab, ".primary") == 0 and is_at_its_top(tab)
  tab.press("enter")
  expect tab.count(css(".readout")) == 4
}
