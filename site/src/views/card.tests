// What a player can see of the three cards: the title, the interval and the review.
import random
import test_tabs { BoundingBox, BrowserTab, css }
import ../helpers {
  on_a_phone, open_in_window, play_to_the_curtain, play_to_the_review, tap_at, text_of,
}

with test_tabs

const card = ":is(.poster, .interval)"

// The name, the lessons, the bills and "Take the stage".
const essentials = ":is(h1, .lessons li, .segmented button, .primary)"

fn bottom_of(box: BoundingBox) -> F64 { box.y + box.height }

fn encloses(outer: BoundingBox, inner: BoundingBox) -> Bool {
  outer.x <= inner.x
    and inner.x + inner.width <= outer.x + outer.width
    and outer.y <= inner.y
    and bottom_of(inner) <= bottom_of(outer)
}

// How many of the card's parts that match a selector can be seen whole.
fn count_in_view(tab: BrowserTab, selector: Str) -> Int {
  window = tab.bounding_box(css(".theater"))
  frame = tab.bounding_box(css(card))
  tab.bounding_boxes(css("{card} {selector}"))
    .count(box => encloses(window, box) and encloses(frame, box))
}

test "on a small phone the title shows its essentials, when it's opened and on coming back" {
  set_time_limit(2m)
  (width, height) = each((667, 320), (844, 340), (360, 560))
  tab = open_in_window(width, height)
  expect count_in_view(tab, essentials) == 8

  tab.store(:local, "records", `{"applause":{"evening":12500}}`)
  for button in ["Take the stage", "Pause", "Leave the stage"] { tab.tap(button) }
  expect text_of(tab, ".aside") == "A brisk pace · Your best is 12,500"
  expect count_in_view(tab, essentials) == 8 and count_in_view(tab, ".aside") == 1
}

test "on a small phone, a link's stage and any message are in view with the essentials" {
  set_time_limit(2m)
  (width, height) = each((667, 320), (360, 560))
  tab = open_in_window(width, height)
  for query in ["stage=4217&bill=gala", "stage=4217&bill=opera", "stage=x&bill=opera"] {
    tab.visit("/?{query}")
    expect count_in_view(tab, essentials) == 8 and count_in_view(tab, ":is(input, .aside)") == 2
    expect not hides_an_essential(tab)
  }
}

test "a refused act brings its message into view, from wherever the title was scrolled to" {
  tab = open_in_window(480, 160)
  tab.type("Stage", "4.5")
  tab.scroll_by(css(card), 0.0, 2000.0)
  expect count_in_view(tab, ".problem") == 0
  tab.tap("Watch the understudy")
  expect count_in_view(tab, ":is(.problem, input)") == 2
}

test "with twenty stages listed, a small title keeps its rules, and shows the one that's tapped" {
  set_time_limit(2m)
  (width, height) = each((667, 320), (360, 560))
  tab = open_in_window(width, height)
  acts = List.filled_by(20, n => helpers.skated(999_999 - n, :evening, until_tick: 1))
  tab.store(:local, "ghosts", helpers.stored_after(acts))
  tab.reload()
  expect count_in_view(tab, essentials) == 8 and is_at_its_top(tab) and is_signed_truly(tab)
  tab.tap(css(".your-stages li:nth-child(20) button"))
  expect tab.value("Stage") == "999999"
  expect count_in_view(tab, ":is(.segmented, input, .primary)") == 3
}

// The smallest windows, both sides of each change of layout, and then some that are drawn.
fn windows() -> List<(Int, Int)> {
  var rng = random.new(1)
  var sizes: List<(Int, Int)> = [
    (360, 560), (375, 553), (560, 560), (561, 560), (601, 561), (667, 320), (1920, 320),
    (667, 440), (667, 441), (601, 681), (682, 681), (800, 800), (601, 940), (601, 941), (941, 941),
  ]

  for _ in 0..10 {
    sizes.push((360 + rng.below(600), 560 + rng.below(400)))
    sizes.push((667 + rng.below(600), 320 + rng.below(400)))
  }

  sizes
}

fn is_at_its_top(tab: BrowserTab) -> Bool {
  heading = css("{card} :is(h1, #interval)")
  before = tab.bounding_box(heading)
  tab.scroll_by(css(card), 0.0, -2000.0)
  tab.bounding_box(heading) == before
}

// Pauses an act and leaves it, so that each card opens afresh in this window.
fn look_at_both_cards(tab: BrowserTab, width: Int, height: Int, look: fn(Bool)) {
  tab.resize(width, height)
  tab.click("Take the stage")
  tab.press("p")
  look(false)
  tab.click("Leave the stage")
  look(true)
}

test "in any window, the interval and the title open at their top, with their essentials in view" {
  set_time_limit(5m)
  tab = open_in_window(390, 800, is_touch: each(true, false))
  tab.set_frame_rate(1)
  tab.store(:local, "records", `{"applause":{"evening":12500}}`)
  var faults = List<Text>()
  for (width, height) in windows() {
    look_at_both_cards(tab, width, height, is_title => {
      is_whole = if is_title {
        count_in_view(tab, essentials) == 8
      } else {
        count_in_view(tab, ":is(h2, .primary)") == 2
      }

      if not (is_at_its_top(tab) and is_whole) { faults.push("{width}x{height}") }
    })
  }

  expect faults == []
}

test "where even its essentials can't fit, the title opens at its top, and Enter begins the act" {
  tab = open_in_window(480, 240)
  expect count_in_view(tab, ".primary") == 0 and is_at_its_top(tab)
  tab.press("enter")
  expect tab.count(css(".readout")) == 4
}

fn has_sign(tab: BrowserTab) -> Bool { not has_no_sign(tab) and count_in_view(tab, ".more") == 1 }

fn has_no_sign(tab: BrowserTab) -> Bool { tab.bounding_box(css(".more")).height == 0.0 }

// Scrolls until the sign lies on a button, and taps it just there.
fn tap_through_the_sign(tab: BrowserTab, button: Str) {
  tab.scroll_by(css(card), 0.0, -2000.0)
  tab.scroll_by(css(card), 0.0, tab.bounding_box(button).y + 4.0 - tab.bounding_box(css(".more")).y)
  (box, sign) = (tab.bounding_box(button), tab.bounding_box(css(".more")))
  expect has_sign(tab) and box.overlaps(sign)
  tab.finger_down(button, max(sign.x - box.x, 0.0) + 15.0, 12.0)
  tab.finger_up()
}

test "on a small phone the review shows that there's more, and its last buttons can be tapped" {
  set_time_limit(5m)
  (width, height) = each((360, 560), (667, 320))
  tab = on_a_phone(width, height)
  play_to_the_curtain(tab)
  expect count_in_view(tab, ":is(h1, .score)") == 2 and has_sign(tab)
  expect count_in_view(tab, ":is(.race, .encore button)") == 3 and not hides_an_essential(tab)
  tap_at(tab, tab.bounding_box("Skate again"))
  expect tab.count(css(".review")) == 1

  helpers.let_the_review_settle()
  expect is_at_its_top(tab)
  tab.scroll_by(css(card), 0.0, 2000.0)
  expect has_no_sign(tab) and count_in_view(tab, ".notices") == 1

  tap_through_the_sign(tab, "Save the pattern")
  expect tab.downloads().size == 1
  tap_through_the_sign(tab, "Leave the stage")
  expect count_in_view(tab, essentials) == 8 and tab.has_text(css(".aside"), "Your best is")
}

// Scrolls to a button, and taps whatever is then on top at its middle.
fn reach_and_tap(tab: BrowserTab, button: Str) {
  overhang = bottom_of(tab.bounding_box(button)) - bottom_of(tab.bounding_box(css(card)))
  tab.scroll_by(css(card), 0.0, max(overhang + 10.0, 0.0))
  expect encloses(tab.bounding_box(css(card)), tab.bounding_box(button))
  tap_at(tab, tab.bounding_box(button))
}

test "on a small phone the rehearsal's buttons can be tapped, and push nothing out of view" {
  set_time_limit(5m)
  (width, height) = each((360, 560), (667, 320))
  tab = open_in_window(width, height)
  tab.type("Stage", "999999")
  expect count_in_view(tab, essentials) == 8 and count_in_view(tab, "input") == 1
  for (button, spinning) in [("Rehearse the ending", 16), ("Skate the whole act", 3)] {
    reach_and_tap(tab, button)
    expect helpers.tally_of(tab)[0] == spinning
    play_to_the_review(tab)
    expect count_in_view(tab, ":is(h1, .score, .encore button)") == 4
    expect not hides_an_essential(tab) and is_at_its_top(tab) and is_signed_truly(tab)
    tab.scroll_by(css(card), 0.0, -2000.0)
  }

  reach_and_tap(tab, "Rehearse the ending")
  tab.tap("Pause")
  expect text_of(tab, ".billing") == "Stage 999999 · Evening show · Rehearsal"
  expect count_in_view(tab, ":is(h2, .billing, .primary)") == 3 and is_signed_truly(tab)
}

test "on a small phone the interval and the title show that there's more" {
  tab = on_a_phone(667, 320)
  tab.set_reduced_motion(each(false, true))
  tab.tap("Pause")
  expect count_in_view(tab, ":is(h2, .primary)") == 2 and has_sign(tab)
  tab.tap("Leave the stage")
  tab.resize(375, 553)
  expect count_in_view(tab, ".instructions") == 0 and has_sign(tab)
}

// Looks at the card from its top, half way down and its end. Wherever something is cut off below,
// the whole sign has to show, and wherever the card can't be scrolled further, none of it may.
fn is_signed_truly(tab: BrowserTab) -> Bool {
  tab.scroll_by(css(card), 0.0, -2000.0)
  for _ in 0..2 {
    cut_off = height_cut_off(tab)
    if cut_off <= 0.0 { break }
    if not has_sign(tab) { return false }
    tab.scroll_by(css(card), 0.0, cut_off / 2.0)
  }

  tab.scroll_by(css(card), 0.0, 2000.0)
  height_cut_off(tab) <= 0.0 and has_no_sign(tab) and not tab.overflows_horizontally(css(card))
}

// How far the card's words and buttons go on past its border.
fn height_cut_off(tab: BrowserTab) -> F64 {
  lowest = tab.bounding_boxes(css("{card} :is(p, button, dl)")).map(bottom_of).max()
  (lowest else panic("the card is empty")) - (bottom_of(tab.bounding_box(css(card))) - 2.0)
}

fn hides_an_essential(tab: BrowserTab) -> Bool {
  if has_no_sign(tab) { return false }
  sign = tab.bounding_box(css("{card} .more"))
  tab.bounding_boxes(css("{card} {essentials}")).any(box => box.overlaps(sign))
}

test "in any window, the interval and the title have a sign just while there's more below" {
  set_time_limit(5m)
  tab = open_in_window(390, 800, is_touch: each(true, false))
  tab.set_frame_rate(1)
  var faults = List<Text>()
  for (width, height) in windows() {
    look_at_both_cards(tab, width, height, _ => {
      if hides_an_essential(tab) or not is_signed_truly(tab) { faults.push("{width}x{height}") }
    })
  }

  expect faults == []
}

test "in any window, the review has a sign just while there's more below" {
  set_time_limit(5m)
  tab = on_a_phone(390, 800)
  play_to_the_review(tab)
  var faults = List<Text>()
  for (width, height) in windows() {
    tab.resize(width, height)
    if not is_signed_truly(tab) { faults.push("{width}x{height}") }
  }

  expect faults == []
}

test "as a window grows a pixel at a time, the title's sign is whole until it goes" {
  set_time_limit(2m)
  tab = open_in_window(375, 600)
  tab.set_frame_rate(1)
  expect has_sign(tab)
  for height in 660..760 {
    tab.resize(375, height)
    expect has_sign(tab) or (has_no_sign(tab) and height_cut_off(tab) < 0.0)
  }

  expect has_no_sign(tab)
}

fn fits_with_no_sign(tab: BrowserTab) -> Bool {
  height_cut_off(tab) < 0.0 and is_at_its_top(tab) and has_no_sign(tab)
}

test "at 1280 by 800 each card fits and has no sign, and Enter begins the act" {
  set_time_limit(5m)
  tab = open_in_window(1280, 800, is_touch: false)
  expect fits_with_no_sign(tab)
  for key in ["enter", "p"] { tab.press(key) }
  expect tab.is_visible("Interval") and fits_with_no_sign(tab)
  tab.press("p")
  play_to_the_review(tab)
  expect fits_with_no_sign(tab)
}
