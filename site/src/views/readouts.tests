import test_tabs { BoundingBox, BrowserTab, css, wait }
import ../helpers { on_a_phone, on_stage }

with test_tabs

// Pauses as the countdown begins, so that the signs stay as they are.
fn pause_at_the_countdown(tab: BrowserTab) {
  tab.set_frame_rate(10)
  while tab.count(css(".countdown")) == 0 { wait(1s) }
  tab.press("p")
}

test "on a phone, the countdown hides no ring when all twenty are up" {
  set_time_limit(5m)
  tab = on_a_phone(360, 640)
  tab.press("m")
  tab.visit("/?stage=527609")
  tab.tap("Watch the understudy")
  pause_at_the_countdown(tab)
  sign = tab.bounding_box(css(".countdown"))
  rings = tab.bounding_boxes(css(".pool"))
  expect rings.size == 20 and not rings.any(ring => ring.overlaps(sign))
}

// Whether a box is over any floor that a ring could be on, whichever stage is drawn. A ring is
// at least 36 cm inside the rim.
fn reaches_the_rings(box: BoundingBox, floor: BoundingBox) -> Bool {
  (x, y) = (floor.x + floor.width / 2.0, floor.y + floor.height / 2.0)
  across = (x.clamp(box.x, box.x + box.width) - x) / (floor.width / 2.0)
  down = (y.clamp(box.y, box.y + box.height) - y) / (floor.height / 2.0)
  (across * across + down * down).sqrt() < 504.0 / 540.0
}

const upright_windows = [(360, 560), (360, 640), (390, 800), (600, 700), (800, 800), (1024, 1300)]
const wide_windows = [(667, 320), (800, 370), (900, 760), (1024, 700), (1280, 600), (1920, 1000)]

// The windows in which something lies on the rings, or on something else.
fn crowded_windows(tab: BrowserTab) -> List<(Int, Int)> {
  var crowded = List<(Int, Int)>()
  for (width, height) in upright_windows[..] + wide_windows {
    tab.resize(width, height)
    wait(600ms)
    floor = tab.bounding_box(css("circle[fill='url(#boards)']"))
    boxes = tab.bounding_boxes(css(".readout, .pad, .toolbar, .ringmaster span, .countdown"))
    is_stacked = boxes.any(box => boxes.count(other => other.overlaps(box)) > 1)
    if is_stacked or boxes.any(box => reaches_the_rings(box, floor)) {
      crowded.push((width, height))
    }
  }

  crowded
}

test "no sign or button lies where a ring could be, in a window of any shape" {
  set_time_limit(5m)
  tab = if each(true, false) { on_a_phone(390, 800) } else { on_stage() }

  // The welcome is the ringmaster's longest remark.
  expect crowded_windows(tab) == [] and tab.count(css(".ringmaster span")) == 1
  pause_at_the_countdown(tab)
  expect crowded_windows(tab) == [] and tab.count(css(".countdown")) == 1
}

// Every 20 pixels near the smallest windows and the changes of layout, and more thinly elsewhere.
const widths = [
  360, 380, 480, 520, 540, 561, 600, 667, 700, 760, 800, 900, 901, 960, 1024, 1280, 1920,
]

const heights = [320, 360, 440, 500, 560, 561, 600, 668, 740, 800, 900, 1000, 1300]

test "the ghost's readout lies where no ring could be, and on nothing else" {
  set_time_limit(10m)
  tab = helpers.open_in_window(390, 800, is_touch: each(true, false))
  tab.store(:local, "ghosts", helpers.stored_after([helpers.skated(4217, :gala, seconds: 180)]))
  tab.set_reduced_motion(true)
  tab.visit("/?stage=4217&bill=gala")
  tab.press("m")
  tab.click("Take the stage")
  pause_at_the_countdown(tab)
  expect helpers.text_of(tab, ".lead strong").starts_with("−2,")
  var crowded = List<(Int, Int)>()
  for width in widths {
    for height in heights {
      if width < 667 and height < 560 { continue }
      tab.resize(width, height)
      floor = tab.bounding_box(css("circle[fill='url(#boards)']"))
      lead = tab.bounding_box(css(".lead"))
      boxes = tab.bounding_boxes(css(".readout, .pad, .toolbar, .ringmaster span, .countdown"))
      if reaches_the_rings(lead, floor) or boxes.count(box => box.overlaps(lead)) > 1 {
        crowded.push((width, height))
      }
    }
  }

  expect crowded == []
}
