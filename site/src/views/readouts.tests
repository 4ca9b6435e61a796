import test_tabs { BrowserTab, css, wait }
import ../helpers { SameStage, on_a_phone }

with test_tabs

// Pauses as the countdown begins, so that the signs stay as they are.
fn pause_at_the_countdown(tab: BrowserTab) {
  tab.set_frame_rate(10)
  while tab.count(css(".countdown")) == 0 { wait(1s) }
  tab.press("p")
}

test "on a phone, the countdown hides no ring when all twenty are up" with Random = SameStage {} {
  set_time_limit(5m)
  tab = on_a_phone(360, 640)
  tab.press("m")
  tab.reload()
  tab.tap("Watch the understudy")
  pause_at_the_countdown(tab)
  sign = tab.bounding_box(css(".countdown"))
  rings = tab.bounding_boxes(css(".pool"))
  expect rings.size == 20 and not rings.any(ring => ring.overlaps(sign))
}
