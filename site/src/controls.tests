import test_tabs { css, wait }
import ./helpers { heading, on_stage, open_muted, place_of }

with test_tabs

test "she carves while a key is held, and goes straight when it's let go" {
  // She turns 206 degrees a second.
  (key, turned) = each(("right", 103.0), ("d", 103.0), ("left", 257.0), ("a", 257.0))
  tab = on_stage()
  wait(1s)
  tab.key_down(key)
  wait(500ms)
  tab.key_up(key)
  wait(100ms)
  expect heading(tab).is_near(turned, 4.0)
}

test "opposite keys cancel, and two keys for one turn both have to be let go" {
  tab = on_stage()
  tab.key_down("left")
  tab.key_down("right")
  wait(500ms)
  expect heading(tab) == 0.0

  tab.key_up("left")
  tab.key_down("d")
  tab.key_up("right")
  wait(250ms)
  expect heading(tab).is_near(52.0, 4.0)
}

test "she skates to the pointer, until a key takes over" {
  tab = on_stage()
  tab.resize(1200, 890)
  wait(600ms)
  tab.point_at(css(".stage"), 300.0, 394.0)
  goal = Point { x: -300.0, y: -100.0 }
  expect (place_of(tab, ".target") - goal).length() < 2.0
  expect test_tabs.becomes_true(3s, () => (place_of(tab, ".skater") - goal).length() < 30.0)

  tab.press("left")
  expect tab.count(css(".target")) == 0
}

test "the keys don't steer the understudy" {
  tab = open_muted()
  tab.click("Watch the understudy")
  tab.key_down("right")
  wait(500ms)

  // The plates are to her left.
  expect heading(tab) > 270.0
}
