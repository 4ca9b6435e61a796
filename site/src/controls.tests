import random
import test_tabs { css, wait }
import ./helpers { Touched, heading, lift, on_a_phone, on_stage, open_muted, place_of, touch }

with test_tabs

test "she carves while a key is held, and goes straight when it's let go" {
  // She turns 206 degrees a second.
  (key, turned) = each(("right", 103.0), ("d", 103.0), ("left", 257.0), ("a", 257.0))
  tab = on_stage()
  wait(1s)
  tab.key_down(key)
  wait(500ms)
  tab.key_up(key)
  wait(100ms)
  expect heading(tab).is_near(turned, 4.0)
}

test "opposite keys cancel, and two keys for one turn both have to be let go" {
  tab = on_stage()
  tab.key_down("left")
  tab.key_down("right")
  wait(500ms)
  expect heading(tab) == 0.0

  tab.key_up("left")
  tab.key_down("d")
  tab.key_up("right")
  wait(250ms)
  expect heading(tab).is_near(52.0, 4.0)
}

test "an arrow doesn't steer her with Ctrl, Alt or Meta held, and does with Shift" {
  modifier = each("ctrl", "alt", "meta", "shift")
  tab = on_stage()

  // This takes her clear of the rim, which would turn her too.
  wait(1s)
  tab.key_down(modifier)
  tab.key_down("right")
  wait(500ms)
  expect if modifier == "shift" { heading(tab).is_near(103.0, 4.0) } else { heading(tab) == 0.0 }
}

test "she skates to the pointer, until a key takes over" {
  tab = on_stage()
  tab.resize(1200, 890)
  wait(600ms)
  tab.point_at(css(".stage"), 300.0, 394.0)
  goal = Point { x: -300.0, y: -100.0 }
  expect (place_of(tab, ".target") - goal).length() < 2.0
  expect test_tabs.becomes_true(3s, () => (place_of(tab, ".skater") - goal).length() < 30.0)

  tab.press("left")
  expect tab.count(css(".target")) == 0
}

test "the keys don't steer the understudy" {
  tab = open_muted()
  tab.click("Watch the understudy")
  tab.key_down("right")
  wait(500ms)

  // The plates are to her left.
  expect heading(tab) > 270.0
}

test "the mouse button hooks for as long as it's down" {
  tab = on_stage()
  ring = helpers.take_a_run_up(tab)
  box = tab.bounding_box(css("{ring} .pool"))
  tab.point_at(css(".stage"), box.x + box.width / 2.0, box.y + box.height / 2.0)
  tab.pointer_down()
  expect test_tabs.becomes_true(5s, () => tab.count(css(".crook")) == 1)
  tab.pointer_up()
  wait(50ms)
  expect tab.count(css(".crook")) == 0
}

test "a finger leads her without hooking, and she's let go when it lifts" {
  tab = on_a_phone(390, 800)
  tab.finger_down(css(".stage"), 200.0, 200.0)
  expect tab.count(css(".target")) == 1 and tab.count(css(".held")) == 0
  tab.finger_up()
  expect tab.count(css(".target")) == 0
}

test "she goes on following a finger after a second one has brushed the stage" {
  tab = on_a_phone(390, 800)
  tab.finger_down(css(".stage"), 200.0, 200.0)
  goal = place_of(tab, ".target")
  tab.finger_down(css(".stage"), 20.0, 300.0, finger: 2)
  tab.finger_up(finger: 2)
  expect tab.count(css(".target")) == 1 and place_of(tab, ".target") == goal
}

test "whichever fingers come and go, she follows one that's on the stage, unless a pad turns her" {
  set_time_limit(2m)
  tab = on_a_phone(390, 800)
  var rng = random.new(each(0..3)), down = Set<Touched>()
  for _ in 0..40 {
    touched = Touched.all[rng.below(Touched.all.size)]
    if down.has(touched) {
      lift(tab, touched)
      down.swap_remove(touched)
    } else {
      touch(tab, touched)
      down.add(touched)
    }

    is_led = not down.has(:turn_pad) and (down.has(:stage_left) or down.has(:stage_right))
    expect tab.count(css(".target")) == (if is_led { 1 } else { 0 })
    if is_led {
      expect down.has(if place_of(tab, ".target").x < 0.0 { :stage_left } else { :stage_right })
    }
  }
}

test "two thumbs can hold two pads, and an interrupted touch lets go of them" {
  tab = on_a_phone(390, 800)
  tab.finger_down("Carve right", 20.0, 20.0)
  tab.finger_down("Hook", 20.0, 20.0, finger: 2)
  wait(250ms)
  expect tab.count(css(".held")) == 2 and heading(tab).is_near(52.0, 4.0)
  tab.cancel_touch()
  expect tab.count(css(".held")) == 0
}

test "on a phone, nothing on top of the stage overlaps, whichever way up it is" {
  (width, height) = each((360, 640), (390, 800), (800, 370))
  tab = on_a_phone(width, height)
  boxes = tab.bounding_boxes(css(".readout, .pad, .toolbar, .ringmaster span"))
  expect boxes.size == 9
  for i, box in boxes {
    expect box.x >= 0.0 and box.x + box.width <= F64(width) and box.y + box.height <= F64(height)
    expect not boxes[..i].any(other => other.overlaps(box))
  }
}
