// Pausing and going on, and the Pause and Mute buttons under fingers that are steering.
// test/pausing.py has what needs a real browser.
import random
import test_tabs { BrowserTab, css, wait }
import ./helpers {
  Touched, heading, is_muted, lift, on_a_phone, on_stage, pass_through, place_of, take_a_run_up,
  tally_of, text_of, touch,
}
import ./speaker { Speaker }

with test_tabs

test "nothing moves in the interval, and the act eases on from where it was" {
  key = each("p", "escape")
  tab = on_stage()
  wait(1s)
  tab.press(key)
  paused_at = place_of(tab, ".skater")
  wait(1m)
  expect tab.is_visible("Interval") and place_of(tab, ".skater") == paused_at

  tab.press(key)
  wait(1s)
  expect not tab.is_visible("Interval")

  // That second is 0.6 s of the act, in which she speeds up from 2.2 to 2.6 m/s.
  expect (place_of(tab, ".skater") - paused_at).length().is_near(144.0, 8.0)
}

test "holding Escape pauses the act, and it stays paused" {
  tab = on_stage()
  tab.key_down("escape")
  wait(500ms)
  tab.key_repeat("escape")
  tab.key_up("escape")
  expect tab.is_visible("Interval")
}

test "letting go of the hook's key doesn't end the interval" {
  tab = on_stage()
  tab.key_down("space")
  tab.click("Pause")
  tab.key_repeat("space")
  tab.key_up("space")
  expect tab.is_visible("Interval")
}

test "Escape pauses the act while the pointer rests on the pause button" {
  tab = on_stage()
  tab.hover("Pause")
  wait(1s)
  tab.press("escape")
  expect tab.is_visible("Interval")
}

test "each pause key works at its first press, whichever button has the pointer or the focus" {
  (key, button, is_hovered) = (each("p", "escape"), each("Pause", "Mute"), each(true, false))
  tab = on_stage()
  tab.press("tab")
  if is_hovered { tab.hover(button) } else { tab.focus(button) }
  for is_paused in [true, false, true] {
    wait(1s)
    tab.press(key)
    expect tab.is_visible("Interval") == is_paused
  }
}

const game_keys = ["escape", "p", "m", "space", "enter", "left", "d"]

// Which screen is up, and whether the band is playing.
fn whereabouts(tab: BrowserTab) -> (Text, Text) {
  (text_of(tab, "h1, h2"), helpers.attribute(tab, ".toolbar [aria-pressed]", "aria-pressed"))
}

fn after_holding(key: Str, repeats: Int, button: Str) -> (Text, Text) {
  tab = on_stage()
  if button is not "Pause" | "Mute" { tab.click("Pause") }
  tab.focus(button)
  tab.key_down(key)
  for _ in 0..repeats { tab.key_repeat(key) }
  tab.key_up(key)
  seen = whereabouts(tab)
  tab.close()
  seen
}

// Unmuting starts the sound, and a real speaker would move the test to Chromium.
data Unplugged {}

Unplugged is Speaker {
  fn wake(self) {}
  fn play(self, _voice: speaker.Voice) {}
  fn hush(self) {}
}

test "a key that's held does no more to the show than one that's tapped, whatever has the focus"
    with Speaker = Unplugged {} {
  set_time_limit(2m)
  button = each("Pause", "Mute", "Skate on", "Start a new act", "Leave the stage")
  for key in game_keys {
    tapped = after_holding(key, 0, button)
    for repeats in [1, 2] { expect after_holding(key, repeats, button) == tapped }
  }
}

test "no key that was down when the interval began can end it" {
  (key, is_away) = (each("space", "enter", "left", "d", "m"), each(false, true))
  tab = on_stage()
  tab.key_down(key)
  if is_away {
    tab.hide()
    tab.show()
  } else {
    tab.click("Pause")
  }

  tab.key_repeat(key)
  tab.key_up(key)
  expect tab.is_visible("Interval")
}

test "leaving the window pauses the act, and lets go of the keys" {
  tab = on_stage()
  tab.key_down("right")
  tab.hide()
  tab.show()
  tab.click("Skate on")
  wait(500ms)
  expect heading(tab) == 0.0
}

test "leaving the window doesn't pause the understudy" {
  tab = helpers.open_muted()
  tab.click("Watch the understudy")
  tab.hide()
  tab.show()
  was = place_of(tab, ".skater")
  wait(500ms)
  expect not tab.is_visible("Interval") and (place_of(tab, ".skater") - was).length() > 30.0
}

test "from the interval, she can start again or leave" {
  tab = on_stage()
  wait(9s)
  tab.click("Pause")
  tab.click("Start a new act")
  expect tally_of(tab) == [3, 17, 0]
  tab.click("Pause")
  tab.click("Leave the stage")
  expect tab.is_focused("Take the stage")
}

test "a key that's held through a pause does nothing more until it's pressed again" {
  (key, is_by_key) = (each("left", "right", "a", "d", "space"), each(true, false))
  tab = on_stage()
  tab.key_down(key)
  for button in ["Pause", "Skate on"] {
    if is_by_key { tab.press("p") } else { tab.click(button) }
    tab.key_repeat(key)
  }

  // A pad lights up while its control is held, even where the styles hide it.
  expect tab.count(css(".theater:has(.held)")) == 0
  tab.key_up(key)
  tab.key_down(key)
  tab.key_repeat(key)
  expect tab.count(css(".theater:has(.held)")) == 1
}

test "a pause lets go of her hook, even if Space is down all the while" {
  tab = on_stage()
  tab.key_down("space")
  ring = take_a_run_up(tab)
  _ = pass_through(tab, ring, true)
  wait(1s)
  expect tab.count(css(".crook")) == 1

  for _ in 0..2 {
    tab.press("p")
    tab.key_repeat("space")
  }

  wait(1500ms)
  expect tab.count(css(".crook")) == 0 and not tab.is_visible("Interval")
  expect (place_of(tab, ".skater") - place_of(tab, ring)).length() > 56.0
}

const spare_finger = 9

fn tap_with_a_spare_finger(tab: BrowserTab, button: Str) {
  tab.finger_down(button, 20.0, 20.0, finger: spare_finger)
  tab.finger_up(finger: spare_finger)
}

// The pads that are lit, and the mark that she follows.
fn count_steering(tab: BrowserTab) -> Int { tab.count(css(".held, .target")) }

test "another finger mutes and unmutes, and the first goes on steering" {
  touched = each(Touched.hook_pad, Touched.stage_left)
  tab = on_a_phone(390, 800)
  touch(tab, touched)
  for is_muting in [true, false] {
    tap_with_a_spare_finger(tab, "Mute")
    expect is_muted(tab) == is_muting and count_steering(tab) == 1
  }

  lift(tab, touched)
  tab.tap("Mute")
  wait(1s)
  expect is_muted(tab) and not tab.is_visible("Interval")
}

test "another finger pauses, and the interval stays up when both have lifted" {
  touched = each(Touched.stage_left, Touched.hook_pad, Touched.turn_pad)
  tab = on_a_phone(390, 800)
  touch(tab, touched)
  tap_with_a_spare_finger(tab, "Pause")
  lift(tab, touched)
  wait(1s)
  expect tab.is_visible("Interval")
  tab.tap("Skate on")
  expect not tab.is_visible("Interval") and count_steering(tab) == 0
}

test "whichever fingers are down, a tap works once, and a pause lets go of them all" {
  set_time_limit(3m)
  tab = on_a_phone(390, 800)
  tab.set_frame_rate(1)
  var rng = random.new(1)
  for choice in 0..16 {
    var down = Touched.all.filter(touched => (choice >> Int(touched)) % 2 == 1)
    rng.shuffle(edit down)
    for touched in down { touch(tab, touched) }
    (steering, was_muted) = (count_steering(tab), is_muted(tab))
    tap_with_a_spare_finger(tab, "Mute")
    expect is_muted(tab) != was_muted and count_steering(tab) == steering

    // Some lift in the interval, and the others are still down, and moving, when it's over.
    tap_with_a_spare_finger(tab, "Pause")
    rng.shuffle(edit down)
    lifted = rng.below(down.size + 1)
    for touched in down[..lifted] { lift(tab, touched) }
    expect tab.is_visible("Interval") and is_muted(tab) != was_muted
    tab.press("p")
    for touched in down[lifted..] {
      tab.finger_move(css(".stage"), 200.0, 200.0, finger: Int(touched) + 1)
      expect count_steering(tab) == 0
      lift(tab, touched)
    }
  }
}

test "a finger that was steering presses nothing in the interval, whatever it lifts from" {
  set_time_limit(2m)
  (width, height) = each((390, 800), (667, 320))
  tab = on_a_phone(width, height)
  tab.set_frame_rate(1)
  places = tab.bounding_boxes(css(".pad"))
  tab.press("p")
  buttons = tab.bounding_boxes(css(".interval button")).filter(box => box.y + 30.0 < F64(height))
  for box in places + buttons {
    tab.press("p")
    tab.finger_down(css(".theater"), box.x + box.width - 3.0, box.y + 30.0)
    tab.press("p")
    tab.finger_up()
    expect tab.is_visible("Interval") and tab.is_visible("Hide the ghost") and not is_muted(tab)
  }
}

test "a finger that slides onto Pause or Mute, or off it, doesn't press it" {
  button = each("Pause", "Mute")
  tab = on_a_phone(390, 800)
  touch(tab, :stage_left)
  tab.finger_move(button, 20.0, 20.0)
  tab.finger_up()
  expect not tab.is_visible("Interval") and not is_muted(tab)

  tab.finger_down(button, 20.0, 20.0)
  tab.finger_move(css(".stage"), 100.0, 250.0)
  tab.finger_up()
  expect not tab.is_visible("Interval") and not is_muted(tab)
}
