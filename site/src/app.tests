import test_tabs { css, wait }
import ./helpers {
  gauge_of, heading, on_stage, open_muted, pass_through, place_of, take_a_run_up, tally_of, text_of,
}

with test_tabs

test "the understudy is already skating behind the title" {
  tab = open_muted()
  expect tab.texts(css("h1")) == ["Skating among the Plates"]
  expect tab.count(css(".pole")) > 6
  start = place_of(tab, ".skater")
  wait(300ms)
  expect (place_of(tab, ".skater") - start).length() > 30.0
}

test "an act opens with three plates, each at 70% of full spin" {
  tab = on_stage()
  expect tab.count(css(".pole")) == 3
  expect tab.count(css(".gauge[stroke-dasharray='70 100']")) == 3
}

test "the assistant brings a fourth plate from his stack" {
  tab = on_stage()
  expect tab.count(css(".stacked")) == 17
  wait(9s)
  expect tab.count(css(".pole")) == 4 and tab.count(css(".stacked")) == 16
}

test "plates run down faster on a harder bill" {
  (bill, left) = each(("Matinée", 65), ("Evening show", 62), ("Royal gala", 56))
  tab = open_muted()
  tab.click(bill)
  tab.click("Take the stage")
  wait(5s)
  expect tab.count(css(".gauge[stroke-dasharray='{left} 100']")) == 3
}

test "the readouts start from nothing, and her speed builds to the bill's best" {
  tab = on_stage()
  expect text_of(tab, ".tally div") == "Spinning 3 | Waiting 17 | Broken 0"
  expect text_of(tab, ".readout strong") == "0 | ★ 0 of 3 | 1.4 m/s"
  wait(3s)
  expect text_of(tab, ".speed strong") == "3.0 m/s"
  expect tab.attribute(css(".speed .bar i"), "style")?.contains("100%") == true
}

test "plates that are left alone wobble and break, and the tally still comes to twenty" {
  tab = on_stage()
  tab.set_frame_rate(10)

  // On the evening bill, a new plate wobbles after 26.8 seconds, and falls after 41.7.
  wait(26s)
  expect tab.count(css(".ring.wobbling")) == 0
  wait(1s)
  expect tab.count(css(".ring.wobbling")) == 3 and tab.count(css(".dots .wobbling")) == 3
  wait(15s)
  spinning = tab.count(css(".pole"))
  expect tally_of(tab) == [spinning, 17 - spinning, 3]
  dots = ["spinning", "waiting", "broken"].map(kind => tab.count(css(".dots .{kind}")))
  expect dots == [spinning, 17 - spinning, 3]
  expect tab.count(css(".shards")) == 3
  expect tab.is_visible("Crash! That's 3 plates broken.")
}

test "nothing moves in the interval, and the act eases on from where it was" {
  key = each("p", "escape")
  tab = on_stage()
  wait(1s)
  tab.press(key)
  paused_at = place_of(tab, ".skater")
  wait(1m)
  expect tab.is_visible("Interval") and place_of(tab, ".skater") == paused_at

  tab.press(key)
  wait(1s)
  expect not tab.is_visible("Interval")

  // That second is 0.6 s of the act, in which she speeds up from 2.2 to 2.6 m/s.
  expect (place_of(tab, ".skater") - paused_at).length().is_near(144.0, 8.0)
}

test "holding Escape pauses the act, and it stays paused" {
  tab = on_stage()
  tab.key_down("escape")
  wait(500ms)
  tab.key_repeat("escape")
  tab.key_up("escape")
  expect tab.is_visible("Interval")
}

test "letting go of the hook's key doesn't end the interval" {
  tab = on_stage()
  tab.key_down("space")
  tab.click("Pause")
  tab.key_repeat("space")
  tab.key_up("space")
  expect tab.is_visible("Interval")
}

test "Escape pauses the act while the pointer rests on the pause button" {
  tab = on_stage()
  tab.hover("Pause")
  wait(1s)
  tab.press("escape")
  expect tab.is_visible("Interval")
}

test "each pause key works at its first press, whichever button has the pointer or the focus" {
  (key, button, is_hovered) = (each("p", "escape"), each("Pause", "Mute"), each(true, false))
  tab = on_stage()
  tab.press("tab")
  if is_hovered { tab.hover(button) } else { tab.focus(button) }
  for is_paused in [true, false, true] {
    wait(1s)
    tab.press(key)
    expect tab.is_visible("Interval") == is_paused
  }
}

const game_keys = ["escape", "p", "m", "space", "enter", "left", "d"]

// Which screen is up, and whether the band is playing.
fn whereabouts(tab: test_tabs.BrowserTab) -> (Text, Text) {
  (text_of(tab, "h1, h2"), helpers.attribute(tab, ".toolbar [aria-pressed]", "aria-pressed"))
}

fn after_holding(key: Str, repeats: Int, button: Str) -> (Text, Text) {
  tab = on_stage()
  if button is not "Pause" | "Mute" { tab.click("Pause") }
  tab.focus(button)
  tab.key_down(key)
  for _ in 0..repeats { tab.key_repeat(key) }
  tab.key_up(key)
  seen = whereabouts(tab)
  tab.close()
  seen
}

// Unmuting starts the sound, and a real speaker would move the test to Chromium.
data Unplugged {}

Unplugged is Speaker {
  fn wake(self) {}
  fn play(self, _voice: speaker.Voice) {}
  fn hush(self) {}
}

test "a key that's held does no more to the show than one that's tapped, whatever has the focus"
    with Speaker = Unplugged {} {
  set_time_limit(2m)
  button = each("Pause", "Mute", "Skate on", "Start a new act", "Leave the stage")
  for key in game_keys {
    tapped = after_holding(key, 0, button)
    for repeats in [1, 2] { expect after_holding(key, repeats, button) == tapped }
  }
}

test "no key that was down when the interval began can end it" {
  (key, is_away) = (each("space", "enter", "left", "d", "m"), each(false, true))
  tab = on_stage()
  tab.key_down(key)
  if is_away {
    tab.hide()
    tab.show()
  } else {
    tab.click("Pause")
  }

  tab.key_repeat(key)
  tab.key_up(key)
  expect tab.is_visible("Interval")
}

test "leaving the window pauses the act, and lets go of the keys" {
  tab = on_stage()
  tab.key_down("right")
  tab.hide()
  tab.show()
  tab.click("Skate on")
  wait(500ms)
  expect heading(tab) == 0.0
}

test "from the interval, she can start again or leave" {
  tab = on_stage()
  wait(9s)
  tab.click("Pause")
  tab.click("Start a new act")
  expect tally_of(tab) == [3, 17, 0]
  tab.click("Pause")
  tab.click("Leave the stage")
  expect tab.is_focused("Take the stage")
}

// Here she reaches a ring before the fourth plate goes up.
const handy_stage = "/?stage=639468"

test "going with the arrows fills a plate, stars it and costs her speed" {
  tab = on_stage(address: handy_stage)
  expect tab.is_visible("Skate through a ring, the way that its arrows point.")
  ring = take_a_run_up(tab)
  lacking = 100 - pass_through(tab, ring, true).to_int_clamped(0, 100)

  // A pass at 3 m/s is worth 53%, which is more than the plate lacks.
  expect text_of(tab, ".verdict text") == "+{lacking}%" and gauge_of(tab, ring) == 100.0
  expect text_of(tab, ".readout strong") == "10 | ★ 1 of 3 | 2.3 m/s"
  expect tab.count(css(".star")) == 1
  expect helpers.attribute(tab, ".figure .bar i", "style").contains("33%")
  expect tab.is_visible("That's it! Star every plate to close a figure.")
}

test "going against the arrows slows the plate, and earns nothing" {
  tab = on_stage(address: handy_stage)
  ring = take_a_run_up(tab)
  before = pass_through(tab, ring, false)

  // At 3 m/s that takes 26.6%, and the gauge is in whole numbers.
  expect text_of(tab, ".verdict.wrong text") == "−27%"
  expect (before - gauge_of(tab, ring)).is_near(26.5, 0.5)
  expect text_of(tab, ".readout strong") == "0 | ★ 0 of 3 | 2.3 m/s"
  expect tab.is_visible("Wrong side! That slowed it. Go with the arrows.")
}

test "holding Space hooks the pole, and going round and round it earns nothing more" {
  tab = on_stage()
  tab.key_down("space")
  ring = take_a_run_up(tab)
  _ = pass_through(tab, ring, true)
  wait(5s)
  pole = place_of(tab, ring)
  expect tab.count(css(".crook")) == 1 and (place_of(tab, ".skater") - pole).length() < 36.0
  expect gauge_of(tab, ring) == 92.0 and text_of(tab, ".applause strong") == "10"

  tab.key_up("space")
  wait(600ms)
  expect tab.count(css(".crook")) == 0 and (place_of(tab, ".skater") - pole).length() > 56.0
}

test "a pause lets go of her hook, even if Space is down all the while" {
  tab = on_stage()
  tab.key_down("space")
  ring = take_a_run_up(tab)
  _ = pass_through(tab, ring, true)
  wait(1s)
  expect tab.count(css(".crook")) == 1

  for _ in 0..2 {
    tab.press("p")
    tab.key_repeat("space")
  }

  wait(1500ms)
  expect tab.count(css(".crook")) == 0 and not tab.is_visible("Interval")
  expect (place_of(tab, ".skater") - place_of(tab, ring)).length() > 56.0
}

test "closing a figure brings applause and a cheer, and clears the stars" {
  tab = open_muted()
  tab.click("Watch the understudy")
  expect test_tabs.becomes_true(20s, () => tab.count(css(".cheering")) == 1)
  size = tab.count(css(".pole"))
  expect tab.is_visible("A figure of {size}! +{size * 20} applause.")
  expect text_of(tab, ".applause strong") == "{size * 30}" and tab.count(css(".star")) == 0
}

test "her trail runs back from her skates to where she began" {
  tab = on_stage()
  wait(1s)
  trail = helpers.numbers_in(helpers.attribute(tab, ".trail path:first-child", "d"))
  expect trail[0].is_near(place_of(tab, ".skater").x, 0.1)
  expect trail[trail.size - 2].is_near(-420.0, 6.0) and trail[trail.size - 1] == 260.0
}

test "with reduced motion the title is still, and an act plays as usual" {
  tab = open_muted()
  tab.set_reduced_motion(true)
  tab.reload()
  start = place_of(tab, ".skater")
  wait(1s)
  expect place_of(tab, ".skater") == start
  tab.click("Take the stage")
  wait(1s)
  expect place_of(tab, ".skater").x > -300.0
}

test "an act plays at the same speed on any screen" {
  tab = open_muted()
  tab.set_frame_rate(each(30, 60, 144))
  tab.click("Take the stage")
  wait(2s)

  // She starts at -420, and averages 2.19 m/s.
  expect place_of(tab, ".skater").x.is_near(18.0, 12.0)
}

test "clicking about at random breaks nothing" {
  set_time_limit(2m)
  tab = open_muted()
  tab.run_random_steps(60)
}
