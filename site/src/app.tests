import test_tabs { css, wait }
import ./helpers {
  gauge_of, on_stage, open_muted, pass_through, place_of, take_a_run_up, tally_of, text_of,
}

with test_tabs

test "the understudy is already skating behind the title" {
  tab = open_muted()
  expect tab.texts(css("h1")) == ["Skating among the Plates"]
  expect tab.count(css(".pole")) > 6
  start = place_of(tab, ".skater")
  wait(300ms)
  expect (place_of(tab, ".skater") - start).length() > 30.0
}

test "an act opens with three plates, each at 70% of full spin" {
  tab = on_stage()
  expect tab.count(css(".pole")) == 3
  expect tab.count(css(".gauge[stroke-dasharray='70 100']")) == 3
}

test "the assistant brings a fourth plate from his stack" {
  tab = on_stage()
  expect tab.count(css(".stacked")) == 17
  wait(9s)
  expect tab.count(css(".pole")) == 4 and tab.count(css(".stacked")) == 16
}

test "plates run down faster on a harder bill" {
  (bill, left) = each(("Matinée", 65), ("Evening show", 62), ("Royal gala", 56))
  tab = open_muted()
  tab.click(bill)
  tab.click("Take the stage")
  wait(5s)
  expect tab.count(css(".gauge[stroke-dasharray='{left} 100']")) == 3
}

test "the readouts start from nothing, and her speed builds to the bill's best" {
  tab = on_stage()
  expect text_of(tab, ".tally div") == "Spinning 3 | Waiting 17 | Broken 0"
  expect text_of(tab, ".readout strong") == "0 | ★ 0 of 3 | 1.4 m/s"
  wait(3s)
  expect text_of(tab, ".speed strong") == "3.0 m/s"
  expect tab.attribute(css(".speed .bar i"), "style")?.contains("100%") == true
}

test "plates that are left alone wobble and break, and the tally still comes to twenty" {
  tab = on_stage()
  tab.set_frame_rate(10)

  // On the evening bill, a new plate wobbles after 26.8 seconds, and falls after 41.7.
  wait(26s)
  expect tab.count(css(".ring.wobbling")) == 0
  wait(1s)
  expect tab.count(css(".ring.wobbling")) == 3 and tab.count(css(".dots .wobbling")) == 3
  wait(15s)
  spinning = tab.count(css(".pole"))
  expect tally_of(tab) == [spinning, 17 - spinning, 3]
  dots = ["spinning", "waiting", "broken"].map(kind => tab.count(css(".dots .{kind}")))
  expect dots == [spinning, 17 - spinning, 3]
  expect tab.count(css(".shards")) == 3
  expect tab.is_visible("Crash! That's 3 plates broken.")
}

// Here she reaches a ring before the fourth plate goes up.
const handy_stage = "/?stage=639468"

test "going with the arrows fills a plate, stars it and costs her speed" {
  tab = on_stage(address: handy_stage)
  expect tab.is_visible("Skate through a ring, the way that its arrows point.")
  ring = take_a_run_up(tab)
  lacking = 100 - pass_through(tab, ring, true).to_int_clamped(0, 100)

  // A pass at 3 m/s is worth 53%, which is more than the plate lacks.
  expect text_of(tab, ".verdict text") == "+{lacking}%" and gauge_of(tab, ring) == 100.0
  expect text_of(tab, ".readout strong") == "10 | ★ 1 of 3 | 2.3 m/s"
  expect tab.count(css(".star")) == 1
  expect helpers.attribute(tab, ".figure .bar i", "style").contains("33%")
  expect tab.is_visible("That's it! Star every plate to close a figure.")
}

test "going against the arrows slows the plate, and earns nothing" {
  tab = on_stage(address: handy_stage)
  ring = take_a_run_up(tab)
  before = pass_through(tab, ring, false)

  // At 3 m/s that takes 26.6%, and the gauge is in whole numbers.
  expect text_of(tab, ".verdict.wrong text") == "−27%"
  expect (before - gauge_of(tab, ring)).is_near(26.5, 0.5)
  expect text_of(tab, ".readout strong") == "0 | ★ 0 of 3 | 2.3 m/s"
  expect tab.is_visible("Wrong side! That slowed it. Go with the arrows.")
}

test "holding Space hooks the pole, and going round and round it earns nothing more" {
  tab = on_stage()
  tab.key_down("space")
  ring = take_a_run_up(tab)
  _ = pass_through(tab, ring, true)
  wait(5s)
  pole = place_of(tab, ring)
  expect tab.count(css(".crook")) == 1 and (place_of(tab, ".skater") - pole).length() < 36.0
  expect gauge_of(tab, ring) == 92.0 and text_of(tab, ".applause strong") == "10"

  tab.key_up("space")
  wait(600ms)
  expect tab.count(css(".crook")) == 0 and (place_of(tab, ".skater") - pole).length() > 56.0
}

test "closing a figure brings applause and a cheer, and clears the stars" {
  tab = open_muted()
  tab.click("Watch the understudy")
  expect test_tabs.becomes_true(20s, () => tab.count(css(".cheering")) == 1)
  size = tab.count(css(".pole"))
  expect tab.is_visible("A figure of {size}! +{size * 20} applause.")
  expect text_of(tab, ".applause strong") == "{size * 30}" and tab.count(css(".star")) == 0
}

test "her trail runs back from her skates to where she began" {
  tab = on_stage()
  wait(1s)
  trail = helpers.numbers_in(helpers.attribute(tab, ".trail path:first-child", "d"))
  expect trail[0].is_near(place_of(tab, ".skater").x, 0.1)
  expect trail[trail.size - 2].is_near(-420.0, 6.0) and trail[trail.size - 1] == 260.0
}

test "with reduced motion the title is still, and an act plays as usual" {
  tab = open_muted()
  tab.set_reduced_motion(true)
  tab.reload()
  start = place_of(tab, ".skater")
  wait(1s)
  expect place_of(tab, ".skater") == start
  tab.click("Take the stage")
  wait(1s)
  expect place_of(tab, ".skater").x > -300.0
}

test "an act plays at the same speed on any screen" {
  tab = open_muted()
  tab.set_frame_rate(each(30, 60, 144))
  tab.click("Take the stage")
  wait(2s)

  // She starts at -420, and averages 2.19 m/s.
  expect place_of(tab, ".skater").x.is_near(18.0, 12.0)
}

test "clicking about at random breaks nothing" {
  set_time_limit(2m)
  tab = open_muted()
  tab.run_random_steps(60)
}
