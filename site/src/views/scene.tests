import test_tabs { css, wait }
import ../helpers { attribute, numbers_in, open_muted, place_of }

with test_tabs

test "what's nearer the audience is drawn in front" {
  tab = open_muted()
  upright = ":is(.pole, .skater, .assistant)"
  depths = List.filled_by(tab.count(css(upright)), n => {
    place_of(tab, "{upright}:nth-child({n + 1} of {upright})").y
  })

  expect depths.size > 8 and depths == depths.sorted()
}

test "a plate turns the way that its arrows point" {
  (side, sign) = each(("right", 1.0), ("left", -1.0))
  tab = open_muted()
  arrows = attribute(tab, ".ring:nth-child(1 of .ring.{side}) .arrows", "transform")
  expect numbers_in(arrows)[0] == sign

  dish = ".pole:nth-child(1 of .pole.{side}) g:has(> .china)"
  wait(100ms)
  before = numbers_in(attribute(tab, dish, "transform"))[2]
  wait(50ms)
  after = numbers_in(attribute(tab, dish, "transform"))[2]
  expect 5.0 < ((after - before) * sign).floor_mod(360.0) < 90.0
}

test "the ghost is drawn under every ring and under her, so it hides no arrows" {
  tab = open_muted(address: "/?stage=4217")
  tab.store(:local, "ghosts", helpers.stored_after([
    helpers.skated(4217, :evening, until_tick: 60),
  ]))
  tab.click("Take the stage")
  expect tab.count(css(".ring")) == 3 and tab.count(css(".ghost-skater ~ .ring")) == 3
  expect tab.count(css(".ghost-skater ~ .skater")) == 1
}
