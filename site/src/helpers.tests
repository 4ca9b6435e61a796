// Reads the picture back, so that page tests can see what a player sees.
import test_tabs { BrowserTab, css, open_tab, wait }
import ./rules/act { Bill, Steering }
import ./rules/booking { Booking }
import ./rules/floor { Point }
import ./rules/ghost { Ghost }
import ./rules/repertoire { Repertoire }
import ./rules/understudy

pub fn attribute(tab: BrowserTab, selector: Str, name: Str) -> Text {
  tab.attribute(css(selector), name) else panic("{selector} has no {name}")
}

// The numbers in a transform or a path, in order.
pub fn numbers_in(text: Str) -> List<F64> {
  var spaced = ""
  for c in text.bytes {
    spaced.push(if c is '0'..='9' | '.' | '-' { c } else { ' ' })
  }

  spaced.split(' ').list().filter_map(word => word.to_float())
}

// Where something stands on the floor, going by its transform.
pub fn place_of(tab: BrowserTab, selector: Str) -> Point {
  numbers = numbers_in(attribute(tab, selector, "transform"))
  Point { x: numbers[0], y: numbers[1] / 0.66 }
}

// The way that she's heading, in degrees clockwise from the audience's right.
pub fn heading(tab: BrowserTab) -> F64 { numbers_in(attribute(tab, ".heading", "transform"))[0] }

// A sound would move the test to Chromium, which is much slower than the simulated browser.
pub fn open_muted(address: Str = "/") -> BrowserTab {
  tab = open_tab(address)
  tab.store(:local, "is_muted", "true")
  tab
}

pub fn on_stage(address: Str = "/") -> BrowserTab {
  tab = open_muted(address: address)
  tab.click("Take the stage")
  tab
}

// Begins an act on a numbered stage. With no `bill`, it's the one that's already chosen.
pub fn begin_from_title(
  tab: BrowserTab,
  stage: Int,
  bill: Str? = none,
  button: Str = "Take the stage",
) {
  tab.type("Stage", "{stage}")
  if bill is some(title) { tab.click(title) }
  tab.click(button)
}

pub fn open_in_window(width: Int, height: Int, is_touch: Bool = true) -> BrowserTab {
  tab = test_tabs.open_blank_tab()
  if is_touch { tab.add_touch_screen() }
  tab.resize(width, height)
  tab.visit("/")
  tab
}

pub fn on_a_phone(width: Int, height: Int) -> BrowserTab {
  tab = open_in_window(width, height)
  tab.tap("Take the stage")
  tab
}

pub fn text_of(tab: BrowserTab, selector: Str) -> Text { tab.texts(css(selector)).join(" | ") }

// A whole number as the page writes it, such as "4,890".
pub fn number_from(text: Str) -> Int {
  text.replace(",", "").to_int() else panic("{text} isn't a number")
}

// The plates that are spinning, waiting and broken.
pub fn tally_of(tab: BrowserTab) -> List<Int> {
  tab.texts(css(".tally dd")).map(text => number_from(text))
}

// The applause that the review gives.
pub fn score_of(tab: BrowserTab) -> Int { number_from(text_of(tab, ".score strong")) }

// A ring's spin, as a percentage.
pub fn gauge_of(tab: BrowserTab, ring: Str) -> F64 {
  numbers_in(attribute(tab, "{ring} .gauge", "stroke-dasharray"))[0]
}

// Where each ring is, and which way its arrows point.
pub fn rings_of(tab: BrowserTab) -> List<(Point, Bool)> {
  List.filled_by(tab.count(css(".ring")), n => {
    ring = ".ring:nth-child({n + 1} of .ring)"
    (place_of(tab, ring), attribute(tab, "{ring} .arrows", "transform").starts_with("scale(1"))
  })
}

// The stage and bill that the interval gives. It leaves the act running.
pub fn billing_of(tab: BrowserTab) -> Text {
  tab.press("p")
  billing = text_of(tab, ".interval .billing")
  tab.press("p")
  billing
}

// Lets her cross the stage and get up to full speed, and returns a selector for the nearest ring.
pub fn take_a_run_up(tab: BrowserTab) -> Text {
  wait(3500ms)
  here = place_of(tab, ".skater")
  rings = [1, 2, 3].map(n => ".ring:nth-child({n} of .ring)")
  rings.min_by(ring => (place_of(tab, ring) - here).length()) else panic("there are no rings")
}

// Lets `time` pass, with the key held that turns her toward `goal`, unless she's within
// `slack_degrees` of facing it.
pub fn steer_toward(tab: BrowserTab, goal: Point, slack_degrees: F64, time: Duration) {
  way = goal - place_of(tab, ".skater")
  bearing = (floor.angle_of(way).to_degrees() - heading(tab) + 180.0).floor_mod(360.0) - 180.0
  if bearing.abs() <= slack_degrees { return wait(time) }
  key = if bearing > 0.0 { "right" } else { "left" }
  tab.key_down(key)
  wait(time)
  tab.key_up(key)
}

// Steers by the keys until a pass counts, going with the ring's arrows or against them. Returns its
// gauge from just before the pass.
pub fn pass_through(tab: BrowserTab, ring: Str, with_arrows: Bool) -> F64 {
  pole = place_of(tab, ring)
  is_clockwise = attribute(tab, "{ring} .arrows", "transform").starts_with("scale(1")
  berth = if is_clockwise == with_arrows { 30.0 } else { -30.0 }
  for _ in 0..600 {
    toward = (pole - place_of(tab, ".skater")).normalize_or_zero()
    gauge = gauge_of(tab, ring)
    steer_toward(tab, pole + Point { x: toward.y, y: -toward.x } * berth, 4.0, 17ms)
    if tab.count(css(".verdict")) > 0 { return gauge }
  }

  panic("she never reached the ring")
}

// Runs the act out, and stops within a tenth of a second of the curtain. It fails if that takes
// longer than `within`.
pub fn play_to_the_curtain(tab: BrowserTab, within: Duration = 181s) {
  tab.set_frame_rate(10)
  var played = 0s
  for (sign, step) in [(":is(.countdown, .review)", 1s), (".review", 100ms)] {
    while tab.count(css(sign)) == 0 {
      expect played < within
      wait(step)
      played += step
    }
  }
}

// The review takes no presses for its first second and a half.
pub fn let_the_review_settle() { wait(1500ms) }

// Runs the act out, and waits until its review takes presses.
pub fn play_to_the_review(tab: BrowserTab) {
  play_to_the_curtain(tab)
  let_the_review_settle()
}

// Taps whatever is now in the middle of a box.
pub fn tap_at(tab: BrowserTab, box: test_tabs.BoundingBox) {
  tab.finger_down(css(".theater"), box.x + box.width / 2.0, box.y + box.height / 2.0)
  tab.finger_up()
}

// The places for a finger in an act, on a phone that's 390 wide. Each has a finger of its own.
pub type Touched = stage_left | stage_right | turn_pad | hook_pad

pub fn touch(tab: BrowserTab, touched: Touched) {
  finger = Int(touched) + 1
  match touched {
    :stage_left => tab.finger_down(css(".stage"), 100.0, 250.0, finger: finger)
    :stage_right => tab.finger_down(css(".stage"), 290.0, 250.0, finger: finger)
    :turn_pad => tab.finger_down("Carve left", 30.0, 30.0, finger: finger)
    :hook_pad => tab.finger_down("Hook", 30.0, 30.0, finger: finger)
  }
}

pub fn lift(tab: BrowserTab, touched: Touched) { tab.finger_up(finger: Int(touched) + 1) }

pub fn is_muted(tab: BrowserTab) -> Bool { tab.attribute("Mute", "aria-pressed") == "true" }

// An act, which the understudy steers for its first `seconds`, and nobody after that.
pub fn skated(stage: Int, bill: Bill, seconds: Int = 0, until_tick: Int = 180 * 60) -> Ghost {
  booked = Booking { stage, bill }
  var act = booked.opening(), made = Ghost(booked)
  while not act.is_over() and act.ticks < until_tick {
    _ = act.advance(if act.ticks < seconds * 60 { understudy.steering(act) } else { Steering {} })
    made.follow(act)
  }

  made
}

// What the browser would have after these acts were finished, in this order.
pub fn stored_after(acts: [Ghost]) -> Text {
  var all = Repertoire.read("")
  for finished in acts { _ = all.add(finished) }
  all.text()
}
