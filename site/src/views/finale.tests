import test_tabs { BrowserTab, css, wait }
import ../helpers {
  attribute, begin_from_title, let_the_review_settle, numbers_in, on_stage, open_muted, place_of,
  play_to_the_curtain, tally_of, tap_at, text_of,
}
import ../rules/floor { Point }

with test_tabs

fn points_of(tab: BrowserTab, selector: Str) -> List<Point> {
  numbers = numbers_in(attribute(tab, selector, "d"))
  List.filled_by(numbers.size / 2, i => Point { x: numbers[2 * i], y: numbers[2 * i + 1] })
}

// The pattern's colored lines in order, and last the way home.
fn lines_of(tab: BrowserTab) -> List<List<Point>> {
  List.filled_by(tab.count(css(".stretch")), n => points_of(tab, ".stretch:nth-of-type({n + 1})"))
}

test "the finale draws the route that she was seen to skate, as one closed loop" {
  set_time_limit(2m)
  tab = open_muted()
  tab.click("Watch the understudy")
  first_pole = place_of(tab, ".ring:nth-child(1 of .ring)")

  // She's seen once a second.
  tab.set_frame_rate(10)
  var seen = List<Point>()
  while tab.count(css(".review")) == 0 {
    seen.push(place_of(tab, ".skater"))
    wait(1s)
  }

  dot = ["cx", "cy"].map(name => numbers_in(attribute(tab, ".kept:first-of-type", name))[0])
  expect (Point { x: dot[0], y: dot[1] } - first_pole).length() < 1.0

  lines = lines_of(tab)

  // There's a stretch for each number of plates from 3 to 20, and then the way home.
  expect lines.size == 19
  for i, line in lines { expect line.last() == lines[(i + 1) % lines.size].first() }

  // The route has 30 points for each second, and she's drawn up to two ticks ahead of it.
  drawn = lines[..18].flat_map(line => line[1..].map(point => point))
  for second in 1..seen.size {
    nearby = drawn[second * 30 - 6..min(second * 30 + 3, drawn.size)]
    expect nearby.any(point => (point - seen[second]).length() < 11.0)
  }

  var length = 0.0
  for i in 1..drawn.size { length += (drawn[i] - drawn[i - 1]).length() }
  expect numbers_in(text_of(tab, ".notices div:last-child dd"))[0].is_near(length / 100.0, 1.0)
  expect text_of(tab, ".review h1") == "A standing ovation!"
  expect numbers_in(text_of(tab, ".legend")) == [3.0, 20.0]
  expect tally_of(tab) == [20, 0, 0] and tab.count(css(".kept")) == 20
  let_the_review_settle()
  tab.click("Your turn")
  expect tally_of(tab) == [3, 17, 0]
}

test "an act with no passes earns only the curtain bonus, and a late Space doesn't skip its review" {
  set_time_limit(2m)
  tab = on_stage()
  tab.key_down("space")
  play_to_the_curtain(tab)
  tab.key_repeat("space")
  tab.key_up("space")
  tab.press("space")

  kept = tab.count(css(".kept"))
  expect 0 < kept < 8 and tab.count(css(".lost")) == 20 - kept
  expect tally_of(tab) == [kept, 0, 20 - kept]
  expect text_of(tab, ".review h1") == "Fetch the broom"
  expect text_of(tab, ".score strong") == "{kept}00"
  expect tab.texts(css(".notices dd"))[..5] == ["0", "0", "0", "0", "{kept}00"]
}

test "a late tap for the hook doesn't throw her route away" {
  set_time_limit(5m)
  tab = helpers.on_a_phone(360, 640)
  tab.tap("Mute")
  pad = tab.bounding_box("Hook")
  play_to_the_curtain(tab)
  wait(200ms)
  tap_at(tab, pad)
  expect tab.count(css(".review")) == 1 and tab.count(css("#pattern")) == 1
}

// The player's hands could be anywhere as the curtain falls, since the whole stage steers.
test "for a second after the curtain, no tap or click on the review changes anything" {
  set_time_limit(5m)
  tab = on_stage()
  play_to_the_curtain(tab)
  review = tab.screen()
  for (width, height) in [(360, 640), (800, 370), (1280, 800)] {
    tab.resize(width, height)
    wait(330ms)
    for box in tab.bounding_boxes(css(".review :is(button, input)")) {
      tap_at(tab, box)
      tab.point_at(css(".theater"), box.x + box.width / 2.0, box.y + box.height / 2.0)
      tab.pointer_down()
      tab.pointer_up()
      expect tab.screen() == review and tab.downloads().is_empty()
    }
  }

  wait(1s)
  tap_at(tab, tab.bounding_box("Skate again"))
  expect tally_of(tab) == [3, 17, 0]
}

test "a rosette repeats the chosen stretch, and what's on the floor is what's saved" {
  set_time_limit(5m)
  tab = on_stage()
  play_to_the_curtain(tab)
  at_seven_plates = lines_of(tab)[4]
  let_the_review_settle()
  tab.click("Rosette")
  expect tab.count(css(".rosette .lines path")) == 12 and tab.count(css(".stretch")) == 0

  tab.type(css("input"), "7")
  expect tab.is_visible("At 7 plates")
  petal = ".rosette .lines path:nth-child(4)"
  expect points_of(tab, petal)[..at_seven_plates.size] == at_seven_plates
  expect attribute(tab, petal, "transform") == "rotate(60) scale(-1 1)"

  tab.click("Save the pattern")
  [file] = tab.downloads() else panic("one file should have been saved")
  expect file.name == "skating-among-the-plates.svg"
  expect file.text().contains("http://www.w3.org/2000/svg")
  expect file.text().contains(attribute(tab, petal, "d"))
}

// What a spectator would have counted. A pass shows as a drop in her speed.
data Notes { passes: Int = 0, figures: List<Int> = [], countdown: List<Text> = [] }

fn take_notes(tab: BrowserTab) -> Notes {
  var notes = Notes {}, last_speed = 0.0, last_stars = 0.0
  while numbers_in(text_of(tab, ":is(.figure, .speed) strong")) is [stars, spinning, speed] {
    if speed < last_speed { notes.passes += 1 }
    if stars == 0.0 and last_stars > 0.0 { notes.figures.push(spinning.to_int_clamped()) }
    (last_speed, last_stars) = (speed, stars)
    for sign in tab.texts(css(".countdown")) {
      if not notes.countdown.has(sign) { notes.countdown.push(sign) }
    }

    // The last second is watched frame by frame, since a pass can come just before the curtain.
    is_last_second = notes.countdown.has("Curtain in 1")
    if is_last_second { tab.set_frame_rate(120) }
    wait(if is_last_second { 8ms } else { 100ms })
  }

  notes
}

test "the review agrees with a spectator's notes" {
  set_time_limit(5m)
  tab = open_muted()
  tab.set_frame_rate(10)
  tab.click("Watch the understudy")
  notes = take_notes(tab)
  expect notes.countdown == List.filled_by(15, n => "Curtain in {15 - n}")

  [correct, wrong, closed, largest, ..] = tab.texts(css(".notices dd")) else panic("no review")
  expect (correct.to_int() else 0) + (wrong.to_int() else 0) == notes.passes
  expect (wrong.to_int() else 99) < 5
  expect closed.to_int() == notes.figures.size and largest.to_int() == notes.figures.max()
}

test "with the pointer left in the middle, the review is showing by 3:00" {
  set_time_limit(5m)
  tab = on_stage()
  tab.set_frame_rate(10)
  tab.hover(css(".stage"))
  wait(1s)
  expect place_of(tab, ".target").length() < 30.0
  wait(179s)
  expect tab.count(css(".review")) == 1 and tally_of(tab)[1] == 0
}

fn review_after_pause(pause: Duration?) -> Text {
  tab = open_muted()
  tab.set_frame_rate(10)
  begin_from_title(tab, 77_988, button: "Watch the understudy")
  wait(30s)
  if pause is some(time) {
    tab.click("Pause")
    wait(time)
    tab.click("Skate on")
    wait(2s)
    expect tab.count(css(".readout")) > 0 and tab.count(css(".countdown")) == 0
  }

  play_to_the_curtain(tab)
  review = text_of(tab, ".review")
  tab.close()
  review
}

test "five minutes' pause brings the curtain no nearer" {
  set_time_limit(5m)
  expect review_after_pause(5m) == review_after_pause(none)
}

// The assistant's spiral, worked out from the first two poles of a new act.
fn marks_of(tab: BrowserTab) -> List<Point> {
  first = place_of(tab, ".ring:nth-child(1 of .ring)")
  second = place_of(tab, ".ring:nth-child(2 of .ring)")
  twist = 137.508.to_radians().copysign(first.cross(second))
  List.filled_by(20, n => {
    floor.direction(floor.angle_of(second) + twist * F64(n - 1)) * 101.0 * (F64(n) + 0.5).sqrt()
  })
}

// Steers by the keys round whichever mark the assistant is making for, so that he keeps having to
// try another. She's seen ten times a second.
fn hound_assistant(tab: BrowserTab, marks: [Point], seconds: Int) {
  tab.set_frame_rate(10)
  var goal = Point.zero(), was = Point.zero()
  for _ in 0..seconds * 10 {
    hand = place_of(tab, ".assistant") + Point { x: 24.0, y: 2.0 }
    if tab.count(css(".assistant .cane")) == 1 {
      ahead = marks.min_by(mark => (mark - hand).length() - (mark - was).length()) else hand
      goal = if (hand - was).length() > 20.0 { ahead } else { hand }
    }

    was = hand
    angle = floor.angle_of(place_of(tab, ".skater") - goal) + 1.0
    helpers.steer_toward(tab, goal + floor.direction(angle) * 75.0, 9.0, 100ms)
  }
}

test "a review at 3:00 goes only as far as the plates that went up" {
  set_time_limit(5m)
  tab = open_muted()
  begin_from_title(tab, 77_847, bill: "Matinée")

  // On this stage, that's long enough to leave four plates in his stack.
  hound_assistant(tab, marks_of(tab), 126)
  wait(38500ms)
  expect tab.count(css(".countdown")) == 0
  wait(1s)
  expect text_of(tab, ".countdown") == "Curtain in 15"
  wait(14s)
  expect text_of(tab, ".countdown") == "Curtain in 1"
  wait(600ms)

  kept = tab.count(css(".kept"))
  expect tally_of(tab) == [kept, 4, 16 - kept]
  expect tab.texts(css(".notices dd"))[4] == (kept * 100).with_commas()
  expect numbers_in(text_of(tab, ".legend")) == [3.0, 16.0]

  // The legend's colors begin and end where her route's do.
  expect attribute(tab, ".stretch:nth-of-type(1)", "stroke") == "hsl(170 95% 66%)"
  expect attribute(tab, ".stretch:nth-of-type(14)", "stroke") == "hsl(352 95% 66%)"
  expect numbers_in(attribute(tab, ".legend i", "style")) == [170.0, 352.0]

  lines = lines_of(tab)
  expect lines.size == 15
  let_the_review_settle()
  tab.click("Rosette")
  expect tab.is_visible("At 16 plates")
  expect ["min", "max"].map(end => attribute(tab, "input", end)) == ["3", "16"]
  for plates in 3..=16 {
    tab.type(css("input"), "{plates}")
    line = lines[plates - 3]
    expect points_of(tab, ".rosette .lines path:first-child")[..line.size] == line
  }
}

// README.md gives these scores as its example.
test "on stage 7 the understudy's review is the same each time, on each bill" {
  set_time_limit(2m)
  (bill, applause, passes, figures) = each(
    ("matinee", "4,650", "119", "9"),
    ("evening", "5,030", "124", "10"),
    ("gala", "4,950", "125", "10"),
  )
  tab = open_muted(address: "/?stage=7&bill={bill}")
  tab.click("Watch the understudy")
  play_to_the_curtain(tab)
  expect text_of(tab, ".score") == "{applause} applause"
  expect tab.texts(css(".notices div"))[..3]
    == ["Correct passes {passes}", "Wrong side 0", "Figures closed {figures}"]
}
