import test_tabs { BrowserTab, css, wait }
import ./helpers {
  begin_from_title, open_muted, place_of, play_to_the_curtain, play_to_the_review, score_of, skated,
  stored_after, text_of,
}
import ./rules/floor { Point }
import ./rules/understudy

with test_tabs

fn open_after(acts: [Ghost]) -> BrowserTab {
  tab = open_muted()
  tab.store(:local, key, stored_after(acts))
  tab.reload()
  tab.set_frame_rate(10)
  tab
}

// Goes back to the title, and returns what the review said of the ghost.
fn leave_the_review(tab: BrowserTab) -> Text {
  said = text_of(tab, ".race")
  tab.click("Leave the stage")
  said
}

fn listed(tab: BrowserTab) -> List<Text> { tab.texts(css(".your-stages li")) }

test "her first act on a stage is listed after a reload, and choosing it sets the field and bill" {
  set_time_limit(2m)
  tab = open_muted()
  begin_from_title(tab, 4217)
  play_to_the_review(tab)
  expect leave_the_review(tab) == "Your ghost will skate here next time"
  tab.reload()
  expect tab.is_visible("Your stages") and listed(tab) == ["Stage 4217 · Evening show 500"]

  tab.click("Royal gala")
  tab.type("Stage", "abc")
  tab.press_in(css(".your-stages button"), "enter")
  expect tab.value("Stage") == "4217" and tab.attribute("Evening show", "aria-pressed") == "true"
  tab.press("enter")
  expect helpers.billing_of(tab) == "Stage 4217 · Evening show"
  play_to_the_review(tab)
  expect leave_the_review(tab) == "Level with your ghost"
}

test "the understudy's acts and abandoned ones count for nothing" {
  set_time_limit(2m)
  tab = open_muted()
  tab.set_frame_rate(10)
  begin_from_title(tab, 4217)
  for button in ["Pause", "Start a new act", "Pause", "Leave the stage"] {
    wait(1s)
    tab.click(button)
  }

  // That's long enough for the act behind the title to end.
  wait(100s)
  tab.click("Watch the understudy")
  play_to_the_review(tab)
  expect leave_the_review(tab) == ""
  expect tab.stored(:local, key) is none and not tab.is_visible("Your stages")
}

test "the twenty latest stages are kept, whether or not the act there was better" {
  set_time_limit(5m)
  first = skated(1, :evening, seconds: 10)
  tab = open_after([first] + List.filled_by(18, n => skated(n + 2, :evening)))
  said = [20, 1, 21].map(stage => {
    begin_from_title(tab, stage)
    play_to_the_review(tab)
    leave_the_review(tab)
  })

  next_time = "Your ghost will skate here next time"
  expect said == [next_time, "{first.score - 500} behind your ghost", next_time]
  tab.reload()
  stages = listed(tab).map(line => line.words().list()[1].to_int() else 0)
  expect stages == [21, 1] + List.filled_by(18, n => 20 - n)
  expect listed(tab)[1] == "Stage 1 · Evening show {first.score}"

  begin_from_title(tab, 2)
  expect not has_ghost(tab)
  for button in ["Pause", "Leave the stage"] { tab.click(button) }
  begin_from_title(tab, 1)
  wait(12s)
  expect lead_of(tab) == "−230" and first.applause_at(12 * 60) == 230
}

test "an act that can't be saved says so, and the earlier ones stay" {
  set_time_limit(2m)
  (stage, said) =
    each((8, "Your ghost couldn't be saved in this browser"), (7, "Level with your ghost"))
  tab = open_after([skated(7, :evening)])
  tab.set_storage_full(true)
  begin_from_title(tab, stage)
  play_to_the_review(tab)
  expect leave_the_review(tab) == said
  expect listed(tab) == ["Stage 7 · Evening show 500"]
  tab.reload()
  expect listed(tab) == ["Stage 7 · Evening show 500"]
}

test "a kept act that can't be read is as good as none, and the others stay" {
  set_time_limit(2m)
  tab = open_after([])
  saved = stored_after([skated(7, :evening), skated(8, :evening)])
  tab.store(:local, key, saved[..saved.size - 1000])
  tab.reload()
  expect listed(tab) == ["Stage 8 · Evening show 500"]
  begin_from_title(tab, 7)
  play_to_the_review(tab)
  expect leave_the_review(tab) == "Your ghost will skate here next time"
  expect listed(tab) == ["Stage 7 · Evening show 500", "Stage 8 · Evening show 500"]
}

test "a better act from another tab isn't overwritten, even if this one hasn't heard of it" {
  set_time_limit(2m)
  better = skated(7, :evening, seconds: 10)
  tab = open_after([])
  begin_from_title(tab, 7)
  tab.store(:local, key, stored_after([better, skated(8, :gala)]), is_heard: false)
  play_to_the_review(tab)
  expect leave_the_review(tab) == "{better.score - 500} behind your ghost"
  expect listed(tab) == ["Stage 7 · Evening show {better.score}", "Stage 8 · Royal gala 200"]
}

test "she races an act from another tab, even if this one hasn't heard of it" {
  tab = open_after([])
  tab.store(:local, key, stored_after([skated(7, :evening, until_tick: 60)]), is_heard: false)
  begin_from_title(tab, 7)
  expect has_ghost(tab)
}

test "two tabs that skate at the same time keep both acts, and each lists the other's" {
  set_time_limit(2m)
  tabs = [open_muted(), open_muted()]
  for n, tab in tabs {
    tab.set_frame_rate(10)
    begin_from_title(tab, 4217 + n)
  }

  for tab in tabs { play_to_the_review(tab) }
  for tab in tabs {
    tab.click("Leave the stage")
    expect listed(tab).sorted()
      == ["Stage 4217 · Evening show 500", "Stage 4218 · Evening show 500"]
  }
}

fn gap_to_ghost(tab: BrowserTab) -> F64 {
  (place_of(tab, ".ghost-skater") - place_of(tab, ".skater")).length()
}

fn lead_of(tab: BrowserTab) -> Text { text_of(tab, ".lead strong") }

fn has_ghost(tab: BrowserTab) -> Bool {
  expect tab.count(css(".ghost-skater")) == tab.count(css(".lead"))
  tab.count(css(".ghost-skater")) == 1
}

test "an idle act's ghost is where she is throughout, with a pause in the middle" {
  set_time_limit(5m)
  tab = open_muted()
  begin_from_title(tab, 4217)
  expect not has_ghost(tab)
  play_to_the_review(tab)
  tab.click("Leave the stage")
  tab.reload()
  tab.click(css(".your-stages button"))
  tab.click("Take the stage")

  // At this rate the frames fall between ticks.
  tab.set_frame_rate(7)
  var looks = 0
  while tab.count(css(".review")) == 0 {
    expect gap_to_ghost(tab) < 1.2 and lead_of(tab) == "Level"
    looks += 1
    if looks is 50 | 60 { tab.press("p") }
    expect tab.is_visible("Interval") == (50 <= looks < 60)
    wait(1s)
  }

  expect looks > 120 and text_of(tab, ".race") == "Level with your ghost"
}

test "there's no ghost on another bill or stage, behind the title, or for the understudy" {
  tab = open_after([skated(4217, :evening)])
  begin_from_title(tab, 4217)
  expect has_ghost(tab)
  for (stage, bill, button) in [
    (4217, "Matinée", "Take the stage"),
    (4218, "Evening show", "Take the stage"),
    (4217, "Evening show", "Watch the understudy"),
  ] {
    for step in ["Pause", "Leave the stage", bill] { tab.click(step) }
    expect not has_ghost(tab)
    begin_from_title(tab, stage, button: button)
    expect not has_ghost(tab)
  }

  for step in ["Pause", "Start a new act"] { tab.click(step) }
  expect has_ghost(tab)
}

test "a pass puts her ahead, a wrong one takes that back, and a new act has the same ghost" {
  set_time_limit(2m)
  tab = open_after([skated(4217, :evening)])
  begin_from_title(tab, 4217)

  // This circle takes her by the third pole one way, and then the other.
  wait(2s)
  tab.key_down("left")
  wait(1500ms)
  expect lead_of(tab) == "+10"
  wait(1500ms)
  tab.key_up("left")
  expect tab.count(css(".verdict.wrong")) == 1
  expect lead_of(tab) == "Level" and gap_to_ghost(tab) > 50.0

  for button in ["Pause", "Start a new act"] { tab.click(button) }
  wait(10s)
  expect gap_to_ghost(tab) < 1.2 and helpers.billing_of(tab) == "Stage 4217 · Evening show"
}

// What's on the screen at one moment, apart from the ghost.
data Glance { place: Point, applause: Int, plates: Text }

fn glance(tab: BrowserTab) -> Glance {
  gauges = List.filled_by(tab.count(css(".ring")), n => {
    "{helpers.gauge_of(tab, ".ring:nth-child({n + 1} of .ring)")}"
  })

  Glance {
    place: place_of(tab, ".skater"),
    applause: helpers.number_from(text_of(tab, ".applause strong")),
    plates: "{gauges.join(" ")} {helpers.attribute(tab, ".assistant", "transform")}",
  }
}

// Takes the stage, and looks ten times a second for 20 seconds. She may be steered meanwhile.
fn watch(tab: BrowserTab, look: fn(Int)) {
  tab.reload()
  tab.set_frame_rate(10)
  begin_from_title(tab, 4217)
  for tenth in 0..200 {
    look(tenth)
    wait(100ms)
  }
}

// The key to hold in each half second. She wins a star, loses it, and wins it back.
const turns = "....LLLLLLL.LL.L"

fn weave(tab: BrowserTab, tenth: Int) {
  if tenth % 5 != 0 { return }
  for (letter, arrow) in [(u8('L'), "left"), (u8('R'), "right")] {
    was_down = tenth > 0 and turns.bytes.get(tenth / 5 - 1) == letter
    is_down = turns.bytes.get(tenth / 5) == letter
    if is_down and not was_down { tab.key_down(arrow) }
    if was_down and not is_down { tab.key_up(arrow) }
  }
}

test "a better act becomes the ghost, which skates as she did and changes nothing in the next" {
  set_time_limit(5m)
  tab = open_muted()
  var idle = List<Glance>(), better = List<Glance>()
  watch(tab, _ => idle.push(glance(tab)))
  play_to_the_review(tab)
  tab.click("Leave the stage")

  watch(tab, tenth => {
    better.push(glance(tab))
    expect (place_of(tab, ".ghost-skater") - idle[tenth].place).length() < 1.2
    weave(tab, tenth)
  })

  play_to_the_curtain(tab)
  score = score_of(tab)
  expect score > 500 and text_of(tab, ".race") == "{score - 500} ahead of your ghost"
  expect [30, 35, 55, 80].map(tenth => better[tenth].applause) == [0, 10, 0, 10]

  watch(tab, tenth => {
    expect glance(tab) == idle[tenth]
    was = better[tenth]
    expect (place_of(tab, ".ghost-skater") - was.place).length() < 1.2
    expect lead_of(tab) == if was.applause == 0 { "Level" } else { "−{was.applause}" }
  })

  play_to_the_review(tab)
  expect leave_the_review(tab) == "{score - 500} behind your ghost"
  expect listed(tab) == ["Stage 4217 · Evening show {score}"]
}

test "the ghost leaves when its own act ended, and its last applause stands" {
  set_time_limit(2m)
  short = skated(4217, :evening, seconds: 10, until_tick: 12 * 60)
  tab = open_after([short])
  begin_from_title(tab, 4217)
  wait(11900ms)
  expect has_ghost(tab) and short.score > 0
  for _ in 0..2 {
    wait(300ms)
    expect tab.count(css(".ghost-skater")) == 0 and lead_of(tab) == "−{short.score}"
  }
}

test "G hides the ghost and its readout for later acts too, and it comes back in step" {
  set_time_limit(5m)
  tab = open_after([skated(4217, :evening, seconds: 40)])
  begin_from_title(tab, 4217)
  expect has_ghost(tab)
  tab.key_down("g")
  tab.key_repeat("g")
  tab.key_up("g")
  expect not has_ghost(tab)

  tab.reload()
  begin_from_title(tab, 4217)
  wait(30s)
  expect not has_ghost(tab)
  tab.press("g")

  var kept_act = Act(:evening, 4217)
  for _ in 0..30 * 60 { _ = kept_act.advance(understudy.steering(kept_act)) }
  expect (place_of(tab, ".ghost-skater") - kept_act.skater.position).length() < 5.0
  expect lead_of(tab) == "−{kept_act.applause()}"
}

test "the interval hides and shows the ghost, and an act is kept and compared while it's hidden" {
  set_time_limit(2m)
  tab = open_after([skated(4217, :evening, until_tick: 60)])
  begin_from_title(tab, 4217)
  tab.click("Pause")
  tab.click("Hide the ghost")
  expect not has_ghost(tab)
  tab.click("Show the ghost")
  expect has_ghost(tab)
  tab.press("g")
  expect not has_ghost(tab) and tab.is_visible("Show the ghost")
  tab.click("Skate on")
  play_to_the_review(tab)
  expect leave_the_review(tab) == "500 ahead of your ghost"
  expect listed(tab) == ["Stage 4217 · Evening show 500"]
    and tab.has_text(css(".title"), "shows the ghost")
}
