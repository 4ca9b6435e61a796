import test_tabs { BrowserTab, css, wait }
import ./helpers { open_muted, play_to_the_curtain, text_of }
import ./rules/act { Bill, Steering }
import ./rules/understudy

with test_tabs

// A whole act, which the understudy steers for its first `seconds`, and nobody after that.
fn skated(stage: Int, bill: Bill, seconds: Int = 0) -> Ghost {
  booked = Booking { stage, bill }
  var show = booked.opening(), made = Ghost(booked)
  while not show.is_over() {
    _ = show.advance(
      if show.ticks < seconds * 60 { understudy.steering(show) } else { Steering {} }
    )
    made.follow(show)
  }

  made
}

// What the browser would have after these acts were finished, in this order.
fn stored_after(acts: [Ghost]) -> Text {
  var all = Repertoire.read("")
  for finished in acts { _ = all.add(finished) }
  all.text()
}

fn open_after(acts: [Ghost]) -> BrowserTab {
  tab = open_muted()
  tab.store(:local, key, stored_after(acts))
  tab.reload()
  tab.set_frame_rate(10)
  tab
}

fn take_stage(tab: BrowserTab, stage: Int) {
  tab.type("Stage", "{stage}")
  tab.click("Take the stage")
}

// Lets the act run out, goes back to the title, and returns what the review said of the ghost.
fn finish_act(tab: BrowserTab) -> Text {
  play_to_the_curtain(tab)
  said = text_of(tab, ".race")
  wait(1500ms)
  tab.click("Leave the stage")
  said
}

fn listed(tab: BrowserTab) -> List<Text> { tab.texts(css(".your-stages li")) }

test "her first act on a stage is listed after a reload, and choosing it sets the field and bill" {
  set_time_limit(2m)
  tab = open_muted()
  take_stage(tab, 4217)
  expect finish_act(tab) == "Your ghost will skate here next time"
  tab.reload()
  expect tab.is_visible("Your stages") and listed(tab) == ["Stage 4217 · Evening show 500"]

  tab.click("Royal gala")
  tab.type("Stage", "abc")
  tab.press_in(css(".your-stages button"), "enter")
  expect tab.value("Stage") == "4217" and tab.attribute("Evening show", "aria-pressed") == "true"
  tab.press("enter")
  expect helpers.billing_of(tab) == "Stage 4217 · Evening show"
  expect finish_act(tab) == "Level with your ghost"
}

test "the understudy's acts and abandoned ones count for nothing" {
  set_time_limit(2m)
  tab = open_muted()
  tab.set_frame_rate(10)
  take_stage(tab, 4217)
  for button in ["Pause", "Start a new act", "Pause", "Leave the stage"] {
    wait(1s)
    tab.click(button)
  }

  // That's long enough for the act behind the title to end.
  wait(100s)
  tab.click("Watch the understudy")
  expect finish_act(tab) == ""
  expect tab.stored(:local, key) is none and not tab.is_visible("Your stages")
}

test "the twenty latest stages are kept, whether or not the act there was better" {
  set_time_limit(5m)
  first = skated(1, :evening, seconds: 10)
  tab = open_after([first] + List.filled_by(18, n => skated(n + 2, :evening)))
  said = [20, 1, 21].map(stage => {
    take_stage(tab, stage)
    finish_act(tab)
  })

  next_time = "Your ghost will skate here next time"
  expect said == [next_time, "{first.score - 500} behind your ghost", next_time]
  tab.reload()
  stages = listed(tab).map(line => line.words().list()[1].to_int() else 0)
  expect stages == [21, 1] + List.filled_by(18, n => 20 - n)
  expect listed(tab)[1] == "Stage 1 · Evening show {first.score}"
}

test "an act that can't be saved says so, and the earlier ones stay" {
  set_time_limit(2m)
  (stage, said) =
    each((8, "Your ghost couldn't be saved in this browser"), (7, "Level with your ghost"))
  tab = open_after([skated(7, :evening)])
  tab.set_storage_full(true)
  take_stage(tab, stage)
  expect finish_act(tab) == said
  expect listed(tab) == ["Stage 7 · Evening show 500"]
  tab.reload()
  expect listed(tab) == ["Stage 7 · Evening show 500"]
}

test "a kept act that can't be read is as good as none, and the others stay" {
  set_time_limit(2m)
  tab = open_after([])
  saved = stored_after([skated(7, :evening), skated(8, :evening)])
  tab.store(:local, key, saved[..saved.size - 1000])
  tab.reload()
  expect listed(tab) == ["Stage 8 · Evening show 500"]
  take_stage(tab, 7)
  expect finish_act(tab) == "Your ghost will skate here next time"
  expect listed(tab) == ["Stage 7 · Evening show 500", "Stage 8 · Evening show 500"]
}

test "a better act from another tab isn't overwritten, even if this one hasn't heard of it" {
  set_time_limit(2m)
  better = skated(7, :evening, seconds: 10)
  tab = open_after([])
  take_stage(tab, 7)
  tab.store(:local, key, stored_after([better, skated(8, :gala)]), is_heard: false)
  expect finish_act(tab) == "{better.score - 500} behind your ghost"
  expect listed(tab) == ["Stage 7 · Evening show {better.score}", "Stage 8 · Royal gala 200"]
}

test "two tabs that skate at the same time keep both acts, and each lists the other's" {
  set_time_limit(2m)
  tabs = [open_muted(), open_muted()]
  for n, tab in tabs {
    tab.set_frame_rate(10)
    take_stage(tab, 4217 + n)
  }

  for tab in tabs {
    while tab.count(css(".review")) == 0 { wait(1s) }
  }

  wait(1500ms)
  for tab in tabs {
    tab.click("Leave the stage")
    expect listed(tab).sorted()
      == ["Stage 4217 · Evening show 500", "Stage 4218 · Evening show 500"]
  }
}
