import test_tabs { BrowserTab, css, open_tab, wait }
import ./helpers { numbers_in, pass_through, play_to_the_curtain, take_a_run_up, text_of }
import ./rules/act { Steering }
import ./rules/understudy

with test_tabs

test "the scale starts at middle C, and goes up an octave in five steps" {
  expect [0, 3, 5].map(step => note(step).to_fixed(0)) == ["262", "392", "523"]
}

test "muting works by button or key, and is remembered" {
  tab = open_tab("/")
  expect tab.attribute("Mute", "aria-pressed") == "false"
  tab.click("Mute")
  tab.reload()
  expect tab.attribute("Mute", "aria-pressed") == "true"
  tab.press("m")
  expect tab.attribute("Mute", "aria-pressed") == "false"
}

test "a real browser plays chimes and a fanfare without complaint" {
  tab = open_tab("/")
  tab.set_frame_rate(10)
  tab.click("Watch the understudy")
  expect test_tabs.becomes_true(20s, () => tab.count(css(".cheering")) == 1)
  expect tab.browser_messages().is_empty()
}

test "the mute key works in the interval too" {
  tab = open_tab("/")
  tab.click("Take the stage")
  tab.press("p")
  tab.press("m")
  expect tab.is_visible("Interval") and tab.stored(:local, "is_muted") == "true"
}

type Sound = chime | buzz | swish | new_plate | crash | fanfare | curtain

// Each sound is known by one of its voices.
fn sound_of(voice: Voice) -> Sound? {
  match voice.timbre {
    :tone(:sine) if voice.delay == 0.0 and voice.volume > 0.1 => :chime
    :tone(:sawtooth) if voice.pitch == 110.0 => :buzz
    :tone(:triangle) => :new_plate
    :tone(_) => none
    :hiss if voice.pitch < 1000.0 => :swish
    :hiss if voice.pitch > 4000.0 => :crash
    :hiss => if voice.seconds < 2.0 { :fanfare } else { :curtain }
  }
}

type Ear { voices: List<Voice> = [], wakings: Int = 0, is_ringing: Bool = false }

Ear is Speaker {
  fn wake(edit self) { @wakings += 1 }
  fn hush(edit self) { @is_ringing = false }

  fn play(edit self, voice: Voice) {
    @voices.push(voice)
    @is_ringing = true
  }
}

fn Ear.sounds(self) -> List<Sound> { @voices.filter_map(sound_of) }

fn Ear.count(self, sound: Sound) -> Int { @sounds().count(other => other == sound) }

// Watches the understudy until her first figure closes. A pass shows as a drop in her speed.
fn count_passes_in_a_figure(tab: BrowserTab) -> Int {
  tab.click("Watch the understudy")
  var passes = 0, last_speed = 0.0
  while tab.count(css(".cheering")) == 0 {
    wait(100ms)
    speed = numbers_in(text_of(tab, ".speed strong"))[0]
    if speed < last_speed { passes += 1 }
    last_speed = speed
  }

  passes
}

test "the title is silent, each of her passes chimes, and her figure has a fanfare"
    with Speaker = Ear {} {
  tab = open_tab("/")
  wait(20s)
  expect Speaker.voices == []
  passes = count_passes_in_a_figure(tab)
  expect passes >= 3 and Speaker.count(:chime) == passes
  expect Speaker.count(:fanfare) == 1
}

test "a page that's muted from the start makes no sound at all" with Speaker = Ear {} {
  set_time_limit(2m)
  tab = helpers.open_muted()
  wait(20s)
  expect count_passes_in_a_figure(tab) >= 3
  play_to_the_curtain(tab)
  expect Speaker.voices == [] and Speaker.wakings == 0
}

// In how many ticks of an evening show any plate falls, if the understudy steers or nobody does.
fn count_falls(stage: Int, is_understudy: Bool) -> Int {
  var act = Act(:evening, stage), falls = 0
  while not act.is_over() {
    broken = act.plates.broken.size
    _ = act.advance(if is_understudy { understudy.steering(act) } else { Steering {} })
    if act.plates.broken.size > broken { falls += 1 }
  }

  falls
}

test "a whole act makes a sound for each thing that its review counts, and then the curtain's"
    with Speaker = Ear {} {
  set_time_limit(2m)
  is_understudy = each(true, false)
  tab = open_tab("/")
  tab.click(if is_understudy { "Watch the understudy" } else { "Take the stage" })
  play_to_the_curtain(tab)
  [correct, wrong, closed, ..] = numbers_in(text_of(tab, ".notices dd")) else panic("no review")
  [_, waiting, broken] = helpers.tally_of(tab).map(count => F64(count)) else panic("no tally")
  expect (if is_understudy { closed } else { broken }) > 5.0

  stage = numbers_in(text_of(tab, ".billing"))[0].to_int() else panic("no stage")
  falls = F64(count_falls(stage, is_understudy))
  heard = Sound.all.map(sound => F64(Speaker.count(sound)))
  expect heard == [correct, wrong, 0.0, 17.0 - waiting, falls, closed, 1.0]
  expect Speaker.sounds().last() == :curtain

  // The sound is woken for each act, including one that's begun from the review.
  helpers.let_the_review_settle()
  tab.click(css(".review .primary"))
  expect Speaker.wakings == 2
}

test "the player's own pass chimes or buzzes, and her hook swishes" with Speaker = Ear {} {
  with_arrows = each(true, false)
  tab = open_tab("/")
  tab.click("Take the stage")
  tab.key_down("space")
  _ = pass_through(tab, take_a_run_up(tab), with_arrows)
  heard = Speaker.sounds().filter(sound => sound != :new_plate)
  expect heard == [if with_arrows { Sound.chime } else { Sound.buzz }, :swish]
}

test "however the page is muted in an act, nothing rings on, and it's heard again once unmuted"
    with Speaker = Ear {} {
  ways = ["button", "key", "another tab"]
  (muting, unmuting) = (ways[each(0..3)], ways[each(0..3)])
  tab = open_tab("/")
  tab.set_frame_rate(10)
  tab.click("Watch the understudy")
  expect test_tabs.becomes_true(10s, () => Speaker.is_ringing)
  for (way, is_muting) in [(muting, true), (unmuting, false)] {
    match way {
      "button" => tab.click("Mute")
      "key" => tab.press("m")
      else => tab.store(:local, "is_muted", "{is_muting}")
    }

    expect not Speaker.is_ringing
    wait(8s)
    expect Speaker.is_ringing == not is_muting
  }
}

test "the ghost's passes and figures make no sound" with Speaker = Ear {} {
  tab = open_tab("/?stage=4217")
  tab.store(:local, "ghosts", helpers.stored_after([helpers.skated(4217, :evening, seconds: 20)]))
  tab.set_frame_rate(10)
  tab.click("Take the stage")
  wait(20s)
  expect numbers_in(text_of(tab, ".lead strong"))[0] > 100.0
  expect Speaker.count(:new_plate) > 0 and Speaker.sounds().all(sound => sound == :new_plate)
}

test "the title stays silent when the act behind it ends" with Speaker = Ear {} {
  set_time_limit(2m)
  tab = open_tab("/")
  tab.set_frame_rate(10)
  wait(150s)
  expect tab.is_visible("Take the stage") and Speaker.voices == []
}
