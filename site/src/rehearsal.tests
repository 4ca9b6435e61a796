// Rehearsing the ending, from the title's button to the review.
import test_tabs { BrowserTab, css, wait }
import ./helpers {
  attribute, begin_from_title, billing_of, gauge_of, open_muted, play_to_the_review, rings_of,
  score_of, tally_of, text_of,
}

with test_tabs

fn rehearsing(stage: Int, bill: Str) -> BrowserTab {
  tab = open_muted()
  begin_from_title(tab, stage, bill: bill, button: "Rehearse the ending")
  tab
}

test "a rehearsal opens with the sixteen plates that go up first for the understudy" {
  set_time_limit(2m)
  tab = rehearsing(4217, "Evening show")
  expect tally_of(tab) == [16, 4, 0] and text_of(tab, ".applause strong") == "0"
  expect text_of(tab, ".figure strong") == "★ 0 of 16"
  for n in 1..=16 {
    expect gauge_of(tab, ".ring:nth-child({n} of .ring)") == 70.0
  }

  rings = rings_of(tab)
  expect billing_of(tab) == "Stage 4217 · Evening show · Rehearsal"

  for button in ["Pause", "Leave the stage", "Watch the understudy"] { tab.click(button) }
  tab.set_frame_rate(10)
  while tab.count(css(".ring")) < 16 { wait(1s) }
  expect rings_of(tab) == rings
}

test "with the field empty, a rehearsal's stage is drawn by chance" {
  tab = open_muted()
  billings = List.filled_by(2, _ => {
    tab.click("Rehearse the ending")
    expect tally_of(tab) == [16, 4, 0]
    billing = billing_of(tab)
    for button in ["Pause", "Leave the stage"] { tab.click(button) }
    billing
  })

  expect billings[0] != billings[1]
}

test "with a mistake in the field, no rehearsal begins" {
  tab = open_muted()
  tab.type("Stage", "abc")
  tab.click("Rehearse the ending")
  expect text_of(tab, ".problem") == "A stage is a number from 1 to 999,999."
  expect tab.is_focused("Stage") and tab.count(css(".readout")) == 0
}

test "a new act from a rehearsal's interval is a rehearsal, and one from the title is whole" {
  tab = rehearsing(4217, "Evening show")
  wait(4s)
  expect text_of(tab, ".applause strong") != "0"
  for button in ["Pause", "Start a new act"] { tab.click(button) }
  expect tally_of(tab) == [16, 4, 0] and text_of(tab, ".applause strong") == "0"
  expect billing_of(tab) == "Stage 4217 · Evening show · Rehearsal"

  for button in ["Pause", "Leave the stage", "Take the stage"] { tab.click(button) }
  expect tally_of(tab) == [3, 17, 0] and billing_of(tab) == "Stage 4217 · Evening show"
}

fn all_that_is_kept(tab: BrowserTab) -> List<Text?> {
  [tab.stored(:local, "records"), tab.stored(:local, "ghosts")]
}

test "a rehearsal has no ghost, and changes no best and no stage in the list, though it earns more" {
  set_time_limit(5m)
  tab = open_muted()
  for stage in [4217, 1] {
    begin_from_title(tab, stage, bill: "Matinée")
    play_to_the_review(tab)
    expect score_of(tab) == 1000
    tab.click("Leave the stage")
  }

  kept = all_that_is_kept(tab)
  expect kept.all(text => text is not none)
  begin_from_title(tab, 4217, bill: "Matinée", button: "Rehearse the ending")
  wait(1s)
  expect tab.count(css(":is(.ghost-skater, .lead)")) == 0
  play_to_the_review(tab)
  expect score_of(tab) > 1000 and all_that_is_kept(tab) == kept
  expect not tab.screen().contains("best") and not tab.screen().contains("ghost")

  tab.reload()
  tab.click("Matinée")
  expect text_of(tab, ".aside") == "A gentle pace · Your best is 1,000"
  expect tab.texts(css(".your-stages li"))
    == ["Stage 1 · Matinée 1,000", "Stage 4217 · Matinée 1,000"]
}

test "a first rehearsal isn't kept either, even just after an act that was abandoned" {
  set_time_limit(2m)
  tab = helpers.on_stage()
  wait(1s)
  for button in ["Pause", "Leave the stage", "Rehearse the ending"] { tab.click(button) }
  play_to_the_review(tab)
  expect score_of(tab) > 0 and all_that_is_kept(tab).all(text => text is none)
}

test "a rehearsal's review has its own headline, and a legend and rosettes from sixteen plates" {
  set_time_limit(2m)
  tab = rehearsing(4217, "Royal gala")
  play_to_the_review(tab)
  expect text_of(tab, ".review h1") == "End of the rehearsal"
  expect text_of(tab, ".billing") == "Stage 4217 · Royal gala · Rehearsal"
  expect helpers.numbers_in(text_of(tab, ".legend")) == [16.0, 20.0]

  // The legend's colors run from the first stretch's to the last's. The sixth line is the way home.
  hues =
    [1, 5].map(n => helpers.numbers_in(attribute(tab, ".stretch:nth-of-type({n})", "stroke"))[0])
  expect helpers.numbers_in(attribute(tab, ".legend i", "style").replace("-", " ")) == hues
  expect tab.count(css(".stretch")) == 6

  tab.click("Rosette")
  expect ["min", "max"].map(name => attribute(tab, ".legend input", name)) == ["16", "20"]
  for plates in 16..=20 {
    tab.type(css("input"), "{plates}")
    expect tab.is_visible("At {plates} plates") and tab.count(css(".rosette .lines path")) == 12
  }
}

test "an idle rehearsal's first crash is announced, and its link is to the stage and bill alone" {
  set_time_limit(2m)
  tab = rehearsing(4217, "Royal gala")
  tab.set_frame_rate(10)
  while tally_of(tab)[2] == 0 { wait(100ms) }
  expect text_of(tab, ".ringmaster span") == "Crash! That's 1 plate broken."

  play_to_the_review(tab)
  expect score_of(tab) == 310
  tab.click("Copy the link")
  link = tab.copied() else panic("nothing was copied")
  expect link.ends_with("/?stage=4217&bill=gala") and not link.contains("rehears")
}

test "a rehearsal's review offers another, on the same stage or a new one" {
  set_time_limit(2m)
  (button, is_same) = each(("Skate again", true), ("A new stage", false))
  tab = rehearsing(4217, "Royal gala")
  play_to_the_review(tab)
  tab.click(button)
  expect tally_of(tab) == [16, 4, 0] and billing_of(tab).ends_with(" · Royal gala · Rehearsal")
  expect billing_of(tab).starts_with("Stage 4217 ") == is_same
}

test "the reviews lead from a rehearsal to the whole act and her ghost, and back" {
  set_time_limit(5m)
  tab = open_muted()
  tab.store(:local, "ghosts", helpers.stored_after([helpers.skated(4217, :matinee)]))
  begin_from_title(tab, 4217, bill: "Matinée", button: "Rehearse the ending")
  play_to_the_review(tab)
  expect not tab.is_visible("Rehearse the ending")

  tab.click("Skate the whole act")
  expect tally_of(tab) == [3, 17, 0] and billing_of(tab) == "Stage 4217 · Matinée"
  expect tab.count(css(":is(.ghost-skater, .lead)")) == 2
  play_to_the_review(tab)
  expect score_of(tab) == 1000 and text_of(tab, ".race") == "Level with your ghost"
  expect text_of(tab, ".aside") == "A new best!" and not tab.is_visible("Skate the whole act")

  tab.click("Rehearse the ending")
  expect tally_of(tab) == [16, 4, 0] and tab.count(css(":is(.ghost-skater, .lead)")) == 0
  expect billing_of(tab) == "Stage 4217 · Matinée · Rehearsal"
  play_to_the_review(tab)
  expect tab.count(css(":is(.aside, .race)")) == 0
}

// How many degrees she turns in half a second, with the left arrow held or with nothing.
fn turn_of(tab: BrowserTab, is_steered: Bool) -> F64 {
  before = helpers.heading(tab)
  if is_steered { tab.key_down("left") }
  wait(500ms)
  if is_steered { tab.key_up("left") }
  (helpers.heading(tab) - before + 180.0).floor_mod(360.0) - 180.0
}

test "the understudy earns what she always did, and the rehearsal after her is the player's" {
  set_time_limit(2m)
  tab = open_muted()
  begin_from_title(tab, 4217, bill: "Royal gala", button: "Watch the understudy")
  play_to_the_review(tab)
  expect score_of(tab) == 4890

  tab.click("Rehearse the ending")
  expect tally_of(tab) == [16, 4, 0]
  expect turn_of(tab, false) == 0.0 and turn_of(tab, true) < -60.0
  expect billing_of(tab) == "Stage 4217 · Royal gala · Rehearsal"
}

fn tab_to_and_press(tab: BrowserTab, button: Str, key: Str) {
  for _ in 0..12 {
    if tab.is_focused(button) { return tab.press(key) }
    tab.press("tab")
  }

  panic("Tab never reaches {button}")
}

test "the keys alone lead to a rehearsal, steer it, and lead on to the whole act and back" {
  set_time_limit(5m)
  key = each("enter", "space")
  tab = open_muted(address: "/?stage=4217&bill=gala")
  tab_to_and_press(tab, "Rehearse the ending", key)
  expect tally_of(tab) == [16, 4, 0] and turn_of(tab, true) < -60.0
  play_to_the_review(tab)
  tab_to_and_press(tab, "Skate the whole act", key)
  expect billing_of(tab) == "Stage 4217 · Royal gala"
  play_to_the_review(tab)
  tab_to_and_press(tab, "Rehearse the ending", key)
  expect billing_of(tab) == "Stage 4217 · Royal gala · Rehearsal"
}
