import test_tabs { BrowserTab, css, role, wait }
import ./helpers { billing_of, open_muted, play_to_the_curtain, rings_of, text_of }

with test_tabs

const mistyped = "A stage is a number from 1 to 999,999."

// The review's words, and the pattern's lines.
fn watch_the_gala(tab: BrowserTab, typed: Str) -> (Text, List<Text>) {
  tab.type("Stage", typed)
  tab.click("Royal gala")
  tab.click("Watch the understudy")
  play_to_the_curtain(tab)
  expect text_of(tab, ".billing") == "Stage 4217 · Royal gala · The understudy"
  lines = List.filled_by(19, n => helpers.attribute(tab, ".stretch:nth-of-type({n + 1})", "d"))
  (text_of(tab, ".review"), lines)
}

test "a typed stage gives the same act after a reload, and the same poles on another bill" {
  set_time_limit(5m)
  tab = open_muted()
  first = watch_the_gala(tab, "4,217")
  tab.reload()
  expect tab.value("Stage") == ""
  expect watch_the_gala(tab, "4217") == first

  wait(1500ms)
  tab.click("Your turn")
  rings = rings_of(tab)
  expect billing_of(tab) == "Stage 4217 · Royal gala"
  for button in ["Pause", "Leave the stage", "Matinée", "Take the stage"] { tab.click(button) }
  expect rings_of(tab) == rings and rings.size == 3
  expect billing_of(tab) == "Stage 4217 · Matinée"
}

test "what isn't a stage gets a message, and begins no act" {
  tab = open_muted()
  tab.type("Stage", each("0", "1000000", "-5", "4.5", "abc", "mpg"))
  for button in ["Take the stage", "Watch the understudy"] {
    tab.click(button)
    expect tab.texts(role(:alert)) == [mistyped] and tab.is_focused("Stage")
  }

  tab.press("enter")
  expect tab.count(css(".title")) == 1 and tab.attribute("Stage", "aria-invalid") == "true"
  expect tab.attribute("Mute", "aria-pressed") == "true"
  tab.type("Stage", "")
  expect not tab.is_visible(mistyped) and tab.is_visible("A brisk pace")
}

test "the first and last stages begin, by either button or by Enter in the field" {
  (typed, stage) = each(("1", 1), (" 999,999 ", 999_999))
  button = each("Take the stage", "Watch the understudy", "")
  tab = open_muted()
  tab.type("Stage", typed)
  if button.is_empty() { tab.press("enter") } else { tab.click(button) }
  expect (tab.count(css(".theater:has(.pads)")) == 0) == (button == "Watch the understudy")
  expect billing_of(tab) == "Stage {stage} · Evening show"
}

test "the keys steer her in an act that was begun from the field" {
  tab = open_muted()
  tab.type("Stage", "4217")
  tab.press("enter")
  tab.key_down("left")
  wait(500ms)
  expect helpers.heading(tab).is_near(257.0, 4.0)
}
