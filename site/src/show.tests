import test_tabs
import ./helpers {
  billing_of, let_the_review_settle, on_stage, open_muted, play_to_the_curtain, rings_of, text_of,
}

with test_tabs

test "a new act from the interval keeps the stage and bill, and one from the title is drawn afresh" {
  tab = on_stage()
  (rings, billing) = (rings_of(tab), billing_of(tab))
  expect billing.starts_with("Stage ") and billing.ends_with(" · Evening show")
  for button in ["Pause", "Start a new act"] { tab.click(button) }
  expect rings_of(tab) == rings and billing_of(tab) == billing

  for button in ["Pause", "Leave the stage", "Take the stage"] { tab.click(button) }
  expect rings_of(tab) != rings and billing_of(tab) != billing
}

test "the review gives the stage, and offers it again or a different one" {
  set_time_limit(2m)
  (button, is_same) = each(("Skate again", true), ("A new stage", false))
  tab = open_muted()
  tab.click("Royal gala")
  if not is_same { tab.type("Stage", "4217") }
  tab.click("Take the stage")
  (rings, billing) = (rings_of(tab), billing_of(tab))
  play_to_the_curtain(tab)
  expect text_of(tab, ".billing") == billing
  let_the_review_settle()
  tab.click(button)
  expect (rings_of(tab) == rings) == is_same and (billing_of(tab) == billing) == is_same
  expect billing_of(tab).ends_with(" · Royal gala")
}
