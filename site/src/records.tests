import test_tabs { css }
import ./helpers { open_muted, play_to_the_curtain, text_of }

with test_tabs

// An act in which nobody holds the assistant up is over by now.
const usual_length = 140s

test "a first score is a best, and is kept for its own bill" {
  set_time_limit(2m)
  tab = open_muted()
  tab.click("Matinée")
  tab.click("Take the stage")
  play_to_the_curtain(tab, within: usual_length)
  score = text_of(tab, ".score strong")
  expect text_of(tab, ".aside") == "A new best!"

  tab.reload()
  expect text_of(tab, ".aside") == "A brisk pace"
  tab.click("Matinée")
  expect text_of(tab, ".aside") == "A gentle pace · Your best is {score}"
}

test "a better score replaces its bill's best and no other, and the review counts a wrong pass" {
  set_time_limit(2m)
  tab = open_muted()
  tab.store(:local, "records", `{"applause":{"evening":99,"gala":50}}`)
  helpers.begin_from_title(tab, 77_988)
  _ = helpers.pass_through(tab, helpers.take_a_run_up(tab), false)
  play_to_the_curtain(tab, within: usual_length)
  expect tab.texts(css(".notices dd"))[..2] == ["0", "1"]
  score = text_of(tab, ".score strong")
  expect text_of(tab, ".aside") == "A new best!"

  tab.reload()
  expect text_of(tab, ".aside") == "A brisk pace · Your best is {score}"
  tab.click("Royal gala")
  expect text_of(tab, ".aside") == "Flat out · Your best is 50"
}

test "the understudy's score isn't the player's" {
  set_time_limit(2m)
  tab = open_muted()
  tab.store(:local, "records", `{"applause":{"evening":2500}}`)
  tab.click("Watch the understudy")
  play_to_the_curtain(tab, within: usual_length)
  expect text_of(tab, ".aside") == "Your best is 2,500"
}

test "a better score from another tab isn't overwritten, even if this one hasn't heard of it" {
  set_time_limit(2m)
  tab = open_muted()
  tab.store(:local, "records", `{"applause":{"evening":2500}}`, is_heard: false)
  tab.click("Take the stage")
  play_to_the_curtain(tab, within: usual_length)
  expect text_of(tab, ".aside") == "Your best is 2,500"
}

test "records that can't be read are as good as none" {
  tab = open_muted()
  tab.store(:local, "records", "smashed")
  tab.reload()
  expect text_of(tab, ".aside") == "A brisk pace"
}
