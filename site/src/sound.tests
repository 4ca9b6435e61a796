import test_tabs { css, open_tab }

with test_tabs

test "the scale starts at middle C, and goes up an octave in five steps" {
  expect [0, 3, 5].map(step => note(step).to_fixed(0)) == ["262", "392", "523"]
}

test "muting works by button or key, and is remembered" {
  tab = open_tab("/")
  expect tab.attribute("Mute", "aria-pressed") == "false"
  tab.click("Mute")
  tab.reload()
  expect tab.attribute("Mute", "aria-pressed") == "true"
  tab.press("m")
  expect tab.attribute("Mute", "aria-pressed") == "false"
}

test "a real browser plays chimes and a fanfare without complaint" {
  tab = open_tab("/")
  tab.set_frame_rate(10)
  tab.click("Watch the understudy")
  expect test_tabs.becomes_true(20s, () => tab.count(css(".cheering")) == 1)
  expect tab.browser_messages().is_empty()
}

test "the mute key works in the interval too" {
  tab = open_tab("/")
  tab.click("Take the stage")
  tab.press("p")
  tab.press("m")
  expect tab.is_visible("Interval") and tab.stored(:local, "is_muted") == "true"
}
