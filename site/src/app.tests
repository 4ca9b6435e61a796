import test_tabs { css, open_tab, wait }
import ./helpers { place_of }

with test_tabs

test "the stage opens with three plates, each at 70% of full spin" {
  tab = open_tab("/")
  expect tab.count(css(".pole")) == 3
  expect tab.count(css(".gauge[stroke-dasharray='70 100']")) == 3
}

test "the understudy skates by herself, and the assistant brings a fourth plate" {
  tab = open_tab("/")
  start = place_of(tab, ".skater")
  expect tab.count(css(".stacked")) == 17
  wait(1s)
  expect (place_of(tab, ".skater") - start).length() > 100.0
  wait(8s)
  expect tab.count(css(".pole")) == 4 and tab.count(css(".stacked")) == 16
}
