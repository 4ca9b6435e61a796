import test_tabs { css, open_tab }

with test_tabs

test "the stage opens with three plates, each at 70% of full spin" {
  tab = open_tab("/")
  expect tab.count(css(".pole")) == 3
  expect tab.count(css(".gauge[stroke-dasharray='70 100']")) == 3
}
