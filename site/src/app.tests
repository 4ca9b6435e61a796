import test_tabs { css, open_tab, wait }
import ./helpers { on_stage, place_of }

with test_tabs

test "the understudy is already skating behind the title" {
  tab = open_tab("/")
  expect tab.texts(css("h1")) == ["Skating among the Plates"]
  expect tab.count(css(".pole")) > 6
  start = place_of(tab, ".skater")
  wait(300ms)
  expect (place_of(tab, ".skater") - start).length() > 30.0
}

test "an act opens with three plates, each at 70% of full spin" {
  tab = on_stage()
  expect tab.count(css(".pole")) == 3
  expect tab.count(css(".gauge[stroke-dasharray='70 100']")) == 3
}

test "the assistant brings a fourth plate from his stack" {
  tab = on_stage()
  expect tab.count(css(".stacked")) == 17
  wait(9s)
  expect tab.count(css(".pole")) == 4 and tab.count(css(".stacked")) == 16
}

test "plates run down faster on a harder bill" {
  (bill, left) = each(("Matinée", 65), ("Evening show", 62), ("Royal gala", 56))
  tab = open_tab("/")
  tab.click(bill)
  tab.click("Take the stage")
  wait(5s)
  expect tab.count(css(".gauge[stroke-dasharray='{left} 100']")) == 3
}
