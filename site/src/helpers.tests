// Reads the picture back, so that page tests can see what a player sees.
import test_tabs { BrowserTab, css, open_tab }
import ./rules/stage { Point }

pub fn attribute(tab: BrowserTab, selector: Str, name: Str) -> Text {
  tab.attribute(css(selector), name) else panic("{selector} has no {name}")
}

// The numbers in a transform or a path, in order.
pub fn numbers_in(text: Str) -> List<F64> {
  var spaced = ""
  for c in text.bytes {
    spaced.push(if c is '0'..='9' | '.' | '-' { c } else { ' ' })
  }

  spaced.split(' ').list().filter_map(word => word.to_float())
}

// Where something stands on the floor, going by its transform.
pub fn place_of(tab: BrowserTab, selector: Str) -> Point {
  numbers = numbers_in(attribute(tab, selector, "transform"))
  Point { x: numbers[0], y: numbers[1] / 0.66 }
}

// The way that she's heading, in degrees clockwise from the audience's right.
pub fn heading(tab: BrowserTab) -> F64 { numbers_in(attribute(tab, ".heading", "transform"))[0] }

pub fn on_stage() -> BrowserTab {
  tab = open_tab("/")
  tab.click("Take the stage")
  tab
}

pub fn text_of(tab: BrowserTab, selector: Str) -> Text { tab.texts(css(selector)).join(" | ") }
