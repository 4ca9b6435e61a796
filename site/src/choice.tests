import test_tabs { BrowserTab, css, role, wait }
import ./copier { Copier }
import ./helpers {
  billing_of, open_muted, play_to_the_curtain, play_to_the_review, rings_of, text_of,
}

with test_tabs

const mistyped = "A stage is a number from 1 to 999,999."

// The review's words, and the pattern's lines.
fn watch_the_gala(tab: BrowserTab, typed: Str) -> (Text, List<Text>) {
  tab.type("Stage", typed)
  tab.click("Royal gala")
  tab.click("Watch the understudy")
  play_to_the_curtain(tab)
  expect text_of(tab, ".billing") == "Stage 4217 · Royal gala · The understudy"
  lines = List.filled_by(19, n => helpers.attribute(tab, ".stretch:nth-of-type({n + 1})", "d"))
  (text_of(tab, ".review"), lines)
}

test "a typed stage gives the same act after a reload, and the same poles on another bill" {
  set_time_limit(5m)
  tab = open_muted()
  first = watch_the_gala(tab, "4,217")
  tab.reload()
  expect tab.value("Stage") == ""
  expect watch_the_gala(tab, "4217") == first

  helpers.let_the_review_settle()
  tab.click("Your turn")
  rings = rings_of(tab)
  expect billing_of(tab) == "Stage 4217 · Royal gala" and tab.count(css(".ghost-skater")) == 0
  for button in ["Pause", "Leave the stage"] { tab.click(button) }
  expect tab.count(css(".your-stages")) == 0
  for button in ["Matinée", "Take the stage"] { tab.click(button) }
  expect rings_of(tab) == rings and rings.size == 3
  expect billing_of(tab) == "Stage 4217 · Matinée"
}

test "what isn't a stage gets a message, and begins no act" {
  tab = open_muted()
  tab.type("Stage", each("0", "1000000", "-5", "4.5", "abc", "mpg"))
  for button in ["Take the stage", "Watch the understudy"] {
    tab.click(button)
    expect tab.texts(role(:alert)) == [mistyped] and tab.is_focused("Stage")
  }

  tab.press("enter")
  expect tab.count(css(".title")) == 1 and tab.attribute("Stage", "aria-invalid") == "true"
  expect tab.attribute("Mute", "aria-pressed") == "true"
  tab.type("Stage", "")
  expect not tab.is_visible(mistyped) and tab.is_visible("A brisk pace")
}

test "the first and last stages begin, by either button or by Enter in the field" {
  (typed, stage) = each(("1", 1), (" 999,999 ", 999_999))
  button = each("Take the stage", "Watch the understudy", "")
  tab = open_muted()
  tab.type("Stage", typed)
  if button.is_empty() { tab.press("enter") } else { tab.click(button) }
  expect (tab.count(css(".theater:has(.pads)")) == 0) == (button == "Watch the understudy")
  expect billing_of(tab) == "Stage {stage} · Evening show"
}

test "the keys steer her in an act that was begun from the field" {
  tab = open_muted()
  tab.type("Stage", "4217")
  tab.press("enter")
  tab.key_down("left")
  wait(500ms)
  expect helpers.heading(tab).is_near(257.0, 4.0)
}

fn chosen_bill(tab: BrowserTab) -> Text { text_of(tab, ".segmented [aria-pressed='true']") }

test "a link chooses its stage and bill, and a bad part is ignored, with a message" {
  (query, stage, billed, complaint) = each(
    ("stage=4217&bill=gala", "4217", "Royal gala", ""),
    ("bill=matinee&from=ada&stage=4,217", "4217", "Matinée", ""),
    ("stage=1", "1", "Evening show", ""),
    ("bill=gala", "", "Royal gala", ""),
    ("stage=4217&bill=opera", "4217", "Evening show", "The link's bad bill was ignored."),
    ("stage=0&bill=gala", "", "Royal gala", "The link's bad stage was ignored."),
    ("stage=%FF%&bill=gala", "", "Royal gala", "The link's bad stage was ignored."),
    ("stage=&bill=", "", "Evening show", "The link's bad stage and bill were ignored."),
  )
  tab = open_muted(address: "/?{query}")
  expect tab.value("Stage") == stage and chosen_bill(tab) == billed
  expect text_of(tab, ".problem") == complaint
  tab.press("enter")
  billing = billing_of(tab)
  expect billing.starts_with("Stage {stage}") and billing.ends_with(billed)
  for button in ["Pause", "Leave the stage"] { tab.click(button) }
  expect tab.count(css(".problem")) == 0
}

test "a link's message goes once a stage or a bill is chosen" {
  tab = open_muted(address: "/?stage=abc")
  if each(true, false) { tab.type("Stage", "7") } else { tab.click("Evening show") }
  expect text_of(tab, ".aside") == "A brisk pace"
}

test "the title keeps a link's choice through a new stage, and G there is remembered" {
  set_time_limit(2m)
  tab = helpers.on_stage(address: "/?stage=4217&bill=gala")
  play_to_the_review(tab)
  for button in ["A new stage", "Pause", "Leave the stage"] { tab.click(button) }
  expect tab.value("Stage") == "4217" and chosen_bill(tab) == "Royal gala"
  expect text_of(tab, ".for-keys").ends_with("G hides the ghost")

  tab.press("g")
  expect tab.stored(:local, "is_ghost_hidden") == "true"
  tab.reload()
  expect text_of(tab, ".for-keys").ends_with("G shows the ghost")
  expect text_of(tab, ".your-stages li") == "Stage 4217 · Royal gala 200"
}

fn copy_the_link(tab: BrowserTab) {
  play_to_the_review(tab)
  tab.press_in("Copy the link", "enter")
}

test "the review copies a link to the stage that was skated, which a friend can open" {
  set_time_limit(2m)
  tab = open_muted(address: "/?bill=matinee&from=ada#top")
  tab.click("Royal gala")
  tab.click("Take the stage")
  (rings, billing) = (rings_of(tab), billing_of(tab))
  copy_the_link(tab)
  link = tab.copied() else panic("nothing was copied")
  query = "/?stage={billing.words().list()[1]}&bill=gala"
  expect link.starts_with("http") and link.ends_with(query) and link.split('/').list().size == 4
  expect tab.is_visible("Copied") and tab.count(css("textarea")) == 0

  friend = test_tabs.open_tab(query, browser: "friend")
  friend.click("Mute")
  friend.click("Take the stage")
  expect rings_of(friend) == rings and billing_of(friend) == billing
}

data Refusing {}

Refusing is Copier {
  fn write(self, _text: Str) -> Copier.write { :refused }
}

test "a link that can't be copied is shown, ready to copy by hand" with Copier = Refusing {} {
  set_time_limit(5m)
  tab = open_muted(address: "/?stage=4217&bill=gala")
  tab.resize(360, 560)
  tab.click("Take the stage")
  copy_the_link(tab)
  link = tab.value(css("textarea"))
  expect link.starts_with("http") and link.ends_with("/?stage=4217&bill=gala")
  expect tab.is_focused(css("textarea")) and not tab.is_visible("Copied")
  box = tab.bounding_box(css("textarea"))
  expect box.y + box.height <= tab.bounding_box(css(".more")).y
}
