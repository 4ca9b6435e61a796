import test_tabs { wait }
import ./helpers { on_stage, play_to_the_curtain, tally_of, text_of }

with test_tabs

test "the ringmaster speaks as the sixth, tenth and twentieth plates go up" {
  set_time_limit(2m)
  tab = on_stage(address: "/?stage=4217&bill=matinee")
  tab.set_frame_rate(10)
  for (raised, said) in [
    (6, "Hook a pole when you need a tighter turn."),
    (10, "That's ten. Your figure has to grow!"),
    (20, "The last plate is up. Keep them going!"),
  ] {
    while tally_of(tab)[1] > 20 - raised {
      expect text_of(tab, ".ringmaster span") != said
      wait(100ms)
    }

    expect text_of(tab, ".ringmaster span") == said
  }

  play_to_the_curtain(tab)
  expect text_of(tab, ".review h1") == "A smashing time"
  expect text_of(tab, ".score") == "1,000 applause"
}
