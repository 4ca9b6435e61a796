const out_of_the_way = Spot { x: 540, y: 540 }

fn work(edit assistant: Assistant, edit set: Plates, skater_spot: Spot, seconds: Int) {
  for _ in 0..seconds * ticks_per_second { _ = assistant.advance(edit set, skater_spot) }
}

test "there's room for all twenty at once, each farther out than the last" (seed: Int) {
  assistant = Assistant(seed)
  var set = Plates(), last_distance = 0.0
  for _ in 0..20 {
    mark = assistant.free_mark(set) else panic("there's no room")
    expect set.raise(mark.spot, mark.side, out_of_the_way)
    expect mark.spot.point().length() > last_distance
    last_distance = mark.spot.point().length()
  }

  expect set.spinning.size == 20 and assistant.free_mark(set) is none
}

test "he waits for as long as she's on his mark, and no longer" {
  var assistant = Assistant(1), set = Plates()
  mark = assistant.free_mark(set) else panic("there's no room")
  work(edit assistant, edit set, mark.spot, 30)
  expect set.waiting == 20
  expect assistant.advance(edit set, out_of_the_way)
  expect set.spinning.map(plate => plate.spot) == [mark.spot]
}

test "he fills the gap that a fallen plate leaves" {
  var assistant = Assistant(1), set = Plates()
  work(edit assistant, edit set, out_of_the_way, 6)
  for _ in 0..2 { set.slow_down(60_000) }
  fallen = set.drop_stopped() else panic("no plate fell")
  expect assistant.free_mark(set)?.spot == fallen.spot
}
