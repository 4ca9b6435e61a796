const out_of_the_way = Spot { x: 540, y: 540 }

fn work(edit assistant: Assistant, edit set: Plates, skater_spot: Spot, seconds: Int) {
  for _ in 0..seconds * ticks_per_second { _ = assistant.advance(edit set, skater_spot) }
}

test "there's room for all twenty at once, each farther out than the last" (stage: Int) {
  assistant = Assistant(stage)
  var set = Plates(), last_distance = 0.0
  for _ in 0..20 {
    mark = assistant.free_mark(set) else panic("there's no room")
    expect set.raise(mark.spot, mark.side, out_of_the_way)
    expect mark.spot.point().length() > last_distance
    last_distance = mark.spot.point().length()
  }

  expect set.spinning.size == 20 and assistant.free_mark(set) is none
}

// He has just reached his first mark, and she's on it.
fn kept_waiting(edit set: Plates) -> (Assistant, Spot) {
  var assistant = Assistant(1)
  mark = assistant.free_mark(set) else panic("there's no room")
  while assistant.position != mark.spot.point() + elbow_room {
    expect not assistant.advance(edit set, mark.spot)
  }

  (assistant, mark.spot)
}

test "he waits while she's on his mark, and no longer, for up to three seconds" {
  var set = Plates()
  var (assistant, spot) = kept_waiting(edit set)
  for _ in 1..each(1, 120, 180) { expect not assistant.advance(edit set, spot) }
  expect assistant.advance(edit set, out_of_the_way)
  expect set.spinning.map(plate => plate.spot) == [spot]
}

test "after three seconds he takes the pole to the next mark, even if she then leaves" {
  var set = Plates()
  var (assistant, spot) = kept_waiting(edit set)
  work(edit assistant, edit set, spot, 3)
  work(edit assistant, edit set, out_of_the_way, 1)
  expect set.spinning.map(plate => Mark { spot: plate.spot, side: plate.side })
    == [assistant.marks[1]]
}

test "with no other place he goes on waiting, until she leaves or a plate falls" {
  var set = Plates()
  marks = Assistant(1).marks
  for mark in marks[..19] {
    expect set.raise(mark.spot, mark.side, out_of_the_way)
    set.slow_down(1)
  }

  var (assistant, spot) = kept_waiting(edit set)
  work(edit assistant, edit set, spot, 30)
  expect set.waiting == 1 and not assistant.is_walking

  if each(false, true) {
    expect assistant.advance(edit set, out_of_the_way)
    expect set.spinning.last()?.spot == spot
  } else {
    for drag in [60_000, 9981] { set.slow_down(u16(drag)) }
    expect set.drop_stopped()?.spot == marks[0].spot
    work(edit assistant, edit set, spot, 3)
    expect set.waiting == 0 and set.spinning.last()?.spot == marks[0].spot
  }
}

test "he fills the gap that a fallen plate leaves" {
  var assistant = Assistant(1), set = Plates()
  work(edit assistant, edit set, out_of_the_way, 6)
  for _ in 0..2 { set.slow_down(60_000) }
  fallen = set.drop_stopped() else panic("no plate fell")
  expect assistant.free_mark(set)?.spot == fallen.spot
}

// A stage with a pole on each mark, apart from those whose numbers are in `gaps`.
fn stage_with_gaps(marks: [Mark], gaps: [Int]) -> Plates {
  var set = Plates()
  for n, mark in marks {
    if not gaps.has(n) { expect set.raise(mark.spot, mark.side, out_of_the_way) }
  }

  set
}

type MarkNumber = Int where 0 <= it < 20

test "on any stage, kept from the innermost gap, he puts the pole up in the next one" (
  stage: Int,
  first: MarkNumber,
  others: List<MarkNumber>,
) {
  var assistant = Assistant(stage)
  gaps = [Int(first), (first + 7) % 20] + others.map(n => Int(n))
  var set = stage_with_gaps(assistant.marks, gaps)
  bare = assistant.marks
    .filter(mark => not set.spinning.any(plate => plate.spot == mark.spot))
    .sorted_by(mark => mark.spot.point().length().to_int_clamped())

  // She stays on the innermost. He rests 3 seconds, waits 3, and each walk takes under 4.5.
  var ticks = 0
  while not assistant.advance(edit set, bare[0].spot) {
    ticks += 1
    expect ticks < 15 * 60
  }

  expect set.spinning.last().map(plate => Mark { spot: plate.spot, side: plate.side }) == bare[1]
  expect (assistant.position - bare[1].spot.point()).length() < 25.0
}
