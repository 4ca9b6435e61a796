import url
import ./understudy

test "another stage may be any of the others, from the first to the last" {
  (stage, roll, drawn) = each(
    (1, 0, 2),
    (4217, 0, 1),
    (4217, 4215, 4216),
    (4217, 4216, 4218),
    (4217, 999_997, 999_999),
    (999_999, 999_997, 999_998),
  )
  expect Booking { stage, bill: :gala }.on_another_stage(roll).stage == drawn
}

// Where each pole stood, and its side, once the understudy has all twenty up.
fn layout(booking: Booking) -> List<Text> {
  var act = booking.opening()
  while not act.is_over() { _ = act.advance(understudy.steering(act)) }
  act.plates.spinning.map(plate => "{plate.spot.x} {plate.spot.y} {plate.side.name}").sorted()
}

// People keep links and ghosts, so this mustn't change from one version to the next.
test "stage 4217 always has these twenty places and sides, on every bill" {
  bill = each(Bill.matinee, Bill.evening, Bill.gala)
  expect layout(Booking { stage: 4217, bill }) == [
    "-101 385 right", "-191 -363 left", "-218 -198 left", "-233 43 right", "-240 222 right",
    "-366 -63 right", "-401 168 left", "-50 -182 left", "-66 -27 left", "-73 142 right",
    "116 -43 right", "155 -205 right", "181 114 right", "187 -405 right", "219 282 left",
    "26 275 right", "28 -341 right", "311 -2 left", "323 -208 left", "398 143 left",
  ]
}

test "a stage reads back, with or without its commas" (stage: StageNumber) {
  for text in ["{stage}", " {stage.with_commas()} ", stage.zero_pad(30)] {
    expect read_entry(text) == :numbered(stage)
  }
}

test "commas and spaces are ignored wherever they are, and nothing else is" {
  for text in ["4 217", ",4,2,1,7,", "4\u{202f}217"] { expect read_entry(text) == :numbered(4217) }
  for text in ["", " ", ", ,"] { expect read_entry(text) == :blank }
  for text in [
    "0", "1000000", "-5", "+5", "4.5", "1e3", "1_000", "abc", "４", "99999999999999999999",
  ] {
    expect read_entry(text) == :mistake
  }
}

test "a link reads back as its stage and bill" (booked: Booking) {
  query = booked.query()
  (stage, bill) = (url.find_param(query[1..], "stage"), url.find_param(query[1..], "bill"))
  expect read_link(stage, bill)
    == Invitation { stage: booked.stage, bill: booked.bill, complaint: none }
}

// No proof can follow the sines and cosines that place the poles, so this tries them all.
test "on every stage there is, a rehearsal opens with sixteen plates spinning" {
  set_time_limit(5m)
  for stage in 1..=stages {
    expect Booking { stage, bill: :gala }.opening(program: :rehearsal).plates.spinning.size == 16
  }
}
