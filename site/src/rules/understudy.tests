import ./act { Bill }

fn performed(bill: Bill, stage: Int) -> Act {
  var act = Act(bill, stage)
  while not act.is_over() { _ = act.advance(steering(act)) }
  act
}

fn idled(bill: Bill, stage: Int) -> Act {
  var act = Act(bill, stage)
  while not act.is_over() { _ = act.advance(Steering {}) }
  act
}

test "every bill can be won, by steering alone" {
  act = performed(each(Bill.matinee, Bill.evening, Bill.gala), 1)
  expect act.plates.spinning.size == 20 and act.figures.largest == 20
}

test "she keeps all twenty up on whichever stage is drawn" (bill: Bill, stage: Int) {
  set_time_limit(2m)
  expect performed(bill, stage).plates.spinning.size == 20
}

// She has passed a weak plate on its wrong side, left one too long, and circled one until it fell.
test "she keeps all twenty up on the stages where she once dropped one" {
  (bill, stage) = each(
    (Bill.evening, 966),
    (Bill.gala, 887),
    (Bill.gala, 1996),
    (Bill.gala, 2217),
    (Bill.gala, 2445),
    (Bill.gala, 3454),
    (Bill.gala, 4142),
    (Bill.gala, 4361),
    (Bill.gala, 5988),
    (Bill.gala, 37_639),
    (Bill.gala, 38_382),
    (Bill.gala, 67_072),
    (Bill.gala, 78_201),
    (Bill.gala, 99_765),
  )
  expect performed(bill, stage).plates.spinning.size == 20
}

test "her curtain falls fifteen seconds after the last plate, a little past two minutes" {
  var act = Act(each(Bill.matinee, Bill.evening, Bill.gala), 1)
  while act.plates.waiting > 0 and not act.is_over() { _ = act.advance(steering(act)) }
  last_plate = act.ticks
  while not act.is_over() { _ = act.advance(steering(act)) }
  expect act.ticks == last_plate + 15 * 60 and 120 * 60 < act.ticks < 135 * 60
}

test "an act that nobody steers still ends, with most of its plates broken" {
  expect idled(:evening, 1).plates.broken.size > 10
}

test "no pole goes up on top of her, though she's often near its mark" {
  var act = Act(:gala, each(0..4))
  while not act.is_over() {
    for event in act.advance(steering(act)) {
      :raised(plate) = event else continue

      // Her position is rounded to a centimeter before the rule sees it.
      expect (plate.spot.point() - act.skater.position).length() > 129.0
    }
  }
}
