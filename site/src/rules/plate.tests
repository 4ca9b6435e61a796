fn half_spun() -> Plate {
  Plate { number: 1, spot: Spot { x: 0, y: 0 }, side: :right, spin: 50_000 }
}

test "the correct side trades speed for spin" {
  var plate = half_spun(), speed: Speed = 2500
  expect plate.meet(:near, edit speed) is none
  expect plate.meet(:alongside(:right), edit speed)?.spin_change == 40_000
  expect (plate.spin, speed) == (90_000, 2000)
}

test "the wrong side slows both the plate and the skater" {
  var plate = half_spun(), speed: Speed = 2500
  expect plate.meet(:alongside(:left), edit speed)?.is_correct == false
  expect (plate.spin, speed) == (30_000, 2000)
}

test "she has to go well away before another pass counts" {
  var plate = half_spun(), speed: Speed = 2500
  expect plate.meet(:alongside(:left), edit speed) is not none
  expect plate.meet(:near, edit speed) is none
  expect plate.meet(:alongside(:right), edit speed) is none
  expect plate.meet(:far, edit speed) is none
  expect plate.meet(:alongside(:right), edit speed) is not none
}

test "circling a pole is one pass" {
  var plate = half_spun(), speed: Speed = 3000
  for tick in 0..500 {
    expect (plate.meet(:alongside(:right), edit speed) is not none) == (tick == 0)
  }
}
