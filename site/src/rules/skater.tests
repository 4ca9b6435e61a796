const pole = Spot { x: 0, y: 0 }

// A skater who's heading along the x axis, which is left to right for the audience.
fn eastbound(x: F64, y: F64, speed: Speed = 3000) -> Skater {
  Skater { position: Point { x, y }, heading: 0.0, speed }
}

test "at 3 m/s she covers three meters in a second" {
  var skater = eastbound(-200.0, 0.0)
  for _ in 0..60 { skater.advance(0.0, 3000) }
  expect skater.position.x.is_near(100.0, 1e-6) and skater.position.y == 0.0
}

test "she gets her speed back faster on the straight than in a turn" {
  var straight = eastbound(0.0, 0.0, speed: 1500), turning = eastbound(0.0, 0.0, speed: 1500)
  for _ in 0..30 {
    straight.advance(0.0, 3000)
    turning.advance(1.0, 3000)
  }

  expect (straight.speed, turning.speed) == (1890, 1680)
  expect turning.position.y > 0.0
}

test "a pole is alongside on the hand that it's really on" {
  expect eastbound(1.0, -30.0).sight(pole) == :alongside(:right)
  expect eastbound(1.0, 30.0).sight(pole) == :alongside(:left)
  expect Skater { ..eastbound(-1.0, 30.0), heading: pi }.sight(pole) == :alongside(:right)
}

test "a pole is only near while it's ahead, or just outside its ring" {
  expect eastbound(-5.0, 30.0).sight(pole) == :near
  expect eastbound(1.0, 57.0).sight(pole) == :near
  expect eastbound(1.0, 71.0).sight(pole) == :far
}

test "a hook turns her far more tightly than carving can" {
  var hooked = Skater { ..eastbound(0.0, -34.0), hook: Hook { pole, side: :right } }
  var carving = eastbound(0.0, -34.0)
  for _ in 0..22 {
    hooked.advance(-1.0, 3000)
    carving.advance(1.0, 3000)
  }

  // She has come half way round the pole, though she was steered away from it.
  expect hooked.position.y.is_near(34.0, 1.0) and hooked.forward().x < -0.99
  expect carving.forward().x > 0.0
}

test "aimed straight at a pole, she slips past it" {
  var skater = eastbound(-100.0, each(-6.0, 0.0, 0.5, 6.0))
  for _ in 0..60 {
    skater.dodge(pole)
    skater.advance(0.0, 3000)
    expect skater.position.length() > 10.0
  }

  expect skater.position.x > 0.0
}

test "however she's steered, she keeps moving and stays on the stage" (turns: List<i8>) {
  var skater = eastbound(0.0, 0.0)
  for turn in turns + [0, 0, 0, 0, 0, 0] {
    for _ in 0..45 {
      before = skater.position
      skater.advance(F64(turn) / 50.0, pass.fastest)
      expect (skater.position - before).length() > skater.stride() * 0.8
      expect skater.position.length() < F64(floor.radius)
    }
  }
}

test "a pointer on a stage with no size leads her straight on" {
  var skater = eastbound(0.0, 0.0)
  skater.advance(skater.turn_toward(Point.zero() / 0.0), 3000)
  expect skater.position == Point { x: 5.0, y: 0.0 }
}

test "the rim stops her, even if she's too close to turn away from it" {
  var skater = eastbound(525.0, 0.0)
  skater.advance(0.0, 3000)
  expect skater.position.length().is_near(526.0, 1e-6) and skater.position.x > 525.0
}
