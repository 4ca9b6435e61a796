const by_the_rim = Spot { x: 0, y: 530 }

fn counts(plates: Plates) -> (Int, Int, Int) {
  (plates.spinning.size, plates.broken.size, plates.waiting)
}

test "a pole is refused beside another, by the rim or in the skater's way" {
  var plates = Plates()
  expect plates.raise(Spot { x: 0, y: 0 }, :left, by_the_rim)
  expect not plates.raise(Spot { x: 100, y: 100 }, :left, by_the_rim)
  expect not plates.raise(Spot { x: 500, y: 0 }, :left, by_the_rim)
  expect not plates.raise(Spot { x: 0, y: 440 }, :left, by_the_rim)
  expect counts(plates) == (1, 0, 19)
}

test "a plate falls when its spin runs out, and its place is free again" {
  var plates = Plates()
  spot = Spot { x: 0, y: 0 }
  _ = plates.raise(spot, :left, by_the_rim)
  plates.slow_down(60_000)
  _ = plates.raise(Spot { x: 200, y: 0 }, :left, by_the_rim)
  plates.slow_down(9999)
  expect plates.drop_stopped() is none

  plates.slow_down(1)
  expect plates.drop_stopped()?.number == 1
  expect counts(plates) == (1, 1, 18) and plates.has_room_at(spot)
}

test "there's no twenty-first plate" {
  var plates = Plates()
  for _ in 0..20 {
    expect plates.raise(Spot { x: 0, y: 0 }, :left, by_the_rim)
    for _ in 0..2 { plates.slow_down(60_000) }
    _ = plates.drop_stopped()
  }

  expect not plates.raise(Spot { x: 0, y: 0 }, :left, by_the_rim)
  expect counts(plates) == (0, 20, 0)
}
