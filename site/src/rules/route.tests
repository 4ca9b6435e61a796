fn at(x: F64, y: F64) -> Point { Point { x, y } }

fn short_route() -> Route {
  var route = Route(at(0.0, 0.0), 3)
  route.record(at(30.0, 40.0), 3)
  route.record(at(30.0, 140.0), 4)
  route.record(at(130.0, 140.0), 4)
  route
}

test "a new plate begins a new stretch, which joins the last" {
  expect short_route().stretches == [
    Stretch { plates: 3, points: [at(0.0, 0.0), at(30.0, 40.0), at(30.0, 140.0)] },
    Stretch { plates: 4, points: [at(30.0, 140.0), at(130.0, 140.0)] },
  ]
}

test "the joins aren't counted twice" {
  route = short_route()
  expect route.points().size == 4 and route.meters() == 2.5
  expect route.latest(3) == [at(130.0, 140.0), at(30.0, 140.0), at(30.0, 40.0)]
}

test "a plate that goes up at the very end has her last stride for its stretch" {
  var route = short_route()
  route.record(at(130.0, 150.0), 5)
  expect route.stretch_at(3) == route.stretches[0] and route.stretch_at(6) is none
  expect route.stretch_at(5) == Stretch { plates: 5, points: [at(130.0, 140.0), at(130.0, 150.0)] }
}

test "a single point has no way home" { expect way_home([at(1.0, 1.0)]).is_empty() }

test "the way home closes the loop, and stays on the stage" (a: i8, b: i8, c: i8, d: i8) {
  line = [a, b, c, d].map(n => floor.direction(F64(n)) * (farthest - F64(Int(n).abs())))
  home = way_home(line)
  expect (home[0] - line[3]).length() < 1e-6 and (home[home.size - 1] - line[0]).length() < 1e-6
  expect home.all(point => point.length() < F64(floor.radius))
}
