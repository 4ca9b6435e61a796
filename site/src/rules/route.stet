// Where she has been, and the loops that the finale makes of it.
import ./floor { Point }
import ./skater { farthest }

// The part of her route that she skated once `plates` plates had gone up. Each stretch begins where
// the one before it ended.
pub data Stretch { key plates: Int, points: List<Point> }

pub type Route { pub readonly stretches: List<Stretch> }
  claim @stretches.size > 0 and (every stretch in @stretches { stretch.points.size > 0 })

pub fn Route.new(start: Point, plates: Int) -> Route {
  Route { stretches: [Stretch { plates, points: [start] }] }
}

pub fn Route.record(edit self, point: Point, plates: Int) {
  last = @stretches.size - 1
  @stretches[last].points.push(point)
  if plates > @stretches[last].plates { @stretches.push(Stretch { plates, points: [point] }) }
}

// The latest points, newest first.
pub fn Route.latest(self, count: Int) -> List<Point> {
  var found = List<Point>()
  for _, stretch in reverse @stretches {
    // A stretch's first point is also the last of the one before.
    for i in reverse 1..stretch.points.size {
      if found.size >= count { return found }
      found.push(stretch.points[i])
    }
  }

  found
}

// The stretch to make a rosette of. If its plate went up as the curtain fell, it has only one
// point, which would draw nothing, so her last stride stands in for it.
pub fn Route.stretch_at(self, plates: Int) -> Stretch? {
  stretch = try @stretches.first_where(stretch => stretch.plates == plates)
  if stretch.points.size > 1 { stretch } else { Stretch { plates, points: @latest(2).reversed() } }
}

// The whole route, from its start.
pub fn Route.points(self) -> List<Point> {
  [@stretches[0].points[0]]
    + @stretches.flat_map(stretch => stretch.points[1..].map(point => point))
}

pub fn Route.meters(self) -> F64 {
  points = @points()
  var total = 0.0
  for i in 1..points.size { total += (points[i] - points[i - 1]).length() }
  total / 100.0
}

const homeward_steps = 60
const homeward_sweep = 260.0

// A curve from the end of a line back to its start, which carries on smoothly from both. It's what
// makes a loop of the line.
pub fn way_home(line: [Point]) -> List<Point> {
  [first, second, ..] = line else return []
  last = line[line.size - 1]
  leaving = sweep(line[line.size - 2], last)
  arriving = sweep(second, first)
  List.filled_by(homeward_steps + 1, step => {
    bezier(last, leaving, arriving, first, F64(step) / F64(homeward_steps))
  })
}

// A point well beyond `to`. It's kept on the stage, and so the curve that it guides is too.
fn sweep(from: Point, to: Point) -> Point {
  beyond = to + (to - from).normalize_or_zero() * homeward_sweep
  beyond.normalize_or_zero() * min(beyond.length(), farthest)
}

fn bezier(a: Point, b: Point, c: Point, d: Point, t: F64) -> Point {
  middle = b.mix(c, t)
  a.mix(b, t).mix(middle, t).mix(middle.mix(c.mix(d, t), t), t)
}
