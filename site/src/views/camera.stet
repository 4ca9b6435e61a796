// The audience looks down on the stage at a slant. This maps the floor to the picture, and back.
import ../rules/floor { Point }

// How much the floor's depth is shortened by.
pub const tilt = 0.66

const left = -600.0
const top = -460.0
const width = 1200.0
const height = 890.0
pub const view_box = "{left} {top} {width} {height}"

// The transform for a group whose shapes lie flat on the floor.
pub const flat = "scale(1 {tilt})"

pub fn project(point: Point) -> Point { Point { x: point.x, y: point.y * tilt } }

// A point as SVG writes it.
pub fn pair(point: Point) -> Text { "{point.x.to_fixed(1)} {point.y.to_fixed(1)}" }

// The path that joins some points with straight lines.
pub fn line_through(points: [Point]) -> Text {
  if points.is_empty() { "" } else { "M{points.map(pair).join("L")}" }
}

// The transform for something that stands upright at a point on the floor.
pub fn standing_at(point: Point) -> Text { "translate({pair(project(point))})" }

// The point on the floor that's under a pixel. The picture is centered in an element of size `box`,
// and is as large as will fit.
pub fn floor_under(pixel: Point, box: Point) -> Point {
  scale = min(box.x / width, box.y / height)
  middle = Point { x: left + width / 2.0, y: top + height / 2.0 }
  in_picture = middle + (pixel - box / 2.0) / scale
  Point { x: in_picture.x, y: in_picture.y / tilt }
}
