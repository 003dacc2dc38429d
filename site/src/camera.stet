// Turns places in the court into places in the picture. The view is from above and a little to the
// east, with no perspective, so a tile is the same size wherever it is.
import math { pi }
import ./grid { Spot }

// The width of a tile, in the picture's units.
pub const unit = 100.0

const yaw = 24.0 * pi / 180.0
const pitch = 39.0 * pi / 180.0

// How much a level circle is squashed, and how much a height is shortened.
pub const squash: F64 = pitch.sin()
pub const upright: F64 = pitch.cos()

// A place in the court, measured in tiles from the middle of a1. z is the height.
pub data Vector { x: F64, y: F64, z: F64 = 0.0 }

pub data Point { x: F64, y: F64 }

pub fn center(spot: Spot, z: F64 = 0.0) -> Vector { Vector { x: F64(spot.x), y: F64(spot.y), z } }

pub fn project(at: Vector) -> Point {
  Point { x: unit * across(at), y: unit * (squash * forward(at) - upright * at.z) }
}

// The place on the ground that's drawn at a point.
pub fn ground_at(point: Point) -> Vector {
  (right, down) = (point.x / unit, point.y / unit / squash)
  Vector { x: right * yaw.cos() + down * yaw.sin(), y: down * yaw.cos() - right * yaw.sin() }
}

// Whatever is nearer is drawn later.
pub fn nearness(at: Vector) -> F64 { upright * forward(at) + squash * at.z }

fn across(at: Vector) -> F64 { at.x * yaw.cos() - at.y * yaw.sin() }

fn forward(at: Vector) -> F64 { at.x * yaw.sin() + at.y * yaw.cos() }

pub fn Point.pair(self) -> Text { "{@x.to_fixed(1)} {@y.to_fixed(1)}" }

pub fn Point.distance_to(self, other: Point) -> F64 { (@x - other.x).hypot(@y - other.y) }

pub fn outline(corners: [Vector]) -> Text {
  "M {corners.map(corner => project(corner).pair()).join(" L ")} Z"
}

// An SVG transform that puts a drawing's origin at a place, facing the viewer.
pub fn standing_at(at: Vector) -> Text { "translate({project(at).pair()})" }

// An SVG transform that lays a drawing flat, with its origin at a place and `unit` to a tile.
pub fn flat_at(at: Vector) -> Text {
  "matrix({yaw.cos()} {squash * yaw.sin()} {-yaw.sin()} {squash * yaw.cos()} {project(at).pair()})"
}

// The same for a drawing on a wall that faces south.
pub fn on_wall_at(at: Vector) -> Text {
  "matrix({yaw.cos()} {squash * yaw.sin()} 0 {upright} {project(at).pair()})"
}

// The part of the picture that always shows.
pub data Frame { left: F64, top: F64, width: F64, height: F64 }

pub fn frame_around(places: [Vector]) -> Frame {
  points = places.map(project)
  (xs, ys) = (points.map(point => point.x), points.map(point => point.y))
  (left, top) = (xs.min() else 0.0, ys.min() else 0.0)
  Frame { left, top, width: (xs.max() else 0.0) - left, height: (ys.max() else 0.0) - top }
}

pub fn Frame.view_box(self) -> Text {
  [@left, @top, @width, @height].map(number => number.to_fixed(1)).join(" ")
}

// An SVG fits its frame into its box, and centers it. This is the number of pixels to a unit.
pub fn Frame.scale_in(self, width: F64, height: F64) -> F64 {
  min(width / @width, height / @height)
}

// The point of the picture that's at a pixel of such a box.
pub fn Frame.point_at(self, pixel: Point, width: F64, height: F64) -> Point {
  scale = @scale_in(width, height)
  Point {
    x: @left + @width / 2.0 + (pixel.x - width / 2.0) / scale,
    y: @top + @height / 2.0 + (pixel.y - height / 2.0) / scale,
  }
}
