// The frame of the picture, and helpers for writing SVG. Its units are the kiln's centimeters.
import ../physics/polygon { Polygon }
import ../physics/vector { Vector }

pub const left = -150.0
pub const top = -160.0
pub const width = 300.0
pub const height = 200.0
pub const view_box: Text = "{left} {top} {width} {height}"
pub const frame_path: Text = "M{left} {top}h{width}v{height}h{-width}z"

pub fn coordinates(point: Vector) -> Text { "{point.x.round_to(2)} {point.y.round_to(2)}" }

pub fn path_of(outline: Polygon) -> Text { "M{outline.corners.map(coordinates).join("L")}Z" }

pub fn placement(position: Vector, angle: F64) -> Text {
  "translate({coordinates(position)}) rotate({angle.to_degrees().round_to(1)})"
}
