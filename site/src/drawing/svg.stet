// The frame that the lawn is drawn in, and text for SVG's attributes.
import ../rules/lawn
import ../rules/vector { Vector }

// The room round the lawn for its boards.
pub const margin = 14.0
pub const width = lawn.width + 2.0 * margin
pub const height = lawn.height + 2.0 * margin
pub const view_box: Text = "{-margin} {-margin} {width} {height}"

// A transform for something that's drawn at the origin, pointing up.
pub fn placing(place: Vector, bearing: F64 = 0.0) -> Text {
  moved = "translate({place.x.to_fixed(1)} {place.y.to_fixed(1)})"
  if bearing == 0.0 { moved } else { "{moved} rotate({bearing.to_fixed(1)})" }
}

pub fn points(path: [Vector]) -> Text {
  path.map(place => "{place.x.to_fixed(1)},{place.y.to_fixed(1)}").join(" ")
}

// An event gives pixels on the screen, and the picture may be drawn at any size.
pub fn place_of(event: PointerEvent) -> Vector {
  Vector { x: event.x, y: event.y } * (width / event.width) - Vector { x: margin, y: margin }
}
