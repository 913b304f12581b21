// Writes points and places as SVG's attributes want them.
import ./vector { Vector }

pub fn pair(point: Vector) -> Text { "{point.x.to_fixed(2)} {point.y.to_fixed(2)}" }

pub fn path(points: [Vector]) -> Text { "M" + points.map(pair).join("L") }

pub fn transform(at: Vector, angle: F64) -> Text {
  "translate({pair(at)}) rotate({angle.to_fixed(2)})"
}
