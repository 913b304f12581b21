// A point or a direction in the box, measured from its middle. As on the screen, y points down and
// angles go clockwise. Angles are in degrees.
pub data Vector { x: F64 = 0.0, y: F64 = 0.0 }
pub Vector is vector

pub fn heading(degrees: F64) -> Vector {
  Vector { x: degrees.to_radians().cos(), y: degrees.to_radians().sin() }
}

// The same angle, from -180 up to 180.
pub fn wrapped(degrees: F64) -> F64 { (degrees + 180.0).floor_mod(360.0) - 180.0 }

pub fn rounded(number: F64) -> Int { number.round().to_int() else panic("it isn't a number") }

pub fn Vector.dot(self, other: Vector) -> F64 { @x * other.x + @y * other.y }
pub fn Vector.length(self) -> F64 { @dot(self).sqrt() }
pub fn Vector.distance_to(self, other: Vector) -> F64 { (other - self).length() }
pub fn Vector.degrees(self) -> F64 { @y.atan2(@x).to_degrees() }
pub fn Vector.quarter_turned(self) -> Vector { Vector { x: -@y, y: @x } }

pub fn Vector.turned(self, degrees: F64) -> Vector {
  turn = heading(degrees)
  self * turn.x + @quarter_turned() * turn.y
}

// Reads points that are written as in SVG, such as "0,0 10,5".
pub fn parse_points(text: Str) -> List<Vector> {
  text.words().list().map(pair => parse_point(pair) else panic("a point is miswritten"))
}

fn parse_point(pair: Str) -> Vector? {
  (x, some(y)) = pair.cut(',') else return none
  Vector { x: try x.to_float(), y: try y.to_float() }
}
