// Motions and pushes are both three whole numbers, so that nothing about them is ever rounded.
pub data Triple { x: Int = 0, y: Int = 0, turn: Int = 0 }

// How fast the cat goes right, goes down, and turns clockwise about the middle of the box. Only the
// proportions matter.
pub type Motion = Triple

// How hard something shoves the cat in those three ways. The dot product of a wedge's push and a
// motion is the rate at which the cat draws away from that wedge.
pub type Push = Triple

pub fn Triple.dot(self, other: Triple) -> Int { @x * other.x + @y * other.y + @turn * other.turn }

pub fn Triple.cross(self, other: Triple) -> Triple {
  Triple {
    x: @y * other.turn - @turn * other.y,
    y: @turn * other.x - @x * other.turn,
    turn: @x * other.y - @y * other.x,
  }
}

pub fn Triple.scaled(self, factor: Int) -> Triple {
  Triple { x: @x * factor, y: @y * factor, turn: @turn * factor }
}

pub fn Triple.minus(self, other: Triple) -> Triple {
  Triple { x: @x - other.x, y: @y - other.y, turn: @turn - other.turn }
}

// This one is rounded, so it's for gauges, and never decides whether the cat is held.
pub fn Triple.length(self) -> F64 { F64(@x).hypot(F64(@y)).hypot(F64(@turn)) }
