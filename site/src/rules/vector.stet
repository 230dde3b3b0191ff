import json { Json }

// A position or a velocity in meters, with y pointing up.
pub data Vector { x: F64 = 0.0, y: F64 = 0.0 }
pub Vector is vector
pub Vector is Json

pub fn Vector.length(self) -> F64 { @x.hypot(@y) }

// Angles are in radians and run clockwise, so a positive one is a lean to the right.
pub fn Vector.turned(self, angle: F64) -> Vector {
  (sin, cos) = (angle.sin(), angle.cos())
  Vector { x: @x * cos + @y * sin, y: @y * cos - @x * sin }
}
