// How her wings catch the air.
import ./vector { Vector }

// Openness goes from 0 for furled to 1 for fully spread. She's too drowsy to furl them.
pub const half_open = 0.5

// The force in newtons, where `air` is how the air moves past her.
pub fn drag(air: Vector, openness: F64) -> Vector {
  square_meters = 2.0 + 20.0 * openness
  air * (0.6 * square_meters * air.length())
}

expect drag(Vector { x: 10.0 }, half_open) == Vector { x: 720.0 }
expect drag(Vector { x: -20.0 }, half_open) == Vector { x: -2880.0 }
