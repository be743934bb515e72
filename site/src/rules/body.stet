// Her body, as one lump that forces act on.
import ./vector { Vector }

pub const mass = 400.0
pub const weight = Vector { y: mass * 9.8 }
