// What part of the world is on the screen. This frame always fits, centered and standing on the
// bottom edge, and the landscape goes on past it to fill the rest.
import ../rules/vector { Vector, xy }

const width = 40.0
const height = 45.0
const bottom = 4.5

pub const view_box: Text = "{-width / 2.0} {bottom - height} {width} {height}"

// The point in the world that's under `pixel`, on a stage of `size` pixels.
pub fn point_under(pixel: Vector, size: Vector) -> Vector {
  pixels_per_meter = min(size.x / width, size.y / height)
  (pixel - xy(size.x / 2.0, size.y)) / pixels_per_meter + xy(0.0, bottom)
}

expect point_under(xy(600.0, 810.0), xy(1200.0, 900.0)) == xy(0.0, 0.0)
expect point_under(xy(0.0, 0.0), xy(1200.0, 900.0)) == xy(-30.0, -40.5)
expect point_under(xy(400.0, 0.0), xy(400.0, 600.0)) == xy(20.0, -55.5)
