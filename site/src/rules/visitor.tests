// The visitor that the rules' tests share. All that it does is a `Move`, as on the page.
import ./game { Move }
import ./perch { Perch }
import ./vector { Vector, xy }
import ./wind { WindSpeed }
import ./world { World }

// Places to press. The blade is the one that at first points up and to the right, and this is three
// quarters of the way out.
pub fn on_blade(world: World) -> Vector { world.turbine.blade_point(1, 9.0) }
pub fn on_tail(world: World) -> Vector { world.figure.tail.tip() }
pub const on_tower = xy(0.0, -6.0)
pub const on_sky = xy(15.0, -14.0)

pub type Across = Int where -60 <= it <= 60
pub type Up = Int where -10 <= it <= 60

// Anything that a visitor might do, in a form that a test can draw at random.
pub type Deed =
  | set_wind(WindSpeed)
  | gust
  | fling(is_forward: Bool)
  | tug
  | grab_perch(Perch)
  | grab_blade
  | grab_tail
  | grab_tower
  | grab_sky
  | drag(Across, Up)
  | release
  | end_a_tap

pub fn move_for(world: World, deed: Deed) -> Move {
  match deed {
    :set_wind(setting) => :set_wind(setting)
    :gust => :gust
    :fling(is_forward) => :fling(if is_forward { 1.0 } else { -1.0 })
    :tug => :tug
    :grab_perch(perch) => :grab(world.turbine.position_of(perch))
    :grab_blade => :grab(on_blade(world))
    :grab_tail => :grab(on_tail(world))
    :grab_tower => :grab(on_tower)
    :grab_sky => :grab(on_sky)
    :drag(x, height) => :move_to(xy(F64(x), -F64(height)), 0.1)
    :release => :release(1.0)
    :end_a_tap => :release(0.1)
  }
}
