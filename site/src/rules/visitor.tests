// The visitor that the rules' tests share. All that it does is a `Move`, as on the page.
import ./game { Game, Move, after_move }
import ./perch { Perch }
import ./timeline { Timeline }
import ./vector { Vector, xy }
import ./wind { WindSpeed }
import ./world { World }

// Places to press. The blade is the one that at first points up and to the right, and this is three
// quarters of the way out.
pub fn on_blade(world: World) -> Vector { world.turbine.blade_point(1, 9.0) }
pub fn on_tail(world: World) -> Vector { world.figure.tail.tip() }
pub const on_tower = xy(0.0, -6.0)
pub const on_sky = xy(15.0, -14.0)

pub type Across = Int where -60 <= it <= 60
pub type Up = Int where -10 <= it <= 60

// Anything that a visitor might do, in a form that a test can draw at random.
pub type Deed =
  | set_wind(WindSpeed)
  | gust
  | fling(is_forward: Bool)
  | tug
  | hover(Across, Up)
  | grab_perch(Perch)
  | grab_blade
  | grab_tail
  | grab_tower
  | grab_sky
  | drag(Across, Up)
  | release
  | end_a_tap

pub fn move_for(world: World, deed: Deed) -> Move {
  match deed {
    :set_wind(setting) => :set_wind(setting)
    :gust => :gust
    :fling(is_forward) => :fling(if is_forward { 1.0 } else { -1.0 })
    :tug => :tug
    :hover(x, height) => :hover(xy(F64(x), -F64(height)))
    :grab_perch(perch) => :grab(world.turbine.position_of(perch))
    :grab_blade => :grab(on_blade(world))
    :grab_tail => :grab(on_tail(world))
    :grab_tower => :grab(on_tower)
    :grab_sky => :grab(on_sky)
    :drag(x, height) => :move_to(xy(F64(x), -F64(height)), 0.1)
    :release => :release(1.0)
    :end_a_tap => :release(0.1)
  }
}

// What a visitor can play with. `frame` is its world as it is now, and `make` expects the move to
// be allowed.
pub trait Scene {
  frame(self) -> World
  make(edit self, move: Move)
  pass_step(edit self)
}

World is Scene {
  fn frame(self) -> World { self }
  fn make(edit self, move: Move) { self = after_move(self, move) }
  fn pass_step(edit self) { @step() }
}

Game is Scene {
  fn frame(self) -> World { @world }
  fn make(edit self, move: Move) { expect @attempt(move) == :allowed }
  fn pass_step(edit self) { @step() }
}

Timeline is Scene {
  fn frame(self) -> World { @now.game.world }
  fn make(edit self, move: Move) { expect @attempt(move) == :allowed }
  fn pass_step(edit self) { @step() }
}

// How fast the world goes, by the visitor's clock.
pub type Pace = full | slow | paused

// A drag goes round where the hub would be if the tower were upright, as the rules measure it.
const upright_hub = xy(0.0, -22.0)

// A pointer that's down on a blade. It's timed by the visitor's clock, from when it took hold, in
// ticks of which there are 120 a second. `arm` goes from the hub to the pointer.
pub type Drag { arm: Vector, pace: Pace, ticks: Int = 0 }

pub fn take_blade<S: Scene>(edit scene: S, pace: Pace = :full) -> Drag {
  drag = Drag { arm: on_blade(scene.frame()) - upright_hub, pace }
  scene.make(:grab(upright_hub + drag.arm))
  expect scene.frame().hand.hold is some(:blade(1, _))
  drag
}

// Turns steadily clockwise, with a move at every tick. Returns the world after each.
pub fn Drag.turn<S: Scene>(edit self, edit scene: S, angle: F64, seconds: F64) -> List<World> {
  var frames = List<World>()
  for _ in 0..ticks_in(seconds) {
    @ticks += 1
    @arm = @arm.turned(angle / F64(ticks_in(seconds)))
    scene.make(:move_to(upright_hub + @arm, @held_seconds()))
    if @is_step_due() { scene.pass_step() }
    frames.push(scene.frame())
  }

  frames
}

// A pointer that's still sends no moves, where one that turns through nothing does.
pub fn Drag.rest<S: Scene>(edit self, edit scene: S, seconds: F64) {
  for _ in 0..ticks_in(seconds) {
    @ticks += 1
    if @is_step_due() { scene.pass_step() }
  }
}

pub fn Drag.let_go<S: Scene>(self, edit scene: S) { scene.make(:release(@held_seconds())) }

// Takes a blade, turns it and keeps hold of it.
pub fn wheel<S: Scene>(edit scene: S, angle: F64, seconds: F64) -> List<World> {
  var drag = take_blade(edit scene)
  drag.turn(edit scene, angle, seconds)
}

fn ticks_in(seconds: F64) -> Int { (120.0 * seconds).round().to_int_clamped() }
fn Drag.held_seconds(self) -> F64 { F64(@ticks) / 120.0 }
fn Drag.is_step_due(self) -> Bool { @pace == :full or (@pace == :slow and @ticks % 4 == 0) }
