// The scene. The backdrop has an <svg> to itself, so that it isn't painted again at every frame.
import ../play
import ../rules/vector { Vector, xy }
import ./camera
import ./landscape { Landscape, hills }
import ./thoughts { Forecasts, Goal }
import ./turbine_picture { TurbinePicture }
import ./wyvern_picture { WyvernPicture }

fn point_of(event: PointerEvent) -> Vector {
  camera.point_under(xy(event.x, event.y), xy(event.width, event.height))
}

pub view Stage() {
  <svg viewBox={camera.view_box} preserveAspectRatio="xMidYMax meet" aria-hidden="true">
    <Landscape/>
  </svg>
  <svg
    class="scene"
    viewBox={camera.view_box}
    preserveAspectRatio="xMidYMax meet"
    role="img"
    aria-label="A wyvern and a wind turbine"
    class.can-grab={play.can_grab}
    class.holding={play.is_holding}
    on.pointerdown={if event.button == 0 { play.press(event.id, point_of(event)) }}
    on.pointermove={play.move(event.id, point_of(event))}
    on.pointerup={play.release(event.id)}
    on.pointercancel={play.cancel(event.id)}
  >
    <TurbinePicture turbine={play.world.turbine}/>
    <path fill="#173842" d={hills(x => -0.15 + 0.9 * (0.07 * x).sin().powi(2))}/>
    if play.world.wyvern.activity.goal() is some(perch) {
      <Goal perch={perch} turbine={play.world.turbine}/>
    }
    <WyvernPicture figure={play.world.figure} wyvern={play.world.wyvern} wind={play.world.wind}/>
    if play.shows_thoughts {
      <Forecasts prospects={play.prospects} turbine={play.world.turbine}/>
    }
  </svg>
}
