// The scene. The backdrop has an <svg> to itself, so that it isn't painted again at every frame.
import ../play
import ../pointer
import ../rules/clock { steps_per_second }
import ../rules/cottages { lit_cottages }
import ../rules/vector { Vector, xy }
import ../rules/watch { steps_until_dawn }
import ../rules/world { World }
import ./camera
import ./hints { Hints }
import ./landscape { Landscape }
import ./thoughts { Forecasts, Goal }
import ./turbine_picture { TurbinePicture }
import ./village { Village }
import ./weather { Clouds, Meadow, Streaks }
import ./wyvern_picture { FeetInFront, WyvernPicture }

fn point_of(event: PointerEvent) -> Vector {
  camera.point_under(xy(event.x, event.y), xy(event.width, event.height))
}

// The backdrop follows a watch in jumps of a fifth of a second.
const backdrop_steps = steps_per_second / 5

pub view Stage() {
  live night = play.game.watch.map(
    watch => F64(watch.steps - watch.steps % backdrop_steps) / F64(steps_until_dawn)
  )

  <svg viewBox={camera.view_box} preserveAspectRatio="xMidYMax meet" aria-hidden="true">
    <Landscape night={@night}/>
  </svg>
  <svg
    class="scene"
    viewBox={camera.view_box}
    preserveAspectRatio="xMidYMax meet"
    role="img"
    aria-label="A wyvern and a wind turbine"
    class.can-grab={pointer.can_grab}
    class.holding={pointer.is_holding}
    on.pointerdown={
      if event.button == 0 { pointer.press(event.id, point_of(event), event.time_stamp) }
    }
    on.pointermove={pointer.move(event.id, point_of(event), event.time_stamp)}
    on.pointerup={pointer.release(event.id, event.time_stamp)}
    on.pointercancel={pointer.cancel(event.id)}
  >
    <Scene world={play.world}/>
  </svg>
}

view Scene(world: World) {
  <Clouds wind={world.wind}/>

  // Going back draws the cottages afresh, since their lights would otherwise take a while to fade.
  <Village key={play.times_gone_back} lit_count={lit_cottages(world.turbine.rotor)}/>
  <Streaks wind={world.wind}/>
  <TurbinePicture turbine={world.turbine}/>
  <Meadow wind={world.wind}/>
  if world.wyvern.activity.goal() is some(perch) { <Goal perch={perch} turbine={world.turbine}/> }
  <WyvernPicture figure={world.figure} wyvern={world.wyvern} wind={world.wind}/>
  if play.shows_thoughts {
    <Forecasts prospects={play.prospects} turbine={world.turbine} wyvern={world.wyvern}/>
    <FeetInFront figure={world.figure}/>
  }
  if world.wyvern.is_asleep() and not pointer.has_grabbed { <Hints world={world}/> }
}
