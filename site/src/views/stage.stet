// The scene. The backdrop has an <svg> to itself, so that it isn't painted again at every frame.
import ../play
import ./camera
import ./landscape { Landscape, hills }
import ./turbine_picture { TurbinePicture }
import ./wyvern_picture { WyvernPicture }

pub view Stage() {
  <svg viewBox={camera.view_box} preserveAspectRatio="xMidYMax meet" aria-hidden="true">
    <Landscape/>
  </svg>
  <svg
    class="scene"
    viewBox={camera.view_box}
    preserveAspectRatio="xMidYMax meet"
    role="img"
    aria-label="A wyvern and a wind turbine"
  >
    <TurbinePicture turbine={play.world.turbine}/>
    <path fill="#173842" d={hills(x => -0.15 + 0.9 * (0.07 * x).sin().powi(2))}/>
    <WyvernPicture figure={play.world.figure} wyvern={play.world.wyvern} wind={play.world.wind}/>
  </svg>
}
