// Two labels that show a newcomer what to take hold of.
import ../rules/turbine { blade_length }
import ../rules/world { World }
import ./paths { pair }

pub view Hints(world: World) {
  <g class="hint" transform="translate({pair(world.figure.tail.tip())}) scale(.1)">
    <path d="M-14 42Q-18 24 -8 14m-6 1l6 -1l0 6"/>
    <text x="-12" y="56">"tug her tail"</text>
  </g>
  <g
    class="hint"
    transform="translate({pair(world.turbine.blade_point(1, 0.8 * blade_length))}) scale(.1)"
  >
    <path d="M36 30Q18 28 10 14m-1 6l1 -6l6 1"/>
    <text x="58" y="46">"fling a blade"</text>
  </g>
}
