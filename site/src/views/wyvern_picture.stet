// The wyvern. Her trunk, neck and wings are drawn in her own frame, and her legs and tail in the
// world's, since they reach for things there.
import ../rules/figure { Figure }
import ../rules/tail { link_count }
import ../rules/vector { Vector, mix, xy }
import ../rules/wind { Wind }
import ../rules/wyvern { Wyvern }
import ./paths { direction_at, pair, polyline, ribbon }
import ./wyvern_shapes { Neck, Wing, knee, neck_of, spikes, wing }

pub view WyvernPicture(figure: Figure, wyvern: Wyvern, wind: Wind) {
  live frame = frame_at(figure.position, figure)
  live neck = neck_of(figure)
  live breath = figure.slump * (1.7 * wind.seconds).sin()
  live beat = if wyvern.activity is :clambering(_) {
    0.2
  } else {
    max(figure.flight, 0.3 * figure.alarm)
  }

  live lift = 1.0 - 0.9 * @beat * (1.0 + (2.0 * figure.wingbeat.sin()).tanh()) + 0.04 * @breath
  live shiver = 0.0025 * wind.speed() * (17.0 * wind.seconds).sin()

  <g class="wyvern">
    <g class="far">
      <g transform="{@frame} translate(.75 -.5) rotate(17) scale(.92)">
        <WingPicture wing={wing(wyvern.wing_openness, @lift, -@shiver)}/>
      </g>
      <Leg figure={figure} foot={figure.position + figure.right_foot}/>
    </g>
    <TailPicture figure={figure}/>
    <g class="trunk" transform={@frame}>
      <Trunk neck={@neck} breath={@breath}/>
    </g>
    <Leg figure={figure} foot={figure.position + figure.left_foot}/>
    <g transform={@frame}>
      <g transform="translate(.35 -.4)">
        <WingPicture wing={wing(wyvern.wing_openness, @lift, @shiver)}/>
      </g>
      <g transform="translate({pair(@neck.head)}) rotate({(@neck.nod - 0.5 * figure.alarm).to_degrees()}) scale(.056)">
        <Head slump={figure.slump} alarm={figure.alarm}/>
      </g>
    </g>
    if wyvern.is_asleep() {
      <Snores from={figure.place(@neck.head + xy(1.2, -0.9))} clock={wind.seconds}/>
    }
  </g>
}

fn frame_at(origin: Vector, figure: Figure) -> Text {
  "translate({pair(origin)}) rotate({figure.pitch.to_degrees().round_to(1)}) scale({figure.width().round_to(2)} 1)"
}

fn neck_radius(out: F64) -> F64 { mix(0.4, 0.8, (1.0 - out).powi(2)) }

view Trunk(neck: Neck, breath: F64) {
  live spine = neck.spine()

  <path class="spikes" d={spikes(@spine, out => -neck_radius(out))}/>
  <path class="hide" d={ribbon(@spine, out => (-neck_radius(out), neck_radius(out)))}/>
  <g transform="scale(.05 {0.05 + 0.002 * breath})">
    <path class="spikes" d="M-28 -8l-2 -11l10 6l1 -11l9 8l4 -10l7 10Z"/>
    <path class="hide" d="M-30 -7C-16 -20 12 -22 24 -10C34 2 24 19 2 19C-12 19 -22 14 -30 10Z"/>
    <path
      class="belly"
      d="M-24 12C-8 12 12 11 25 2L27 8C22 16 12 19.5 2 19.5C-8 19.5 -16 17 -24 12Z"
    />
    <path class="scales" d="M8 -3q-3 3 0 6M14 -6q-3 3 0 6M2 0q-3 3 0 6"/>
  </g>
  <path
    class="belly"
    d={ribbon(@spine[1..], out => (0.3 * neck_radius(out), 0.92 * neck_radius(out)))}
  />
}

view Head(slump: F64, alarm: F64) {
  // Her eyes are half shut even when she's awake.
  live eye = mix(0.55 * (1.0 - slump), 1.0, alarm)

  <path class="horn dim" d="M4 -10C1 -19 -6 -25 -16 -27C-10 -21 -7 -15 -5 -8Z"/>
  <path class="spikes" d="M-7 -5L-21 -5L-15 0L-21 5L-13 5L-15 11L-4 7Z"/>
  <path class="mouth" d="M0 3L22 3L{22.0 - 4.0 * alarm} {5.0 + 11.0 * alarm}L0 8Z"/>
  <path
    class="belly"
    transform="rotate({28.0 * alarm} -2 5)"
    d="M-7 4L27 3.5C27 8 21 9.5 12 10.5C4 12.5 -5 12 -7 4Z"
  />
  <path class="tooth" d="M17 3l1.6 5l1.8 -5ZM10 4l1.2 3.6l1.4 -3.6Z"/>
  <path
    class="hide"
    d="M-12 -2C-12 -11 -2 -15 7 -12C12 -10 14 -6.5 21 -6C25 -10 32 -7 32 -1.5C32 3 28 4 24 4L4 5.5C-4 11 -12 7 -12 -2Z"
  />
  <path class="horn" d="M-1 -11C-7 -19 -17 -23 -28 -21C-19 -17 -14 -12 -9 -5Z"/>
  <ellipse class="pupil" cx="26.5" cy="-3.5" rx="1.5" ry="1"/>
  if @eye < 0.12 {
    <path class="eyelid" d="M0 -5Q5 0 10.5 -4.5"/>
  } else {
    <g transform="translate(5 -1.2) scale(1 {@eye})">
      <path class="eye" d="M-5 -4.5C-4 -9.5 4 -9.5 5.5 -3.5C3 1.5 -4 1.5 -5 -4.5Z"/>
      <ellipse class="pupil" cx="1" cy="-3.8" rx="1.4" ry="3.8"/>
    </g>
    <path class="eyelid" d="M-.5 {-2.0 - 6.0 * @eye}Q5 {-2.0 - 9.5 * @eye} 11 {-2.0 - 4.0 * @eye}"/>
  }
}

view WingPicture(wing: Wing) {
  <path class="skin" d={wing.skin()}/>
  <path class="bone" stroke-width=".12" d={wing.finger_bones()}/>
  <path class="horn" d="M{pair(wing.wrist)}m-.1 -.1q.3 -.4 .7 -.25q-.35 .1 -.5 .45Z"/>
  <path class="bone" stroke-width=".32" d={wing.arm()}/>
}

view Leg(figure: Figure, foot: Vector) {
  live hip = figure.place(xy(-0.5, 0.2))
  live joint = knee(@hip, foot, figure.width())

  <path class="limb" stroke-width=".3" d={polyline([@hip, @joint, foot])}/>
  <path class="limb" stroke-width=".62" d={polyline([@hip, @hip.toward(@joint, 0.75)])}/>
  <path class="limb" stroke-width="1" d={polyline([@hip, @hip.toward(@joint, 0.25)])}/>
  <g class="foot" transform={frame_at(foot, figure)}><Foot/></g>
}

view Foot() {
  <path class="claws" d="M.32 .05q.16 .1 .1 .32M.05 .1q.1 .1 .04 .3M-.28 .05q-.14 .1 -.06 .3"/>
  <path class="limb" stroke-width=".22" d="M-.26 .04Q0 -.14 .32 .04"/>
}

// Her feet again, to go over her forecast, since one that's swinging can pass behind a disc.
pub view FeetInFront(figure: Figure) {
  <g class="feet-in-front">
    <g class="far" transform={frame_at(figure.position + figure.right_foot, figure)}><Foot/></g>
    <g class="near" transform={frame_at(figure.position + figure.left_foot, figure)}><Foot/></g>
  </g>
}

fn tail_radius(out: F64) -> F64 { mix(0.08, 0.55, (1.0 - out).powi(2)) }

view TailPicture(figure: Figure) {
  live joints = figure.tail.joints

  // Her back is to the tail's right when she faces right.
  live back = figure.turn.sign()
  live tip_angle = direction_at(@joints, link_count).angle().to_degrees()

  <path
    class="spikes"
    d={spikes(@joints[..link_count - 1], out => @back * tail_radius(0.85 * out))}
  />
  <path class="hide" d={ribbon(@joints, out => (-tail_radius(out), tail_radius(out)))}/>
  <path
    class="spikes spade"
    transform="translate({pair(figure.tail.tip())}) rotate({@tip_angle})"
    d="M-.1 0L-.35 -.5Q.4 -.4 .95 0Q.4 .4 -.35 .5Z"
  />
}

view Snores(from: Vector, clock: F64) {
  for i in 0..3 {
    age = (0.3 * clock + F64(i) / 3.0).floor_mod(1.0)
    place = from + xy(1.2 * age + 0.3 * (7.0 * age).sin(), -3.6 * age)
    <path
      class="snore"
      opacity={min(6.0 * age, 1.6 - 1.6 * age)}
      transform="translate({pair(place)}) rotate(-10) scale({0.4 + 0.6 * age})"
      d="M-.4 -.45h.8l-.8 .9h.8"
    />
  }
}
