// The backdrop: the sky, mountains and a castle.
import math { pi }
import ../rules/vector { Vector, mix, xy }
import ./paths { curve, pair, polyline, scatter }

// The landscape reaches this far to each side, which is enough for the widest window.
pub const extent = 110.0

// `night` is the share of a watch that has passed. In free play it's none, and always evening.
pub view Landscape(night: F64?) {
  <defs>
    <linearGradient id="dusk" gradientUnits="userSpaceOnUse" x1="0" y1="-48" x2="0" y2="-4">
      <stop offset="0" stop-color="#121a40"/>
      <stop offset=".38" stop-color="#27407a"/>
      <stop offset=".62" stop-color="#55699f"/>
      <stop offset=".8" stop-color="#c08ba4"/>
      <stop offset=".93" stop-color="#ffbd8e"/>
    </linearGradient>
    <linearGradient id="daybreak" gradientUnits="userSpaceOnUse" x1="0" y1="-48" x2="0" y2="-4">
      <stop offset="0" stop-color="#3a69ad"/>
      <stop offset=".4" stop-color="#7c9bd0"/>
      <stop offset=".65" stop-color="#efb0ac"/>
      <stop offset=".88" stop-color="#ffdc8f"/>
    </linearGradient>
    <linearGradient id="midnight" gradientUnits="userSpaceOnUse" x1="0" y1="-30" x2="0" y2="0">
      <stop offset="0" stop-color="#070c28" stop-opacity=".75"/>
      <stop offset=".6" stop-color="#0c1745" stop-opacity=".86"/>
      <stop offset="1" stop-color="#0a1636" stop-opacity=".5"/>
    </linearGradient>
    <radialGradient id="glow">
      <stop offset="0" stop-color="#ffe3a8" stop-opacity=".55"/>
      <stop offset="1" stop-color="#ffe3a8" stop-opacity="0"/>
    </radialGradient>
  </defs>
  <rect x={-extent} y="-150" width={2.0 * extent} height="160" fill="url(#dusk)"/>
  <rect
    class="daylight"
    x={-extent}
    y="-150"
    width={2.0 * extent}
    height="160"
    opacity={daylight(night else 0.0).round_to(2)}
  />
  <ellipse cx="14" cy="-6" rx="30" ry="9" fill="url(#glow)"/>
  <path fill="#a181ab" d={mountains(6.0, 5.5, 1.0)}/>
  <path fill="#74699f" d={mountains(4.5, 3.6, 2.0)}/>
  <Castle/>
  <path fill="#3b4a7c" d={hills(far_hill)}/>
  <path fill="#2f3f6e" d={pines()}/>
  <path fill="#27465f" d={hills(village_hill)}/>
  <NightSky night={night}/>
}

// This goes from 0 to 1 as `share` goes from `from` to `to`, and eases in and out.
fn ramp(share: F64, from: F64, to: F64) -> F64 {
  x = ((share - from) / (to - from)).clamp(0.0, 1.0)
  x * x * (3.0 - 2.0 * x)
}

// Each of these takes the share of the night that has passed.
fn daylight(night: F64) -> F64 { ramp(night, 0.8, 1.0) }
fn darkness(night: F64) -> F64 { ramp(night, 0.0, 0.2) * (1.0 - ramp(night, 0.85, 1.0)) }

// The moon keeps above the mountains, and inside the narrowest frame.
fn moon_at(night: F64) -> Vector {
  xy(mix(-16.5, 16.5, night), -22.0 - 12.0 * (pi * night).sin())
}

// This lies over the land, so that it darkens that too.
view NightSky(night: F64?) {
  live share = night else 0.0
  live starlight = (1.0 - daylight(@share)).round_to(2)

  <rect
    class="darkness"
    x={-extent}
    y="-150"
    width={2.0 * extent}
    height="160"
    opacity={darkness(@share).round_to(2)}
  />
  <g class="stars" opacity={@starlight}>
    <path d={stars(700, 1.0)} stroke-width=".09" opacity=".6"/>
    <path d={stars(130, 2.0)} stroke-width=".17"/>
  </g>
  <g class="moon" transform="translate({pair(night.map(moon_at) else xy(15.5, -32.5))})">
    <circle
      r="2.1"
      fill="#263d76"
      opacity={(@starlight * (1.0 - 0.7 * darkness(@share))).round_to(2)}
    />
    <circle r="7" fill="url(#glow)" opacity=".3"/>
    <path d="M.4 -2.1A2.14 2.14 0 1 1 -1.85 1.05A1.95 1.95 0 0 0 .4 -2.1Z"/>
  </g>
}

fn stars(count: Int, salt: F64) -> Text {
  List
    .filled_by(count, i => {
      place = xy(mix(-extent, extent, scatter(i, salt)), -23.0 - 34.0 * scatter(i, salt + 0.5))
      "M{pair(place)}h0"
    })
    .join("")
}

fn mountains(base: F64, rise: F64, salt: F64) -> Text {
  peaks = List.filled_by(141, i => {
    x = mix(-extent, extent, F64(i) / 140.0)
    ridge = 1.0 - (0.13 * x + 2.3 * salt).sin().abs() * 0.7 - (0.31 * x + salt).sin().abs() * 0.3
    xy(x, -base - rise * ridge - 0.7 * scatter(i, salt))
  })

  "{polyline(peaks)}V10H{-extent}Z"
}

fn far_hill(x: F64) -> F64 { -3.6 - 0.7 * (0.16 * x + 4.0).sin() - 0.3 * (0.41 * x).sin() }

pub fn village_hill(x: F64) -> F64 { -1.5 - 0.8 * (0.13 * x - 0.2).sin() }

// The land below a skyline.
pub fn hills(height_at: fn(F64) -> F64) -> Text {
  skyline = List.filled_by(111, i => {
    x = mix(-extent, extent, F64(i) / 110.0)
    xy(x, height_at(x))
  })

  "{curve(skyline)}V10H{-extent}Z"
}

// They grow in clumps.
fn pines() -> Text {
  var path = ""
  for i in 0..420 {
    x = mix(-extent, extent, scatter(i, 7.0))
    if (0.3 * x + 1.0).sin() < 0.1 { continue }
    tall = 0.9 + 0.9 * scatter(i, 8.0)
    foot = xy(x, far_hill(x) + 0.2 + 1.2 * scatter(i, 9.0))
    path.add(polyline([
      foot - xy(0.3 * tall, 0.0),
      foot - xy(0.0, tall),
      foot + xy(0.3 * tall, 0.0),
    ]))
  }

  path
}

view Castle() {
  <g transform="translate(-16 -7.2) scale(.085)">
    <path
      fill="#4f5188"
      d="M-90 60L-56 30L-44 26L-34 4L-28 0V-22h-2l6 -14l6 14h-2v8h3v-3h3v3h3V-38h-2l8 -22v-9l9 2l-8 3v4l8 22h-2v12h3v-3h3v3h3v-3h3v15h7V-28h-2l6 -13l6 13h-2V0L34 10L40 30L58 38L84 60Z"
    />
    <path fill="#ffd08a" d="M-6 -33h3v6h-3ZM-25 -17h2v4h-2ZM22 -22h2v4h-2ZM5 -18h2v4h-2Z"/>
  </g>
}
