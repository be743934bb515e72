// How she holds herself. This follows what she's doing, smoothly. It only acts back on her by way
// of the hand, which takes hold of what's drawn, and tugs from behind her.
import math { pi, tau }
import ./feet { Side }
import ./mind { Stride }
import ./tail { Root, Tail }
import ./turbine { Turbine }
import ./vector { Vector, heading, mix, wrapped, xy }
import ./wyvern { Surroundings, Wyvern, left_foot_lifts, right_foot_lands }

pub data Figure {
  position: Vector,
  // This is 1 when she faces right and -1 when she faces left.
  facing: F64 = 1.0,
  // This follows `facing`, and passes through 0 as she turns round.
  turn: F64 = 1.0,
  pitch: F64 = 0.0,
  // These three go from 0 to 1.
  slump: F64 = 0.0,
  flight: F64 = 0.0,
  alarm: F64 = 0.0,
  wingbeat: F64 = 0.0,
  // Her feet are measured from `position`.
  left_foot: Vector = Vector {},
  right_foot: Vector = Vector {},
  tail: Tail = Tail { joints: [] },
}

pub fn Figure.new(wyvern: Wyvern, around: Surroundings) -> Figure {
  var figure = Figure { position: wyvern.body.position }
  figure.tail = Tail(figure.tail_root(0.0))

  // This lets her settle into her pose before she's first seen.
  for _ in 0..300 { figure.follow(wyvern, around, 0.01) }
  figure
}

// Even head on, she isn't as thin as paper.
pub fn Figure.width(self) -> F64 { max(@turn.abs(), 0.4).copysign(@turn) }

// Where a point of her is in the world. Her own x runs toward her nose, and her y toward her feet.
pub fn Figure.place(self, point: Vector) -> Vector {
  @position + xy(point.x * @width(), point.y).turned(@pitch)
}

pub fn Figure.follow(edit self, wyvern: Wyvern, around: Surroundings, seconds: F64) {
  @position = wyvern.body.position
  travel = travel_of(wyvern, around.turbine)
  if travel.x.abs() > 0.8 { @facing = travel.x.sign() }
  @turn += (@facing - @turn).clamp(-8.0 * seconds, 8.0 * seconds)
  @pitch += wrapped(@wanted_pitch(wyvern, around.turbine) - @pitch) * 9.0 * seconds

  is_flying = wyvern.activity is :circling | :landing(_) | :missed
  is_alarmed =
    around.tail_pull is not none or wyvern.activity is :falling(:torn_off) or wyvern.is_clinging()
  @slump = mix(@slump, wyvern.drowsiness.powi(2), 6.0 * seconds)
  @flight = mix(@flight, if is_flying { 1.0 } else { 0.0 }, 5.0 * seconds)
  @alarm = mix(@alarm, if is_alarmed { 1.0 } else { 0.0 }, 9.0 * seconds)
  @wingbeat = (@wingbeat + (9.0 + 5.0 * @alarm) * seconds).floor_mod(tau)

  @left_foot = @left_foot.toward(@wanted_foot(:left, wyvern, around.turbine), 35.0 * seconds)
  @right_foot = @right_foot.toward(@wanted_foot(:right, wyvern, around.turbine), 35.0 * seconds)
  @tail.trail(@tail_root(around.wind.seconds), around.wind.speed(), seconds)
}

// Which way she's going under her own power.
fn travel_of(wyvern: Wyvern, turbine: Turbine) -> Vector {
  match wyvern.activity {
    :clambering(stride) => turbine.position_of(stride.to) - turbine.position_of(stride.from)
    :circling | :landing(_) | :missed => wyvern.body.velocity * 0.4
    else => Vector {}
  }
}

fn Figure.wanted_pitch(self, wyvern: Wyvern, turbine: Turbine) -> F64 {
  travel = travel_of(wyvern, turbine)
  climb = @facing * travel.y.atan2(travel.x.abs() + 1.0)
  match wyvern.activity {
    :resting(perch) => (@position - turbine.position_of(perch)).angle() + pi / 2.0
    :hanging(perch) => (@position - turbine.position_of(perch)).angle() + pi / 2.0 - @facing
    :clambering(_) => 0.9 * climb
    :falling(_) => @pitch - 0.7 * @facing
    :circling | :missed => 0.7 * climb
    :landing(_) => mix(0.7 * climb, -0.6 * @facing, wyvern.seconds / 2.0)
  }
}

fn Figure.wanted_foot(self, side: Side, wyvern: Wyvern, turbine: Turbine) -> Vector {
  apart = heading(@pitch) * (@turn * (if side == :left { -0.3 } else { 0.3 }))
  if wyvern.feet.perch_of(side) is some(perch) {
    // She grips the edge of the blade that's nearest to her.
    leg = turbine.position_of(perch) - @position
    return leg - leg.with_length(0.22) + apart
  }

  loose = match wyvern.activity {
    :clambering(stride) => swinging_foot(side, stride, wyvern.stride_share(), turbine)
    :hanging(_) => @place(xy(0.3 + 0.5 * @wingbeat.sin(), 1.8))
    :landing(_) if wyvern.seconds > 1.2 => @place(xy(0.5, 1.8))
    else => @place(xy(-1.5, 1.1))
  }

  loose - @position + apart
}

// A foot that's in the air goes from one perch to the next in a low arc.
fn swinging_foot(side: Side, stride: Stride, share: F64, turbine: Turbine) -> Vector {
  swing = if side == :right {
    share / right_foot_lands
  } else {
    (share - left_foot_lifts) / (1.0 - left_foot_lifts)
  }

  along = turbine.position_of(stride.from).toward(turbine.position_of(stride.to), swing)
  along - xy(0.0, 0.2 + 0.5 * (pi * swing).sin())
}

// The tip curls and uncurls slowly while she sleeps, and lashes when she's alarmed.
fn Figure.tail_root(self, clock: F64) -> Root {
  position = @place(xy(-1.15, 0.05))
  curl =
    (1.0 - 0.8 * @flight) * (0.85 + 0.25 * (1.3 * clock).sin()) + 0.8 * @alarm * (9.0 * clock).sin()
  Root { position, direction: (position - @position).with_length(1.0), curl: curl * @turn }
}
