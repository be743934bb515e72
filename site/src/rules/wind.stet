// A steady wind from the left, with gusts on top of it. Speeds are in meters a second.
import math { pi }

pub type WindSpeed = Int where 0 <= it <= 24

pub const breeze: WindSpeed = 8
pub const gale: WindSpeed = 17

const gust_seconds = 3.5

// A gust that comes by itself adds this share to the wind, and comes this often.
const natural_gust_share = 0.7
const natural_gust_period = 23.0

// A gust that the visitor calls up adds this much, even to a dead calm.
const called_gust_speed = 17.0

pub data Wind {
  setting: WindSpeed = breeze,
  // The air takes a moment to catch up with the setting.
  steady: F64 = F64(breeze),
  seconds: F64 = 0.0,
  since_called_gust: F64 = gust_seconds,
  // How far the air has moved, which is what carries the clouds.
  run: F64 = 0.0,
}

pub fn Wind.speed(self) -> F64 { @steady + @gust() }

// How much faster than the steady wind the air is moving just now.
pub fn Wind.gust(self) -> F64 {
  ripple = 0.05 * (@seconds * 0.9).sin() + 0.04 * (@seconds * 2.3).sin()
  natural = natural_gust_share * swell((@seconds + 11.0).floor_mod(natural_gust_period))
  @steady * (ripple + natural) + called_gust_speed * swell(@since_called_gust)
}

// A gust rises smoothly from 0 to 1 and dies away again.
fn swell(age: F64) -> F64 {
  if age < gust_seconds { (pi * age / gust_seconds).sin().powi(2) } else { 0.0 }
}

pub fn Wind.is_called_gust_blowing(self) -> Bool { @since_called_gust < gust_seconds }

pub fn Wind.call_gust(edit self) {
  claim identical(self, Wind { ..old self, since_called_gust: @since_called_gust })

  if not @is_called_gust_blowing() { @since_called_gust = 0.0 }
}

pub fn Wind.advance(edit self, seconds: F64) {
  // The steady wind follows the setting alone, so no gust finds its way into it.
  claim identical(@steady, old @steady + (F64(@setting) - old @steady) * 1.5 * seconds)

  @steady += (F64(@setting) - @steady) * 1.5 * seconds
  @run += @speed() * seconds
  @seconds += seconds
  @since_called_gust += seconds
}
