// A night watch's clock, score and strength. These are all counted in the world's steps, in whole
// numbers, so that no rounding builds up.
import ./clock { steps_per_second }
import ./cottages { cottage_count }
import ./wind { WindSpeed }

pub const steps_until_dawn = 120 * steps_per_second
const warning_steps = 5 * steps_per_second
const opening_steps = 5 * steps_per_second

// Strength is counted in parts, of which one comes back at each step.
pub const parts_per_strength = 5 * steps_per_second
pub const most_strength = 6
const parts_per_held_step = parts_per_strength / steps_per_second

pub type Cost = Int where 0 <= it <= most_strength
pub type Score = Int where 0 <= it <= 1200

pub type Watch {
  pub readonly steps: Int = 0,
  // Each cottage adds one to this for each step that it's lit.
  pub readonly light: Int = 0,
  pub readonly strength_parts: Int = most_strength * parts_per_strength,
  // How much is left of the second that was paid for by taking hold.
  pub readonly prepaid_steps: Int = 0,
}
  // Strength stays between 0 and 6.
  claim 0 <= @strength_parts <= 6 * 600
  // A watch lasts 120 seconds, in which ten cottages can't earn more than 1,200.
  claim 0 <= @steps <= 120 * 120 and 0 <= @light <= 10 * @steps
  claim 0 <= @prepaid_steps <= 120
  // The score never falls, and at dawn it's final.
  claim every method { @light >= old @light }
  claim every method {
    if old @is_over() { @light == old @light and @is_over() }
  }

pub fn Watch.new() -> Watch { Watch {} }

pub fn Watch.has_just_begun(self) -> Bool { @steps < opening_steps }
pub fn Watch.is_over(self) -> Bool { @steps == steps_until_dawn }
pub fn Watch.seconds_left(self) -> Int { (steps_until_dawn - @steps).ceil_div(steps_per_second) }

pub fn Watch.score(self) -> Score {
  // That's a point for each second of a cottage's light, rounded down.
  claim 120 * result <= @light < 120 * (result + 1)

  @light / steps_per_second
}

pub table rank(score: Score) -> Str {
  0..=299   => "A dark night"
  300..=599 => "Candle bearer"
  600..=799 => "Lamplighter"
  else      => "Warden of the Wind"
}

table wind_at(second: Int) -> WindSpeed {
  0..=29  => 8
  30..=59 => 12
  60..=89 => 4
  else    => 15
}

pub fn Watch.wind(self) -> WindSpeed { wind_at(@steps / steps_per_second) }

// The wind that's on its way, from five seconds before each change.
pub fn Watch.coming_wind(self) -> WindSpeed? {
  soon = wind_at((@steps + warning_steps) / steps_per_second)
  if soon == @wind() { none } else { soon }
}

pub fn Watch.can_pay(self, cost: Cost) -> Bool { @strength_parts >= cost * parts_per_strength }

pub fn Watch.pay(edit self, cost: Cost) {
  proved require @can_pay(cost)

  @strength_parts -= cost * parts_per_strength
}

pub fn Watch.begin_hold(edit self) { @prepaid_steps = steps_per_second }

pub fn Watch.can_hold_on(self) -> Bool {
  @prepaid_steps > 0 or @strength_parts >= parts_per_held_step
}

// Counts one of the world's steps.
pub fn Watch.advance(edit self, lit_count: Int, is_holding: Bool) {
  proved require not @is_over() and 0 <= lit_count <= cottage_count
  proved require not is_holding or @can_hold_on()

  @steps += 1
  @light += lit_count
  if not is_holding {
    @strength_parts = min(@strength_parts + 1, most_strength * parts_per_strength)
  } else if @prepaid_steps > 0 {
    @prepaid_steps -= 1
  } else {
    @strength_parts -= parts_per_held_step
  }
}
