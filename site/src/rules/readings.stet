// The turbine's figures, as the page shows them.
import math { tau }
import ./rotor { Rotor }
import ./turbine { Turbine }

pub fn rpm(rotor: Rotor) -> F64 { rotor.spin * 60.0 / tau }

// The word goes by the rounded figure that's shown beside it, so that the two always agree.
pub fn rotor_state(rotor: Rotor) -> Str {
  shown = rpm(rotor).round()
  if shown > 0.0 { "Turning" } else if shown < 0.0 { "Reversed" } else { "Stalled" }
}

// These two are rounded as they're shown, so that what goes by them agrees with the readings.
pub fn sway(turbine: Turbine) -> F64 { turbine.tower.offset.abs().round_to(1) }
pub fn power(rotor: Rotor) -> F64 { rotor.kilowatts().round() }
