// How much of the village the turbine lights, which is what a watch is scored by.
import ./readings { power }
import ./rotor { Rotor }

pub const cottage_count = 10
const kilowatts_per_cottage = 3.0

pub fn lit_cottages(rotor: Rotor) -> Int {
  (power(rotor) / kilowatts_per_cottage).floor().to_int_clamped(low: 0, high: cottage_count)
}
