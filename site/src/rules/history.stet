// What the chart shows: the rotor's speed, and whether she was aboard.
import ./clock { steps_per_second }
import ./readings { rpm }
import ./world { World }

// The chart shows this many samples, one for each tenth of a second.
pub const history_size = 300
const steps_per_sample = steps_per_second / 10

pub data Sample { rpm: F64, is_aboard: Bool }

// The last half minute, oldest first.
pub type History { pub readonly samples: List<Sample> = [], steps: Int = 0 }
  claim @samples.size <= history_size

pub fn History.new() -> History { History {} }

// This is called once after each of the world's steps.
pub fn History.observe(edit self, world: World) {
  @steps = (@steps + 1) % steps_per_sample
  if @steps != 1 { return }
  if @samples.size == history_size { _ = @samples.remove(0) }
  @samples.push(Sample {
    rpm: rpm(world.turbine.rotor),
    is_aboard: world.wyvern.feet.is_touching(),
  })
}
