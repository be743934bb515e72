// The running world, and the controls that change it.
import ./rules/world { World, step_seconds }

// A hidden tab gets no frames, so a long gap between two counts as this many seconds.
const longest_frame = 0.1

pub var world = World()

// Time that has passed on the screen, but is less than a whole step.
var spare_seconds = 0.0

task run {
  var last_frame = await Window.next_frame()
  loop {
    now = await Window.next_frame()
    advance(min((now - last_frame) / 1000.0, longest_frame))
    last_frame = now
  }
}

fn advance(seconds: F64) {
  @spare_seconds += seconds
  while @spare_seconds >= step_seconds {
    @spare_seconds -= step_seconds
    @world.step()
  }
}
