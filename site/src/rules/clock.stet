// The world's rate. It goes in steps that are all as long, so that she does the same on any screen.
// Claims write the rate out on purpose, so that a slip here can't change them too.
pub const steps_per_second = 120
pub const step_seconds = 1.0 / F64(steps_per_second)

expect F64(steps_per_second) * step_seconds == 1.0
