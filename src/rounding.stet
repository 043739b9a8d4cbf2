// The allowances that are made for rounding, and what each one is for.
//
// A `magnitude` is the size of the largest value in question. A `grain` is the coarsest rounding
// that melting adds to a value, and a `slack` is that of a melting cell's level. Both of those come
// from the material, so `Melt` works them out.

// How far rounding can move a number in one step, as a share of its size. The allowances for values
// are built from this.
pub const rounding_share = 64.0 * F64.epsilon()

// How far rounding can move a value in one step. A new high or low, or a turn, has to be larger
// than this before the step is damped.
pub fn step_noise(magnitude: F64, grain: F64) -> F64 { rounding_share * magnitude + grain }

// An error is estimated from differences between several stages, each with a grain of its own.
const grains_per_estimate = 16.0

// How much of a step's estimated error may be only rounding. A shorter step wouldn't remove that,
// so it's always allowed. It's never 0, since errors are divided by it.
pub fn estimate_noise(magnitude: F64, grain: F64) -> F64 {
  rounding_share * magnitude + grains_per_estimate * grain + F64.smallest_normal()
}

// A step can leave several times its noise in a value before anything counts as an error.
const noises_per_margin = 16.0

// How far a value has to pass a melting point or absolute zero before it's believed. `noise` is the
// `estimate_noise`, and `drop` is the `supplied_drop`, whose rounding is in the values too.
pub fn passing_margin(noise: F64, slack: F64, drop: F64) -> F64 {
  noises_per_margin * (noise + slack + rounding_share * drop)
}

// The share of a waiting cell that has to change phase before a threshold at its melting point is
// met. Rounding can add to its latent heat in every step, and this allows for a long run of them.
pub const least_arrival_share = 1e-6

// The share of a cell that has to change phase before it holds a front. Rounding can melt or freeze
// a trace of one that waits at the melting point.
pub const least_front_share = 1e-9

// The clock's rounding is then at most a sixteenth of a step.
const ticks_per_step = 16.0

// The shortest step, period or pulse that the clock can measure at this time.
pub fn clock_limit(time: F64) -> F64 {
  max(ticks_per_step * F64.epsilon() * time, F64.smallest_normal())
}
