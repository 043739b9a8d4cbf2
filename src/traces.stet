// Puts levels at 0 when they have all but died away.
//
// Such a level would otherwise end among the subnormal floats, and stay there. Those are slow to
// work with, and so coarse that every step seems to overshoot.

// This is far below any rounding, and far above the least float. It's scaled down for a body whose
// levels have all been less than 1.
const least_trace = 1e-100

// A start that's nearer to 0 is taken as 0. Runs that carry on from each other would otherwise die
// away into floats that are too coarse to balance a ledger.
const least_start = 1e-200

pub fn drop_starting_traces(edit levels: [F64]) {
  for edit level in levels {
    if level.abs() < least_start { level = 0.0 }
  }
}

// It keeps the furthest from 0 that any cell has been after a step.
pub data TraceFilter { greatest_level: F64 = 0.0 }

pub fn TraceFilter.drop_traces(edit self, edit levels: [F64]) {
  for edit level in levels {
    if level.abs() > @greatest_level { @greatest_level = level.abs() }
    if level.abs() < least_trace * min(@greatest_level, 1.0) { level = 0.0 }
  }
}
