// Where each pass through a repeating schedule's cycle lies on the clock.
//
// A time's remainder after whole periods can round to either side of a point, and a step would then
// read the wrong piece. So the points are put on the clock, and never the other way round.

// Each lap ends just where the next one starts. The first is number 0.
pub data Lap { period: F64, start: F64, end: F64 }

pub fn Lap.new(period: F64, number: Int) -> Lap {
  Lap { period, start: F64(number) * period, end: F64(number + 1) * period }
}

// The number of the lap that has started by `time`, and hasn't ended.
pub fn lap_number(period: F64, time: F64) -> Size {
  proved require period.is_finite() and period > 0.0
  claim F64(result) * period <= time < F64(result + 1) * period

  var number = (time / period).to_int() else panic("the clock can tell the laps apart")

  // The quotient may have rounded the other way from the lap's ends.
  while time < Lap.new(period, number).start { number -= 1 }
  while Lap.new(period, number).end <= time {
    invariant F64(number) * period <= time

    number += 1
  }

  number
}

// When the lap reaches this time in its cycle.
pub fn Lap.place(self, offset: F64) -> F64 {
  if offset < @period { min(@start + offset, @end) } else { @end }
}

pub proof fn laps_are_in_order(period: F64, early: Int, late: Int) {
  require period.is_finite() and period > 0.0 and 0 <= early <= late <= 1 << 60
  claim 0.0 <= F64(early) * period <= F64(late) * period
}

pub proof fn places_are_in_order(lap: Lap, early: F64, late: F64) {
  require 0.0 <= lap.start <= lap.end and 0.0 <= early <= late
  claim lap.start <= lap.place(early) <= lap.place(late) <= lap.end
}
