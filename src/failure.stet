// The ways that a problem can be refused, or a run can fail.

pub type Failure =
  // The field, as in "layers[1].thickness", and what it has to be.
  | invalid(Text, Need)
  // At this time, a number left the range of a float.
  | overflow(F64)
  // At this time, rounding had put the ledger out by more than its tolerance.
  | unbalanced(F64)
  // The run had only reached this time when it used up the caller's `max_steps`.
  | too_many_steps(F64)
  // By this time, a sink or a flux had dragged a radiating face below absolute zero.
  | below_absolute_zero(F64)

pub table Need     | wording: Str {
  finite           | "be a finite number"
  positive         | "be finite and above 0"
  not_negative     | "be finite and at least 0"
  not_empty        | "have at least one item"
  in_order         | "be no earlier than the time before it"
  cycle_start      | "be 0, since a cycle begins there"
  in_period        | "be no later than the period"
  lasting          | "have a period and pulses that outlast the clock's rounding, late in the run"
  one_per_cell     | "have one value for each cell"
  no_contact       | "be 0, since no layer comes before it"
  no_gap           | "be 0 where the contact resistance is 0"
  insulated_center | "be insulated, since a solid cylinder or sphere has no inner surface"
  share            | "be from 0 to 1"
  meltable         | "be a temperature, since the material doesn't melt"
  in_body          | "name a position or a layer in the body"
  named_scale      | "be :celsius or :kelvin, since the problem radiates"
  temperature      | "be no lower than absolute zero, since the problem radiates"
  resolvable       | "be large enough for a float to tell its two ends apart"
}

Failure is Shown {
  fn text(self) -> Text {
    match self {
      :invalid(field, need) => "{field} must {need.wording}"
      :overflow(time) => "a number left the range of a float at time {time}"
      :too_many_steps(time) => "max_steps was used up at time {time}"
      :below_absolute_zero(time) => "a radiating face fell below absolute zero at time {time}"
      :unbalanced(time) => "the ledger doesn't balance at time {time}"
    }
  }
}

pub fn check(is_met: Bool, field: Str, need: Need) fails Failure {
  claim succeeds == is_met

  if not is_met { fail :invalid(field, need) }
}

pub fn check_finite(number: F64, field: Str) fails Failure {
  check(number.is_finite(), field, :finite)
}

pub fn check_positive(number: F64, field: Str) fails Failure {
  check(number.is_finite() and number > 0.0, field, :positive)
}

pub fn check_not_negative(number: F64, field: Str) fails Failure {
  check(number.is_finite() and number >= 0.0, field, :not_negative)
}

pub fn check_share(number: F64, field: Str) fails Failure {
  check(0.0 <= number <= 1.0, field, :share)
}
