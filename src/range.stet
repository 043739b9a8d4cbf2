// The extremes of some numbers.

// The least and the greatest of the numbers that it has been given.
pub data Range { low: F64 = F64.infinity(), high: F64 = -F64.infinity() }

pub fn Range.of(numbers: [F64]) -> Range {
  var range = Range {}
  for number in numbers { range.include(number) }
  range
}

pub fn Range.include(edit self, number: F64) {
  if number < @low { @low = number }
  if number > @high { @high = number }
}

pub fn Range.magnitude(self) -> F64 { max(@low.abs(), @high.abs()) }
