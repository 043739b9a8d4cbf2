fn curve_of(schedule: Schedule) -> Curve { Curve.new(schedule, "air") }

test "a constant never changes" {
  time = each(0.0, 1e300)
  expect curve_of(:constant(7.0)).value(time, time) == 7.0
}

test "lines join the points, and the ends hold" {
  curve = curve_of(:linear([(10.0, 1.0), (20.0, 3.0)]))
  expect [0.0, 10.0, 15.0, 20.0, 99.0].map(time => curve.value(time, time))
    == [1.0, 1.0, 2.0, 3.0, 3.0]
}

test "a jump belongs to the step that starts at it" {
  curve = curve_of(
    each(
      Schedule.steps([(0.0, 1.0), (5.0, 9.0)]),
      Schedule.linear([(5.0, 1.0), (5.0, 4.0), (5.0, 9.0)]),
    )
  )
  expect curve.value(4.0, 5.0) == 1.0
  expect curve.value(5.0, 5.0) == 9.0
  expect curve.corners().has(5.0)
}

test "a cycle's last value holds until the period is over" {
  curve = curve_of(:repeating(10.0, :linear([(0.0, 1.0), (4.0, 3.0)])))
  expect [0.0, 2.0, 9.0, 10.0, 72.0, 79.0].map(time => curve.value(time, time))
    == [1.0, 2.0, 3.0, 1.0, 2.0, 3.0]
  expect curve.value(79.0, 80.0) == 3.0
  expect [0.0, 4.0, 10.0, 79.0].map(time => curve.next_repeat(time)) == [4.0, 10.0, 14.0, 80.0]
}

test "a step at the period itself lasts no time" {
  curve = curve_of(:repeating(10.0, :steps([(0.0, 1.0), (4.0, 3.0), (10.0, 9.0)])))
  expect curve.value(14.0, 20.0) == 3.0 and curve.value(20.0, 20.0) == 1.0
}

test "a bad schedule is refused" {
  expect curve_of(:constant(F64.nan())) fails :invalid("air", :finite)
  expect curve_of(:steps([])) fails :invalid("air", :not_empty)
  expect curve_of(:linear([(2.0, 0.0), (1.0, 0.0)])) fails :invalid("air[1].time", :in_order)
  expect curve_of(:linear([(F64.infinity(), 0.0)])) fails :invalid("air[0].time", :finite)
  expect curve_of(:steps([(0.0, F64.nan())])) fails :invalid("air[0].value", :finite)
}
