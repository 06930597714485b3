const start = Moment.from_seconds(1_800_000_000)

test "a hunt has thirty days, and each begins exactly at its dawn" (day_seconds: DaySeconds) {
  var calendar = Calendar(start, day_seconds)
  for day in 1..=31 {
    dawn = start + Duration.from_seconds((day - 1) * day_seconds)
    expect calendar.next_dawn() == dawn
    expect calendar.advanced_to(dawn - 1ms) == calendar
    calendar = calendar.advanced_to(dawn)
    expect calendar.today == day
  }

  expect phase_of(calendar.today) == :over and calendar.next_dawn() is none
}

test "the calendar catches up after a long gap, and ignores a clock that's set back" {
  calendar = Calendar(start, 86_400).advanced_to(start + 100h)
  expect calendar.today == 5
  expect calendar.advanced_to(each(start - 1h, start + 1h)).today == 5
  expect calendar.advanced_to(start + 100_000h).today == 31
}

test "a dawn falls on a whole millisecond" {
  expect Calendar(start + 500us, 60).next_dawn() == start
}
