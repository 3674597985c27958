fn in_lagos(time: Duration) -> Moment { Moment.epoch() + time - 1h }

test "the start is inside the hours and the end is outside, on any day" {
  (hours, day) = (Hours(8h, 20h, offset: 1h), 24h * each(-1_000_000, -1, 0, 20_000, 1_000_000))
  for time in [8h, 12h, 20h - 1us] { expect hours.includes(in_lagos(day + time)) }
  for time in [0h, 8h - 1us, 20h] { expect not hours.includes(in_lagos(day + time)) }
}

test "an end before the start runs over midnight" {
  hours = Hours(22h, 6h, offset: 1h)
  for time in [22h, 0h, 6h - 1us] { expect hours.includes(in_lagos(time)) }
  for time in [6h, 22h - 1us] { expect not hours.includes(in_lagos(time)) }
}

test "hours include just the minutes from their start until their end" (hours: Hours, day: i16) {
  local_start = Moment.epoch() + 24h * day + 1m * hours.start_minute
  var has_ended = false
  for elapsed in 0..1440 {
    if (hours.start_minute + elapsed) % 1440 == hours.end_minute { has_ended = true }
    expect hours.includes(local_start + 1m * (elapsed - hours.offset_minutes)) != has_ended
  }
}

test "the first and last minutes and the widest offsets can be set" {
  expect Hours(0h, 23h + 59m, -720m)
    == Hours { start_minute: 0, end_minute: 1439, offset_minutes: -720 }
  expect Hours(23h + 59m, 0h, 840m)
    == Hours { start_minute: 1439, end_minute: 0, offset_minutes: 840 }
}

test "equal times, values out of range and parts of a minute can't be set" {
  expect Hours(8h, 8h, 1h) fails InvalidHours {}
  for time in [-1m, 24h, 9h + 1s, 9h - 1us, forever] {
    expect Hours(time, 20h, 1h) fails InvalidHours {}
    expect Hours(8h, time, 1h) fails InvalidHours {}
  }

  for offset in [-721m, 841m, -30s] { expect Hours(8h, 20h, offset) fails InvalidHours {} }
}
