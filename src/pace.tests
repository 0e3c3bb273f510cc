import ./helpers { lamp_of, ordinary }

// How late each of 1,000 frames is, at 25 a second, if the first is 400 ms late and the timer
// always wakes 1 ms late. The lamp pans this far in each, where its full speed is 360.
fn lateness(step: Int) -> List<Duration> {
  (lamp, start) = (lamp_of("at 0,0 {ordinary}"), Clock.monotonic())
  from = Setting { pan: 0, tilt: 0, is_open: false }
  work = time_to_move([lamp], 25, [from], [Setting { ..from, pan: step }])
  var pace = Pace {}.after(start + 400ms, start + 400ms, work), late: List<Duration> = [400ms]
  for frame in 1..1000 {
    due = start + 40ms * frame
    woke = pace.next(due, 25) + 1ms
    pace = pace.after(woke, woke, work)
    late.push(pace.sent - due)
  }

  late
}

test "late frames catch up 0.9 of a frame apart, and then keep to the clock" {
  late = lateness(each(0, 324))
  expect late[..3] == [400ms, 397ms, 394ms] and late[133..].all(time => time == 1ms)
}

test "a motor that's near its full speed isn't hurried, and doesn't fall further behind" {
  expect lateness(342)[..3] == [400ms, 397ms, 395ms] and lateness(342)[999] == 1ms
  expect lateness(360)[1..].all(time => time == 399ms)
}

test "a shutter takes a frame, and the slowest lamp sets the time" {
  lamps = [lamp_of("at 0,0 {ordinary}"), lamp_of("at 0,0 {ordinary}")]
  still = Setting { pan: 0, tilt: 0, is_open: false }
  moved = [Setting { ..still, pan: -90 }, Setting { ..still, tilt: -120 }]
  expect time_to_move(lamps, 25, [still, still], moved) == 20ms
  expect time_to_move(lamps, 25, [still, still], [still, Setting { ..still, is_open: true }])
    == 40ms
}

test "a sending that always takes long doesn't delay the next, and one that's held up does" {
  start = Clock.monotonic()
  var pace = Pace {}.after(start, start + 15ms, 0s)
  pace = pace.after(start + 80ms, start + 95ms, 0s)
  expect pace.next(start + 120ms, 25) == start + 120ms
  pace = pace.after(start + 120ms, start + 335ms, 0s)
  expect pace.next(start + 160ms, 25) == start + 320ms + 36ms
}
