fn speed_of(text: Str) -> Speed { parse_speed(text) else panic("that's a speed") }

expect speed_of("0.5").units == 500 and speed_of("20").units == 20_000
expect speed_of("0.001").units == 1 and speed_of("1000000").units == 1_000_000_000

test "a bad speed is refused" {
  expect parse_speed(each("", "0", "-1", "0.0004", "1.0005", "1000000.001", "fast", "NaN")) is none
}

test "a pause and a change of speed only affect the time after them" {
  start = Clock.monotonic()
  var pace = Pace(500, start, speed_of("2"), false)
  pace.set_paused(true, start + 1s)
  pace.set_speed(speed_of("0.5"), start + 5s)
  expect pace.reading == 2_000_000_500
  expect pace.time_until(2_000_000_501) == forever

  pace.set_paused(false, start + 9s)
  pace.advance(start + 11s)
  expect pace.reading == 3_000_000_500
}

test "a paused clock holds back the message that it stands on" {
  pace = Pace(500, Clock.monotonic(), speed_of("1"), true)
  expect pace.is_due(499) and not pace.is_due(500)
}

test "a stopped clock's reading has become due only if the clock has run there" {
  now = Clock.monotonic()
  var pace = Pace(500, now, speed_of("1"), true)
  expect pace.first_not_due() == 500
  for is_paused in [false, true, true] {
    pace.set_paused(is_paused, now)
    expect pace.first_not_due() == 501
  }

  pace.jump_to(500, now)
  expect pace.first_not_due() == 500
}

test "a held clock stands until it's released, whatever happens to a pause or the speed" {
  start = Clock.monotonic()
  var pace = Pace(500, start, speed_of("1"), each(true, false))
  pace.hold_at(700, start + 1s)
  pace.set_paused(false, start + 2s)
  pace.set_speed(speed_of("2"), start + 3s)
  expect pace.is_due(699) and not pace.is_due(700) and pace.time_until(700) == forever

  pace.release(start + 4s)
  expect pace.is_due(700) and pace.time_until(2700) == 1us
}

test "releasing a clock doesn't end a pause" {
  start = Clock.monotonic()
  var pace = Pace(500, start, speed_of("1"), true)
  pace.hold_at(700, start)
  pace.release(start + 1s)
  pace.advance(start + 2s)
  expect pace.reading == 700 and not pace.is_due(700)
}

test "the top speed can run for years" {
  start = Clock.monotonic()
  var pace = Pace(1 << 62, start, speed_of("1000000"), false)
  pace.advance(start + 100_000h)
  expect pace.is_due(Int.max_value())
}

test "a message is due after its wait, and no sooner" (from: u32, offset: u32, speed: Speed) {
  start = Clock.monotonic()
  time = Int(from) + offset + 1
  var pace = Pace(from, start, speed, false)
  wait = pace.time_until(time)
  pace.advance(start + wait - 1us)
  expect not pace.is_due(time)
  pace.advance(start + wait)
  expect pace.is_due(time)
}
