import ./helpers { tape_of }

fn new_replay() -> Replay {
  Replay(Frozen.of(tape_of(["0 A\n1000 A\n2000 A\n"])), BacklogLimits { warn: 0, max: 0 })
}

test "a seat that has lapsed can't touch its subscription" {
  now = Clock.monotonic()
  var replay = new_replay()
  first = replay.subscribe("id", :everything, 1.0, now)
  second = replay.resume("id", 0, now)
  expect replay.pull(first, now) is none
  expect replay.judge_stall(first, now) == :already_over
  replay.leave(first)
  expect replay.departed.is_empty()
  expect replay.pull(second, now) == :send(1, [0])
}

test "a resume that's refused leaves the old connection in its seat" {
  now = Clock.monotonic()
  var replay = new_replay()
  seat = replay.subscribe("id", :everything, 1.0, now)
  expect replay.resume("id", 1, now) fails :not_sent
  expect replay.resume("other", 0, now) fails :unknown_subscription
  expect replay.pull(seat, now) == :send(1, [0])
}

test "only the subscription that was left longest ago is forgotten" {
  now = Clock.monotonic()
  var replay = new_replay()
  stayed = replay.subscribe("stayed", :everything, 1.0, now)
  replay.leave(replay.subscribe("came back", :everything, 1.0, now))
  came_back = replay.resume("came back", 0, now)
  for i in 0..=10_000 { replay.leave(replay.subscribe("{i}", :everything, 1.0, now)) }

  expect replay.pull(stayed, now) is not none and replay.pull(came_back, now) is not none
  expect replay.resume("0", 0, now) fails :unknown_subscription
  expect replay.resume("1", 0, now).id == "1"
}

test "leaving twice counts once, and the seat of a forgotten subscription has lapsed" {
  now = Clock.monotonic()
  var replay = new_replay()
  first = replay.subscribe("first", :everything, 1.0, now)
  for _ in 0..2 { replay.leave(first) }

  for i in 1..10_000 { replay.leave(replay.subscribe("{i}", :everything, 1.0, now)) }

  expect replay.entries.size == 10_000
  replay.leave(replay.subscribe("last", :everything, 1.0, now))
  replay.leave(first)
  expect replay.entries.size == 10_000 and replay.pull(first, now) is none
  expect replay.resume("1", 0, now).id == "1"
}
