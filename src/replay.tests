import ./helpers { tape_of }

fn new_replay() -> Replay {
  Replay(Frozen.of(tape_of(["0 A\n1000 A\n2000 A\n"])), BacklogLimits { warn: 0, max: 0 })
}

test "a seat that has lapsed can't touch its subscription" {
  now = Clock.monotonic()
  var replay = new_replay()
  first = replay.subscribe("id", :everything, 1.0, now)
  second = replay.resume("id", 0, now)
  expect replay.pull(first, now) is none
  expect replay.judge_stall(first, now) == :already_over
  expect replay.add(first, 0, each(true, false), now) == :lapsed
  replay.leave(first)
  expect replay.departed.is_empty()
  expect replay.pull(second, now) == :send(1, [0])
}

test "a resume that's refused leaves the old connection in its seat" {
  now = Clock.monotonic()
  var replay = new_replay()
  seat = replay.subscribe("id", :everything, 1.0, now)
  expect replay.resume("id", 1, now) fails :not_sent
  expect replay.resume("other", 0, now) fails :unknown_subscription
  expect replay.pull(seat, now) == :send(1, [0])
}

test "only the subscription that was left longest ago is forgotten" {
  now = Clock.monotonic()
  var replay = new_replay()
  stayed = replay.subscribe("stayed", :everything, 1.0, now)
  replay.leave(replay.subscribe("came back", :everything, 1.0, now))
  came_back = replay.resume("came back", 0, now)
  for i in 0..=10_000 { replay.leave(replay.subscribe("{i}", :everything, 1.0, now)) }

  expect replay.pull(stayed, now) is not none and replay.pull(came_back, now) is not none
  expect replay.resume("0", 0, now) fails :unknown_subscription
  expect replay.resume("1", 0, now).id == "1"
}

test "leaving twice counts once, and the seat of a forgotten subscription has lapsed" {
  now = Clock.monotonic()
  var replay = new_replay()
  first = replay.subscribe("first", :everything, 1.0, now)
  for _ in 0..2 { replay.leave(first) }

  for i in 1..10_000 { replay.leave(replay.subscribe("{i}", :everything, 1.0, now)) }

  expect replay.entries.size == 10_000
  replay.leave(replay.subscribe("last", :everything, 1.0, now))
  replay.leave(first)
  expect replay.entries.size == 10_000 and replay.pull(first, now) is none
  expect replay.resume("1", 0, now).id == "1"
}

// Pulls until there's a step other than to ask again.
fn next_step(edit replay: Replay, seat: Seat, now: MonotonicTime) -> Step? {
  loop {
    step = replay.pull(seat, now)
    if step != :wait(0s) { return step }
  }
}

const gap = 10_000

// Returns a replay that has sent its one subscriber three messages with long gaps between them.
fn replay_after_gaps(start: MonotonicTime) -> Replay {
  feed = List.filled_by(3, i => "{i * 1000} A\n" + "{i * 1000} B\n".repeat(gap - 1)).join("")
  tape = Frozen.of(tape_of([feed]))
  var replay = Replay(tape, BacklogLimits { warn: 0, max: 0 })
  seat = replay.subscribe("id", tape.select(["A"]), 1.0, start)
  for i in 0..3 {
    expect next_step(edit replay, seat, start + 1s) == :send(i + 1, [i * gap])
  }

  expect next_step(edit replay, seat, start + 1s) == :announce_end(3)
  replay
}

test "a resume finds its place across long gaps, even if it's interrupted by another" {
  start = Clock.monotonic()
  now = start + 2s
  var replay = replay_after_gaps(start)
  last = each(0..=2)
  first_try = each(last..=3)
  _ = replay.resume("id", first_try, now)
  expect replay.resume("id", first_try + 1, now) fails :not_sent
  seat = replay.resume("id", last, now)
  expect next_step(edit replay, seat, now) == :send(last + 1, [last * gap])
  expect next_step(edit replay, seat, now) == if last < 2 { :wait(1us) } else { :announce_end(3) }
}

test "a seek reaches a resume that's still looking for its place, and a stall isn't held against it" {
  start = Clock.monotonic()
  now = start + 2s
  var replay = replay_after_gaps(start)
  seat = replay.resume("id", 1, now)
  for _ in 0..each(0..3) { expect replay.pull(seat, now) == :wait(0s) }

  expect replay.judge_stall(seat, now) == :tolerated
  replay.obey(:seek(1500), now)
  expect next_step(edit replay, seat, now) == :announce_seek(1500)
  expect next_step(edit replay, seat, now + 1us) == :send(2, [2 * gap])
}

test "an ADD waits for a resume to find its place and turn its clock back" {
  start = Clock.monotonic()
  now = start + 2s
  var replay = replay_after_gaps(start)
  seat = replay.resume("id", 1, now)
  var outcome = replay.add(seat, 1, true, now)
  expect outcome == :still_resuming
  while outcome == :still_resuming { outcome = replay.add(seat, 1, true, now) }

  expect outcome == :added(Addition { seek: none, start: 1001 })
  expect next_step(edit replay, seat, now) == :send(2, [gap])
  expect next_step(edit replay, seat, now + 1us) is :send(3, positions)
    and positions[..2] == [2 * gap, 2 * gap + 1]
}
