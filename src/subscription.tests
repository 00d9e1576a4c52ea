import ./helpers { tape_of }

// Subscribes at real-time speed to instrument A.
fn subscribe(feed: Str, now: MonotonicTime) -> Subscription {
  tape = Frozen.of(tape_of([feed]))
  Subscription(tape, tape.select(["A"]), 1.0, false, now)
}

test "offsets count from the first timestamp, even if its instrument wasn't picked" {
  start = Clock.monotonic()
  var subscription = subscribe("5000 B\n7000 A\n7000 B\n7000 A\n9500 A\n99000 B\n", start)
  expect subscription.pull(start) == :wait(2us)
  expect subscription.pull(start + 2us) == :send(1, [1, 3])
  expect subscription.pull(start + 4us) == :wait(1us)
  expect subscription.pull(start + 5us) == :send(3, [4])
  expect subscription.pull(start + 5us) == :announce_end(3)
  expect subscription.pull(start + 1s) == :wait(forever)
}

test "a long run of other instruments is passed in several pulls" {
  start = Clock.monotonic()
  var subscription = subscribe("1 B\n".repeat(2 * max_scan) + "1 A\n", start)
  expect subscription.pull(start) == :wait(0s)
  expect subscription.pull(start) == :wait(0s)
  expect subscription.pull(start) == :send(1, [2 * max_scan])
}

test "large messages are sent a few at a time" {
  start = Clock.monotonic()
  var subscription = subscribe("1 A {"x".repeat(20_000)}\n".repeat(3), start)
  expect subscription.pull(start) == :send(1, [0, 1])
  expect subscription.pull(start) == :send(3, [2])
}

test "a subscriber can work off its backlog during a pause, and gets nothing newer" {
  start = Clock.monotonic()
  var subscription = subscribe("0 A\n1000 A\n3000 A\n", start)
  subscription.obey(:pause, start + 2us)
  expect subscription.pull(start + 1s) == :send(1, [0, 1])
  expect subscription.pull(start + 1s) == :wait(forever)
  subscription.obey(:resume, start + 1s)
  expect subscription.pull(start + 1s) == :wait(1us)
}

test "a seek replaces the backlog, and lands on the first of several equal timestamps" {
  start = Clock.monotonic()
  var subscription = subscribe("10 A\n20 A\n5000 A\n5000 A\n", start)
  subscription.obey(:seek(5000), start + 1us)
  expect subscription.pull(start + 1us) == :announce_seek(5000)
  expect subscription.pull(start + 1us) == :send(1, [2, 3])
}

test "a seek to before the first timestamp starts the day again" {
  start = Clock.monotonic()
  var subscription = subscribe("1800000000000000000 A\n", start)
  expect subscription.pull(start) == :send(1, [0])
  subscription.obey(:seek(0), start)
  expect subscription.pull(start) == :announce_seek(1_800_000_000_000_000_000)
  expect subscription.pull(start) == :send(2, [0])
}

// Returns a feed with a message at each microsecond.
fn steady_feed(count: Size) -> Text { List.filled_by(count, i => "{i * 1000} A\n").join("") }

const limits = BacklogLimits { warn: 2, max: 4 }

test "a backlog may reach each limit, but not pass it" {
  start = Clock.monotonic()
  var subscription = subscribe(steady_feed(9), start)
  expect subscription.pull(start) == :send(1, [0])
  expect subscription.judge_stall(limits, start + 2us) == :tolerated
  expect subscription.judge_stall(limits, start + 3us) == :warned(3)
  expect subscription.judge_stall(limits, start + 4us) == :tolerated
  expect subscription.judge_stall(limits, start + 5us) == :cut_off(5)
  expect subscription.judge_stall(limits, start + 6us) == :already_over
  expect subscription.pull(start + 6us) == :warn(3)
  expect subscription.pull(start + 6us) == :cut_off(1)
}

test "a subscriber that passes both limits at once is still warned first" {
  start = Clock.monotonic()
  var subscription = subscribe(steady_feed(9), start)
  expect subscription.judge_stall(limits, start + 1s) == :cut_off(9)
  expect subscription.pull(start + 1s) == :warn(9)
  expect subscription.pull(start + 1s) == :cut_off(0)
}

test "a subscriber that catches up is warned again when it next falls behind" {
  start = Clock.monotonic()
  var subscription = subscribe(steady_feed(9), start)
  expect subscription.judge_stall(limits, start + 2us) == :warned(3)
  expect subscription.pull(start + 2us) == :warn(3)
  expect subscription.pull(start + 2us) == :send(1, [0, 1, 2])
  expect subscription.pull(start + 2us) == :wait(1us)
  expect subscription.judge_stall(limits, start + 5us) == :warned(3)
}

test "a subscriber hasn't caught up if it falls behind again in writing the last of its backlog" {
  start = Clock.monotonic()
  var subscription = subscribe(steady_feed(9), start)
  expect subscription.judge_stall(limits, start + 2us) == :warned(3)
  expect subscription.pull(start + 2us) == :warn(3)
  expect subscription.pull(start + 3us) == :send(1, [0, 1, 2, 3])
  expect subscription.judge_stall(limits, start + 6us) == :tolerated
  expect subscription.judge_stall(limits, start + 8us) == :cut_off(5)
  expect subscription.pull(start + 8us) == :cut_off(4)
}

type Delay = Int where 0 <= it <= 3  // In microseconds, which a busy server may take over any turn.
type Turn = pull | stall

test "a subscriber is warned just once each time that it falls behind, however late its turns are" (
  turns: [(Delay, Turn); 30],
  has_large_messages: Bool,
) {
  payload = if has_large_messages { "x".repeat(batch_size / 2) } else { "x" }
  start = Clock.monotonic()
  var subscription = subscribe(List.filled_by(99, i => "{i * 1000} A {payload}\n").join(""), start)
  var elapsed = 0, is_warned = false, is_writing_the_last = false
  for (delay, turn) in turns {
    elapsed += delay
    now = start + 1us * elapsed
    if turn is :pull {
      if is_writing_the_last { is_warned = false }
      step = subscription.pull(now)
      is_writing_the_last = step is :send(_, _) and subscription.sequence == elapsed + 1
      if step is :wait(_) { is_warned = false }
    } else {
      backlog = elapsed + 1 - subscription.sequence
      verdict = subscription.judge_stall(BacklogLimits { warn: 2, max: 99 }, now)
      expect verdict == if backlog > 2 and not is_warned { :warned(backlog) } else { :tolerated }
      if backlog > 2 {
        is_warned = true
        is_writing_the_last = false
      }
    }
  }
}

test "a subscriber that comes back isn't warned of the backlog that it left behind" {
  start = Clock.monotonic()
  var subscription = subscribe(steady_feed(9), start)
  now = start + each(2us, 1s)  // By then it's slow, or it's cut off.
  expect subscription.judge_stall(limits, now) != :tolerated
  expect subscription.resume_after(0, now)
  expect subscription.pull(now) == :send(1, [0])
  expect subscription.judge_stall(limits, now + 3us) == :warned(3)
}

test "a resume repeats what was lost on the way, at its recorded pace" {
  start = Clock.monotonic()
  var subscription = subscribe("0 A\n1000 B\n2000 A\n3000 B\n5000 A\n", start)
  expect subscription.pull(start + 1s) == :send(1, [0, 2, 4])
  expect subscription.pull(start + 1s) == :announce_end(3)
  expect subscription.resume_after(1, start + 2s)
  expect subscription.pull(start + 2s) == :send(2, [2])
  expect subscription.pull(start + 2s) == :wait(3us)
  expect subscription.pull(start + 3s) == :send(3, [4])
  expect subscription.pull(start + 3s) == :announce_end(3)
}

test "a resume doesn't bring the next message forward" {
  start = Clock.monotonic()
  var subscription = subscribe("0 A\n9000 A\n", start)
  expect subscription.pull(start) == :send(1, [0])
  expect subscription.resume_after(1, start + 4us)
  expect subscription.pull(start + 4us) == :wait(5us)
}

test "a subscriber that missed a seek is told of it when it resumes" {
  start = Clock.monotonic()
  var subscription = subscribe(steady_feed(9), start)
  expect subscription.pull(start + 2us) == :send(1, [0, 1, 2])
  subscription.obey(:seek(7000), start + 2us)
  expect subscription.pull(start + 2us) == :announce_seek(7000)
  expect subscription.pull(start + 2us) == :send(4, [7])

  last_sequence = each(0..=3)
  expect subscription.resume_after(last_sequence, start + 1s)
  expect subscription.pull(start + 1s) == :announce_seek(7000)
  expect subscription.pull(start + 1s) == :send(last_sequence + 1, [7])
}

test "a backlog with long gaps in it is counted, and then sent, in several calls" {
  start = Clock.monotonic()
  var subscription = subscribe(("1 B\n".repeat(2 * max_scan - 1) + "1 A\n").repeat(3), start)
  for _ in 0..5 { expect subscription.judge_stall(limits, start) == :undecided }

  expect subscription.judge_stall(limits, start) == :warned(3)
  expect subscription.judge_stall(limits, start) == :tolerated
  expect subscription.pull(start) == :warn(3)
  for sequence in 1..=3 {
    expect subscription.pull(start) == :wait(0s)
    expect subscription.pull(start) == :send(sequence, [sequence * 2 * max_scan - 1])
  }
}

test "a resume that has had nothing yet looks for its first message in several calls" {
  start = Clock.monotonic()
  var subscription = subscribe("0 B\n".repeat(2 * max_scan) + "5000 A\n6000 A\n", start)
  expect not subscription.resume_after(0, start + 1s)
  expect subscription.resume_after(0, start + 1s)
  expect subscription.pull(start + 1s) == :send(1, [2 * max_scan])
}

// Asks for a window of instrument A, at real-time speed.
fn rehearse(feed: Str, window: Window, now: MonotonicTime) -> Subscription {
  tape = Frozen.of(tape_of([feed]))
  Subscription(tape, tape.select(["A"]), 1.0, false, now, window)
}

// Of a steady feed, this has messages 1 and 2 as its warm-up, and then 3 to 7.
const middle = Window { from: 1000, start: 3000, until: 8000 }

test "a window's clock stands until the call after the one that picks LIVE" {
  start = Clock.monotonic()
  var subscription = rehearse(steady_feed(9), middle, start)
  expect subscription.pull(start + 1s) == :send(1, [1, 2])
  expect subscription.pull(start + 2s) == :announce_live(3000)
  expect subscription.pull(start + 3s) == :send(3, [3])
  expect subscription.pull(start + 3s) == :wait(1us)
  expect subscription.pull(start + 4s) == :send(4, [4, 5, 6, 7])
  expect subscription.pull(start + 4s) == :announce_end(7)
}

test "a warm-up is never judged, and a stall in writing LIVE starts the clock" {
  start = Clock.monotonic()
  feed = "1000 A\n".repeat(2 * max_scan) + "3000 A\n4000 A\n5000 A\n6000 A\n7000 A\n"
  var subscription = rehearse(feed, middle, start)
  for _ in 0..2 {
    expect subscription.judge_stall(limits, start + 1s) == :tolerated
    expect subscription.pull(start + 1s) is :send(_, _)
  }

  expect subscription.pull(start + 2s) == :announce_live(3000)
  expect subscription.judge_stall(limits, start + 3s) == :tolerated
  expect subscription.judge_stall(limits, start + 3s + 2us) == :warned(3)
  expect subscription.judge_stall(limits, start + 3s + 4us) == :cut_off(5)
}

test "a window may lie outside the recorded day" {
  start = Clock.monotonic()
  last = Int.max_value()
  (window, live_time) = each(
    (Window { from: 0, start: 0, until: 0 }, 5000),
    (Window { from: 0, start: 10, until: 5000 }, 5000),
    (Window { from: 5001, start: 9000, until: last }, 9000),
    (Window { from: last, start: last, until: last }, last),
  )
  var subscription = rehearse("5000 A\n{last} A\n", window, start)
  expect subscription.pull(start) == :announce_live(live_time)
  expect subscription.pull(start) == :announce_end(0)
}

test "a seek past a window's end is announced as it is, and brings no message" {
  start = Clock.monotonic()
  var subscription = rehearse(steady_feed(12), middle, start)
  subscription.obey(:seek(10_000), start)
  expect subscription.pull(start) == :announce_seek(10_000)
  expect subscription.pull(start) == :announce_live(10_000)
  expect subscription.pull(start + 1s) == :announce_end(0)
}

test "a slow subscriber that's sent back to its warm-up is warned afresh after LIVE" {
  start = Clock.monotonic()
  var subscription = rehearse(steady_feed(9), middle, start)
  for round in 0..2 {
    now = start + 1s * round
    expect subscription.pull(now) == :send(2 * round + 1, [1, 2])
    expect subscription.pull(now) == :announce_live(3000)
    expect subscription.judge_stall(limits, now) == :tolerated
    expect subscription.judge_stall(limits, now + 2us) == :warned(3)
    subscription.obey(:seek(0), now + 2us)
    expect subscription.judge_stall(limits, now + 1s) == :tolerated
    expect subscription.pull(now + 1s) == :warn(3)
    expect subscription.pull(now + 1s) == :announce_seek(1000)
  }
}

// Returns a subscription that has been sent all of the middle of a steady feed.
fn after_rehearsal(start: MonotonicTime) -> Subscription {
  var subscription = rehearse(steady_feed(9), middle, start)
  expect subscription.pull(start) == :send(1, [1, 2])
  expect subscription.pull(start) == :announce_live(3000)
  expect subscription.pull(start) == :send(3, [3])
  expect subscription.pull(start + 1s) == :send(4, [4, 5, 6, 7])
  expect subscription.pull(start + 1s) == :announce_end(7)
  subscription
}

test "a resume from the warm-up gets the rest of it, and its clock waits for LIVE again" {
  start = Clock.monotonic()
  var subscription = after_rehearsal(start)
  last = each(0..=2)
  rest: List<Size> = if last == 0 { [1, 2] } else { [2] }
  expect subscription.resume_after(last, start + 2s)
  expect subscription.judge_stall(limits, start + 3s) == :tolerated
  if last < 2 {
    expect subscription.pull(start + 3s) == :send(last + 1, rest)
  }

  expect subscription.pull(start + 4s) == :announce_live(3000)
  expect subscription.pull(start + 5s) == :send(3, [3])
  expect subscription.pull(start + 5s) == :wait(1us)
}

test "a resume from past the warm-up isn't sent LIVE, and stays in its window" {
  start = Clock.monotonic()
  var subscription = after_rehearsal(start)
  last = each(3..=7)
  expect subscription.resume_after(last, start + 2s)
  for at in last + 1..=7 {
    expect subscription.pull(start + 2s + 1us * (at - last - 1)) == :send(at, [at])
  }

  expect subscription.pull(start + 3s) == :announce_end(7)
}

test "a resume from before a seek gets that seek and its LIVE, even if it was past the warm-up" {
  start = Clock.monotonic()
  var subscription = after_rehearsal(start)
  subscription.obey(:seek(5000), start + 2s)
  for last in [7, 7, 4, 0] {
    expect subscription.resume_after(last, start + 3s)
    expect subscription.pull(start + 3s) == :announce_seek(5000)
    expect subscription.pull(start + 3s) == :announce_live(5000)
    expect subscription.pull(start + 3s) == :send(last + 1, [5])
  }
}

// In these feeds A comes first, so B is instrument 1.
const b = 1

fn added(start: Start) -> Addition { Addition { seek: none, start } }

test "an instrument is added from just after the clock, though the search has passed its messages" {
  start = Clock.monotonic()
  var subscription = subscribe("0 A\n2000 B\n2001 B\n5000 A\n", start)
  expect subscription.pull(start) == :send(1, [0])
  expect subscription.pull(start) == :wait(5us)
  expect subscription.add(b, start + 2us) == added(2001)
  expect subscription.pull(start + 2us) == :wait(1us)
  expect subscription.pull(start + 5us) == :send(2, [2, 3])
}

test "an instrument that's added behind a backlog brings nothing into it" {
  start = Clock.monotonic()
  var subscription = subscribe("0 A\n1000 B\n2000 A\n3000 B\n4000 B\n", start)
  if each(true, false) {
    expect subscription.judge_stall(limits, start + 3us) == :tolerated
  }

  expect subscription.add(b, start + 3us) == added(3001)
  expect subscription.pull(start + 3us) == :send(1, [0, 2])
  expect subscription.pull(start + 4us) == :send(3, [4])
}

test "an ADD after the end is followed by the end again, even if it adds nothing" {
  start = Clock.monotonic()
  var subscription = subscribe("0 A\n0 B\n", start)
  expect subscription.pull(start) == :send(1, [0])
  expect subscription.pull(start) == :announce_end(1)
  expect subscription.add(each(0, b), start) == added(1)
  expect subscription.pull(start) == :announce_end(1)
  expect subscription.pull(start) == :wait(forever)
}

test "an ADD announces the seek that its time depends on, and a later seek brings all of it" {
  start = Clock.monotonic()
  var subscription = subscribe("0 A\n1000 B\n3000 B\n", start)
  subscription.obey(:seek(1000), start)
  expect subscription.add(b, start + 1us) == Addition { seek: 1000, start: 2001 }
  expect subscription.pull(start + 2us) == :send(1, [2])
  subscription.obey(:seek(1000), start + 2us)
  expect subscription.pull(start + 2us) == :announce_seek(1000)
  expect subscription.pull(start + 2us) == :send(2, [1])
}

test "a stopped clock's own time is added from, unless the subscriber is partway through it" {
  start = Clock.monotonic()
  var subscription = subscribe("0 A\n1000 A\n1000 B\n1000 A\n", start)
  expect subscription.pull(start + 1us) == :send(1, [0, 1, 3])
  subscription.obey(:pause, start + 1us)
  last = each(1..=3)
  if last < 3 { expect subscription.resume_after(last, start + 1us) }
  expect subscription.add(b, start + 1us) == added(if last == 1 { 1000 } else { 1001 })
  subscription.obey(:resume, start + 1us)
  expect subscription.pull(start + 1us) == match last {
    1 => :send(2, [1, 2, 3])
    2 => :send(3, [3])
    else => :announce_end(3)
  }
}

test "an instrument keeps its start through a resume from before it, and through another ADD" {
  start = Clock.monotonic()
  var subscription = subscribe("0 A\n1000 B\n2000 A\n4000 B\n", start)
  expect subscription.add(b, start + 3us) == added(3001)
  expect subscription.pull(start + 4us) == :send(1, [0, 2, 3])
  expect subscription.resume_after(0, start + 1s)
  if each(true, false) { expect subscription.add(b, start + 1s) == added(3001) }
  expect subscription.pull(start + 2s) == :send(1, [0, 2, 3])
}

test "an instrument that's added in a warm-up has none, even if a resume went back to it" {
  start = Clock.monotonic()
  var subscription = rehearse("1000 A\n2000 B\n3000 B\n4000 B\n5000 A\n8000 B\n", middle, start)
  expect subscription.pull(start) == :send(1, [0])
  if each(true, false) {
    expect subscription.pull(start) == :announce_live(3000)
    expect subscription.pull(start) == :wait(2us)
    expect subscription.pull(start + 2us) == :send(2, [4])
    expect subscription.resume_after(1, start + 2us)
  }

  expect subscription.add(b, start + 1s) == added(3000)
  expect subscription.pull(start + 1s) == :announce_live(3000)
  expect subscription.pull(start + 1s) == :send(2, [2])
  expect subscription.pull(start + 2s) == :send(3, [3, 4])
  expect subscription.pull(start + 2s) == :announce_end(4)
}

test "an instrument can be added when the clock has run to the largest timestamp" {
  start = Clock.monotonic()
  last = Int.max_value()
  var subscription = subscribe("{last} A\n{last} B\n", start)
  expect subscription.add(b, start + 1s) == added(9_223_372_036_854_775_808)
  expect subscription.pull(start + 1s) == :send(1, [0])
  expect subscription.pull(start + 1s) == :announce_end(1)
}
