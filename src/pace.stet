// A replay clock, which says how far into the recorded day one subscriber has got.
import ./tape { Start, Timestamp }

// How many times faster than real time the replay runs.
pub type Speed = Thousandths where 0.001 <= it <= 1_000_000
pub type Thousandths = Decimal(3)

pub fn parse_speed(text: Str) -> Speed? { Speed.of(try Thousandths.read(text)) }

pub type Pace {
  pub readonly reading: Timestamp,  // The recorded time that the replay had reached at `read_at`.
  pub readonly read_at: MonotonicTime,
  pub readonly speed: Speed,
  pub readonly is_paused: Bool,
  pub readonly is_held: Bool = false,  // A hold is for one subscriber, and outlasts any pause.
  pub readonly was_due: Bool = false,  // Whether a stopped clock's reading became due before that.
}

pub fn Pace.new(start: Timestamp, now: MonotonicTime, speed: Speed, is_paused: Bool) -> Pace {
  Pace { reading: start, read_at: now, speed, is_paused }
}

// Where the replay should have got to by `now`: it runs at its speed, unless it's paused or held.
pub spec fn Pace.reading_at(self, now: MonotonicTime) -> Int {
  if @is_paused or @is_held { return @reading }
  running_nanoseconds = max((now - @read_at).micros(), 0) * 1000
  min(@reading + running_nanoseconds * @speed.units / 1000, Int.max_value())
}

// The earliest timestamp that's still to come in the last microsecond of a wait from `read_at`.
pub spec fn Pace.reading_before(self, wait: Duration) -> Int {
  if @is_paused or @is_held { @reading } else { @reading + (wait.micros() - 1) * @speed.units + 1 }
}

// Whether two clocks run at the same rate from `now` on, when neither is held.
pub spec fn Pace.runs_like(self, other: Pace, now: MonotonicTime) -> Bool {
  @speed == other.speed
    and @is_paused == other.is_paused
    and max(@read_at, now) == max(other.read_at, now)
}

fn Pace.is_running(self) -> Bool { not @is_paused and not @is_held }

// Brings the reading up to date.
pub fn Pace.advance(edit self, now: MonotonicTime) {
  claim @reading == (old self).reading_at(now) and @read_at == max(old @read_at, now)
  claim @reading >= old @reading
  claim @speed == old @speed and @is_paused == old @is_paused and @is_held == old @is_held
  claim @was_due == old @was_due

  if now <= @read_at { return }
  if @is_running() {
    // Microseconds times thousandths are nanoseconds, so nothing is rounded and nothing drifts.
    reached = i128(@reading) + i128((now - @read_at).micros()) * i128(@speed.units)

    // The clock stops at the last timestamp that there can be, by which time everything is due.
    @reading = Int(min(reached, i128(Int.max_value())))
  }

  @read_at = now
}

pub fn Pace.set_paused(edit self, is_paused: Bool, now: MonotonicTime) {
  @advance(now)
  if @is_running() { @was_due = true }
  @is_paused = is_paused
}

pub fn Pace.set_speed(edit self, speed: Speed, now: MonotonicTime) {
  @advance(now)
  @speed = speed
}

pub fn Pace.jump_to(edit self, time: Timestamp, now: MonotonicTime) {
  @advance(now)
  @reading = time
  @was_due = false
}

// Makes the clock stand at a time until it's released.
pub fn Pace.hold_at(edit self, time: Timestamp, now: MonotonicTime) {
  @jump_to(time, now)
  @is_held = true
}

pub fn Pace.release(edit self, now: MonotonicTime) {
  @advance(now)
  @is_held = false
}

// Turns the clock back to a time, if it's past it. That time still counts as having become due if
// the subscriber is partway through its messages, since no others may be slipped in among those.
pub fn Pace.hold_back_to(edit self, time: Timestamp, is_partway: Bool, now: MonotonicTime) {
  @advance(now)
  if time < @first_not_due() {
    @reading = time
    @was_due = is_partway
  }
}

// Whether the time has come for a message. One that a stopped clock stands exactly on has to wait,
// or a subscriber that joined during a pause would get the first message of the day.
pub fn Pace.is_due(self, time: Timestamp) -> Bool {
  time < @reading or (time == @reading and @is_running())
}

// Returns the earliest time that hasn't yet become due.
pub fn Pace.first_not_due(self) -> Start {
  claim @reading <= result <= @reading + 1
  claim every time: Timestamp {
    if @is_due(time) { time < result }
  }

  if @is_running() or @was_due { Start(@reading) + 1 } else { Start(@reading) }
}

// Returns how long after `read_at` a message becomes due, if nothing is changed meanwhile.
pub fn Pace.time_until(self, time: Timestamp) -> Duration {
  if @is_running() { (time - @reading).ceil_div(@speed.units) * 1us } else { forever }
}
