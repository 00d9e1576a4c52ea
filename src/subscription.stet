// One subscriber's place in the tape, and the rules for what it's sent next.
import ./pace { Pace, Speed }
import ./tape { Selection, Tape, Timestamp }

const batch_size = 32 << 10  // A batch ends with the message that takes it to this many bytes.

// One pull looks at no more new messages than this, so that a subscriber that races through the day
// for a rare instrument doesn't make the others late.
const max_scan = 4096

// The selected messages from `origin` to `next` have been sent. Those from there to `due_end` are
// the backlog, and the rest aren't known to be due.
pub type Subscription {
  tape: Frozen<Tape>,
  selection: Selection,
  pace: Pace,
  origin: Size = 0,  // Where the latest seek landed.
  next: Size = 0,
  due_end: Size = 0,
  backlog: Size = 0,         // How many messages are due and haven't been sent.
  sequence: Int = 0,         // The number of the last message that was sent.
  origin_sequence: Int = 0,  // The number of the last one before that seek.
  last_seek: Timestamp? = none,
  standing: Standing = :keeping_up,
  unannounced_warning: Size? = none,
  unannounced_seek: Timestamp? = none,
  was_told_of_end: Bool = false,
}

type Standing = keeping_up | slow | cut_off

// A subscriber is warned once its backlog is over `warn`, and cut off once it's over `max`.
pub data BacklogLimits { warn: Size, max: Size } where warn <= max

pub type Verdict = tolerated | warned(backlog: Size) | cut_off(backlog: Size) | already_over

// What a subscriber's connection has to do next.
pub type Step =
  | send(first_sequence: Int, positions: List<Size>)
  | announce_seek(Timestamp)
  | announce_end(last_sequence: Int)
  | warn(backlog: Size)
  | cut_off(last_sequence: Int)
  | wait(Duration)

// An operator's command.
pub type Control = pause | resume | set_speed(Speed) | seek(Timestamp)

pub fn Subscription.new(
  take tape: Frozen<Tape>,
  take selection: Selection,
  speed: Speed,
  is_paused: Bool,
  now: MonotonicTime,
) -> Subscription {
  pace = Pace(tape.first_time(), now, speed, is_paused)
  Subscription { tape, selection, pace }
}

pub fn Subscription.obey(edit self, control: Control, now: MonotonicTime) {
  match control {
    :pause => @pace.set_paused(true, now)
    :resume => @pace.set_paused(false, now)
    :set_speed(speed) => @pace.set_speed(speed, now)
    :seek(time) => @seek(time, now)
  }
}

fn Subscription.seek(edit self, time: Timestamp, now: MonotonicTime) {
  // Otherwise `SEEK 0` would wait out all the years from the epoch to the recorded day.
  start = max(time, @tape.first_time())
  @pace.jump_to(start, now)
  @origin = @tape.position_of(start)
  @origin_sequence = @sequence
  @next = @origin
  @due_end = @origin
  @backlog = 0
  @last_seek = start
  @unannounced_seek = start
  @was_told_of_end = false
}

// Goes back to just after the last message that the subscriber got, which may be before the last
// one that was sent. Returns false if that number hasn't been reached.
pub fn Subscription.resume_after(edit self, last_sequence: Size, now: MonotonicTime) -> Bool {
  if last_sequence > @sequence { return false }
  if last_sequence <= @origin_sequence {
    // It has had nothing since the seek, which skips whatever it missed before that.
    @next = @origin
    @origin_sequence = last_sequence
    @sequence = last_sequence
    @unannounced_seek = @last_seek
  }

  while @sequence > last_sequence {
    @next -= 1
    if @selection.has(@tape.messages[@next]) { @sequence -= 1 }
  }

  // Its clock waits for it, or it would come back to the same backlog that got it cut off.
  if @tape.messages[@next..].first_where(message => @selection.has(message)) is some(upcoming) {
    @pace.hold_back_to(upcoming.time, now)
  }

  @due_end = @next
  @backlog = 0
  @standing = :keeping_up
  @unannounced_warning = none
  @was_told_of_end = false
  true
}

// Judges a subscriber whose socket is full.
pub fn Subscription.judge_stall(edit self, limits: BacklogLimits, now: MonotonicTime) -> Verdict {
  if @standing is :cut_off { return :already_over }
  _ = @find_due(@tape.messages.size, now)
  is_first_offense = @standing is :keeping_up and @backlog > limits.warn
  if is_first_offense {
    @standing = :slow
    @unannounced_warning = @backlog
  }

  if @backlog > limits.max {
    @standing = :cut_off
    return :cut_off(@backlog)
  }

  if is_first_offense { :warned(@backlog) } else { :tolerated }
}

// Returns the next step, and counts it as done.
pub fn Subscription.pull(edit self, now: MonotonicTime) -> Step {
  if @unannounced_warning.take() is some(backlog) { return :warn(backlog) }
  if @standing is :cut_off { return :cut_off(@sequence) }
  if @unannounced_seek.take() is some(time) { return :announce_seek(time) }

  // A backlog is sent before any more is looked for.
  is_caught_up = @backlog == 0 and @find_due(min(@due_end + max_scan, @tape.messages.size), now)
  if @backlog > 0 {
    first_sequence = @sequence + 1
    return :send(first_sequence, @take_batch())
  }

  if not is_caught_up { return :wait(0s) }
  @standing = :keeping_up  // It has caught up, so it will be warned again if it falls behind.
  if @tape.messages.get(@due_end) is some(upcoming) {
    return :wait(@pace.time_until(upcoming.time))
  }

  if @was_told_of_end { return :wait(forever) }
  @was_told_of_end = true
  :announce_end(@sequence)
}

// Adds the messages before `limit` that have become due to the backlog. Returns true if there are
// no more, which leaves `due_end` at a selected message that isn't due, or at the end of the tape.
fn Subscription.find_due(edit self, limit: Size, now: MonotonicTime) -> Bool {
  @pace.advance(now)
  while @due_end < limit {
    message = @tape.messages[@due_end]
    if @selection.has(message) {
      if not @pace.is_due(message.time) { return true }
      @backlog += 1
    }

    @due_end += 1
  }

  @due_end == @tape.messages.size
}

// Removes the oldest messages from the backlog, and returns their positions in the tape.
fn Subscription.take_batch(edit self) -> List<Size> {
  var positions = List<Size>(), size = 0
  while @next < @due_end and size < batch_size {
    message = @tape.messages[@next]
    if @selection.has(message) {
      positions.push(@next)
      size += message.end - message.start
    }

    @next += 1
  }

  @backlog -= positions.size
  @sequence += positions.size
  positions
}
