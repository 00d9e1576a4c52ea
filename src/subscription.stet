// One subscriber's place in the tape. This file has what's always true of it, how it starts and how
// it obeys the operator. Its parts have the other rules.
must only panic explicitly  // This runs in the clock task, where a panic ends the whole server.

import ./pace { Pace, Speed }
import ./rehearsal { Rehearsal, begin_warm_up }
import ./tape { Message, Selection, Start, Tape, Timestamp }
import ./window { Window }

part subscription/sending, subscription/judging, subscription/resuming, subscription/adding

// All subscribers share one task, so no call for one of them may do work that grows with the tape.
// Every search stops after this many messages, and a later call carries on from there. It also
// limits a batch, which the shares in room.stet have to cover.
pub const max_scan = 4096

// The selected messages from `origin` to `next` have been sent. Those from there to `due_end` are
// the backlog, and the rest aren't known to be due. A warm-up passes through the backlog a part at
// a time, but is never judged.
pub type Subscription {
  tape: Frozen<Tape>,
  selection: Selection,
  rehearsal: Rehearsal? = none,  // Without one, it has the whole day.
  pace: Pace,
  origin: Size = 0,  // Where it began, or where the latest seek landed.
  next: Size = 0,
  due_end: Size = 0,
  end: Size,                       // Where the window or the day ends.
  backlog: Size = 0,               // How many messages are due and haven't been sent.
  pub readonly sequence: Int = 0,  // The number of the last message that was sent.
  origin_sequence: Int = 0,        // The number of the last one before that seek.
  last_seek: Timestamp? = none,
  standing: Standing = :keeping_up,
  unannounced_warning: Size? = none,
  unannounced_seek: Timestamp? = none,
  was_told_of_end: Bool = false,
}
  claim @origin <= @next <= @due_end <= @end <= @tape.messages.size

  // Each selected message has the number after that of the one before it.
  claim @origin_sequence >= 0
  claim @sequence == @origin_sequence + count_selected(@tape.messages[@origin..@next], @selection)

  // The backlog is the subscriber's own messages, and only those whose time has come.
  claim @backlog == count_selected(@tape.messages[@next..@due_end], @selection)
  claim every at in @next..@due_end {
    if @selection.has(@tape.messages[at]) { @tape.messages[at].time <= @pace.reading }
  }

  // No message that an `ADD` can bring lies before one that has been sent or found due, or before
  // the place where it began.
  claim every at in @origin..@due_end {
    if @selection.has(@tape.messages[at]) { @tape.messages[at].time < @pace.first_not_due() }
  }

  claim every at in 0..@end { (at < @origin) == (@tape.messages[at].time < @first_time()) }
  claim @pace.reading >= @first_time()

  // No warning is waiting for a subscriber that's keeping up, or about to be.
  claim if @standing is :keeping_up | :catching_up { @unannounced_warning is none }

  // It can reach every message up to its window's end, and none outside the window. Without one, it
  // has no warm-up and its clock waits for nothing.
  claim if @window() is some(window) {
    (every at, message in @tape.messages { (at < @end) == (message.time < window.until) })
      and every at in @origin..@end {
        @tape.messages[at].time >= max(window.from, @last_seek else 0)
      }
  } else {
    @end == @tape.messages.size and not @pace.is_held
  }

  // A window's clock never goes below the time of `LIVE`.
  claim if @rehearsal is some(rehearsal) {
    rehearsal.live_time == max(rehearsal.window.start, @last_seek else @tape.messages[0].time)
      and @pace.reading >= rehearsal.live_time
  }

  // It stands at that time throughout the warm-up.
  claim if @rehearsal is some(Rehearsal { live_time, stage: :warming_up, .. }) {
    @pace.is_held
      and @pace.reading == live_time
      and not @pace.was_due
      and @has_only_earlier(live_time, to: @due_end)
  }

  // After `LIVE`, nothing of the warm-up is left to become backlog, even for a resume.
  claim if @rehearsal is some(Rehearsal { live_time, stage: :live(sequence, position), .. }) {
    @origin <= position <= @next
      and @has_only_earlier(live_time, to: position)
      and not @is_owed_before(live_time, from: position)
      and @origin_sequence <= sequence
      and @sequence == sequence + count_selected(@tape.messages[position..@next], @selection)
  }

spec fn Subscription.window(self) -> Window? { @rehearsal?.window }

// Whether `LIVE` is still to come.
fn Subscription.is_warming_up(self) -> Bool { @rehearsal?.stage == :warming_up }

// The number of the last message before `LIVE`, unless that's still to come or there's no window.
spec fn Subscription.live_sequence(self) -> Int? {
  if @rehearsal?.stage is some(:live(sequence, _)) { sequence } else { none }
}

// The time from which it has messages, which is that of its window or of the latest seek.
spec fn Subscription.first_time(self) -> Int { max(@window()?.from else 0, @last_seek else 0) }

spec fn Subscription.has_day_of(self, other: Subscription) -> Bool {
  identical(@tape, other.tape) and @window() == other.window() and @end == other.end
}

spec fn Subscription.has_messages_of(self, other: Subscription) -> Bool {
  @has_day_of(other) and identical(@selection, other.selection)
}

spec fn Subscription.is_in_window(self, message: Message) -> Bool {
  if @window() is some(window) { window.from <= message.time < window.until } else { true }
}

// Whether each sequence number stands for the same message in both.
spec fn Subscription.is_numbered_like(self, other: Subscription) -> Bool {
  @has_messages_of(other) and @origin == other.origin and @origin_sequence == other.origin_sequence
}

spec fn Subscription.has_news_of(self, other: Subscription) -> Bool {
  @unannounced_seek == other.unannounced_seek
    and @last_seek == other.last_seek
    and @was_told_of_end == other.was_told_of_end
    and @rehearsal == other.rehearsal
}

spec fn count_selected(messages: [Message], selection: Selection) -> Int {
  messages.count(message => selection.has(message))
}

// Whether a selected message between a position and the end is from before a time.
spec fn Subscription.is_owed_before(self, time: Int, from: Size) -> Bool {
  any at in from..min(@end, @tape.messages.size) {
    @selection.has(@tape.messages[at]) and @tape.messages[at].time < time
  }
}

// Whether every selected message from the origin to a position is from before a time.
spec fn Subscription.has_only_earlier(self, time: Int, to: Size) -> Bool {
  every at in @origin..min(to, @tape.messages.size) {
    if @selection.has(@tape.messages[at]) { @tape.messages[at].time < time }
  }
}

type Standing =
  | keeping_up
  | slow
  | catching_up  // It was slow, and the last of what was due is being written.
  | cut_off

// An operator's command.
pub type Control = pause | resume | set_speed(Speed) | seek(Timestamp)

// Whether the replay starts now, at the first timestamp or with its window's warm-up, and has had
// no message and no seek.
pub spec fn Subscription.is_new(
  self,
  tape: Frozen<Tape>,
  selection: Selection,
  speed: Speed,
  now: MonotonicTime,
  window: Window?,
) -> Bool {
  identical(@tape, tape)
    and identical(@selection, selection)
    and @window() == window
    and @is_warming_up() == (window is not none)
    and @pace.reading == max(tape.messages[0].time, window?.start else 0)
    and @pace.read_at == now
    and @pace.speed == speed
    and @origin == @due_end
    and (every at, message in tape.messages {
      (at < @origin) == (message.time < (window?.from else 0))
    })
    and @sequence == 0
    and @standing is :keeping_up
    and @unannounced_seek is none
    and @last_seek is none
}

pub fn Subscription.new(
  take tape: Frozen<Tape>,
  take selection: Selection,
  speed: Speed,
  is_paused: Bool,
  now: MonotonicTime,
  window: Window? = none,
) -> Subscription {
  claim result.is_new(old tape, old selection, speed, now, window)
  claim result.is_paused() == is_paused

  var pace = Pace(tape.first_time(), now, speed, is_paused)
  part = window else return Subscription { end: tape.messages.size, tape, selection, pace }

  rehearsal = begin_warm_up(part, tape.first_time(), edit pace, now)
  origin = tape.position_of(part.from)
  end = tape.position_of(part.until)
  Subscription { tape, selection, rehearsal, pace, origin, next: origin, due_end: origin, end }
}

pub spec fn Subscription.is_paused(self) -> Bool { @pace.is_paused }

// A seek's time is moved up to the first timestamp, and to the beginning of the window.
spec fn Subscription.time_sought(self, time: Timestamp) -> Timestamp {
  max(time, max(@tape.messages[0].time, @window()?.from else 0))
}

// Whether this is `before`, once a command has been carried out.
pub spec fn Subscription.has_obeyed(
  self,
  before: Subscription,
  control: Control,
  now: MonotonicTime,
) -> Bool {
  is_same_subscriber = @has_day_of(before)
    and @sequence == before.sequence
    and @standing == before.standing
    and @unannounced_warning == before.unannounced_warning

  // Only a seek moves a subscriber in the tape, makes its clock jump or begins a warm-up.
  is_in_place = if control is :seek(time) {
    @pace.reading == max(@time_sought(time), @window()?.start else 0)
      and @is_warming_up() == (@window() is not none)
      and @selection.is_whole_of(before.selection)
      and @origin == @next
      and every at in 0..@end {
        (at < @next) == (@tape.messages[at].time < @time_sought(time))
      }
  } else {
    @next == before.next
      and @is_numbered_like(before)
      and @pace.reading == before.pace.reading_at(now)
      and @pace.is_held == before.pace.is_held
  }

  // It will be told of a seek, and of nothing else.
  has_news = if control is :seek(time) {
    @unannounced_seek == @time_sought(time)
      and @last_seek == @time_sought(time)
      and not @was_told_of_end
  } else {
    @has_news_of(before)
  }

  runs_as_told = @pace.read_at == max(before.pace.read_at, now)
    and @pace.is_paused == (control is :pause or (before.pace.is_paused and control is not :resume))
    and @pace.speed == if control is :set_speed(speed) { speed } else { before.pace.speed }

  is_same_subscriber and is_in_place and has_news and runs_as_told
}

pub fn Subscription.obey(edit self, control: Control, now: MonotonicTime) {
  claim @has_obeyed(old self, control, now)

  match control {
    :pause => @pace.set_paused(true, now)
    :resume => @pace.set_paused(false, now)
    :set_speed(speed) => @pace.set_speed(speed, now)
    :seek(time) => @seek(time, now)
  }
}

fn Subscription.seek(edit self, time: Timestamp, now: MonotonicTime) {
  // Otherwise `SEEK 0` would wait out all the years from the epoch to the recorded day.
  var start = max(time, @tape.first_time())
  if @rehearsal?.window is some(window) {
    start = max(start, window.from)
    @rehearsal = begin_warm_up(window, start, edit @pace, now)
  } else {
    @pace.jump_to(start, now)
  }

  @origin = min(@tape.position_of(start), @end)
  @origin_sequence = @sequence
  @next = @origin
  @due_end = @origin
  @backlog = 0
  @selection.forget_starts()
  @last_seek = start
  @unannounced_seek = start
  @was_told_of_end = false
}
