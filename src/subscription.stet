// One subscriber's place in the tape, and the rules for what it's sent next.
must only panic explicitly  // This runs in the clock task, where a panic ends the whole server.

import ./pace { Pace, Speed }
import ./rehearsal { Rehearsal, begin_warm_up }
import ./tape { Message, Selection, Start, Tape, Timestamp }
import ./window { Window }

const batch_size = 32 << 10  // A batch ends with the message that takes it to this many bytes.

// All subscribers share one task, so no call for one of them may do work that grows with the tape.
// Every search stops after this many messages, and a later call carries on from there.
const max_scan = 4096

// The selected messages from `origin` to `next` have been sent. Those from there to `due_end` are
// the backlog, and the rest aren't known to be due. A warm-up passes through the backlog a part at
// a time, but is never judged.
pub type Subscription {
  tape: Frozen<Tape>,
  selection: Selection,
  rehearsal: Rehearsal? = none,  // Without one, it has the whole day.
  pace: Pace,
  origin: Size = 0,  // Where it began, or where the latest seek landed.
  next: Size = 0,
  due_end: Size = 0,
  end: Size,                       // Where the window or the day ends.
  backlog: Size = 0,               // How many messages are due and haven't been sent.
  pub readonly sequence: Int = 0,  // The number of the last message that was sent.
  origin_sequence: Int = 0,        // The number of the last one before that seek.
  last_seek: Timestamp? = none,
  standing: Standing = :keeping_up,
  unannounced_warning: Size? = none,
  unannounced_seek: Timestamp? = none,
  was_told_of_end: Bool = false,
}
  claim @origin <= @next <= @due_end <= @end <= @tape.messages.size

  // Each selected message has the number after that of the one before it.
  claim @origin_sequence >= 0
  claim @sequence == @origin_sequence + count_selected(@tape.messages[@origin..@next], @selection)

  // The backlog is the subscriber's own messages, and only those whose time has come.
  claim @backlog == count_selected(@tape.messages[@next..@due_end], @selection)
  claim every at in @next..@due_end {
    if @selection.has(@tape.messages[at]) { @tape.messages[at].time <= @pace.reading }
  }

  // No message that an `ADD` can bring lies before one that has been sent or found due, or before
  // the place where it began.
  claim every at in @origin..@due_end {
    if @selection.has(@tape.messages[at]) { @tape.messages[at].time < @pace.first_not_due() }
  }

  claim every at in 0..@end { (at < @origin) == (@tape.messages[at].time < @first_time()) }
  claim @pace.reading >= @first_time()

  // No warning is waiting for a subscriber that's keeping up, or about to be.
  claim if @standing is :keeping_up | :catching_up { @unannounced_warning is none }

  // It can reach every message up to its window's end, and none outside the window. Without one, it
  // has no warm-up and its clock waits for nothing.
  claim if @window() is some(window) {
    (every at, message in @tape.messages { (at < @end) == (message.time < window.until) })
      and every at in @origin..@end {
        @tape.messages[at].time >= max(window.from, @last_seek else 0)
      }
  } else {
    @end == @tape.messages.size and not @pace.is_held
  }

  // A window's clock never goes below the time of `LIVE`.
  claim if @rehearsal is some(rehearsal) {
    rehearsal.live_time == max(rehearsal.window.start, @last_seek else @tape.messages[0].time)
      and @pace.reading >= rehearsal.live_time
  }

  // It stands at that time throughout the warm-up.
  claim if @rehearsal is some(Rehearsal { live_time, stage: :warming_up, .. }) {
    @pace.is_held
      and @pace.reading == live_time
      and not @pace.was_due
      and @has_only_earlier(live_time, to: @due_end)
  }

  // After `LIVE`, nothing of the warm-up is left to become backlog, even for a resume.
  claim if @rehearsal is some(Rehearsal { live_time, stage: :live(sequence, position), .. }) {
    @origin <= position <= @next
      and @has_only_earlier(live_time, to: position)
      and not @is_owed_before(live_time, from: position)
      and @origin_sequence <= sequence
      and @sequence == sequence + count_selected(@tape.messages[position..@next], @selection)
  }

spec fn Subscription.window(self) -> Window? { @rehearsal?.window }

// Whether `LIVE` is still to come.
fn Subscription.is_warming_up(self) -> Bool { @rehearsal?.stage == :warming_up }

// The number of the last message before `LIVE`, unless that's still to come or there's no window.
spec fn Subscription.live_sequence(self) -> Int? {
  if @rehearsal?.stage is some(:live(sequence, _)) { sequence } else { none }
}

// The time from which it has messages, which is that of its window or of the latest seek.
spec fn Subscription.first_time(self) -> Int { max(@window()?.from else 0, @last_seek else 0) }

spec fn Subscription.has_day_of(self, other: Subscription) -> Bool {
  identical(@tape, other.tape) and @window() == other.window() and @end == other.end
}

spec fn Subscription.has_messages_of(self, other: Subscription) -> Bool {
  @has_day_of(other) and identical(@selection, other.selection)
}

spec fn Subscription.is_in_window(self, message: Message) -> Bool {
  if @window() is some(window) { window.from <= message.time < window.until } else { true }
}

// Whether each sequence number stands for the same message in both.
spec fn Subscription.is_numbered_like(self, other: Subscription) -> Bool {
  @has_messages_of(other) and @origin == other.origin and @origin_sequence == other.origin_sequence
}

spec fn Subscription.has_news_of(self, other: Subscription) -> Bool {
  @unannounced_seek == other.unannounced_seek
    and @last_seek == other.last_seek
    and @was_told_of_end == other.was_told_of_end
    and @rehearsal == other.rehearsal
}

spec fn count_selected(messages: [Message], selection: Selection) -> Int {
  messages.count(message => selection.has(message))
}

// Cutting a range off at a position keeps its count, if none of it was selected from there on and
// the selection is the same up to there.
proof fn counts_alike(
  messages: [Message],
  before: Selection,
  after: Selection,
  from: Int,
  to: Int,
  cut: Int,
) {
  require 0 <= from <= to <= messages.size, 0 <= cut
  require every at in from..to {
    before.has(messages[at]) == (at < cut and after.has(messages[at]))
  }

  claim count_selected(messages[min(from, cut)..min(to, cut)], after)
    == count_selected(messages[from..to], before)

  if from < to { counts_alike(messages, before, after, from, to - 1, cut) }
}

spec fn Subscription.selected_between(self, from: Int, to: Int) -> [Int] {
  range_list(from, to)
    .filter(at => 0 <= at < @tape.messages.size and @selection.has(@tape.messages[at]))
}

// Whether a selected message between a position and the end is from before a time.
spec fn Subscription.is_owed_before(self, time: Int, from: Size) -> Bool {
  any at in from..min(@end, @tape.messages.size) {
    @selection.has(@tape.messages[at]) and @tape.messages[at].time < time
  }
}

// Whether every selected message from the origin to a position is from before a time.
spec fn Subscription.has_only_earlier(self, time: Int, to: Size) -> Bool {
  every at in @origin..min(to, @tape.messages.size) {
    if @selection.has(@tape.messages[at]) { @tape.messages[at].time < time }
  }
}

type Standing =
  | keeping_up
  | slow
  | catching_up  // It was slow, and the last of what was due is being written.
  | cut_off

// A subscriber is warned once its backlog is over `warn`, and cut off once it's over `max`.
pub data BacklogLimits { warn: Size, max: Size } where warn <= max

pub type Verdict =
  | tolerated
  | undecided  // There's more of the backlog to count, so ask again at once.
  | warned(backlog: Size)
  | cut_off(backlog: Size)
  | already_over

// What a subscriber's connection has to do next.
pub type Step =
  | send(first_sequence: Int, positions: List<Size>)
  | announce_seek(Timestamp)
  | announce_live(Timestamp)
  | announce_end(last_sequence: Int)
  | warn(backlog: Size)
  | cut_off(last_sequence: Int)
  | wait(Duration)

// The answer to an `ADD`. Its time is on the clock that the latest seek set, so if that seek hasn't
// been announced, it has to be announced first.
pub data Addition { seek: Timestamp?, start: Start }

// An operator's command.
pub type Control = pause | resume | set_speed(Speed) | seek(Timestamp)

// Whether the replay starts now, at the first timestamp or with its window's warm-up, and has had
// no message and no seek.
pub spec fn Subscription.is_new(
  self,
  tape: Frozen<Tape>,
  selection: Selection,
  speed: Speed,
  now: MonotonicTime,
  window: Window?,
) -> Bool {
  identical(@tape, tape)
    and identical(@selection, selection)
    and @window() == window
    and @is_warming_up() == (window is not none)
    and @pace.reading == max(tape.messages[0].time, window?.start else 0)
    and @pace.read_at == now
    and @pace.speed == speed
    and @origin == @due_end
    and (every at, message in tape.messages {
      (at < @origin) == (message.time < (window?.from else 0))
    })
    and @sequence == 0
    and @standing is :keeping_up
    and @unannounced_seek is none
    and @last_seek is none
}

pub fn Subscription.new(
  take tape: Frozen<Tape>,
  take selection: Selection,
  speed: Speed,
  is_paused: Bool,
  now: MonotonicTime,
  window: Window? = none,
) -> Subscription {
  claim result.is_new(old tape, old selection, speed, now, window)
  claim result.is_paused() == is_paused

  var pace = Pace(tape.first_time(), now, speed, is_paused)
  part = window else return Subscription { end: tape.messages.size, tape, selection, pace }

  rehearsal = begin_warm_up(part, tape.first_time(), edit pace, now)
  origin = tape.position_of(part.from)
  end = tape.position_of(part.until)
  Subscription { tape, selection, rehearsal, pace, origin, next: origin, due_end: origin, end }
}

pub spec fn Subscription.is_paused(self) -> Bool { @pace.is_paused }

// A seek's time is moved up to the first timestamp, and to the beginning of the window.
spec fn Subscription.time_sought(self, time: Timestamp) -> Timestamp {
  max(time, max(@tape.messages[0].time, @window()?.from else 0))
}

// Whether this is `before`, once a command has been carried out.
pub spec fn Subscription.has_obeyed(
  self,
  before: Subscription,
  control: Control,
  now: MonotonicTime,
) -> Bool {
  is_same_subscriber = @has_day_of(before)
    and @sequence == before.sequence
    and @standing == before.standing
    and @unannounced_warning == before.unannounced_warning

  // Only a seek moves a subscriber in the tape, makes its clock jump or begins a warm-up.
  is_in_place = if control is :seek(time) {
    @pace.reading == max(@time_sought(time), @window()?.start else 0)
      and @is_warming_up() == (@window() is not none)
      and @selection.is_whole_of(before.selection)
      and @origin == @next
      and every at in 0..@end {
        (at < @next) == (@tape.messages[at].time < @time_sought(time))
      }
  } else {
    @next == before.next
      and @is_numbered_like(before)
      and @pace.reading == before.pace.reading_at(now)
      and @pace.is_held == before.pace.is_held
  }

  // It will be told of a seek, and of nothing else.
  has_news = if control is :seek(time) {
    @unannounced_seek == @time_sought(time)
      and @last_seek == @time_sought(time)
      and not @was_told_of_end
  } else {
    @has_news_of(before)
  }

  runs_as_told = @pace.read_at == max(before.pace.read_at, now)
    and @pace.is_paused == (control is :pause or (before.pace.is_paused and control is not :resume))
    and @pace.speed == if control is :set_speed(speed) { speed } else { before.pace.speed }

  is_same_subscriber and is_in_place and has_news and runs_as_told
}

pub fn Subscription.obey(edit self, control: Control, now: MonotonicTime) {
  claim @has_obeyed(old self, control, now)

  match control {
    :pause => @pace.set_paused(true, now)
    :resume => @pace.set_paused(false, now)
    :set_speed(speed) => @pace.set_speed(speed, now)
    :seek(time) => @seek(time, now)
  }
}

fn Subscription.seek(edit self, time: Timestamp, now: MonotonicTime) {
  // Otherwise `SEEK 0` would wait out all the years from the epoch to the recorded day.
  var start = max(time, @tape.first_time())
  if @rehearsal?.window is some(window) {
    start = max(start, window.from)
    @rehearsal = begin_warm_up(window, start, edit @pace, now)
  } else {
    @pace.jump_to(start, now)
  }

  @origin = min(@tape.position_of(start), @end)
  @origin_sequence = @sequence
  @next = @origin
  @due_end = @origin
  @backlog = 0
  @selection.forget_starts()
  @last_seek = start
  @unannounced_seek = start
  @was_told_of_end = false
}

pub fn Subscription.has_instrument(self, instrument: Size) -> Bool {
  @selection.start_of(instrument) is not none
}

// Returns the time of a seek that hasn't been announced, and counts it as announced.
pub fn Subscription.take_seek(edit self) -> Timestamp? {
  claim result == old @unannounced_seek
  claim identical(self, Subscription { ..old self, unannounced_seek: none })

  @unannounced_seek.take()
}

// Adds an instrument's messages that haven't become due, and counts the answer as given.
pub fn Subscription.add(edit self, instrument: Size, now: MonotonicTime) -> Addition {
  // It's promised every message of the instrument in its window from the answer's time on. Each is
  // still ahead of it and isn't due yet, so `pull` sends it once, and not early.
  claim every at, message in @tape.messages {
    if message.is_from(instrument, result.start) and @is_in_window(message) {
      @selection.has(message) and @due_end <= at < @end
    }
  }

  // That time is the first that hasn't become due, unless the instrument was added from a later
  // one.
  claim result.start == max(@pace.first_not_due(), (old @selection).start_of(instrument) else 0)
  claim @pace.reading == (old @pace).reading_at(now) and @pace.runs_like(old @pace, now)
  claim @pace.is_held == old @pace.is_held and @pace.was_due == old @pace.was_due

  // It gains no other message and loses none. If it had the instrument, it gains none at all.
  claim every message in @tape.messages {
    @selection.has(message)
      == ((old @selection).has(message)
        or ((old @selection).start_of(instrument) is none
          and message.is_from(instrument, result.start)))
  }

  // It isn't moved past any message. What it has been sent is the same, so each number still stands
  // for the same message, and none is sent again.
  claim @next <= old @next
  claim every at in @origin..old @next {
    (old @selection).has(@tape.messages[at]) == (at < @next and @selection.has(@tape.messages[at]))
  }

  // A seek is announced once, before the answer, and the end will be announced again.
  claim result.seek == old @unannounced_seek
  claim identical(self, Subscription {
    ..old self,
    selection: @selection,
    pace: @pace,
    next: @next,
    due_end: @due_end,
    rehearsal: @rehearsal,
    unannounced_seek: none,
    was_told_of_end: false,
  })

  // Its window and its warm-up are as they were.
  claim @window() == (old self).window() and @live_sequence() == (old self).live_sequence()

  seek = @take_seek()
  @pace.advance(now)
  @was_told_of_end = false
  start = @pace.first_not_due()

  // A resume may have turned the clock back to before the instrument was first added.
  if @selection.start_of(instrument) is some(first) {
    return Addition { seek, start: max(start, first) }
  }

  // The search runs ahead of the clock, so it may have passed some of the instrument's messages.
  position = if Int.of(start) is some(time) { @tape.position_of(time) } else { @end }
  spec before = self
  @due_end = min(@due_end, position)
  @next = min(@next, position)
  @selection.add(instrument, start)
  proof counts_alike(@tape.messages, before.selection, @selection, @origin, before.next, position)
  proof counts_alike(
    @tape.messages, before.selection, @selection, before.next, before.due_end, position,
  )
  if edit @rehearsal is some(rehearsal) {
    if rehearsal.stage is :live(sequence, live_position) {
      proof counts_alike(
        @tape.messages, before.selection, @selection, live_position, before.next, position,
      )
      rehearsal.stage = :live(sequence, min(live_position, position))
    }
  }

  Addition { seek, start }
}

// Whether this is `before`, once its subscriber has come back with the last number that it got.
// Unless `is_done`, it may have gone only part of the way back to that number.
pub spec fn Subscription.has_resumed(
  self,
  before: Subscription,
  last_sequence: Int,
  is_done: Bool,
  now: MonotonicTime,
) -> Bool {
  is_in_place = if is_done {
    @sequence == last_sequence
      and (@is_warming_up() or not @is_owed_before(@pace.reading, from: @next))
  } else {
    last_sequence <= @sequence <= before.sequence
  }

  starts_afresh = @standing is :keeping_up and @backlog == 0 and not @was_told_of_end

  // It's told of the latest seek, unless it has had a message since.
  has_news = @last_seek == before.last_seek
    and @unannounced_seek
      == if last_sequence <= before.origin_sequence { @last_seek } else { before.unannounced_seek }

  // A window is owed `LIVE` again, unless it has had a message since the latest one.
  is_past_warm_up = before.live_sequence() is some(sequence) and last_sequence > sequence
  knows_of_live = @is_warming_up() == (@window() is not none and not is_past_warm_up)
    and (@is_warming_up() or @rehearsal == before.rehearsal)
    and @pace.is_held == (@is_warming_up() or before.pace.is_held)

  // Since the latest seek, each number still stands for the same message.
  keeps_its_numbers = @has_messages_of(before)
    and @origin == before.origin
    and @origin_sequence == min(before.origin_sequence, last_sequence)

  // Reconnecting is no way to get ahead of the clock.
  keeps_time =
    @pace.reading_at(now) <= before.pace.reading_at(now) and @pace.runs_like(before.pace, now)

  is_in_place and starts_afresh and has_news and knows_of_live and keeps_its_numbers and keeps_time
}

// Goes back to just after the last message that the subscriber got, which may be before the last
// one that was sent. Returns false if it isn't there yet, and has to be called again.
pub fn Subscription.resume_after(edit self, last_sequence: Size, now: MonotonicTime) -> Bool {
  proved require last_sequence <= @sequence
  claim @has_resumed(old self, last_sequence, is_done: result, now)

  // It searches only so far, from where it was, where the latest seek landed or where `LIVE` was.
  claim old @next - max_scan <= @next <= old @next + max_scan
    or (last_sequence <= old @origin_sequence and @next <= @origin + max_scan)
    or (@is_warming_up()
      and (old @rehearsal)?.stage is some(:live(_, position))
      and position - max_scan <= @next <= position + max_scan)

  // Each call gets closer: first back to the number, and then on to the next message.
  claim if not result {
    if old @sequence == last_sequence {
      @next > old @next
    } else {
      @sequence == last_sequence or @next < old @next
    }
  }

  // Unless it waits for `LIVE`, its clock goes back no further than it takes to leave nothing
  // overdue.
  claim if not @is_warming_up() and @pace.reading_at(now) != (old @pace).reading_at(now) {
    @is_owed_before(@pace.reading + 1, from: @next)
  }

  @start_afresh()
  @go_back_over_live(last_sequence, now)
  @go_back_over_seek(last_sequence)
  if not @search_back_to(last_sequence) { return false }
  if not @search_for_next_message() { return false }
  @hold_clock_for_next_message(now)
  true
}

// Forgets the backlog, and what the last connection was told or was about to be.
fn Subscription.start_afresh(edit self) {
  @due_end = @next
  @backlog = 0
  @standing = :keeping_up
  @unannounced_warning = none
  @was_told_of_end = false
}

// Unless it has had a message since `LIVE`, it may have missed that line too.
fn Subscription.go_back_over_live(edit self, last_sequence: Size, now: MonotonicTime) {
  proved require @due_end == @next

  Rehearsal { window, live_time, stage: :live(sequence, position) } = @rehearsal else return
  if last_sequence > sequence { return }
  if @sequence > sequence {
    @next = position
    @due_end = position
    @sequence = sequence
  }

  // Wherever it was, all that now counts as sent is from the warm-up.
  prove every at in @origin..@next {
    if @selection.has(@tape.messages[at]) { @tape.messages[at].time < live_time }
  }

  @rehearsal = begin_warm_up(window, live_time, edit @pace, now)
}

// If it has had nothing since the latest seek, that skips whatever it missed before.
fn Subscription.go_back_over_seek(edit self, last_sequence: Size) {
  proved require @due_end == @next and @is_past_any_live(last_sequence)

  if last_sequence > @origin_sequence { return }
  if last_sequence < @sequence {
    @next = @origin
    @due_end = @origin
  }

  @origin_sequence = last_sequence
  @sequence = last_sequence
  @unannounced_seek = @last_seek
}

// Whether going back to this number wouldn't cross a `LIVE`.
spec fn Subscription.is_past_any_live(self, last_sequence: Int) -> Bool {
  if @live_sequence() is some(sequence) { last_sequence > sequence } else { true }
}

// Counts messages as not sent, latest first. Returns true once it's back at the number.
fn Subscription.search_back_to(edit self, last_sequence: Size) -> Bool {
  proved require @due_end == @next and @is_past_any_live(last_sequence)
  proved require @origin_sequence <= last_sequence <= @sequence
  claim identical(self, Subscription {
    ..old self,
    next: @next,
    due_end: @next,
    sequence: @sequence,
  })

  claim old @next - max_scan <= @next <= old @next and last_sequence <= @sequence <= old @sequence
  claim result == (@sequence == last_sequence)
  claim if old @sequence == last_sequence { @next == old @next } else { @next < old @next }

  earliest = @next - max_scan
  while @sequence > last_sequence and @next > earliest {
    invariant if old @sequence == last_sequence {
      @next == old @next and @sequence == last_sequence
    }

    @next -= 1
    if @selection.has(@tape.messages[@next]) { @sequence -= 1 }
  }

  @due_end = @next
  @sequence == last_sequence
}

// Passes other instruments' messages. Returns true once it's at one of its own, or at the end.
fn Subscription.search_for_next_message(edit self) -> Bool {
  proved require @due_end == @next
  claim identical(self, Subscription { ..old self, next: @next, due_end: @next })
  claim old @next <= @next <= old @next + max_scan
  claim if result { @is_at_a_message_or_the_end() } else { @next > old @next }

  limit = min(@next + max_scan, @end)
  while @next < limit and not @selection.has(@tape.messages[@next]) { @next += 1 }

  @due_end = @next
  @is_at_a_message_or_the_end()
}

fn Subscription.is_at_a_message_or_the_end(self) -> Bool {
  @next == @end or @selection.has(@tape.messages[@next])
}

// Its clock waits for it, or it would come back to the same backlog that got it cut off.
fn Subscription.hold_clock_for_next_message(edit self, now: MonotonicTime) {
  proved require @due_end == @next and @is_at_a_message_or_the_end()

  if @next == @end or @is_warming_up() { return }
  time = @tape.messages[@next].time
  is_partway = @sequence > @origin_sequence and @tape.messages[@next - 1].time == time
  @pace.hold_back_to(time, is_partway, now)
}

spec fn Subscription.is_behind_by_over(self, limit: Size) -> Bool {
  not @is_warming_up() and @backlog > limit
}

// Judges a subscriber whose socket is full, by as much of its backlog as has been counted.
pub fn Subscription.judge_stall(edit self, limits: BacklogLimits, now: MonotonicTime) -> Verdict {
  claim @due_end <= old @due_end + max_scan

  // However slowly a warm-up is read, nothing comes of it.
  claim if @is_warming_up() {
    identical(self, old self) and result is :tolerated | :already_over
  }

  claim (@standing is :cut_off) == (old @standing is :cut_off or @is_behind_by_over(limits.max))
  claim if @is_behind_by_over(limits.warn) { @standing is :slow | :cut_off }

  // It's warned once, with its backlog, and only if that's over the mark. That's the only way to
  // stop keeping up, so nobody is cut off without a warning.
  claim if old @standing is :keeping_up and @is_behind_by_over(limits.warn) {
    @unannounced_warning == @backlog
  } else {
    @unannounced_warning == old @unannounced_warning
      and (@standing is :keeping_up) == (old @standing is :keeping_up)
  }

  // It's only let off once every message that's overdue has been counted.
  claim if result is :tolerated and not @is_warming_up() {
    not @is_owed_before(@pace.reading, from: @due_end)
  }

  claim if result is :undecided { @due_end > old @due_end }

  // The connection goes by the verdict, and gives up on a subscriber after the last two.
  claim match result {
    :tolerated | :undecided => @standing is not :cut_off
      and (@standing == old @standing
        or (old @standing is :catching_up and @is_behind_by_over(limits.warn)))
    :warned(backlog) => old @standing is :keeping_up and @standing is :slow and backlog == @backlog
    :cut_off(backlog) =>
      old @standing is not :cut_off and backlog == @backlog and backlog > limits.max
    :already_over => old @standing is :cut_off
  }

  claim @next == old @next and @sequence == old @sequence and @is_numbered_like(old self)
  claim @has_news_of(old self)
  claim @pace.reading_at(now) == (old @pace).reading_at(now) and @pace.runs_like(old @pace, now)
  claim if @pace.is_held { old @pace.is_held }

  if @standing is :cut_off { return :already_over }
  if @is_warming_up() { return :tolerated }
  @run_clock(now)
  is_counted = @find_due()
  is_first_offense = @standing is :keeping_up and @backlog > limits.warn
  if is_first_offense { @unannounced_warning = @backlog }
  if @backlog > limits.warn { @standing = :slow }
  if @backlog > limits.max {
    @standing = :cut_off
    return :cut_off(@backlog)
  }

  if is_first_offense { :warned(@backlog) } else if is_counted { :tolerated } else { :undecided }
}

// Returns the next step, and counts it as done.
pub fn Subscription.pull(edit self, now: MonotonicTime) -> Step {
  // It searches only so far, both for what's due and for what to send.
  claim @due_end <= old @due_end + max_scan
  claim if old @backlog > 0 or result is :send(_, _) { @next <= old @next + max_scan }

  // It sends all the selected messages that it passes, in the tape's order, with the next numbers.
  claim match result {
    :send(first_sequence, positions) => positions.size > 0
      and positions == @selected_between(old @next, @next)
      and first_sequence == old @sequence + 1
      and @sequence == old @sequence + positions.size
    else => @sequence == old @sequence
      and @next >= old @next
      and every at in old @next..@next { not @selection.has(@tape.messages[at]) }
  }

  claim @is_numbered_like(old self)

  // None of them is from outside its window. Those before `LIVE` are just the ones before START.
  claim if result is :send(_, positions) {
    every at in positions {
      @is_in_window(@tape.messages[at])
        and (@tape.messages[at].time < (@window()?.start else 0)) == @is_warming_up()
    }
  }

  // `LIVE` ends a warm-up, and gives the time at which the clock is still standing.
  claim if result is :announce_live(time) {
    (old self).is_warming_up()
      and not @is_warming_up()
      and @live_sequence() == @sequence
      and @rehearsal?.live_time == time
      and time == @pace.reading
      and @pace.is_held
  } else {
    @rehearsal == old @rehearsal
  }

  // It's never kept waiting, even by a pause, until it has had `LIVE` and its clock is released.
  claim if result is :wait(time) and time != 0s { not @is_warming_up() and not @pace.is_held }
  claim if @pace.is_held { old @pace.is_held }

  // None of them is early, and the clock isn't disturbed.
  claim if result is :send(_, positions) {
    every at in positions { @tape.messages[at].time <= (old @pace).reading_at(now) }
  }

  claim @pace.reading_at(now) == (old @pace).reading_at(now) and @pace.runs_like(old @pace, now)

  // In a pause, it's sent only what was due before.
  claim if old @pace.is_paused and old @backlog == 0 and result is :send(_, positions) {
    every at in positions { @tape.messages[at].time < old @pace.reading }
  }

  // It's never told to wait past the microsecond in which a message becomes due. If it's told to
  // ask again at once, the search has moved on.
  claim if result is :wait(time) {
    if time == 0s {
      @due_end > old @due_end or @next > old @next
    } else {
      not @is_owed_before(@pace.reading_before(time), from: @next)
    }
  }

  // It can only be warned again once it has caught up.
  claim if old @standing is :slow and @standing is not :slow {
    not @is_owed_before(@pace.reading, from: @next)
  }

  claim if old @standing is :keeping_up | :catching_up { @standing is :keeping_up }

  // It doesn't stay slow once it's being sent the last of what's due, unless the search was cut
  // short. So that doesn't depend on how soon it's next pulled.
  claim if result is :send(_, _) and @standing is :slow and @due_end < old @due_end + max_scan {
    @is_owed_before((old @pace).reading_at(now) + 1, from: @next)
  }

  // A seek is announced once, before anything that follows it.
  claim if result is :warn(_) | :cut_off(_) {
    @has_news_of(old self)
  } else if old @unannounced_seek is some(time) {
    result == :announce_seek(time) and @unannounced_seek is none
  } else {
    result is not :announce_seek(_) and @unannounced_seek is none
  }

  claim @last_seek == old @last_seek

  // A subscriber isn't told that it has everything while it's owed a message, or `LIVE`.
  claim if result is :announce_end(last_sequence) {
    last_sequence == @sequence and not @is_warming_up() and every at in @next..@tape.messages.size {
      not (@selection.has(@tape.messages[at]) and @is_in_window(@tape.messages[at]))
    }
  }

  // Only `judge_stall` cuts a subscriber off, and its warning comes first.
  claim (@standing is :cut_off) == (old @standing is :cut_off)
  claim if @standing is :slow { old @standing is :slow }
  claim (result is :cut_off(_)) == (old @standing is :cut_off and old @unannounced_warning is none)
  claim if old @unannounced_warning is some(backlog) {
    result == :warn(backlog)
  } else {
    result is not :warn(_)
  }

  claim @unannounced_warning is none
  claim if result is :cut_off(last_sequence) { last_sequence == @sequence }

  if @unannounced_warning.take() is some(backlog) { return :warn(backlog) }
  if @standing is :cut_off { return :cut_off(@sequence) }

  // On a busy server more may be due by now, and at every later pull too.
  if @standing is :catching_up { @standing = :keeping_up }
  if @unannounced_seek.take() is some(time) { return :announce_seek(time) }

  // A backlog is sent before any more is looked for, except to see if a slow subscriber's is over.
  var is_counted = false
  if @backlog == 0 or @standing is :slow {
    @run_clock(now)
    is_counted = @find_due()
  }

  if @backlog > 0 {
    last_sequence = @sequence
    positions = @take_batch()
    if @standing is :slow and is_counted and @backlog == 0 { @standing = :catching_up }
    return if positions.is_empty() { :wait(0s) } else { :send(last_sequence + 1, positions) }
  }

  @next = @due_end  // Otherwise a rare message would be late while the gap was crossed again.
  if not is_counted { return :wait(0s) }
  @standing = :keeping_up  // It has caught up, so it will be warned again if it falls behind.
  if @rehearsal is some(rehearsal) and rehearsal.stage is :warming_up {
    @rehearsal = Rehearsal { ..rehearsal, stage: :live(@sequence, @next) }
    return :announce_live(rehearsal.live_time)
  }

  if @due_end < @end {
    return :wait(@pace.time_until(@tape.messages[@due_end].time))
  }

  if @was_told_of_end { return :wait(forever) }
  @was_told_of_end = true
  :announce_end(@sequence)
}

// Brings the clock up to date, and starts it if it was held for a warm-up that's over. That's in
// the call after the one that picked `LIVE`, since only by then has the connection begun to write
// that line. On a busy server, it may have had to wait for its turn.
fn Subscription.run_clock(edit self, now: MonotonicTime) {
  claim identical(self, Subscription { ..old self, pace: @pace })
  claim @pace.reading == (old @pace).reading_at(now)
    and @pace.read_at == max(old @pace.read_at, now)
  claim @pace.speed == old @pace.speed and @pace.is_paused == old @pace.is_paused
  claim @pace.is_held == @is_warming_up() and @pace.was_due == old @pace.was_due

  if @is_warming_up() { @pace.advance(now) } else { @pace.release(now) }
}

// Adds the messages that the clock has reached to the backlog. Returns true if there are no more,
// which leaves `due_end` at a selected message that isn't due, or at `end`.
fn Subscription.find_due(edit self) -> Bool {
  claim @due_end <= old @due_end + max_scan
  claim identical(self, Subscription { ..old self, due_end: @due_end, backlog: @backlog })
  claim if result {
    @due_end == @end
      or (@selection.has(@tape.messages[@due_end])
        and not @pace.is_due(@tape.messages[@due_end].time))
  } else {
    @due_end == old @due_end + max_scan and @due_end < @end
  }

  limit = min(@due_end + max_scan, @end)
  while @due_end < limit {
    message = @tape.messages[@due_end]
    if @selection.has(message) {
      if not @pace.is_due(message.time) { return true }
      @backlog += 1
    }

    @due_end += 1
  }

  @due_end == @end
}

// Removes the oldest messages from the backlog, and returns their positions in the tape.
fn Subscription.take_batch(edit self) -> List<Size> {
  claim @next <= old @next + max_scan
  claim result == @selected_between(old @next, @next) and @next >= old @next
  claim @sequence == old @sequence + result.size
  claim if old @backlog > 0 { @next > old @next }
  claim if result.is_empty() {
    every at in old @next..@next { not @selection.has(@tape.messages[at]) }
  }

  claim every at in result {
    at < @tape.messages.size and @tape.messages[at].time <= @pace.reading
  }

  claim identical(self, Subscription {
    ..old self,
    next: @next,
    sequence: @sequence,
    backlog: @backlog,
  })

  var positions = List<Size>(), size = 0
  limit = min(@next + max_scan, @due_end)
  while @next < limit and size < batch_size {
    message = @tape.messages[@next]
    if @selection.has(message) {
      positions.push(@next)
      size += message.end - message.start
    }

    @next += 1
  }

  @backlog -= positions.size
  @sequence = @sequence.checked_add(positions.size) else panic("nobody is sent 2^63 messages")
  positions
}
