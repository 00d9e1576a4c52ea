// Taking a subscription back to the last message that its subscriber got.
part of subscription

// Whether this is `before`, once its subscriber has come back with the last number that it got.
// Unless `is_done`, it may have gone only part of the way back to that number.
pub spec fn Subscription.has_resumed(
  self,
  before: Subscription,
  last_sequence: Int,
  is_done: Bool,
  now: MonotonicTime,
) -> Bool {
  is_in_place = if is_done {
    @sequence == last_sequence
      and (@is_warming_up() or not @is_owed_before(@pace.reading, from: @next))
  } else {
    last_sequence <= @sequence <= before.sequence
  }

  starts_afresh = @standing is :keeping_up and @backlog == 0 and not @was_told_of_end

  // It's told of the latest seek, unless it has had a message since.
  has_news = @last_seek == before.last_seek
    and @unannounced_seek
      == if last_sequence <= before.origin_sequence { @last_seek } else { before.unannounced_seek }

  // A window is owed `LIVE` again, unless it has had a message since the latest one.
  is_past_warm_up = before.live_sequence() is some(sequence) and last_sequence > sequence
  knows_of_live = @is_warming_up() == (@window() is not none and not is_past_warm_up)
    and (@is_warming_up() or @rehearsal == before.rehearsal)
    and @pace.is_held == (@is_warming_up() or before.pace.is_held)

  // Since the latest seek, each number still stands for the same message.
  keeps_its_numbers = @has_messages_of(before)
    and @origin == before.origin
    and @origin_sequence == min(before.origin_sequence, last_sequence)

  // Reconnecting is no way to get ahead of the clock.
  keeps_time =
    @pace.reading_at(now) <= before.pace.reading_at(now) and @pace.runs_like(before.pace, now)

  is_in_place and starts_afresh and has_news and knows_of_live and keeps_its_numbers and keeps_time
}

// Goes back to just after the last message that the subscriber got, which may be before the last
// one that was sent. Returns false if it isn't there yet, and has to be called again.
pub fn Subscription.resume_after(edit self, last_sequence: Size, now: MonotonicTime) -> Bool {
  proved require last_sequence <= @sequence
  claim @has_resumed(old self, last_sequence, is_done: result, now)

  // It searches only so far, from where it was, where the latest seek landed or where `LIVE` was.
  claim old @next - max_scan <= @next <= old @next + max_scan
    or (last_sequence <= old @origin_sequence and @next <= @origin + max_scan)
    or (@is_warming_up()
      and (old @rehearsal)?.stage is some(:live(_, position))
      and position - max_scan <= @next <= position + max_scan)

  // Each call gets closer: first back to the number, and then on to the next message.
  claim if not result {
    if old @sequence == last_sequence {
      @next > old @next
    } else {
      @sequence == last_sequence or @next < old @next
    }
  }

  // Unless it waits for `LIVE`, its clock goes back no further than it takes to leave nothing
  // overdue.
  claim if not @is_warming_up() and @pace.reading_at(now) != (old @pace).reading_at(now) {
    @is_owed_before(@pace.reading + 1, from: @next)
  }

  @start_afresh()
  @go_back_over_live(last_sequence, now)
  @go_back_over_seek(last_sequence)
  if not @search_back_to(last_sequence) { return false }
  if not @search_for_next_message() { return false }
  @hold_clock_for_next_message(now)
  true
}

// Forgets the backlog, and what the last connection was told or was about to be.
fn Subscription.start_afresh(edit self) {
  @due_end = @next
  @backlog = 0
  @standing = :keeping_up
  @unannounced_warning = none
  @was_told_of_end = false
}

// Unless it has had a message since `LIVE`, it may have missed that line too.
fn Subscription.go_back_over_live(edit self, last_sequence: Size, now: MonotonicTime) {
  proved require @due_end == @next

  Rehearsal { window, live_time, stage: :live(sequence, position) } = @rehearsal else return
  if last_sequence > sequence { return }
  if @sequence > sequence {
    @next = position
    @due_end = position
    @sequence = sequence
  }

  // Wherever it was, all that now counts as sent is from the warm-up.
  prove every at in @origin..@next {
    if @selection.has(@tape.messages[at]) { @tape.messages[at].time < live_time }
  }

  @rehearsal = begin_warm_up(window, live_time, edit @pace, now)
}

// If it has had nothing since the latest seek, that skips whatever it missed before.
fn Subscription.go_back_over_seek(edit self, last_sequence: Size) {
  proved require @due_end == @next and @is_past_any_live(last_sequence)

  if last_sequence > @origin_sequence { return }
  if last_sequence < @sequence {
    @next = @origin
    @due_end = @origin
  }

  @origin_sequence = last_sequence
  @sequence = last_sequence
  @unannounced_seek = @last_seek
}

// Whether going back to this number wouldn't cross a `LIVE`.
spec fn Subscription.is_past_any_live(self, last_sequence: Int) -> Bool {
  if @live_sequence() is some(sequence) { last_sequence > sequence } else { true }
}

// Counts messages as not sent, latest first. Returns true once it's back at the number.
fn Subscription.search_back_to(edit self, last_sequence: Size) -> Bool {
  proved require @due_end == @next and @is_past_any_live(last_sequence)
  proved require @origin_sequence <= last_sequence <= @sequence
  claim identical(self, Subscription {
    ..old self,
    next: @next,
    due_end: @next,
    sequence: @sequence,
  })

  claim old @next - max_scan <= @next <= old @next and last_sequence <= @sequence <= old @sequence
  claim result == (@sequence == last_sequence)
  claim if old @sequence == last_sequence { @next == old @next } else { @next < old @next }

  earliest = @next - max_scan
  while @sequence > last_sequence and @next > earliest {
    @next -= 1
    if @selection.has(@tape.messages[@next]) { @sequence -= 1 }
  }

  @due_end = @next
  @sequence == last_sequence
}

// Passes other instruments' messages. Returns true once it's at one of its own, or at the end.
fn Subscription.search_for_next_message(edit self) -> Bool {
  proved require @due_end == @next
  claim identical(self, Subscription { ..old self, next: @next, due_end: @next })
  claim old @next <= @next <= old @next + max_scan
  claim if result { @is_at_a_message_or_the_end() } else { @next > old @next }

  limit = min(@next + max_scan, @end)
  while @next < limit and not @selection.has(@tape.messages[@next]) { @next += 1 }

  @due_end = @next
  @is_at_a_message_or_the_end()
}

fn Subscription.is_at_a_message_or_the_end(self) -> Bool {
  @next == @end or @selection.has(@tape.messages[@next])
}

// Its clock waits for it, or it would come back to the same backlog that got it cut off.
fn Subscription.hold_clock_for_next_message(edit self, now: MonotonicTime) {
  proved require @due_end == @next and @is_at_a_message_or_the_end()

  if @next == @end or @is_warming_up() { return }
  time = @tape.messages[@next].time
  is_partway = @sequence > @origin_sequence and @tape.messages[@next - 1].time == time
  @pace.hold_back_to(time, is_partway, now)
}
