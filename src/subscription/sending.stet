// What a subscriber is sent next.
part of subscription

const batch_size = 32 << 10  // A batch ends with the message that takes it to this many bytes.

// What a subscriber's connection has to do next.
pub type Step =
  | send(first_sequence: Int, positions: List<Size>)
  | announce_seek(Timestamp)
  | announce_live(Timestamp)
  | announce_end(last_sequence: Int)
  | warn(backlog: Size)
  | cut_off(last_sequence: Int)
  | wait(Duration)

spec fn Subscription.selected_between(self, from: Int, to: Int) -> [Int] {
  range_list(from, to)
    .filter(at => 0 <= at < @tape.messages.size and @selection.has(@tape.messages[at]))
}

// Returns the next step, and counts it as done.
pub fn Subscription.pull(edit self, now: MonotonicTime) -> Step {
  // It searches only so far, both for what's due and for what to send.
  claim @due_end <= old @due_end + max_scan
  claim if old @backlog > 0 or result is :send(_, _) { @next <= old @next + max_scan }

  // It sends all the selected messages that it passes, in the tape's order, with the next numbers.
  claim match result {
    :send(first_sequence, positions) => positions.size > 0
      and positions == @selected_between(old @next, @next)
      and first_sequence == old @sequence + 1
      and @sequence == old @sequence + positions.size
    else => @sequence == old @sequence
      and @next >= old @next
      and every at in old @next..@next { not @selection.has(@tape.messages[at]) }
  }

  claim @is_numbered_like(old self)

  // None of them is from outside its window. Those before `LIVE` are just the ones before START.
  claim if result is :send(_, positions) {
    every at in positions {
      @is_in_window(@tape.messages[at])
        and (@tape.messages[at].time < (@window()?.start else 0)) == @is_warming_up()
    }
  }

  // `LIVE` ends a warm-up, and gives the time at which the clock is still standing.
  claim if result is :announce_live(time) {
    (old self).is_warming_up()
      and not @is_warming_up()
      and @live_sequence() == @sequence
      and @rehearsal?.live_time == time
      and time == @pace.reading
      and @pace.is_held
  } else {
    @rehearsal == old @rehearsal
  }

  // It's never kept waiting, even by a pause, until it has had `LIVE` and its clock is released.
  claim if result is :wait(time) and time != 0s { not @is_warming_up() and not @pace.is_held }
  claim if @pace.is_held { old @pace.is_held }

  // None of them is early, and the clock isn't disturbed.
  claim if result is :send(_, positions) {
    every at in positions { @tape.messages[at].time <= (old @pace).reading_at(now) }
  }

  claim @pace.reading_at(now) == (old @pace).reading_at(now) and @pace.runs_like(old @pace, now)

  // In a pause, it's sent only what was due before.
  claim if old @pace.is_paused and old @backlog == 0 and result is :send(_, positions) {
    every at in positions { @tape.messages[at].time < old @pace.reading }
  }

  // It's never told to wait past the microsecond in which a message becomes due. If it's told to
  // ask again at once, the search has moved on.
  claim if result is :wait(time) {
    if time == 0s {
      @due_end > old @due_end or @next > old @next
    } else {
      not @is_owed_before(@pace.reading_before(time), from: @next)
    }
  }

  // It can only be warned again once it has caught up.
  claim if old @standing is :slow and @standing is not :slow {
    not @is_owed_before(@pace.reading, from: @next)
  }

  claim if old @standing is :keeping_up | :catching_up { @standing is :keeping_up }

  // It doesn't stay slow once it's being sent the last of what's due, unless the search was cut
  // short. So that doesn't depend on how soon it's next pulled.
  claim if result is :send(_, _) and @standing is :slow and @due_end < old @due_end + max_scan {
    @is_owed_before((old @pace).reading_at(now) + 1, from: @next)
  }

  // A seek is announced once, before anything that follows it.
  claim if result is :warn(_) | :cut_off(_) {
    @has_news_of(old self)
  } else if old @unannounced_seek is some(time) {
    result == :announce_seek(time) and @unannounced_seek is none
  } else {
    result is not :announce_seek(_) and @unannounced_seek is none
  }

  claim @last_seek == old @last_seek

  // A subscriber isn't told that it has everything while it's owed a message, or `LIVE`.
  claim if result is :announce_end(last_sequence) {
    last_sequence == @sequence and not @is_warming_up() and every at in @next..@tape.messages.size {
      not (@selection.has(@tape.messages[at]) and @is_in_window(@tape.messages[at]))
    }
  }

  // Only `judge_stall` cuts a subscriber off, and its warning comes first.
  claim (@standing is :cut_off) == (old @standing is :cut_off)
  claim if @standing is :slow { old @standing is :slow }
  claim (result is :cut_off(_)) == (old @standing is :cut_off and old @unannounced_warning is none)
  claim if old @unannounced_warning is some(backlog) {
    result == :warn(backlog)
  } else {
    result is not :warn(_)
  }

  claim @unannounced_warning is none
  claim if result is :cut_off(last_sequence) { last_sequence == @sequence }

  if @unannounced_warning.take() is some(backlog) { return :warn(backlog) }
  if @standing is :cut_off { return :cut_off(@sequence) }

  // On a busy server more may be due by now, and at every later pull too.
  if @standing is :catching_up { @standing = :keeping_up }
  if @unannounced_seek.take() is some(time) { return :announce_seek(time) }

  // A backlog is sent before any more is looked for, except to see if a slow subscriber's is over.
  var is_counted = false
  if @backlog == 0 or @standing is :slow {
    @run_clock(now)
    is_counted = @find_due()
  }

  if @backlog > 0 {
    last_sequence = @sequence
    positions = @take_batch()
    if @standing is :slow and is_counted and @backlog == 0 { @standing = :catching_up }
    return if positions.is_empty() { :wait(0s) } else { :send(last_sequence + 1, positions) }
  }

  @next = @due_end  // Otherwise a rare message would be late while the gap was crossed again.
  if not is_counted { return :wait(0s) }
  @standing = :keeping_up  // It has caught up, so it will be warned again if it falls behind.
  if @rehearsal is some(rehearsal) and rehearsal.stage is :warming_up {
    @rehearsal = Rehearsal { ..rehearsal, stage: :live(@sequence, @next) }
    return :announce_live(rehearsal.live_time)
  }

  if @due_end < @end {
    return :wait(@pace.time_until(@tape.messages[@due_end].time))
  }

  if @was_told_of_end { return :wait(forever) }
  @was_told_of_end = true
  :announce_end(@sequence)
}

// Brings the clock up to date, and starts it if it was held for a warm-up that's over. That's in
// the call after the one that picked `LIVE`, since only by then has the connection begun to write
// that line. On a busy server, it may have had to wait for its turn.
fn Subscription.run_clock(edit self, now: MonotonicTime) {
  claim identical(self, Subscription { ..old self, pace: @pace })
  claim @pace.reading == (old @pace).reading_at(now)
    and @pace.read_at == max(old @pace.read_at, now)
  claim @pace.speed == old @pace.speed and @pace.is_paused == old @pace.is_paused
  claim @pace.is_held == @is_warming_up() and @pace.was_due == old @pace.was_due

  if @is_warming_up() { @pace.advance(now) } else { @pace.release(now) }
}

// Adds the messages that the clock has reached to the backlog. Returns true if there are no more,
// which leaves `due_end` at a selected message that isn't due, or at `end`.
fn Subscription.find_due(edit self) -> Bool {
  claim @due_end <= old @due_end + max_scan
  claim identical(self, Subscription { ..old self, due_end: @due_end, backlog: @backlog })
  claim if result {
    @due_end == @end
      or (@selection.has(@tape.messages[@due_end])
        and not @pace.is_due(@tape.messages[@due_end].time))
  } else {
    @due_end == old @due_end + max_scan and @due_end < @end
  }

  limit = min(@due_end + max_scan, @end)
  while @due_end < limit {
    message = @tape.messages[@due_end]
    if @selection.has(message) {
      if not @pace.is_due(message.time) { return true }
      @backlog += 1
    }

    @due_end += 1
  }

  @due_end == @end
}

// Removes the oldest messages from the backlog, and returns their positions in the tape.
fn Subscription.take_batch(edit self) -> List<Size> {
  claim @next <= old @next + max_scan
  claim result == @selected_between(old @next, @next) and @next >= old @next
  claim @sequence == old @sequence + result.size
  claim if old @backlog > 0 { @next > old @next }
  claim if result.is_empty() {
    every at in old @next..@next { not @selection.has(@tape.messages[at]) }
  }

  claim every at in result {
    at < @tape.messages.size and @tape.messages[at].time <= @pace.reading
  }

  claim identical(self, Subscription {
    ..old self,
    next: @next,
    sequence: @sequence,
    backlog: @backlog,
  })

  var positions = List<Size>(), size = 0
  limit = min(@next + max_scan, @due_end)
  while @next < limit and size < batch_size {
    message = @tape.messages[@next]
    if @selection.has(message) {
      positions.push(@next)
      size += message.end - message.start
    }

    @next += 1
  }

  @backlog -= positions.size
  @sequence = @sequence.checked_add(positions.size) else panic("nobody is sent 2^63 messages")
  positions
}
