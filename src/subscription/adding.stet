// Adding an instrument partway through.
part of subscription

// The answer to an `ADD`. Its time is on the clock that the latest seek set, so if that seek hasn't
// been announced, it has to be announced first.
pub data Addition { seek: Timestamp?, start: Start }

pub fn Subscription.has_instrument(self, instrument: Size) -> Bool {
  @selection.start_of(instrument) is not none
}

// Returns the time of a seek that hasn't been announced, and counts it as announced.
pub fn Subscription.take_seek(edit self) -> Timestamp? {
  claim result == old @unannounced_seek
  claim identical(self, Subscription { ..old self, unannounced_seek: none })

  @unannounced_seek.take()
}

// Adds an instrument's messages that haven't become due, and counts the answer as given.
pub fn Subscription.add(edit self, instrument: Size, now: MonotonicTime) -> Addition {
  // It's promised every message of the instrument in its window from the answer's time on. Each is
  // still ahead of it and isn't due yet, so `pull` sends it once, and not early.
  claim every at, message in @tape.messages {
    if message.is_from(instrument, result.start) and @is_in_window(message) {
      @selection.has(message) and @due_end <= at < @end
    }
  }

  // That time is the first that hasn't become due, unless the instrument was added from a later
  // one.
  claim result.start == max(@pace.first_not_due(), (old @selection).start_of(instrument) else 0)
  claim @pace.reading == (old @pace).reading_at(now) and @pace.runs_like(old @pace, now)
  claim @pace.is_held == old @pace.is_held and @pace.was_due == old @pace.was_due

  // It gains no other message and loses none. If it had the instrument, it gains none at all.
  claim every message in @tape.messages {
    @selection.has(message)
      == ((old @selection).has(message)
        or ((old @selection).start_of(instrument) is none
          and message.is_from(instrument, result.start)))
  }

  // It isn't moved past any message. What it has been sent is the same, so each number still stands
  // for the same message, and none is sent again.
  claim @next <= old @next
  claim every at in @origin..old @next {
    (old @selection).has(@tape.messages[at]) == (at < @next and @selection.has(@tape.messages[at]))
  }

  // A seek is announced once, before the answer, and the end will be announced again.
  claim result.seek == old @unannounced_seek
  claim identical(self, Subscription {
    ..old self,
    selection: @selection,
    pace: @pace,
    next: @next,
    due_end: @due_end,
    rehearsal: @rehearsal,
    unannounced_seek: none,
    was_told_of_end: false,
  })

  // Its window and its warm-up are as they were.
  claim @window() == (old self).window() and @live_sequence() == (old self).live_sequence()

  seek = @take_seek()
  @pace.advance(now)
  @was_told_of_end = false
  start = @pace.first_not_due()

  // A resume may have turned the clock back to before the instrument was first added.
  if @selection.start_of(instrument) is some(first) {
    return Addition { seek, start: max(start, first) }
  }

  // The search runs ahead of the clock, so it may have passed some of the instrument's messages.
  position = if Int.of(start) is some(time) { @tape.position_of(time) } else { @end }
  spec before = self
  @due_end = min(@due_end, position)
  @next = min(@next, position)
  @selection.add(instrument, start)
  proof counts_alike(@tape.messages, before.selection, @selection, @origin, before.next, position)
  proof counts_alike(
    @tape.messages, before.selection, @selection, before.next, before.due_end, position,
  )
  if edit @rehearsal is some(rehearsal) {
    if rehearsal.stage is :live(sequence, live_position) {
      proof counts_alike(
        @tape.messages, before.selection, @selection, live_position, before.next, position,
      )
      rehearsal.stage = :live(sequence, min(live_position, position))
    }
  }

  Addition { seek, start }
}

// Cutting a range off at a position keeps its count, if none of it was selected from there on and
// the selection is the same up to there.
proof fn counts_alike(
  messages: [Message],
  before: Selection,
  after: Selection,
  from: Int,
  to: Int,
  cut: Int,
) {
  require 0 <= from <= to <= messages.size, 0 <= cut
  require every at in from..to {
    before.has(messages[at]) == (at < cut and after.has(messages[at]))
  }

  claim count_selected(messages[min(from, cut)..min(to, cut)], after)
    == count_selected(messages[from..to], before)

  if from < to { counts_alike(messages, before, after, from, to - 1, cut) }
}
