// Every subscription, and which connection holds it. Nothing here waits or reads a clock.
import ./pace { Speed }
import ./subscription { Addition, BacklogLimits, Control, Step, Subscription, Verdict }
import ./tape { Selection, Tape, Timestamp }
import ./window { Window }

const max_departed = 10_000

pub type Replay {
  tape: Frozen<Tape>,
  limits: BacklogLimits,
  entries: Map<Text, Entry> = Map(),
  departed: List<Text> = [],  // The subscriptions that no connection holds, oldest first.
  is_paused: Bool = false,
  seat_count: Int = 0,
}
  // A pause holds every subscription, whenever it was made, and nothing else pauses one.
  claim every _, entry in @entries { entry.subscription.is_paused() == @is_paused }

  // No seat's number is given out again, so one that has lapsed stays so.
  claim every _, entry in @entries { entry.seat_number <= @seat_count }
  claim every method except [held_by] { @seat_count >= old @seat_count }

  claim @departed.size <= 10_000

  claim every _, entry in @entries {
    if entry.resuming_after is some(number) { number <= entry.subscription.sequence }
  }

data Entry {
  subscription: Subscription,
  seat_number: Int,
  resuming_after: Size? = none,  // The number that a resume gave, until it has found its place.
}

// Whether this is `before`, once a resume from a number has finished or been noted as unfinished.
spec fn Entry.has_resumed(self, before: Entry, last_sequence: Int, now: MonotonicTime) -> Bool {
  is_done = @resuming_after is none
  (is_done or @resuming_after == last_sequence)
    and @subscription.has_resumed(before.subscription, last_sequence, is_done, now)
}

fn Entry.resume_after(edit self, last_sequence: Size, now: MonotonicTime) {
  proved require last_sequence <= @subscription.sequence

  is_done = @subscription.resume_after(last_sequence, now)
  @resuming_after = if is_done { none } else { last_sequence }
}

// One connection's hold on a subscription. It lapses when another connection resumes that.
pub data Seat { id: Text, number: Int }

pub type ResumeError = unknown_subscription | not_sent

pub type AddOutcome =
  | added(Addition)
  | no_room(seek: Timestamp?)  // As with an Addition, the seek has to be announced first.
  | still_resuming             // Its clock hasn't been turned back yet, so ask again at once.
  | lapsed

spec fn Replay.honors(self, seat: Seat) -> Bool {
  @entries.get(seat.id) is some(entry) and entry.seat_number == seat.number
}

// Whether the other subscriptions and their seats are as they were in `before`, as are the
// settings.
spec fn Replay.differs_only_at(self, id: Str, before: Replay) -> Bool {
  @has_settings_of(before) and every other: Text {
    other == id or identical(@entries.get(other), before.entries.get(other))
  }
}

spec fn Replay.has_settings_of(self, before: Replay) -> Bool {
  identical(@tape, before.tape) and @limits == before.limits and @is_paused == before.is_paused
}

pub fn Replay.new(take tape: Frozen<Tape>, limits: BacklogLimits) -> Replay {
  claim not result.is_paused and result.entries.is_empty() and result.limits == limits

  Replay { tape, limits }
}

pub fn Replay.ids(self) -> List<Text> { @entries.keys() }

// Starts a subscription. Whoever knows its id can take it over, so that has to be random.
pub fn Replay.subscribe(
  edit self,
  id: Str,
  take selection: Selection,
  speed: Speed,
  now: MonotonicTime,
  window: Window? = none,
) -> Seat {
  // It starts as it was asked to, whatever commands came before, except that a pause holds it.
  claim @entries.get(id) is some(entry)
    and entry.subscription.is_new(@tape, old selection, speed, now, window)
    and entry.resuming_after is none
  claim result.id == id and @honors(result) and result.number > old @seat_count
  claim @differs_only_at(id, old self) and @departed == old @departed

  @seat_count += 1
  subscription = Subscription(@tape, selection, speed, @is_paused, now, window)
  @entries[id] = Entry { subscription, seat_number: @seat_count }
  Seat { id, number: @seat_count }
}

// Gives a subscription to a new connection. It doesn't wait for the old one to end, since a broken
// connection can take minutes to be noticed.
pub fn Replay.resume(edit self, id: Str, last_sequence: Size, now: MonotonicTime) -> Seat
    fails ResumeError {
  // It takes the exact id and a number that has been sent, and nothing more.
  claim match (old @entries).get(id) {
    none => fails :unknown_subscription
    some(before) => if last_sequence > (before.resuming_after else before.subscription.sequence) {
      fails :not_sent
    } else {
      succeeds and @entries.get(id) is some(entry) and entry.has_resumed(before, last_sequence, now)
    }
  }

  claim if succeeds {
    result.id == id
      and @honors(result)
      and result.number > old @seat_count
      and @departed == (old @departed).filter(other => other != id)
  } else {
    identical(self, old self)
  }

  claim @differs_only_at(id, old self)

  edit entry = @entries.get(id) else fail :unknown_subscription
  if last_sequence > (entry.resuming_after else entry.subscription.sequence) { fail :not_sent }
  entry.resume_after(last_sequence, now)
  @seat_count += 1
  entry.seat_number = @seat_count
  @departed.retain(other => other != id)
  Seat { id, number: @seat_count }
}

// Returns none if the seat has lapsed.
fn Replay.held_by(self, seat: Seat) -> edit Entry? {
  edit entry = @entries.get(seat.id) else return none
  if entry.seat_number == seat.number { entry } else { none }
}

// Returns none if the seat has lapsed.
pub fn Replay.pull(edit self, seat: Seat, now: MonotonicTime) -> Step? {
  // It's this seat's own subscription that's pulled, and no other has any bearing on the step.
  // Nothing is sent until a resume has found its place.
  claim if not (old self).honors(seat) {
    result is none and identical(self, old self)
  } else if (old @entries)[seat.id].resuming_after is some(number) {
    @honors(seat)
      and result == :wait(0s)
      and @entries[seat.id].has_resumed((old @entries)[seat.id], number, now)
  } else {
    @honors(seat)
      and @entries[seat.id].resuming_after is none
      and result is some(step)
      and identical(
        (@entries[seat.id].subscription, step),
        pulled((old @entries)[seat.id].subscription, now),
      )
  }

  claim @differs_only_at(seat.id, old self) and @departed == old @departed

  edit entry = @held_by(seat) else return none
  last_sequence = entry.resuming_after else return entry.subscription.pull(now)
  entry.resume_after(last_sequence, now)
  :wait(0s)
}

pub fn Replay.judge_stall(edit self, seat: Seat, now: MonotonicTime) -> Verdict {
  claim if not (old self).honors(seat) {
    result is :already_over and identical(self, old self)
  } else if (old @entries)[seat.id].resuming_after is not none {
    result is :tolerated and identical(self, old self)
  } else {
    @honors(seat)
      and @entries[seat.id].resuming_after is none
      and identical(
        (@entries[seat.id].subscription, result),
        judged((old @entries)[seat.id].subscription, @limits, now),
      )
  }

  claim @differs_only_at(seat.id, old self) and @departed == old @departed

  limits = @limits
  edit entry = @held_by(seat) else return :already_over
  if entry.resuming_after is not none { return :tolerated }  // Its clock hasn't been turned back.
  entry.subscription.judge_stall(limits, now)
}

pub fn Replay.add(
  edit self,
  seat: Seat,
  instrument: Size,
  has_room: Bool,
  now: MonotonicTime,
) -> AddOutcome {
  // Only this seat's own subscription gains the instrument, and not until a resume has found its
  // place. It's refused only if it would take room that there isn't, and then it keeps its seat.
  claim if not (old self).honors(seat) {
    result is :lapsed and identical(self, old self)
  } else if (old @entries)[seat.id].resuming_after is some(number) {
    @honors(seat)
      and result is :still_resuming
      and @entries[seat.id].has_resumed((old @entries)[seat.id], number, now)
  } else if has_room or (old @entries)[seat.id].subscription.has_instrument(instrument) {
    @honors(seat)
      and @entries[seat.id].resuming_after is none
      and result is :added(addition)
      and identical(
        (@entries[seat.id].subscription, addition),
        added_to((old @entries)[seat.id].subscription, instrument, now),
      )
  } else {
    @honors(seat)
      and @entries[seat.id].resuming_after is none
      and result is :no_room(seek)
      and identical(
        (@entries[seat.id].subscription, seek),
        told_of_seek((old @entries)[seat.id].subscription),
      )
  }

  claim @differs_only_at(seat.id, old self) and @departed == old @departed

  edit entry = @held_by(seat) else return :lapsed
  if entry.resuming_after is some(last_sequence) {
    entry.resume_after(last_sequence, now)
    :still_resuming
  } else if has_room or entry.subscription.has_instrument(instrument) {
    :added(entry.subscription.add(instrument, now))
  } else {
    :no_room(entry.subscription.take_seek())
  }
}

// Applies a command to every subscription, even one that's waiting to be resumed. A pause also
// holds those that are made during it.
pub fn Replay.obey(edit self, control: Control, now: MonotonicTime) {
  claim @is_paused == (control is :pause or (old @is_paused and control is not :resume))
  claim every id, before in old @entries {
    @entries.get(id) is some(entry)
      and entry.seat_number == before.seat_number
      and entry.resuming_after == before.resuming_after
      and entry.subscription.has_obeyed(before.subscription, control, now)
  }

  claim @entries.keys() == (old @entries).keys()
  claim identical(self, Replay { ..old self, entries: @entries, is_paused: @is_paused })

  if control is :pause | :resume { @is_paused = control is :pause }
  for _, edit entry in @entries { entry.subscription.obey(control, now) }
}

// Keeps the seat's subscription for a later resume. It's safe to repeat, as a cleanup may be.
pub fn Replay.leave(edit self, seat: Seat) {
  // A subscription is only forgotten if it was left before 10,000 others were.
  claim every id, before in old @entries {
    identical(@entries.get(id), before)
      or (not @entries.has(id) and (old @departed).first() == id and @departed.size >= 10_000)
  }

  claim if (old self).honors(seat) and not (old @departed).has(seat.id) {
    @has_settings_of(old self) and @departed == (old @departed + [seat.id]).last_items(10_000)
  } else {
    identical(self, old self)
  }

  if @held_by(seat) is none { return }
  @departed.push_unique(seat.id)
  if @departed.size > max_departed { @entries.swap_remove(@departed.remove(0)) }
}

// These are for the claims above, which can't call a method that edits.
fn pulled(take subscription: Subscription, now: MonotonicTime) -> (Subscription, Step) {
  step = subscription.pull(now)
  (subscription, step)
}

fn judged(
  take subscription: Subscription,
  limits: BacklogLimits,
  now: MonotonicTime,
) -> (Subscription, Verdict) {
  verdict = subscription.judge_stall(limits, now)
  (subscription, verdict)
}

fn added_to(
  take subscription: Subscription,
  instrument: Size,
  now: MonotonicTime,
) -> (Subscription, Addition) {
  addition = subscription.add(instrument, now)
  (subscription, addition)
}

fn told_of_seek(take subscription: Subscription) -> (Subscription, Timestamp?) {
  seek = subscription.take_seek()
  (subscription, seek)
}
