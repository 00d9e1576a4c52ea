// Every subscription. Nothing here waits or reads a clock.
import ./pace { Speed }
import ./subscription { BacklogLimits, Control, Step, Subscription, Verdict }
import ./tape { Selection, Tape }

pub type Replay {
  tape: Frozen<Tape>,
  limits: BacklogLimits,
  subscriptions: Map<Int, Subscription> = Map(),
  is_paused: Bool = false,
  seat_count: Int = 0,
}

// Identifies one connection's hold on a subscription.
pub data Seat { number: Int }

pub fn Replay.new(take tape: Frozen<Tape>, limits: BacklogLimits) -> Replay {
  Replay { tape, limits }
}

pub fn Replay.subscribe(
  edit self,
  take selection: Selection,
  speed: Speed,
  now: MonotonicTime,
) -> Seat {
  @seat_count += 1
  @subscriptions[@seat_count] = Subscription(@tape, selection, speed, @is_paused, now)
  Seat { number: @seat_count }
}

pub fn Replay.pull(edit self, seat: Seat, now: MonotonicTime) -> Step {
  edit subscription = @subscriptions.get(seat.number) else panic("a seat is kept until it's left")
  subscription.pull(now)
}

pub fn Replay.judge_stall(edit self, seat: Seat, now: MonotonicTime) -> Verdict {
  edit subscription = @subscriptions.get(seat.number) else panic("a seat is kept until it's left")
  subscription.judge_stall(@limits, now)
}

// Applies a command to every subscription. A pause also holds those that are made during it.
pub fn Replay.obey(edit self, control: Control, now: MonotonicTime) {
  if control is :pause | :resume { @is_paused = control is :pause }
  for _, edit subscription in @subscriptions { subscription.obey(control, now) }
}

pub fn Replay.leave(edit self, seat: Seat) { @subscriptions.swap_remove(seat.number) }
