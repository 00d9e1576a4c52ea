// Every subscription. Nothing here waits or reads a clock.
import ./pace { Speed }
import ./subscription { Step, Subscription }
import ./tape { Selection, Tape }

pub type Replay {
  tape: Frozen<Tape>,
  subscriptions: Map<Int, Subscription> = Map(),
  seat_count: Int = 0,
}

// Identifies one connection's hold on a subscription.
pub data Seat { number: Int }

pub fn Replay.new(take tape: Frozen<Tape>) -> Replay { Replay { tape } }

pub fn Replay.subscribe(
  edit self,
  take selection: Selection,
  speed: Speed,
  now: MonotonicTime,
) -> Seat {
  @seat_count += 1
  @subscriptions[@seat_count] = Subscription(@tape, selection, speed, now)
  Seat { number: @seat_count }
}

pub fn Replay.pull(edit self, seat: Seat, now: MonotonicTime) -> Step {
  edit subscription = @subscriptions.get(seat.number) else panic("a seat is kept until it's left")
  subscription.pull(now)
}

pub fn Replay.leave(edit self, seat: Seat) { @subscriptions.swap_remove(seat.number) }
