// How far a subscriber has got with its window: in the warm-up, or past `LIVE`.
import ./pace { Pace }
import ./tape { Timestamp }
import ./window { Window }

pub data Rehearsal {
  window: Window,
  live_time: Timestamp,  // The time that `LIVE` gives.
  stage: Stage,
}

// `LIVE` came after the message with this number, and at this place in the tape, which is between
// that message and the next.
pub type Stage = warming_up | live(sequence: Int, position: Size)

// Every warm-up begins here, whether for a new subscription, a seek or a resume. `LIVE` will give
// START, or `earliest` if that's later. While the clock stands at that time, all of the warm-up is
// due and nothing else is.
pub fn begin_warm_up(
  window: Window,
  earliest: Timestamp,
  edit pace: Pace,
  now: MonotonicTime,
) -> Rehearsal {
  live_time = max(window.start, earliest)
  pace.hold_at(live_time, now)
  Rehearsal { window, live_time, stage: :warming_up }
}
