// Compares a subscription with a slow model that's written from SPEC.md and NOTES.md. The model
// keeps the list of messages that the subscriber is owed, and ticks a microsecond at a time.
import ./helpers { tape_of }
import ./pace { Thousandths }
import ./subscription { BacklogLimits, Subscription }

type Small = Int where 0 <= it <= 8

table Rate | nanoseconds_per_tick: Int {
  third    | 333
  half     | 500
  real     | 1000
  triple   | 3000
}

data Recorded { microsecond: Small, is_picked: Bool }

type Event =
  | tick(Small)
  | pause
  | resume
  | speed(Rate)
  | seek(Small)
  | stall
  | read
  | reconnect(lost: Small)

data Numbered { sequence: Int, position: Int }

type Model {
  times: List<Int>,     // Of every message, in order.
  picked: List<Int>,    // The positions of those that the subscriber wants.
  owed: List<Int>,      // The positions that it has yet to get.
  got: List<Int> = [],  // The positions that it has had since the last seek.
  sequence: Int = 0,
  clock: Int,
  rate: Rate = :real,
  is_paused: Bool = false,
  due_count: Int = 0,  // A message that has been seen to be due stays so, even in a pause.
  is_cut_off: Bool = false,
}

fn Model.count_due(edit self) {
  due = @owed.count(at => @times[at] < @clock or (@times[at] == @clock and not @is_paused))
  @due_count = max(@due_count, due)
}

fn Model.read(edit self) -> List<Numbered> {
  var messages = List<Numbered>()
  if @is_cut_off { return messages }
  @count_due()
  while @due_count > 0 {
    position = @owed.remove(0)
    @due_count -= 1
    @sequence += 1
    @got.push(position)
    messages.push(Numbered { sequence: @sequence, position })
  }

  messages
}

fn Model.seek(edit self, time: Int) {
  @clock = max(time, @times[0])
  @owed = @picked.filter(at => @times[at] >= time)
  @got = []
  @due_count = 0
}

fn Model.reconnect(edit self, lost: Int) {
  for _ in 0..lost {
    @sequence -= 1
    if @got.pop() is some(position) { @owed.insert(0, position) }
  }

  if @owed.first() is some(position) { @clock = min(@clock, @times[position]) }
  @due_count = 0
  @is_cut_off = false
}

// Pulls until there's nothing more to send.
fn read_all(edit subscription: Subscription, now: MonotonicTime) -> List<Numbered> {
  var messages = List<Numbered>()
  loop {
    match subscription.pull(now) {
      :send(first_sequence, positions) => {
        for i, position in positions {
          messages.push(Numbered { sequence: first_sequence + i, position })
        }
      }
      :announce_seek(_) | :announce_live(_) | :warn(_) => {}
      :wait(time) if time == 0s => {}
      :wait(_) | :announce_end(_) | :cut_off(_) => return messages
    }
  }
}

// Judges until there's nothing more to count, and returns whether the subscriber is cut off.
fn judge_fully(edit subscription: Subscription, now: MonotonicTime) -> Bool {
  loop {
    match subscription.judge_stall(BacklogLimits { warn: 1, max: 3 }, now) {
      :undecided | :warned(_) => {}
      :tolerated => return false
      :cut_off(_) | :already_over => return true
    }
  }
}

test "a subscription agrees with the model" (
  first: Recorded,
  rest: List<Recorded>,
  events: List<Event>,
) {
  compare_with_model(rest + [first], events)
}

test "it agrees when its messages are further apart than one call searches" (
  recorded: [Recorded; 5],
  events: [Event; 16],
) {
  set_time_limit(120s)
  padded = recorded.flat_map(message => {
    List.filled(3000, Recorded { ..message, is_picked: false }) + [message]
  })

  compare_with_model(padded, events)
}

fn compare_with_model(recorded: [Recorded], events: [Event]) {
  feed = recorded.sorted_by(message => message.microsecond)
  lines = feed.map(
    message => "{message.microsecond * 1000} {if message.is_picked { "A" } else { "B" }}\n"
  )
  tape = Frozen.of(tape_of([lines.join("") + "9000 A\n"]))
  times = feed.map(message => message.microsecond * 1000) + [9000]
  picked = List.filled_by(times.size, i => i).filter(i => i == feed.size or feed[i].is_picked)

  var now = Clock.monotonic()
  var subscription = Subscription(tape, tape.select(["A"]), 1.0, false, now)
  var model = Model { times, picked, owed: picked, clock: times[0] }
  for event in events + [:resume, :reconnect(0), :speed(:triple), :tick(8), :read] {
    match event {
      :tick(count) => {
        for _ in 0..count {
          now += 1us
          if not model.is_paused { model.clock += model.rate.nanoseconds_per_tick }
        }
      }
      :pause | :resume => {
        subscription.obey(if event is :pause { :pause } else { :resume }, now)
        model.is_paused = event is :pause
      }
      :speed(rate) => {
        subscription.obey(:set_speed(Thousandths.units(rate.nanoseconds_per_tick)), now)
        model.rate = rate
      }
      :seek(microsecond) => {
        subscription.obey(:seek(microsecond * 1000), now)
        model.seek(microsecond * 1000)
      }
      :stall => {
        model.count_due()
        model.is_cut_off = model.is_cut_off or model.due_count > 3
        expect judge_fully(edit subscription, now) == model.is_cut_off
      }
      :read => expect read_all(edit subscription, now) == model.read()
      :reconnect(lost) => {
        model.reconnect(min(lost, model.sequence))
        while not subscription.resume_after(model.sequence, now) {}
      }
    }
  }

  expect model.owed.is_empty()
}
