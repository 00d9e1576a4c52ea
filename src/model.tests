// Compares a subscription with a slow model that's written from SPEC.md and NOTES.md. The model
// keeps the list of messages that the subscriber is owed, and ticks a microsecond at a time.
import ./helpers { tape_of }
import ./pace { Thousandths }
import ./subscription { Addition, BacklogLimits, Subscription }
import ./tape { Timestamp }
import ./window { Window }

type Small = Int where 0 <= it <= 8
type Edge = Int where 0 <= it <= 10  // Of a window, in microseconds. The day ends at 9.

table Rate | nanoseconds_per_tick: Int {
  third    | 333
  half     | 500
  real     | 1000
  triple   | 3000
}

// The subscriber picks A at the start, and may add any of these.
table Instrument | symbol: Str {
  a              | "A"
  b              | "B"
  c              | "C"
}

data Recorded { microsecond: Small, is_picked: Bool, otherwise: Instrument? }

fn Recorded.symbol(self) -> Str {
  if @is_picked { "A" } else { @otherwise?.symbol else "X" }
}

type Event =
  | tick(Small)
  | pause
  | resume
  | speed(Rate)
  | seek(Small)
  | stall
  | read
  | reconnect(lost: Small)
  | add(Instrument)

type Line = message(sequence: Int, position: Int) | seek(Int) | live(Int) | end(Int)

type Model {
  times: List<Int>,     // Of every message, in order.
  picked: List<Int>,    // The positions of those that the subscriber wants.
  owed: List<Int>,      // The positions that it has yet to get.
  got: List<Int> = [],  // The positions that it has had since the last seek.
  sequence: Int = 0,
  clock: Int,
  rate: Rate = :real,
  is_paused: Bool = false,
  due_count: Int = 0,  // A message that has been seen to be due stays so, even in a pause.
  is_cut_off: Bool = false,
  window: Window?,
  sought: Int? = none,
  owes_seek: Bool = false,
  owes_live: Bool,
  owes_end: Bool = true,
  symbols: List<Text>,  // Of every message.
  starts: Map<Text, Int> = Map.of_pairs([("A", 0)]),  // Of the instruments that it has.
  has_run_to: Int = -1,  // The latest time that has become due on its clock.
}

// Returns the positions of an instrument's messages in the window.
fn Model.positions_of(self, symbol: Str) -> List<Int> {
  List.filled_by(@times.size, at => at).filter(at => {
    is_in_window = if @window is some(part) { part.from <= @times[at] < part.until } else { true }
    is_in_window and @symbols[at] == symbol
  })
}

fn Model.is_warm_up(self, position: Int) -> Bool {
  @window is some(window) and @times[position] < window.start
}

fn Model.count_due(edit self) {
  if @owes_live { return }
  due = @owed.count(at => @times[at] < @clock or (@times[at] == @clock and not @is_paused))
  @due_count = max(@due_count, due)
}

fn Model.next_message(edit self) -> Line {
  position = @owed.remove(0)
  @sequence += 1
  @got.push(position)
  :message(@sequence, position)
}

fn Model.read(edit self) -> List<Line> {
  var lines = List<Line>()
  if @is_cut_off { return lines }
  if @owes_seek and @sought is some(time) { lines.push(:seek(time)) }
  if @owes_live and @window is some(window) {
    while @owed.any(at => @is_warm_up(at)) { lines.push(@next_message()) }

    @clock = max(window.start, @sought else @times[0])
    lines.push(:live(@clock))
  }

  @owes_seek = false
  @owes_live = false
  @count_due()
  while @due_count > 0 {
    @due_count -= 1
    lines.push(@next_message())
  }

  if @owes_end and @owed.is_empty() {
    @owes_end = false
    lines.push(:end(@sequence))
  }

  lines
}

fn Model.seek(edit self, time: Int) {
  @clock = max(time, @times[0])
  if @window is some(window) { @clock = max(@clock, window.from) }
  @sought = @clock
  @owes_seek = true
  @owes_live = @window is not none
  @owes_end = true
  @owed = @picked.filter(at => @times[at] >= time)
  @got = []
  @due_count = 0
  @has_run_to = -1
  for _, edit start in @starts { start = 0 }
}

fn Model.add(edit self, symbol: Str) -> Addition {
  var start = max(@clock, @has_run_to + 1)
  if @owes_live and @window is some(window) { start = max(window.start, @sought else @times[0]) }
  if @starts.get(symbol) is some(first) {
    start = max(start, first)
  } else {
    positions = @positions_of(symbol)
    @starts[symbol] = start
    @picked = (@picked + positions).sorted()
    @owed = (@owed + positions.filter(at => @times[at] >= start)).sorted()
    expect (@got + @owed).is_sorted()
  }

  seek = if @owes_seek { @sought } else { none }
  @owes_seek = false
  @owes_end = true
  Addition { seek: seek.map(time => Timestamp(time)), start: u64(start) }
}

fn Model.reconnect(edit self, lost: Int) {
  for _ in 0..lost {
    @sequence -= 1
    if @got.pop() is some(position) { @owed.insert(0, position) }
  }

  if @owed.first() is some(position) {
    @clock = min(@clock, @times[position])
    is_partway = not @got.is_empty() and @times[position - 1] == @times[position]
    @has_run_to = min(@has_run_to, if is_partway { @times[position] } else { @times[position] - 1 })
  }

  @due_count = 0
  @is_cut_off = false
  @owes_seek = @got.is_empty()
  @owes_live = @window is not none and @got.all(at => @is_warm_up(at))
  if @owes_live { @has_run_to = -1 }
  @owes_end = true
}

// Pulls until there's nothing more to send.
fn read_all(edit subscription: Subscription, now: MonotonicTime) -> List<Line> {
  var lines = List<Line>()
  loop {
    match subscription.pull(now) {
      :send(first_sequence, positions) => {
        for i, position in positions { lines.push(:message(first_sequence + i, position)) }
      }
      :announce_seek(time) => lines.push(:seek(time))
      :announce_live(time) => lines.push(:live(time))
      :announce_end(last_sequence) => lines.push(:end(last_sequence))
      :warn(_) => {}
      :wait(time) if time == 0s => {}
      :wait(_) | :cut_off(_) => return lines
    }
  }
}

// Judges until there's nothing more to count, and returns whether the subscriber is cut off.
fn judge_fully(edit subscription: Subscription, now: MonotonicTime) -> Bool {
  loop {
    match subscription.judge_stall(BacklogLimits { warn: 1, max: 3 }, now) {
      :undecided | :warned(_) => {}
      :tolerated => return false
      :cut_off(_) | :already_over => return true
    }
  }
}

test "a subscription agrees with the model" (
  first: Recorded,
  rest: List<Recorded>,
  events: List<Event>,
) {
  compare_with_model(rest + [first], none, events)
}

test "a subscription agrees with the model through a long run of events" (
  recorded: [Recorded; 12],
  events: [Event; 40],
) {
  compare_with_model(recorded, none, events)
}

test "a window agrees with the model through a long run of events" (
  recorded: [Recorded; 12],
  edges: [Edge; 3],
  events: [Event; 40],
) {
  compare_with_model(recorded, window_of(edges), events)
}

fn window_of(edges: [Edge; 3]) -> Window {
  times = edges.sorted().map(edge => edge * 1000)
  Window { from: times[0], start: times[1], until: times[2] }
}

test "a subscription agrees with the model over gaps that one call can't search" (
  recorded: [Recorded; 5],
  events: [Event; 16],
) {
  set_time_limit(120s)
  compare_with_model(padded(recorded), none, events)
}

test "a window agrees with the model over gaps that one call can't search" (
  recorded: [Recorded; 5],
  edges: [Edge; 3],
  events: [Event; 16],
) {
  set_time_limit(120s)
  compare_with_model(padded(recorded), window_of(edges), events)
}

fn padded(recorded: [Recorded]) -> List<Recorded> {
  recorded.flat_map(message => {
    List.filled(3000, Recorded { ..message, is_picked: false, otherwise: none }) + [message]
  })
}

fn compare_with_model(recorded: [Recorded], window: Window?, events: [Event]) {
  feed = recorded.sorted_by(message => message.microsecond)
  times = feed.map(message => message.microsecond * 1000) + [9000, 9000, 9000]
  symbols = feed.map(message => copy message.symbol()) + ["B", "A", "C"]
  lines = List.filled_by(times.size, at => "{times[at]} {symbols[at]}\n")
  tape = Frozen.of(tape_of([lines.join("")]))

  var now = Clock.monotonic()
  var subscription = Subscription(tape, tape.select(["A"]), 1.0, false, now, window)
  var model = Model {
    times,
    symbols,
    picked: [],
    owed: [],
    clock: times[0],
    window,
    owes_live: window is not none,
  }

  model.picked = model.positions_of("A")
  model.owed = model.picked

  finish: List<Event> = [:resume, :reconnect(0), :speed(:triple), :tick(8), :read, :tick(8), :read]
  for event in events + finish {
    if not model.is_paused and not model.owes_live { model.has_run_to = model.clock }
    match event {
      :tick(count) => {
        for _ in 0..count {
          now += 1us
          if not model.is_paused { model.clock += model.rate.nanoseconds_per_tick }
        }
      }
      :pause | :resume => {
        subscription.obey(if event is :pause { :pause } else { :resume }, now)
        model.is_paused = event is :pause
      }
      :speed(rate) => {
        subscription.obey(:set_speed(Thousandths.units(rate.nanoseconds_per_tick)), now)
        model.rate = rate
      }
      :seek(microsecond) => {
        subscription.obey(:seek(microsecond * 1000), now)
        model.seek(microsecond * 1000)
      }
      :stall => {
        model.count_due()
        model.is_cut_off = model.is_cut_off or model.due_count > 3
        expect judge_fully(edit subscription, now) == model.is_cut_off
      }
      :read => expect read_all(edit subscription, now) == model.read()
      :reconnect(lost) => {
        model.reconnect(min(lost, model.sequence))
        while not subscription.resume_after(model.sequence, now) {}
      }
      :add(instrument) => {
        number = tape.instrument_named(instrument.symbol) else panic("each one is in the feed")
        expect subscription.add(number, now) == model.add(instrument.symbol)
      }
    }
  }

  expect model.owed.is_empty()
}
