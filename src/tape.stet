// The messages of all the feed files, merged into the one order in which they're replayed.
import bitset { BitSet }

// Nanoseconds, from any epoch that all the feeds share.
pub type Timestamp = Int where 0 <= it

pub fn parse_timestamp(digits: [u8]) -> Timestamp? { digits.parse_digits(10) }

// A feed file. Each of its lines is `TIMESTAMP INSTRUMENT`, and then perhaps a space and a payload.
pub data Feed { name: Text, contents: List<u8> }

pub data Message {
  time: Timestamp,
  instrument: Size,  // The number that the tape gave to its instrument.
  feed: Size,        // The position of its file on the command line.
  start: Size,       // Where its line is in that file, without the line ending.
  end: Size,
}

pub spec fn Message.is_from(self, instrument: Size, start: Int) -> Bool {
  @instrument == instrument and @time >= start
}

pub type Tape {
  pub readonly messages: List<Message>,
  feeds: List<Feed>,
  instruments: Map<Text, Size>,
}
  claim @messages.size > 0
  claim every later in 0..@messages.size {
    every earlier in 0..later { comes_before(@messages[earlier], @messages[later]) }
  }

  // No two instruments share a number.
  claim is_numbered_in_order(@instruments)

  // No message is made up.
  claim every message in @messages {
    message.feed < @feeds.size and is_read_from(message, @feeds[message.feed], @instruments)
  }

  // No message can hide another in its payload.
  claim every message in @messages {
    message.feed < @feeds.size and is_one_line(message, @feeds[message.feed].contents)
  }

spec fn is_one_line(message: Message, contents: [u8]) -> Bool {
  every at in message.start..min(message.end, contents.size) { contents[at] is not '\r' | '\n' }
}

// Whether each CR before `end` is followed by an LF or by the end of the file.
spec fn has_no_stray_cr(contents: [u8], end: Int) -> Bool {
  every at in 0..min(end, contents.size - 1) {
    if contents[at] == '\r' { contents[at + 1] == '\n' }
  }
}

spec fn is_line_start(contents: [u8], at: Size) -> Bool {
  at < contents.size and (at == 0 or contents[at - 1] == '\n')
}

// Returns the line that starts at a position, without its LF or CR LF.
spec fn line_at(contents: [u8], at: Size) -> [u8] {
  if at > contents.size { return [] }
  (line, _) = contents[at..].cut('\n')
  line.strip_suffix("\r") else line
}

// Whether there's a message for each line of a feed that starts before `end`, unless it's blank.
spec fn has_lines(messages: [Message], contents: [u8], position: Size, end: Int) -> Bool {
  every at in 0..end {
    if is_line_start(contents, at) and not line_at(contents, at).trim().is_empty() {
      any message in messages { message.feed == position and message.start == at }
    }
  }
}

// Whether a message is a whole line of a feed, and has that line's timestamp and instrument.
spec fn is_read_from(message: Message, feed: Feed, instruments: Map<Text, Size>) -> Bool {
  is_line_start(feed.contents, message.start)
    and message.end == message.start + line_at(feed.contents, message.start).size
    and parse_line(line_at(feed.contents, message.start)) is some((time, name))
    and time == message.time
    and instruments.get(name) == message.instrument
}

spec fn is_numbered_in_order(instruments: Map<Text, Size>) -> Bool {
  every at, entry in instruments.entry_list() { entry.value == at }
}

// Messages are in timestamp order. Ties go by their files, and then by their places in the file.
spec fn comes_before(a: Message, b: Message) -> Bool {
  a.time < b.time or (a.time == b.time and is_recorded_before(a, b))
}

spec fn is_recorded_before(a: Message, b: Message) -> Bool {
  a.feed < b.feed or (a.feed == b.feed and a.start < b.start)
}

spec fn is_in_recorded_order(messages: [Message]) -> Bool {
  every later in 0..messages.size {
    every earlier in 0..later { is_recorded_before(messages[earlier], messages[later]) }
  }
}

pub type FeedError = bad_line(feed: Text, line_number: Int) | no_messages

pub FeedError is Shown {
  fn text(self) -> LogLine {
    match self {
      :bad_line(feed, line_number) =>
        "line {line_number} of {feed} isn't TIMESTAMP INSTRUMENT PAYLOAD"
      :no_messages => "the feeds have no messages"
    }
  }
}

// Merges feeds that are given in the order of the command line.
pub fn merge(take feeds: List<Feed>) -> Tape fails FeedError {
  // No line is left out.
  claim if succeeds {
    result.feeds == old feeds and every position, feed in result.feeds {
      has_lines(result.messages, feed.contents, position, feed.contents.size)
    }
  }

  claim if succeeds {
    every feed in result.feeds { has_no_stray_cr(feed.contents, feed.contents.size) }
  }

  var messages = List<Message>(), instruments = Map<Text, Size>()
  for position, feed in feeds {
    add_messages(edit messages, edit instruments, feed, position)
  }

  if messages.is_empty() { fail :no_messages }
  sort_by_time(edit messages)
  Tape { messages, feeds, instruments }
}

// The sort is stable, so ties stay in the order in which they were read. Unlike a merge of the
// files' first lines, it's also right for a file whose own timestamps are out of order.
fn sort_by_time(edit messages: List<Message>) {
  proved require is_in_recorded_order(messages)
  claim is_permutation(messages, old messages)
  claim every later in 0..messages.size {
    every earlier in 0..later { comes_before(messages[earlier], messages[later]) }
  }

  messages.sort_by_int(message => message.time)
}

fn add_messages(
  edit messages: List<Message>,
  edit instruments: Map<Text, Size>,
  feed: Feed,
  position: Size,
) fails FeedError {
  proved require is_in_recorded_order(messages)
  proved require every message in messages { message.feed < position }
  proved require is_numbered_in_order(instruments)
  claim is_in_recorded_order(messages)
  claim every message in messages { message.feed <= position }
  claim is_numbered_in_order(instruments)
  claim every name, number in old instruments { instruments.get(name) == number }
  claim (old messages).is_prefix_of(messages)
  claim every at in old messages.size..messages.size {
    messages[at].feed == position and is_read_from(messages[at], feed, instruments)
  }

  claim every at in old messages.size..messages.size { is_one_line(messages[at], feed.contents) }
  claim if succeeds {
    has_lines(messages, feed.contents, position, feed.contents.size)
      and has_no_stray_cr(feed.contents, feed.contents.size)
  }

  var start = 0, line_number = 1
  while start < feed.contents.size {
    invariant start >= feed.contents.size or is_line_start(feed.contents, start)
    invariant has_lines(messages, feed.contents, position, start)
    invariant has_no_stray_cr(feed.contents, start)
    invariant every message in messages {
      message.feed < position or (message.feed == position and message.start < start)
    }

    (whole_line, _) = feed.contents[start..].cut('\n')
    line = whole_line.strip_suffix("\r") else whole_line
    if line.has('\r') { fail :bad_line(feed.name, line_number) }
    if not line.trim().is_empty() {
      (time, name) = parse_line(line) else fail :bad_line(feed.name, line_number)
      instrument = instruments.get_or_insert(name, instruments.size)
      messages.push(Message { time, instrument, feed: position, start, end: start + line.size })
    }

    start += whole_line.size + 1
    line_number += 1
  }
}

// Returns a line's timestamp and the name of its instrument.
fn parse_line(line: [u8]) -> (Timestamp, Str)? {
  (digits, rest) = line.cut(' ')
  (name, _) = (try rest).cut(' ')
  if name.is_empty() or name.any(byte => byte < ' ') { return none }
  (try parse_timestamp(digits), try name.utf8())
}

pub fn Tape.first_time(self) -> Timestamp {
  claim every message in @messages { result <= message.time }

  @messages[0].time
}

// Returns the position of the first message at or after a time, or the tape's size if there's none.
pub fn Tape.position_of(self, time: Timestamp) -> Size {
  claim result <= @messages.size
  claim every at, message in @messages { (at < result) == (message.time < time) }

  @messages.partition_point(message => message.time < time)
}

pub fn Tape.feed_name(self, message: Message) -> Str { @feeds[message.feed].name }

// Returns the message as it was recorded, without its line ending.
pub fn Tape.line(self, message: Message) -> [u8] {
  @feeds[message.feed].contents[message.start..message.end]
}

// The instruments that a subscriber picked. One that it added has a start, and only its messages
// from that time on are selected.
pub type Selection = everything | only(instruments: BitSet, starts: Map<Size, Start>)

// A timestamp, or one more than the largest that there can be.
pub type Start = u64

pub fn Selection.has(self, message: Message) -> Bool {
  match self {
    :everything => true
    :only(instruments, starts) => instruments.has(message.instrument)
      and (starts.is_empty() or message.time >= (starts.get(message.instrument) else 0))
  }
}

// Returns the time from which an instrument is selected, or none if it isn't.
pub fn Selection.start_of(self, instrument: Size) -> Start? {
  claim every message: Message {
    if message.instrument == instrument {
      @has(message) == (result is some(start) and message.time >= start)
    }
  }

  match self {
    :everything => 0
    :only(instruments, starts) => if instruments.has(instrument) {
      starts.get(instrument) else 0
    } else {
      none
    }
  }
}

// Selects an instrument from a time on, unless it's selected already.
pub fn Selection.add(edit self, instrument: Size, start: Start) {
  claim @start_of(instrument) == ((old self).start_of(instrument) else start)
  claim every message: Message {
    @has(message)
      == ((old self).has(message)
        or ((old self).start_of(instrument) is none and message.is_from(instrument, start)))
  }

  if edit self is :only(instruments, starts) {
    if instruments.add(instrument) { starts[instrument] = start }
  }
}

// Whether this has every message of the instruments that `before` has, and no others.
pub spec fn Selection.is_whole_of(self, before: Selection) -> Bool {
  every message: Message {
    @has(message) == (before.start_of(message.instrument) is not none)
  }
}

// Makes the instruments that were added like the others.
pub fn Selection.forget_starts(edit self) {
  claim @is_whole_of(old self)

  if edit self is :only(_, starts) { starts = Map() }
}

pub data UnknownInstrument { name: Text }

// Selects instruments by their names, of which `*` stands for all.
pub fn Tape.select(self, names: [Text]) -> Selection fails UnknownInstrument {
  claim succeeds == (names.has("*") or every name in names { @instruments.has(name) })

  // It has every message of those instruments, and no other.
  claim if succeeds {
    every message in @messages {
      every name, number in @instruments {
        if message.instrument == number {
          result.has(message) == (names.has("*") or names.has(name))
        }
      }
    }
  }

  if names.has("*") { return :everything }
  var instruments = BitSet.new()
  for at, name in names {
    invariant every other, number in @instruments {
      instruments.has(number) == names[..at].has(other)
    }

    instruments.add(@instruments.get(name) else fail UnknownInstrument { name })
  }

  :only(instruments, Map())
}

// Returns the number of the one instrument that a name stands for. `*` never stands for one.
pub fn Tape.instrument_named(self, name: [u8]) -> Size? {
  claim result
    == if name.utf8() is some(text) and text != "*" { @instruments.get(text) } else { none }

  if name == "*" { none } else { @instruments.get(try name.utf8()) }
}
