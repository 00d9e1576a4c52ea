// The messages of all the feed files, merged into the one order in which they're replayed.
import bitset { BitSet }

// Nanoseconds, from any epoch that all the feeds share.
pub type Timestamp = Int where 0 <= it

pub fn parse_timestamp(digits: [u8]) -> Timestamp? { digits.parse_digits(10) }

// A feed file. Each of its lines is `TIMESTAMP INSTRUMENT`, and then perhaps a space and a payload.
pub data Feed { name: Text, contents: List<u8> }

pub data Message {
  time: Timestamp,
  instrument: Size,  // The number that the tape gave to its instrument.
  feed: Size,        // The position of its file on the command line.
  start: Size,       // Where its line is in that file, without the line ending.
  end: Size,
}

pub type Tape {
  pub readonly messages: List<Message>,
  feeds: List<Feed>,
  instruments: Map<Text, Size>,
}
  claim @messages.size > 0
  claim every later in 0..@messages.size {
    every earlier in 0..later { comes_before(@messages[earlier], @messages[later]) }
  }

// Messages are in timestamp order. Ties go by their files, and then by their places in the file.
spec fn comes_before(a: Message, b: Message) -> Bool {
  a.time < b.time or (a.time == b.time and is_recorded_before(a, b))
}

spec fn is_recorded_before(a: Message, b: Message) -> Bool {
  a.feed < b.feed or (a.feed == b.feed and a.start < b.start)
}

spec fn is_in_recorded_order(messages: [Message]) -> Bool {
  every later in 0..messages.size {
    every earlier in 0..later { is_recorded_before(messages[earlier], messages[later]) }
  }
}

pub type FeedError = bad_line(feed: Text, line_number: Int) | no_messages

pub FeedError is Shown {
  fn text(self) -> LogLine {
    match self {
      :bad_line(feed, line_number) =>
        "line {line_number} of {feed} isn't TIMESTAMP INSTRUMENT PAYLOAD"
      :no_messages => "the feeds have no messages"
    }
  }
}

// Merges feeds that are given in the order of the command line.
pub fn merge(take feeds: List<Feed>) -> Tape fails FeedError {
  var messages = List<Message>(), instruments = Map<Text, Size>()
  for position, feed in feeds {
    add_messages(edit messages, edit instruments, feed, position)
  }

  if messages.is_empty() { fail :no_messages }
  sort_by_time(edit messages)
  Tape { messages, feeds, instruments }
}

// The sort is stable, so ties stay in the order in which they were read. Unlike a merge of the
// files' first lines, it's also right for a file whose own timestamps are out of order.
fn sort_by_time(edit messages: List<Message>) {
  proved require is_in_recorded_order(messages)
  claim is_permutation(messages, old messages)
  claim every later in 0..messages.size {
    every earlier in 0..later { comes_before(messages[earlier], messages[later]) }
  }

  messages.sort_by_int(message => message.time)
}

fn add_messages(
  edit messages: List<Message>,
  edit instruments: Map<Text, Size>,
  feed: Feed,
  position: Size,
) fails FeedError {
  proved require is_in_recorded_order(messages)
  proved require every message in messages { message.feed < position }
  claim is_in_recorded_order(messages)
  claim every message in messages { message.feed <= position }

  var start = 0, line_number = 1
  while start < feed.contents.size {
    invariant every message in messages {
      message.feed < position or (message.feed == position and message.start < start)
    }

    (whole_line, _) = feed.contents[start..].cut('\n')
    line = whole_line.strip_suffix("\r") else whole_line
    if not line.trim().is_empty() {
      (time, name) = parse_line(line) else fail :bad_line(feed.name, line_number)
      instrument = instruments.get_or_insert(name, instruments.size)
      messages.push(Message { time, instrument, feed: position, start, end: start + line.size })
    }

    start += whole_line.size + 1
    line_number += 1
  }
}

// Returns a line's timestamp and the name of its instrument.
fn parse_line(line: [u8]) -> (Timestamp, Str)? {
  (digits, rest) = line.cut(' ')
  (name, _) = (try rest).cut(' ')
  if name.is_empty() or name.any(byte => byte < ' ') { return none }
  (try parse_timestamp(digits), try name.utf8())
}

pub fn Tape.first_time(self) -> Timestamp {
  claim every message in @messages { result <= message.time }

  @messages[0].time
}

// Returns the position of the first message at or after a time, or the tape's size if there's none.
pub fn Tape.position_of(self, time: Timestamp) -> Size {
  claim result <= @messages.size
  claim every at, message in @messages { (at < result) == (message.time < time) }

  @messages.partition_point(message => message.time < time)
}

pub fn Tape.feed_name(self, message: Message) -> Str { @feeds[message.feed].name }

// Returns the message as it was recorded, without its line ending.
pub fn Tape.line(self, message: Message) -> [u8] {
  @feeds[message.feed].contents[message.start..message.end]
}

// The instruments that a subscriber picked.
pub type Selection = everything | only(BitSet)

pub fn Selection.has(self, message: Message) -> Bool {
  match self {
    :everything => true
    :only(instruments) => instruments.has(message.instrument)
  }
}

pub data UnknownInstrument { name: Text }

// Selects instruments by their names, of which `*` stands for all.
pub fn Tape.select(self, names: [Text]) -> Selection fails UnknownInstrument {
  if names.has("*") { return :everything }
  var instruments = BitSet.new()
  for name in names {
    instruments.add(@instruments.get(name) else fail UnknownInstrument { name })
  }

  :only(instruments)
}
