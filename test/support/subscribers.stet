// Clients that have been told OK, and that check each message as they read it.
import net
import ./feeds { Recording, instrument_count, symbol }
import ./harness { Client, connect }

pub type Subscriber { pub client: Client, pub id: Text, pub sequence: Int = 0 }

// Reads the answer to the client's first line. Returns none if that says that the server is full.
pub fn if_admitted(take client: Client) -> Subscriber? {
  line = client.read_line()
  if line == "ERROR the server is full" { return none }
  Subscriber { client, id: line.strip_prefix("OK ") else panic("{line} came first") }
}

pub fn expect_admitted(take client: Client) -> Subscriber {
  if_admitted(client) else panic("the server was full")
}

pub fn subscribe(port: net.Port, request: Str) -> Subscriber {
  expect_admitted(connect(port, request))
}

// Makes a request on each of many connections in turn, and returns those that were admitted.
pub fn admit(port: net.Port, count: Size, request: Str) -> List<Subscriber> {
  var admitted = List<Subscriber>()
  for _ in 0..count {
    if take if_admitted(connect(port, request)) is some(subscriber) { admitted.push(subscriber) }
  }

  admitted
}

// Reads one line. If it's the next message, this counts it and returns none.
pub fn Subscriber.read_one<R: Recording>(edit self, recording: R) -> Text? {
  line = @client.read_line()
  if not line.starts_with("MSG ") or line != recording.message(@sequence + 1) { return line }
  @sequence += 1
  none
}

// Reads whole messages that have no gap between them, and returns the first other line.
pub fn Subscriber.next_notice<R: Recording>(edit self, recording: R) -> Text {
  loop {
    if @read_one(recording) is some(line) { return line }
  }
}

pub fn Subscriber.expect_notice<R: Recording>(edit self, recording: R, expected: Str) {
  line = @next_notice(recording)
  if line != expected { @reject(line) }
}

pub fn Subscriber.expect_warning<R: Recording>(edit self, recording: R) {
  line = @next_notice(recording)
  if not line.starts_with("SLOW ") { @reject(line) }
}

pub fn Subscriber.expect_cut<R: Recording>(edit self, recording: R) {
  line = @next_notice(recording)
  if line != "CUT {@sequence}" { @reject(line) }
}

pub fn Subscriber.reject(self, line: Str) -> never {
  panic("after message {@sequence} came {line.first_bytes(80)}")
}

// Has each subscriber in turn add all of `many_instruments`, during a pause at the timestamp 0,
// until there's no room for more. Returns the position of the first subscriber that was refused
// one.
pub fn fill_memory(edit adders: List<Subscriber>) -> Size {
  var first_refused: Size? = none
  for position, edit adder in adders {
    for first in 0..instrument_count by 1000 {
      names = List.filled_by(1000, i => symbol(first + i))
      adder.client.send(names.map(name => "ADD {name}\n").join(""))
      for name in names {
        line = adder.client.read_line()
        if line == "ADDED {name} 0" { continue }
        if line != "FULL {name}" { panic("the request for {name} was answered with {line}") }
        refused = first_refused else position
        if name == names[999] { return refused }
        first_refused = refused
      }
    }
  }

  panic("the memory never filled")
}
