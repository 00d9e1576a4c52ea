// Feeds and clients for the scripts in which many subscribers stall.
import io
import net
import ./harness { Client, connect, token }

// A feed of evenly spaced messages of instrument A.
pub data Feed { name: Text, size: Size, interval: Int, payload: Text }

pub fn Feed.save(self) {
  io.make_folders("feeds")
  io.save("feeds/{@name}", List.filled_by(@size, i => "{i * @interval} A {@payload}\n").join(""))
}

pub fn Feed.message(self, sequence: Int) -> Text {
  "MSG {sequence} {@name} {(sequence - 1) * @interval} A {@payload}"
}

pub type Subscriber { pub client: Client, pub id: Text, pub sequence: Int = 0 }

// Returns none if the server answered the client's first line by saying that it's full.
pub fn if_admitted(take client: Client, sequence: Int = 0) -> Subscriber? {
  line = client.read_line()
  if line == "ERROR the server is full" { return none }
  Subscriber { client, id: line.strip_prefix("OK ") else panic("{line} came first"), sequence }
}

// Makes a request on each of many connections in turn, and returns those that were admitted.
pub fn admit(port: net.Port, count: Size, request: Str) -> List<Subscriber> {
  var admitted = List<Subscriber>()
  for _ in 0..count {
    if take if_admitted(connect(port, request)) is some(subscriber) { admitted.push(subscriber) }
  }

  admitted
}

// Reads whole messages that have no gap between them, and returns the first other line.
pub fn Subscriber.next_notice(edit self, feed: Feed) -> Text {
  loop {
    line = @client.read_line()
    if not line.starts_with("MSG ") or line != feed.message(@sequence + 1) { return line }
    @sequence += 1
  }
}

pub fn Subscriber.expect_notice(edit self, feed: Feed, expected: Str) {
  line = @next_notice(feed)
  if line != expected {
    panic("after message {@sequence} came {line.first_bytes(80)}")
  }
}

// Returns the operator's connection.
pub fn pause(port: net.Port) -> Client {
  var operator = connect(port, "OPERATOR {token}")
  operator.expect_line("OK")
  operator.command("PAUSE")
  operator
}
