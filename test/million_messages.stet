// Checks that the built server replays a day of a million messages from four feeds, in order and
// never early, to subscribers that keep up, to one that's cut off, and to 500 at once.
import io
import net
import tasks
import ./support/feeds { Recording }
import ./support/harness { connect, pause, with_server }
import ./support/subscribers { subscribe }

const feed_count = 4
const feed_size = 250_000
const message_count = feed_count * feed_size
const interval = 100us  // Between a feed's messages, so the day lasts 25 seconds.

// Every feed has the same timestamps, so each message is in a tie.
fn recorded_line(feed: Int, index: Int) -> Text {
  "{1_800_000_000_000_000_000 + index * interval.micros() * 1000} S{index % 1000} trade {feed}.{index}"
}

data MergedDay {}

MergedDay is Recording {
  fn message(self, sequence: Int) -> Text {
    feed = (sequence - 1) % feed_count
    "MSG {sequence} venue{feed} {recorded_line(feed, (sequence - 1) / feed_count)}"
  }
}

// Reads the whole day, and resumes whenever it's cut off. Returns how often that was.
fn read_day(port: net.Port, speed: Int, stall: Duration) -> Int {
  start = Clock.monotonic()
  var subscriber = subscribe(port, "SUBSCRIBE {speed} *")
  _ = tasks.sleep(stall)

  var cut_count = 0, was_warned = false
  loop {
    notice = subscriber.read_one(MergedDay {})
    sequence = subscriber.sequence
    line = notice else {
      due = interval * ((sequence - 1) / feed_count) / speed
      if Clock.monotonic() - start < due { panic("message {sequence} came early") }
      continue
    }

    if line.starts_with("SLOW ") {
      was_warned = true
    } else if line == "CUT {sequence}" and was_warned {
      subscriber.client = subscribe(port, "RESUME {subscriber.id} {sequence}").client
      cut_count += 1
      was_warned = false
    } else if line == "END {message_count}" and sequence == message_count {
      return cut_count
    } else {
      subscriber.reject(line)
    }
  }
}

fn check_whole_day(port: net.Port) {
  cut_counts = tasks.map([0s, 0s, 0s, 4s], stall => read_day(port, 10, stall))
  if cut_counts[3] == 0 { panic("the subscriber that stalled wasn't cut off") }
}

// Many subscribers join during a pause, and each gets the last message of its instrument from each
// feed once the operator has moved them all to the end of the day.
fn check_many_subscribers(port: net.Port) {
  var operator = pause(port)
  var clients = List.filled_by(500, i => connect(port, "SUBSCRIBE 0.001 S{i}"))
  for edit client in clients { _ = client.read_id() }

  last_round = feed_size - 1000
  time = recorded_line(0, last_round).cut(' ').0
  for command in ["SEEK {time}", "SPEED 1", "RESUME"] { operator.command(command) }

  for i, edit client in clients {
    messages = List.filled_by(
      feed_count,
      feed => "MSG {feed + 1} venue{feed} {recorded_line(feed, last_round + i)}",
    )
    for expected in ["SEEK {time}"] + messages + ["END {feed_count}"] {
      client.expect_line(expected)
    }
  }
}

fn main() {
  io.make_folders("day")
  for feed in 0..feed_count {
    io.save("day/venue{feed}", List.filled_by(feed_size, i => recorded_line(feed, i)).join("\n"))
  }

  with_server("day", memory: "1G", port => {
    check_whole_day(port)
    check_many_subscribers(port)
  })
}
