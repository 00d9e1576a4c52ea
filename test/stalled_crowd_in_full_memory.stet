// Checks that whatever a stalled crowd's feed and requests are like, and however much memory others
// have taken with additions, the built server serves everyone that it has told OK.
import io
import net
import tasks
import ./support/feeds { Feed, many_instruments, symbol }
import ./support/harness { pause, with_server }
import ./support/subscribers { Subscriber, admit, fill_memory }

const crowd_size = 500
const day_end = 1_000_000_000_000_000_000

// Each feed is more than a socket takes, and has as long a name as it can.
table Shape | size: Size | payload_size: Size {
  tiny      | 4500       | 0
  medium    | 100        | 15_000
  huge      | 2          | 1_000_000
}

// What each of the crowd sends, besides its request.
table Habit  | padding: Size | early_adds: Size | late_adds: Size {
  silent     | 0             | 0                | 0
  flooding   | 0             | 0                | 3000
  pipelining | 600_000       | 3000             | 0
}

// Reads a backtest of the whole feed, and an answer to each request.
fn read_backtest(edit subscriber: Subscriber, feed: Feed, request_count: Size) {
  var answer_count = 0, has_ended = false
  while answer_count < request_count or not has_ended {
    line = subscriber.next_notice(feed)
    has_ended = line == "END {feed.size}" and subscriber.sequence == feed.size
    if line == "ADDED A {day_end}" {
      answer_count += 1
    } else if not has_ended and line != "LIVE {day_end}" {
      subscriber.reject(line)
    }
  }
}

fn check_crowd(port: net.Port, feed: Feed, habit: Habit) {
  var operator = pause(port)
  var bystanders = admit(port, 1, "SUBSCRIBE 1 A")
  var adders = admit(port, 4, "SUBSCRIBE 1 {symbol(0)}")
  request = "WINDOW 0 {day_end} {day_end} 1 A" + " ".repeat(habit.padding)
  var stalled = admit(port, crowd_size, request + "\nADD A".repeat(habit.early_adds))
  if stalled.size < crowd_size / 5 { panic("only {stalled.size} were admitted") }

  _ = fill_memory(edit adders)
  for subscriber in stalled { subscriber.client.send("ADD A\n".repeat(habit.late_adds)) }

  _ = tasks.sleep(1s)
  operator.command("RESUME")
  bystanders[0].expect_notice(feed, "END {feed.size}")
  operator.command("PAUSE")  // So a request that had to wait for room gets the same time.
  for edit subscriber in stalled {
    read_backtest(edit subscriber, feed, habit.early_adds + habit.late_adds)
  }

  for edit adder in adders {
    adder.client.send("ADD Z\n")
    adder.client.expect_line("UNKNOWN Z")
  }
}

fn main() {
  io.save("options", many_instruments(_ => day_end))
  for shape in Shape.all {
    name = shape.name.pad_end(250, '_')
    feed = Feed { name, size: shape.size, interval: 0, body: "A " + "x".repeat(shape.payload_size) }
    feed.save()
    for habit in Habit.all {
      Log.line("trying {shape} messages and a {habit} crowd")
      with_server("{feed.path()} options", memory: "128M", port => check_crowd(port, feed, habit))
    }
  }
}
