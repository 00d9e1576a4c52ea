// Checks that the built server takes an ADD from a subscriber that's stalled, busy or flooding it.
import net
import tasks
import ./support/feeds { Feed }
import ./support/harness { connect, with_server }
import ./support/subscribers { expect_admitted }

const second = 1_000_000_000
const million = 1_000_000
const feed = Feed { name: "feed", size: million, first_time: 10 * second, interval: 0 }

fn check_stalled(port: net.Port) {
  client = connect(port, "SUBSCRIBE 1 A")
  _ = tasks.sleep(1s)
  client.send("ADD B\n")
  _ = tasks.sleep(1s)

  var subscriber = expect_admitted(client)
  answer = subscriber.next_notice(feed)
  if not answer.starts_with("ADDED B ") { subscriber.reject(answer) }
  subscriber.expect_notice(feed, "MSG {million + 1} feed {16 * second} B")
  if subscriber.sequence != million { panic("B came after message {subscriber.sequence}") }
  subscriber.client.expect_line("MSG {million + 2} feed {17 * second} A")
  subscriber.client.expect_line("END {million + 2}")
}

// These warm-ups are long searches, in which no socket is full and nobody is told to wait.
fn check_busy(port: net.Port) {
  request = "WINDOW 0 {20 * second} {20 * second} 1 B"
  var crowd = List.filled_by(500, _ => connect(port, request))
  var client = connect(port, request)
  _ = client.read_id()
  client.send("ADD A\n")
  client.expect_line("ADDED A {20 * second}")
  client.expect_line("MSG 1 feed {10 * second} B")
  for edit other in crowd {
    while other.read_line() != "END 2" {}
  }
}

// The answers that this asks for are larger than the server's memory, and it reads none of them.
fn check_flood(port: net.Port) {
  var bystander = connect(port, "SUBSCRIBE 1 B")
  var flooder = connect(port, "SUBSCRIBE 0.001 B")
  request = "ADD Z\n"
  request_count = flooder.send_until_blocked(request.repeat(30 * million)) / request.size
  if request_count == 30 * million { panic("the server kept every answer") }

  _ = bystander.read_id()
  for line in ["MSG 1 feed {10 * second} B", "MSG 2 feed {16 * second} B", "END 2"] {
    bystander.expect_line(line)
  }

  // How many requests got through depends on the system's buffers, but each of them is answered.
  _ = flooder.read_id()
  var answer_count = 0
  while answer_count < request_count {
    line = flooder.read_line()
    if line == "UNKNOWN Z" {
      answer_count += 1
    } else if line != "MSG 1 feed {10 * second} B" {
      panic("{line} came")
    }
  }
}

fn main() {
  feed.save(followed_by: "{10 * second} B\n{16 * second} B\n{17 * second} A\n")
  with_server(
    "--max-backlog 2000000 --warn-backlog 2000000 {feed.path()}",
    memory: "256M",
    port => {
      check_stalled(port)
      check_busy(port)
      check_flood(port)
    },
  )
}
