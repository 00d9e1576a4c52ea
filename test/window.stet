// Checks the built server's windows, with long warm-ups on real sockets.
import io
import net
import tasks
import ./support/feeds { Feed }
import ./support/harness { Client, connect, with_server }
import ./support/subscribers { expect_admitted }

const second = 1_000_000_000
const start = 30 * second

// All of each is warm-up, and one more message follows it, a second after START.
const million = Feed { name: "million", size: 1_000_000, first_time: 1, interval: 1 }
const day = Feed { name: "day", size: 4_000_000, first_time: 1, interval: 1 }

// Returns the client once it has read the whole feed, and then `LIVE`.
fn read_warm_up(take client: Client, feed: Feed) -> Client {
  var subscriber = expect_admitted(client)
  subscriber.expect_notice(feed, "LIVE {start}")
  if subscriber.sequence != feed.size { panic("LIVE came after message {subscriber.sequence}") }
  take subscriber.client
}

fn with_feed<E>(feed: Feed, scene: fn(net.Port) fails E) {
  feed.save(followed_by: "{start + second} A\n")
  with_server("--max-backlog 10 {feed.path()}", memory: "1G", scene)
}

// The limit on a backlog is 10, and this subscriber begins a million messages behind.
fn check_stalled_warm_up(port: net.Port) {
  subscribed_at = Clock.monotonic()
  var client = connect(port, "WINDOW 0 {start} {40 * second} 1 A")
  _ = tasks.sleep(3s)
  client = read_warm_up(client, million)
  client.expect_line("MSG 1000001 million {start + second} A")
  if Clock.monotonic() - subscribed_at < 4s { panic("the warm-up used up the rehearsal's time") }
  client.expect_line("END 1000001")
}

fn check_backtest(port: net.Port) {
  var client = connect(port, "WINDOW 0 {start} {start} 0.001 *")
  client.stop_sending()
  client = read_warm_up(client, day)
  client.expect_line("END 4000000")
  client.expect_close()
}

fn check_rare_backtest(port: net.Port) {
  var client = connect(port, "WINDOW 0 {start} {start} 1 R")
  client.stop_sending()
  _ = client.read_id()
  for sequence in 1..=4 { client.expect_line("MSG {sequence} rare 5 R") }

  client.expect_line("LIVE {start}")
  client.expect_line("END 4")
  client.expect_close()
}

fn main() {
  with_feed(million, port => check_stalled_warm_up(port))
  with_feed(day, port => check_backtest(port))

  io.save("rare", ("5 X\n".repeat(49_999) + "5 R\n").repeat(4))
  with_server("rare", memory: "1G", port => check_rare_backtest(port))
}
