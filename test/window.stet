// Checks the built server's windows, with long warm-ups on real sockets.
import io
import net
import tasks
import ./support/harness { Client, connect, with_server }

const second = 1_000_000_000
const start = 30 * second

// Reads one feed's messages, each of which has its sequence number as its timestamp.
fn expect_warm_up(edit client: Client, feed: Str, count: Int) {
  _ = client.read_id()
  for sequence in 1..=count { client.expect_line("MSG {sequence} {feed} {sequence} A") }

  client.expect_line("LIVE {start}")
}

fn save_feed(name: Path, count: Size) {
  io.save(name, List.filled_by(count, i => "{i + 1} A\n").join("") + "{start + second} A\n")
}

// The limit on a backlog is 10, and this subscriber begins a million messages behind.
fn check_stalled_warm_up(port: net.Port) {
  subscribed_at = Clock.monotonic()
  var client = connect(port, "WINDOW 0 {start} {40 * second} 1 A")
  _ = tasks.sleep(3s)
  expect_warm_up(edit client, "million", 1_000_000)
  client.expect_line("MSG 1000001 million {start + second} A")
  if Clock.monotonic() - subscribed_at < 4s { panic("the warm-up used up the rehearsal's time") }
  client.expect_line("END 1000001")
}

fn check_backtest(port: net.Port) {
  var client = connect(port, "WINDOW 0 {start} {start} 0.001 *")
  client.stop_sending()
  expect_warm_up(edit client, "day", 4_000_000)
  client.expect_line("END 4000000")
  client.expect_close()
}

fn check_rare_backtest(port: net.Port) {
  var client = connect(port, "WINDOW 0 {start} {start} 1 R")
  client.stop_sending()
  _ = client.read_id()
  for sequence in 1..=4 { client.expect_line("MSG {sequence} rare 5 R") }

  client.expect_line("LIVE {start}")
  client.expect_line("END 4")
  client.expect_close()
}

fn main() {
  save_feed("million", 1_000_000)
  with_server("--max-backlog 10 million", memory: "1G", port => check_stalled_warm_up(port))

  save_feed("day", 4_000_000)
  with_server("--max-backlog 10 day", memory: "1G", port => check_backtest(port))

  io.save("rare", ("5 X\n".repeat(49_999) + "5 R\n").repeat(4))
  with_server("rare", memory: "1G", port => check_rare_backtest(port))
}
