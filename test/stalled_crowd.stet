// Checks that the built server ends nobody's connection when hundreds of others stop reading.
import net
import tasks
import ./support/feeds { Feed }
import ./support/harness { Client, connect, pause, with_server }
import ./support/subscribers { Subscriber, admit, if_admitted }

// Runs a scene while ten subscribers read everything. It starts during a pause.
fn with_readers<E>(
  feed: Feed,
  min_messages: Int,
  scene: concurrent fn(net.Port, edit Client) fails E,
) {
  with_server("{feed.path()}", memory: "256M", port => {
    _ = pause(port)
    var readers = admit(port, 10, "SUBSCRIBE 1 A")
    if readers.size < 10 { panic("a reader was refused") }
    _ = tasks.all(
      () => read_until_seek(edit readers, feed, min_messages),
      () => {
        var operator = pause(port)
        scene(port, edit operator)
        for command in ["PAUSE", "SEEK 0"] { operator.command(command) }
      },
    )
  })
}

fn read_until_seek(edit readers: List<Subscriber>, feed: Feed, min_messages: Int) {
  tasks.each(edit readers, (_, reader) => {
    if min_messages == feed.size { reader.expect_notice(feed, "END {feed.size}") }
    reader.expect_notice(feed, "SEEK 0")
    if reader.sequence < min_messages { panic("a reader got only {reader.sequence} messages") }
  })
}

fn stall_until_cut(edit operator: Client, edit stalled: List<Subscriber>, feed: Feed) {
  operator.command("RESUME")
  _ = tasks.sleep(8s)
  operator.command("PAUSE")
  for edit subscriber in stalled {
    subscriber.expect_warning(feed)
    subscriber.expect_cut(feed)
  }
}

fn check_too_many(feed: Feed) {
  with_readers(feed, 16_000, (port, operator) => {
    var stalled = admit(port, 1000, "SUBSCRIBE 10 A")
    stall_until_cut(edit operator, edit stalled, feed)

    // Those that were cut off are still connected, but their room is free again.
    back = stalled[..100].map(old => if_admitted(connect(port, "RESUME {old.id} 0")))
    if back.any(subscriber => subscriber is none) { panic("a resume was refused") }
  })
}

fn check_reconnects(feed: Feed) {
  with_readers(feed, 20_000, (port, operator) => {
    var stalled = admit(port, 500, "SUBSCRIBE 10 A")
    if stalled.size < 500 {
      panic("only {stalled.size} of a crowd that fits were admitted")
    }

    stall_until_cut(edit operator, edit stalled, feed)

    operator.command("RESUME")
    clients = stalled.map(old => connect(port, "RESUME {old.id} {old.sequence}"))
    _ = tasks.sleep(2s)
    for i, client in take clients {
      var back = if_admitted(client) else continue
      if back.id != stalled[i].id { panic("a resume was given another id") }
      back.client.expect_line(feed.message(stalled[i].sequence + 1))
    }
  })
}

fn check_large_messages(feed: Feed) {
  with_readers(feed, feed.size, (port, operator) => {
    var stalled = admit(port, 200, "SUBSCRIBE 10 A")
    operator.command("RESUME")
    _ = tasks.sleep(3s)
    for edit subscriber in stalled { subscriber.expect_notice(feed, "END {feed.size}") }
  })
}

fn main() {
  name = "2027-01-06.XNAS.ITCH.channel-01.txt"
  day = Feed { name, size: 2_000_000, interval: 500_000, body: "A " + "x".repeat(30) }
  day.save()
  check_too_many(day)
  check_reconnects(day)

  large = Feed {
    name: "large",
    size: 100,
    interval: 10_000_000,
    body: "A " + "x".repeat(1_000_000),
  }

  large.save()
  check_large_messages(large)
}
