// Checks that the built server warns a subscriber each time that it falls behind, even when it's
// so busy that a message is due whenever it looks.
import net
import tasks
import ./support/feeds { Feed }
import ./support/harness { connect, with_server }
import ./support/subscribers { expect_admitted }

// It has 20,000 messages a second.
const feed = Feed { name: "feed", size: 1_200_000, interval: 50_000, body: "A QUOTE 231.10 231.14" }
const caught_up_by = 80_000  // That message is due at the fourth second.

fn fall_behind_twice(port: net.Port) {
  client = connect(port, "SUBSCRIBE 1 A")
  client.set_receive_buffer(64 << 10)
  var subscriber = expect_admitted(client)
  _ = tasks.sleep(1s)
  subscriber.expect_warning(feed)
  if subscriber.sequence >= caught_up_by { panic("the first stall brought no warning") }
  while subscriber.sequence < caught_up_by {
    if subscriber.read_one(feed) is some(line) { subscriber.reject(line) }
  }

  _ = tasks.sleep(4s)
  subscriber.expect_warning(feed)
  subscriber.expect_cut(feed)
}

fn main() {
  feed.save()
  for other_count in [50, 0] {
    with_server("--warn-backlog 2000 --max-backlog 30000 {feed.path()}", memory: "1G", port => {
      var others = List.filled_by(other_count, _ => connect(port, "SUBSCRIBE 1 A"))
      tasks.cancel_when(
        () => fall_behind_twice(port),
        () => {
          tasks.each_index(others.size, i => others[i].discard_input())
          _ = tasks.sleep(forever)
        },
      )
    })
  }
}
