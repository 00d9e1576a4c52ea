// Checks that the built server warns a subscriber each time that it falls behind, even when it's
// so busy that a message is due whenever it looks.
import io
import net
import tasks
import ./support/harness { Client, connect, with_server }

const interval = 50us
const quote = "A QUOTE 231.10 231.14"

fn time_of(sequence: Int) -> Int { (sequence - 1) * interval.micros() * 1000 }

type Reader { client: Client, sequence: Int = 0, notices: List<Text> = [] }

fn Reader.read_line(edit self) {
  line = @client.read_line()
  if line == "MSG {@sequence + 1} feed {time_of(@sequence + 1)} {quote}" {
    @sequence += 1
  } else {
    @notices.push(if line.starts_with("SLOW ") { "SLOW" } else { line })
  }
}

fn fall_behind_twice(port: net.Port) {
  var reader = Reader { client: connect(port, "SUBSCRIBE 1 A") }
  reader.client.set_receive_buffer(64 << 10)
  _ = reader.client.read_id()
  _ = tasks.sleep(1s)
  while reader.sequence < 80_000 { reader.read_line() }  // That's up to the fourth second.

  if reader.notices != ["SLOW"] { panic("the first stall brought {reader.notices}") }
  _ = tasks.sleep(4s)
  while reader.notices.size < 3 and reader.notices.last() != "CUT {reader.sequence}" {
    reader.read_line()
  }

  if reader.notices != ["SLOW", "SLOW", "CUT {reader.sequence}"] {
    panic("the two stalls brought {reader.notices}")
  }
}

fn main() {
  io.save("feed", List.filled_by(1_200_000, i => "{time_of(i + 1)} {quote}\n").join(""))
  for other_count in [50, 0] {
    with_server("--warn-backlog 2000 --max-backlog 30000 feed", memory: "1G", port => {
      var others = List.filled_by(other_count, _ => connect(port, "SUBSCRIBE 1 A"))
      tasks.cancel_when(
        () => fall_behind_twice(port),
        () => {
          tasks.each_index(others.size, i => others[i].discard_input())
          _ = tasks.sleep(forever)
        },
      )
    })
  }
}
