// Checks that clients can't use up the built server's memory, and so shut others out.
import io
import net
import ./support/harness { Client, connect, token, with_server }

const max_line_size = 1 << 20

// Together their first lines are larger than the server's memory, so it can't keep them.
const client_count = 150

table FirstLine | start: Str       | filler: Str {
  long_list     | "SUBSCRIBE 1"    | " A"
  ignored_names | "SUBSCRIBE 1 *"  | " OPTION.IBM.2027-03-19.CALL.230"
  subscribe     | "SUBSCRIBE 1 A"  | " "
  resume        | "RESUME ID 0"    | " "
  operator      | "OPERATOR TOKEN" | " "
}

fn longest_line(kind: FirstLine, id: Str) -> Text {
  start = kind.start.replace("ID", id).replace("TOKEN", token)
  start + kind.filler.repeat((max_line_size - start.size) / kind.filler.size)
}

fn new_id(port: net.Port) -> Text {
  var client = connect(port, "SUBSCRIBE 1 A")
  client.read_id()
}

// However a client began, it holds little memory once it has been accepted.
fn check_first_lines(port: net.Port, kind: FirstLine) {
  var clients = List<Client>()
  for _ in 0..client_count {
    var client = connect(port, longest_line(kind, new_id(port)))
    reply = client.read_line()
    if not reply.starts_with("OK") { panic("{kind} was answered with {reply}") }
    clients.push(client)
  }
}

fn main() {
  io.save("feed", "0 A\n")
  with_server("feed", memory: "128M", port => {
    for kind in FirstLine.all { check_first_lines(port, kind) }
  })
}
