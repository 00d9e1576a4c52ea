// Checks that clients can't use up the built server's memory, and so shut others out.
import io
import net
import ./support/harness { connect, with_server }

const max_line_size = 1 << 20

fn check_long_lists(port: net.Port) {
  request = "SUBSCRIBE 1" + " A".repeat(max_line_size / 2 - 6)
  var clients = List<harness.Client>()
  for _ in 0..20 {
    var client = connect(port, request)
    _ = client.read_id()
    clients.push(client)
  }
}

fn main() {
  io.save("feed", "0 A\n")
  with_server("feed", memory: "128M", port => check_long_lists(port))
}
