// Handles a new connection, whose first line says what the client wants.
import net
import server/listener
import ./tape { Tape }

const max_line_size = 1 << 20  // A subscriber may list a great many instruments.

pub const options: listener.Options = listener.Options {
  shutdown_timeout: 4s,
  files_per_connection: 0,
}

pub fn handle_connection(edit connection: listener.Connection, tape: Tape) {
  connection.mark_idle()
  line = connection.read_line(max_line_size).utf8_lossy()
  words: List<Text> = line.words().map(word => copy word)
  if words.size < 2 or words[0] != "SUBSCRIBE" { return connection.send("ERROR bad request\n") }
  selection = tape.select(words[1..]) catch e {
    return connection.send("ERROR unknown instrument {e.name}\n")
  }

  var sequence = 0
  for message in tape.messages {
    if not selection.has(message) { continue }
    sequence += 1
    connection.send(concat(["MSG {sequence} {tape.feed_name(message)} ", tape.line(message), "\n"]))
  }

  connection.send("END {sequence}\n")
}

// The listener calls this whenever a connection ends, unless handle_connection returned normally.
pub fn send_goodbye(socket: net.Conn, reason: listener.EndReason) {
  match reason {
    :full => _ = Net.write(socket, "ERROR the server is full\n")
    :draining => _ = Net.write(socket, "ERROR the server is stopping\n")
    :too_long => _ = Net.write(socket, "ERROR the line is too long\n")
    :idle | :stopped(_) | :closed | :aborted => {}
  }
}
