// Streams a subscription to its connection.
import tasks
import server/listener { Connection, EndReason }
import ./clock_task { Holder }
import ./tape { Tape }

pub fn serve(edit connection: Connection, tape: Tape, holder: Holder) fails EndReason {
  connection.idle_timeout = forever  // A subscriber only listens. TCP keepalive drops a dead one.
  connection.send("OK\n")
  loop {
    connection.mark_idle()
    if listener.is_draining() { fail :draining }

    // The watch begins before the pull, so that a command that comes just after it isn't missed.
    clock_task.changed.watch(watch => match clock_task.pull(holder.seat) {
      :send(first_sequence, positions) =>
        connection.send(message_lines(tape, first_sequence, positions))
      :announce_seek(time) => connection.send("SEEK {time}\n")
      :announce_end(last_sequence) => connection.send("END {last_sequence}\n")
      :wait(time) => wait(edit connection, time, watch)
    })

    connection.flush()
  }
}

fn wait(edit connection: Connection, time: Duration, watch: tasks.Watch) fails EndReason {
  // The input is only read to notice that the subscriber has left.
  _ = connection.wait_for_input_or(clock_task.changed, time, () => watch.was_woken())
  connection.skip(connection.buffered_size())
}

fn message_lines(tape: Tape, first_sequence: Int, positions: [Size]) -> List<u8> {
  var lines = List<u8>()
  for offset, position in positions {
    message = tape.messages[position]
    lines.extend("MSG {first_sequence + offset} {tape.feed_name(message)} ")
    lines.extend(tape.line(message))
    lines.push('\n')
  }

  lines
}
