// Streams a subscription to its connection.
import logging
import net
import tasks
import server/listener { Connection, EndReason }
import ./clock_task { Holder }
import ./replay { Seat }
import ./tape { Tape }

const stall_check_interval = 100ms
const last_lines_timeout = 10m  // How long a subscriber that's been cut off has to read why.
const input_chunk_size = 16 << 10

pub fn serve(edit connection: Connection, tape: Tape, holder: Holder) fails EndReason {
  // Only its backlog gets a subscriber cut off, however long it goes without sending or reading.
  // TCP itself drops a dead one.
  connection.idle_timeout = forever
  connection.write_timeout = forever

  seat = holder.seat
  changes = clock_task.changes_to(seat.id)
  log_arrival(connection, seat)
  deliver(edit connection, seat, "OK {seat.id}\n")
  loop {
    connection.mark_idle()
    if listener.is_draining() { fail :draining }

    // The watch begins before the pull, so that a command that comes just after it isn't missed.
    is_open = changes.watch(watch => take_step(edit connection, tape, seat, watch))
    if not is_open { return hang_up(edit connection) }
  }
}

// Gives the subscriber time to read its last lines. If the socket were closed now, any input would
// reset it, and what the system hadn't sent yet would be lost.
fn hang_up(edit connection: Connection) fails EndReason {
  Net.shutdown(connection.socket)
  tasks.limit_waits(last_lines_timeout, () => {
    loop {
      connection.mark_idle()
      _ = connection.read_some(input_chunk_size)
    }
  })
}

// Returns false after the connection's last line.
fn take_step(edit connection: Connection, tape: Tape, seat: Seat, watch: tasks.Watch) -> Bool
    fails EndReason {
  step = clock_task.pull(seat) else {
    deliver(edit connection, seat, "ERROR resumed on another connection\n")
    return false
  }

  match step {
    :send(first_sequence, positions) =>
      deliver(edit connection, seat, message_lines(tape, first_sequence, positions))
    :announce_seek(time) => deliver(edit connection, seat, "SEEK {time}\n")
    :announce_live(time) => deliver(edit connection, seat, "LIVE {time}\n")
    :announce_end(last_sequence) => deliver(edit connection, seat, "END {last_sequence}\n")
    :warn(backlog) => deliver(edit connection, seat, "SLOW {backlog}\n")
    :cut_off(last_sequence) => {
      deliver(edit connection, seat, "CUT {last_sequence}\n")
      return false
    }
    // The search for what's due isn't over, so a subscriber that has stopped sending hasn't left.
    :wait(time) if time == 0s => {}
    :wait(time) => {
      // The input is only read to notice that the subscriber has left.
      changes = clock_task.changes_to(seat.id)
      _ = connection.wait_for_input_or(changes, time, () => watch.was_woken())
      connection.skip(connection.buffered_size())
    }
  }

  true
}

fn message_lines(tape: Tape, first_sequence: Int, positions: [Size]) -> List<u8> {
  var lines = List<u8>()
  for offset, position in positions {
    message = tape.messages[position]
    lines.extend("MSG {first_sequence + offset} {tape.feed_name(message)} ")
    lines.extend(tape.line(message))
    lines.push('\n')
  }

  lines
}

// Sends whole lines. A subscriber is only judged while its socket is full, so it isn't blamed for a
// burst that it reads as fast as it's sent.
fn deliver(edit connection: Connection, seat: Seat, lines: [u8]) fails EndReason {
  :sent(count) = Net.write_some(connection.socket, lines) else fail :aborted
  if count == lines.size { return }
  socket = connection.socket
  tasks.cancel_when(
    () => {
      connection.send(lines[count..])
      connection.flush()
    },
    () => tasks.cancel_when(
      // If the clock task has ended, so does the connection.
      () => supervise_stall(seat) catch _ {},
      () => discard_input(socket),
    ),
  )
}

// A subscriber may be stuck in a write of its own, and not read again until that's done. This only
// returns when it's canceled.
fn discard_input(socket: net.ConnId) {
  var input = List<u8>()
  while Net.read(socket, edit input, input_chunk_size) is :ok(_) { input.clear() }

  _ = tasks.sleep(forever)
}

// Has the backlog judged again and again. If this returns, the write that's stalled is abandoned.
fn supervise_stall(seat: Seat) fails EndReason {
  loop {
    // A slow reader's stalls may all be brief, so the end of one mustn't cancel its verdict.
    verdict = tasks.uncanceled(forever, () => clock_task.judge_stall(seat))
    match verdict {
      :tolerated | :undecided => {}
      :warned(backlog) => log_lag("warned a slow subscriber", seat, backlog)
      :cut_off(backlog) => {
        log_lag("cut off a slow subscriber", seat, backlog)
        break
      }
      :already_over => break
    }

    interval = if verdict is :undecided { 0s } else { stall_check_interval }
    if tasks.sleep(interval) is not :woke { return }
  }

  _ = tasks.sleep(last_lines_timeout)
}

// The log names a connection by its seat's number, since a subscription's id is a secret.
fn log_arrival(connection: Connection, seat: Seat) {
  address = connection.address() else return
  logging.info("a subscriber connected", [
    ("connection", "{seat.number}"),
    ("address", "{address}"),
  ])
}

fn log_lag(message: LogLine, seat: Seat, backlog: Size) {
  logging.warn(message, [("connection", "{seat.number}"), ("backlog", "{backlog}")])
}
