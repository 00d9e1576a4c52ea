// Streams a subscription to its connection.
import logging
import net
import tasks
import server/listener { Connection, EndReason }
import ./clock_task { Holder }
import ./inbox { Inbox }
import ./outbox { Batch, Outbox }
import ./replay { Seat }
import ./room { Share, Shares }
import ./tape { Tape }

const stall_check_interval = 100ms
const last_lines_timeout = 10m   // How long a subscriber that's been cut off has to read why.
const input_poll_interval = 1ms  // Looking before every step would slow a long search by a fifth.
const input_chunk_size = 4 << 10

const piece_size = 60 << 10         // This much is offered to a socket at once, and isn't kept.
const waiting_piece_size = 1 << 10  // This much is kept while the socket is full.

// A long first line is read in large pieces, so a lot of requests may have been read with it.
pub fn first_share(connection: Connection) -> Share {
  if connection.buffered_size() > input_chunk_size { :large } else { :usual }
}

pub fn serve(edit connection: Connection, tape: Tape, holder: Holder) fails EndReason {
  // Only its backlog gets a subscriber cut off, however long it goes without sending or reading.
  // TCP itself drops a dead one.
  connection.idle_timeout = forever
  connection.write_timeout = forever

  seat = holder.seat
  changes = clock_task.changes_to(seat.id)
  log_arrival(connection, seat)
  var inbox = Inbox(seat)
  deliver(edit connection, edit inbox, tape, "OK {seat.id}\n")
  var polled_at = Clock.monotonic()
  loop {
    // A subscriber that's behind may never be told to wait, so its input has to be looked for too.
    has_input = connection.buffered_size() > 0 or inbox.has_unread()
    if has_input or Clock.monotonic() - polled_at >= input_poll_interval {
      take_input(edit connection, edit inbox, tape)
      polled_at = Clock.monotonic()
    }

    connection.mark_idle()
    if listener.is_draining() { fail :draining }

    // The watch begins before the pull, so that a command that comes just after it isn't missed.
    is_open = changes.watch(watch => take_step(edit connection, edit inbox, tape, watch))
    if not is_open { return hang_up(edit connection, seat) }
    inbox.shrink_share()
  }
}

// Gives the subscriber time to read its last lines. If the socket were closed now, any input would
// reset it, and what the system hadn't sent yet would be lost.
fn hang_up(edit connection: Connection, seat: Seat) fails EndReason {
  Net.shutdown(connection.socket)
  Shares.release(seat.number)
  tasks.limit_waits(last_lines_timeout, () => {
    loop {
      connection.mark_idle()
      _ = connection.read_some(input_chunk_size)
    }
  })
}

// Takes in some of the input that has arrived, without waiting for any.
fn take_input(edit connection: Connection, edit inbox: Inbox, tape: Tape) fails EndReason {
  var input = copy connection.buffered()
  connection.skip(input.size)

  // The end of the input is left for the next wait to notice, once what's due has been sent.
  if input.is_empty() and not inbox.has_unread() {
    _ = Net.read_some(connection.socket, edit input, input_chunk_size)
  }

  inbox.receive(tape, input)
}

// Returns false after the connection's last line.
fn take_step(edit connection: Connection, edit inbox: Inbox, tape: Tape, watch: tasks.Watch) -> Bool
    fails EndReason {
  step = clock_task.pull(inbox.seat) else {
    deliver_last(edit connection, edit inbox, tape, "ERROR resumed on another connection\n")
    return false
  }

  lines: List<u8> = match take step {
    :send(first_sequence, positions) => {
      deliver(edit connection, edit inbox, tape, [], Batch(first_sequence, positions))
      return true
    }
    :announce_seek(time) => "SEEK {time}\n".into_bytes()
    :announce_live(time) => "LIVE {time}\n".into_bytes()
    :announce_end(last_sequence) => "END {last_sequence}\n".into_bytes()
    :warn(backlog) => "SLOW {backlog}\n".into_bytes()
    :cut_off(last_sequence) => {
      deliver_last(edit connection, edit inbox, tape, "CUT {last_sequence}\n")
      return false
    }
    :wait(_) if inbox.has_answers() => []

    // The search for what's due isn't over, so a subscriber that has stopped sending hasn't left.
    :wait(time) if time == 0s => return true
    :wait(time) => {
      changes = clock_task.changes_to(inbox.seat.id)
      _ = connection.wait_for_input_or(changes, time, () => watch.was_woken())
      return true
    }
  }

  deliver(edit connection, edit inbox, tape, lines)
  true
}

fn deliver_last(edit connection: Connection, edit inbox: Inbox, tape: Tape, line: [u8])
    fails EndReason {
  inbox.close()
  deliver(edit connection, edit inbox, tape, line)
}

// Sends whole lines and then messages, after the answers that were given before they were picked.
// A subscriber is only judged while its socket is full, so it isn't blamed for a burst that it
// reads as fast as it's sent.
fn deliver(
  edit connection: Connection,
  edit inbox: Inbox,
  tape: Tape,
  lines: [u8],
  take batch: Batch = Batch.empty(),
) fails EndReason {
  var outbox = Outbox(concat([inbox.take_answers(), lines]), batch)
  write_what_fits(connection.socket, edit outbox, tape)
  if outbox.is_empty() { return }

  // What came with the first line has to be taken in before `listen` reads past it.
  if connection.buffered_size() > 0 { take_input(edit connection, edit inbox, tape) }
  socket = connection.socket
  (failure, _, listened) = tasks.race(
    () => {
      finish_write(edit connection, edit outbox, tape) catch reason { return some(reason) }
      none
    },
    // If the clock task has ended, so does the connection.
    () => supervise_stall(inbox.seat) catch _ {},
    () => listen(socket, inbox, tape),
  )

  if failure is some(reason) { fail reason }
  inbox = listened
}

fn write_what_fits(socket: net.ConnId, edit outbox: Outbox, tape: Tape) fails EndReason {
  while not outbox.is_empty() {
    piece = outbox.peek(tape, piece_size)
    :sent(count) = Net.write_some(socket, piece.bytes) else fail :aborted
    if count < piece.bytes.size { return outbox.skip(outbox.peek(tape, count)) }
    outbox.skip(piece)
  }
}

fn finish_write(edit connection: Connection, edit outbox: Outbox, tape: Tape) fails EndReason {
  while not outbox.is_empty() {
    piece = outbox.peek(tape, waiting_piece_size)
    connection.send(piece.bytes)
    connection.flush()
    outbox.skip(piece)
    write_what_fits(connection.socket, edit outbox, tape)
  }
}

// Takes in input during a stall, until it's canceled. A subscriber may be stuck in a write of its
// own, and not read again until that's done.
fn listen(socket: net.ConnId, take inbox: Inbox, tape: Tape) -> Inbox {
  var input = List<u8>()
  loop {
    // The end of the stall mustn't lose a request that has been read, or its answer.
    tasks.uncanceled(forever, () => inbox.receive(tape, input)) catch _ { inbox.close() }
    input.clear()
    if inbox.has_unread() or Net.read(socket, edit input, input_chunk_size) is not :ok(_) { break }
  }

  _ = tasks.sleep(forever)
  inbox
}

// Has the backlog judged again and again. If this returns, the write that's stalled is abandoned.
fn supervise_stall(seat: Seat) fails EndReason {
  loop {
    // A slow reader's stalls may all be brief, so the end of one mustn't cancel its verdict.
    verdict = tasks.uncanceled(forever, () => clock_task.judge_stall(seat))
    match verdict {
      :tolerated | :undecided => {}
      :warned(backlog) => log_lag("warned a slow subscriber", seat, backlog)
      :cut_off(backlog) => {
        log_lag("cut off a slow subscriber", seat, backlog)
        break
      }
      :already_over => break
    }

    interval = if verdict is :undecided { 0s } else { stall_check_interval }
    if tasks.sleep(interval) is not :woke { return }
  }

  _ = tasks.sleep(last_lines_timeout)
}

// The log names a connection by its seat's number, since a subscription's id is a secret.
fn log_arrival(connection: Connection, seat: Seat) {
  address = connection.address() else return
  logging.info("a subscriber connected", [
    ("connection", "{seat.number}"),
    ("address", "{address}"),
  ])
}

fn log_lag(message: LogLine, seat: Seat, backlog: Size) {
  logging.warn(message, [("connection", "{seat.number}"), ("backlog", "{backlog}")])
}
