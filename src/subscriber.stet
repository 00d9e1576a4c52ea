// Streams a subscription to its connection, one step at a time.
import logging
import tasks
import server/listener { Connection, EndReason }
import ./clock_task { Holder }
import ./inbox { Inbox }
import ./lines
import ./outbox { Batch, Outbox }
import ./replay { Seat }
import ./room { Shares }
import ./stall { last_lines_timeout }
import ./subscription { Step }
import ./tape { Tape }

// What a subscriber's connection keeps from one step to the next.
type Stream { seat: read Seat, tape: read Tape, inbox: Inbox }

pub fn serve(edit connection: Connection, tape: Tape, holder: Holder) fails EndReason {
  // Only its backlog gets a subscriber cut off, however long it goes without sending or reading.
  // TCP itself drops a dead one.
  connection.idle_timeout = forever
  connection.write_timeout = forever

  seat = holder.seat
  changes = clock_task.changes_to(seat.id)
  log_arrival(connection, seat)
  var stream = Stream { seat, tape, inbox: Inbox(seat, tape) }
  stream.deliver(edit connection, lines.ok(seat.id))
  loop {
    stream.inbox.poll(edit connection)
    connection.mark_idle()
    if listener.is_draining() { fail :draining }

    // The watch begins before the pull, so that a command that comes just after it isn't missed.
    is_open = changes.watch(watch => stream.take_step(edit connection, watch))
    if not is_open { return hang_up(edit connection, seat) }
    stream.inbox.shrink_share()
  }
}

// What a step means for the connection.
type Action =
  | send(Batch)
  | announce(line: List<u8>)
  | send_answers
  | finish(last_line: List<u8>)
  | pull_again
  | wait(Duration)

// There's no step once another connection has resumed the subscription.
fn action_for(take pulled: Step?, has_answers: Bool) -> Action {
  step = (take pulled) else return :finish(lines.taken_over())
  match take step {
    :send(first_sequence, positions) => :send(Batch(first_sequence, positions))
    :announce_seek(time) => :announce(lines.seek(time))
    :announce_live(time) => :announce(lines.live(time))
    :announce_end(last_sequence) => :announce(lines.end(last_sequence))
    :warn(backlog) => :announce(lines.slow(backlog))
    :cut_off(last_sequence) => :finish(lines.cut(last_sequence))

    // Answers usually go out in front of the next line, but that may be hours away, or never come.
    :wait(_) if has_answers => :send_answers

    // The search for what's due isn't over, so a subscriber that has stopped sending hasn't left.
    :wait(time) if time == 0s => :pull_again
    :wait(time) => :wait(time)
  }
}

// Returns false after the connection's last line.
fn Stream.take_step(edit self, edit connection: Connection, watch: tasks.Watch) -> Bool
    fails EndReason {
  match take action_for(clock_task.pull(@seat), @inbox.has_answers()) {
    :send(batch) => @deliver(edit connection, [], batch)
    :announce(line) => @deliver(edit connection, line)
    :send_answers => @deliver(edit connection, [])
    :finish(last_line) => {
      @inbox.close()
      @deliver(edit connection, last_line)
      return false
    }
    :pull_again => {}
    :wait(time) => {
      changes = clock_task.changes_to(@seat.id)
      _ = connection.wait_for_input_or(changes, time, () => watch.was_woken())
    }
  }

  true
}

// Sends the answers that were given before this step was pulled, then the line, then the messages.
fn Stream.deliver(
  edit self,
  edit connection: Connection,
  line: [u8],
  take batch: Batch = Batch.empty(),
) fails EndReason {
  var outbox = Outbox(@tape, concat([@inbox.take_answers(), line]), batch)
  outbox.write_what_fits(connection.socket)
  if not outbox.is_empty() { stall.wait_out(edit connection, edit outbox, edit @inbox) }
}

// Gives the subscriber time to read its last lines. If the socket were closed now, any input would
// reset it, and what the system hadn't sent yet would be lost.
fn hang_up(edit connection: Connection, seat: Seat) fails EndReason {
  Net.shutdown(connection.socket)
  Shares.release(seat.number)
  tasks.limit_waits(last_lines_timeout, () => {
    loop {
      connection.mark_idle()
      _ = connection.read_some(inbox.chunk_size)
    }
  })
}

// The log names a connection by its seat's number, since a subscription's id is a secret.
fn log_arrival(connection: Connection, seat: Seat) {
  address = connection.address() else return
  logging.info("a subscriber connected", [
    ("connection", "{seat.number}"),
    ("address", "{address}"),
  ])
}
