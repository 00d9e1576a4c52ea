// What a subscriber's connection does while its socket is full. A subscriber is only judged here,
// so it isn't blamed for a burst that it reads as fast as it's sent.
import logging
import tasks
import server/listener { Connection, EndReason }
import ./clock_task
import ./inbox { Inbox }
import ./outbox { Outbox }
import ./replay { Seat }

const check_interval = 100ms
pub const last_lines_timeout = 10m  // How long a subscriber that's been cut off has to read why.

// Writes the rest of the outbox, while two other tasks have the backlog judged and take in
// requests.
pub fn wait_out(edit connection: Connection, edit outbox: Outbox, edit inbox: Inbox)
    fails EndReason {
  // What came with the first line has to be taken in before `listen` reads past it.
  if connection.buffered_size() > 0 { inbox.take_input(edit connection) }
  socket = connection.socket
  (failure, _, inbox_after_stall) = tasks.race(
    () => {
      outbox.write_all(edit connection) catch reason { return some(reason) }
      none
    },
    // If the clock task has ended, so does the connection.
    () => supervise(inbox.seat) catch _ {},
    // Only the first side of a race may edit what it captures, and that has to be the write. So
    // this side works on a copy of the inbox, which replaces ours once the race is over.
    () => inbox.listen(socket),
  )

  if failure is some(reason) { fail reason }
  inbox = inbox_after_stall
}

// Has the backlog judged again and again. If this returns, the write that's stalled is abandoned.
fn supervise(seat: Seat) fails EndReason {
  loop {
    // A slow reader's stalls may all be brief, so the end of one mustn't cancel its verdict.
    verdict = tasks.uncanceled(forever, () => clock_task.judge_stall(seat))
    match verdict {
      :tolerated | :undecided => {}
      :warned(backlog) => log_lag("warned a slow subscriber", seat, backlog)
      :cut_off(backlog) => {
        log_lag("cut off a slow subscriber", seat, backlog)
        break
      }
      :already_over => break
    }

    interval = if verdict is :undecided { 0s } else { check_interval }
    if tasks.sleep(interval) is not :woke { return }
  }

  _ = tasks.sleep(last_lines_timeout)
}

fn log_lag(message: LogLine, seat: Seat, backlog: Size) {
  logging.warn(message, [("connection", "{seat.number}"), ("backlog", "{backlog}")])
}
