// Serves an operator, whose commands apply to every subscriber at once.
import logging
import server/auth_throttle
import server/config { Tokens }
import server/listener { Connection, EndReason }
import ./clock_task
import ./pace { parse_speed }
import ./subscription { Control }
import ./tape { parse_timestamp }

const max_line_size = 256

pub fn serve(edit connection: Connection, token: Str, tokens: Tokens) fails EndReason {
  name = match auth_throttle.verify_token_text(connection.socket, token, tokens) {
    :valid(owner) => owner
    :invalid => return connection.send("ERROR wrong token\n")
    :try_later => return connection.send("ERROR try again later\n")
  }

  connection.idle_timeout = forever  // An operator may have nothing to say for a whole market day.
  connection.send("OK\n")
  loop {
    connection.mark_idle()
    if parse_control(connection.read_line(max_line_size)) is some(control) {
      clock_task.control(control)
      log_control(control, name)
      connection.send("OK\n")
    } else {
      connection.send("ERROR bad command\n")
    }
  }
}

fn parse_control(line: [u8]) -> Control? {
  match (try line.utf8()).words().list() {
    ["PAUSE"] => :pause
    ["RESUME"] => :resume
    ["SPEED", speed] => :set_speed(try parse_speed(speed))
    ["SEEK", time] => :seek(try parse_timestamp(time))
    else => none
  }
}

fn log_control(control: Control, name: Str) {
  match control {
    :pause => logging.info("paused", [("operator", "{name}")])
    :resume => logging.info("resumed", [("operator", "{name}")])
    :set_speed(speed) =>
      logging.info("changed speed", [("operator", "{name}"), ("speed", "{speed}")])
    :seek(time) => logging.info("moved the replay", [("operator", "{name}"), ("to", "{time}")])
  }
}
