// Accepts connections, each of whose first line says what the client wants.
import net
import tasks
import server/auth_throttle
import server/config { Tokens }
import server/listener { Connection }
import server/mailbox
import ./clock_task { Calls }
import ./inbox
import ./operator
import ./pace { Speed, parse_speed }
import ./replay { ResumeError }
import ./room { Room, Shares }
import ./subscriber
import ./subscription { BacklogLimits }
import ./tape { Selection, Tape, UnknownInstrument }
import ./window { Window, parse_window }

const max_line_size = 1 << 20  // A subscriber may list a great many instruments.
const greeting_timeout = 1m

const options: listener.Options = listener.Options {
  shutdown_timeout: 4s,
  files_per_connection: 0,
  memory_per_connection: 128 << 10,  // This only sets the number of slots. See room.stet.

  // The queue suits short requests. Behind busy streams it admits one client every 20 ms, so an
  // operator could wait for seconds.
  queues_new_callers: false,

  // This doesn't serve HTTP. It turns off the listener's check that closes a connection whose first
  // line looks like HTTP, since a token can make it look so. What a web page sends is still a bad
  // request, after which nothing more is read.
  http: true,
}

// Serves until the process is told to stop. Returns false if it couldn't listen.
pub fn serve(
  host: net.Host,
  port: net.Port,
  tape: Frozen<Tape>,
  limits: BacklogLimits,
  operator_tokens: Tokens,
  on_ready: concurrent fn(Int),
) -> Bool {
  with Calls = mailbox.new(), Shares = Room() {
    listener.serve(
      host,
      port,
      options,
      on_ready,
      connection => handle_connection(edit connection, tape.value, operator_tokens),
      send_goodbye,
      background: () => clock_task.run(tape, limits),
    )
  }
}

// This lasts as long as its connection, so it has no list of names, which can take 20 MB.
type Greeting =
  | subscribe(speed: Speed, selection: Selection, window: Window?)
  | resume(id: Text, last_sequence: Size)
  | operator(token: Text)

fn parse_greeting(line: [u8], tape: Tape) -> Greeting? fails UnknownInstrument {
  text = (try line.utf8()).trim()
  words = text.words().list()
  match words {
    ["SUBSCRIBE", speed, _, ..] =>
      :subscribe(try parse_speed(speed), tape.select(words[2..].map(word => copy word)), none)
    ["WINDOW", from, start, until, speed, _, ..] => {
      window = try parse_window(from, start, until)
      :subscribe(try parse_speed(speed), tape.select(words[5..].map(word => copy word)), window)
    }
    ["RESUME", id, number] => :resume(id, try Size.of(try number.parse_digits(10)))
    ["OPERATOR", _, ..] => :operator(text.trim_prefix("OPERATOR").trim())
    else => none
  }
}

fn handle_connection(edit connection: Connection, tape: Tape, operator_tokens: Tokens) {
  // No connection gives a command until its token has been accepted.
  claim before clock_task.control(_) {
    auth_throttle.verify_token_text(_, _, operator_tokens) returned :valid(_)
  }

  connection.mark_idle()

  // The listener's own timeout starts again with each byte, so a trickle would outlast it.
  line = tasks.limit_waits(greeting_timeout, () => connection.read_line(max_line_size))
  parsed = parse_greeting(line, tape) catch e {
    return connection.send("ERROR unknown instrument {e.name}\n")
  }

  greeting = (take parsed) else return connection.send("ERROR bad request\n")
  share = inbox.first_share(connection)
  match take greeting {
    :subscribe(speed, selection, window) =>
      subscriber.serve(edit connection, tape, clock_task.subscribe(selection, speed, window, share))
    :resume(id, last_sequence) => {
      holder = clock_task.resume(id, last_sequence, share) catch ResumeError(reason) {
        return connection.send(match reason {
          :unknown_subscription => "ERROR unknown subscription\n"
          :not_sent => "ERROR that sequence number hasn't been sent\n"
        })
      }

      subscriber.serve(edit connection, tape, holder)
    }
    :operator(token) => operator.serve(edit connection, token, operator_tokens)
  }
}

// The listener calls this whenever a connection ends, unless handle_connection returned normally.
fn send_goodbye(socket: net.Conn, reason: listener.EndReason) {
  match reason {
    :full => _ = Net.write(socket, "ERROR the server is full\n")
    :draining => _ = Net.write(socket, "ERROR the server is stopping\n")
    :too_long => _ = Net.write(socket, "ERROR the line is too long\n")
    :idle | :stopped(_) | :closed | :aborted => {}
  }
}
