// Runs the built server for the scripts in test/, and connects to it. A script starts in an empty
// folder, with the program's path in PROGRAM and a free port in PORT.
import exec
import net
import settings
import sockets { Sockets }
import streams { LineReader }

pub const token = "0123456789abcdef"

pub type Client { socket: net.Conn, lines: LineReader }

pub fn connect(port: net.Port, request: Str) -> Client {
  socket = net.connect("127.0.0.1", port)
  socket.add("{request}\n".bytes)
  Client { socket, lines: LineReader.new(1 << 20) }
}

pub fn Client.read_line(edit self) -> Text {
  if not @socket.next_line(edit @lines) { panic("the connection ended") }
  @lines.line().utf8_lossy()
}

pub fn Client.read_id(edit self) -> Text { @read_line().strip_prefix("OK ") else panic("no id") }

pub fn Client.expect_line(edit self, expected: Str) {
  line = @read_line()
  if line != expected { panic("{line} came in place of {expected}") }
}

// Reads as fast as it can, until it's canceled or the connection ends.
pub fn Client.discard_input(self) {
  var input = List<u8>()
  while Net.read(@socket, edit input, 64 << 10) is :ok(_) { input.clear() }
}

// Otherwise the system may buffer megabytes for a client that has been reading quickly.
pub fn Client.set_receive_buffer(self, size: Size) {
  :done = Sockets.set_option(@socket, :receive_buffer, :number(size)) else panic("it wasn't set")
}

pub fn Client.send(self, text: Str) { @socket.add(text.bytes) }

// Sends until the server has read nothing for a second, and returns how many bytes that was.
pub fn Client.send_until_blocked(self, text: Str) -> Int {
  :sent(count) = Net.write_counted(@socket, text, 1s) else panic("the connection ended")
  count
}

pub fn Client.stop_sending(self) { Net.shutdown(@socket) }

pub fn Client.expect_close(edit self) {
  if @socket.next_line(edit @lines) { panic("the connection went on") }
}

pub fn Client.command(edit self, line: Str) {
  @socket.add("{line}\n".bytes)
  if @read_line() != "OK" { panic("{line} was refused") }
}

// Returns an operator's connection.
pub fn sign_in(port: net.Port) -> Client {
  var operator = connect(port, "OPERATOR {token}")
  operator.expect_line("OK")
  operator
}

// Returns the connection of an operator that has paused the replay.
pub fn pause(port: net.Port) -> Client {
  var operator = sign_in(port)
  operator.command("PAUSE")
  operator
}

// Runs the server with these options and feeds, and a limit on its memory, until the scene is over.
pub fn with_server<E>(arguments: Str, memory: Str, scene: fn(net.Port) fails E) {
  program = Env.get("PROGRAM") else panic("PROGRAM isn't set")
  port = settings.port("PORT") else panic("PORT isn't set")
  words = "--listen 127.0.0.1:{port} {arguments}".words().map(word => copy word)
  command = exec.any_program(program, words)
  start = exec.Start {
    output: :pipe,
    error: :inherit,
    env: [
      exec.Variable { name: "OPERATOR_TOKENS", value: "olga:{token}" },
      exec.Variable { name: "STET_MEMORY", value: memory },
    ],
  }

  :started(server) = exec.start(command, start) else panic("the server didn't start")
  if Exec.stream(server, :output)?.next() is none { panic("the server didn't start") }

  scene(port)
  if exec.stop(server, :term, 10s) is not :exited(0) { panic("the server didn't stop cleanly") }
}
