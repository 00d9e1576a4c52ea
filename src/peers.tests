// Helpers for tests that script clients on a simulated network, and check the millisecond at which
// each line reaches them. A file that uses them begins with the same `with` as talk.tests.
import fake_net { Faults, Network }
import net { Signal }
import system { FakeEnv }
import tasks
import test_peers { Client, PeerEvent, Step, send, with_peers }
import server/config
import ./helpers { tape_of, token, without_id }
import ./subscription { BacklogLimits }
import ./talk

pub const port: net.Port = 9000
pub const limits = BacklogLimits { warn: 100, max: 500 }

// After its first message, this feed has one at each second from 1 to 4, and then one at 10.
pub const day = "0 A\n1000000000 B\n2000000000 A\n3000000000 B\n4000000000 A\n10000000000 B\n"

// Without this, a test's server is told to stop after 100 seconds.
pub data NoSignal {}

pub NoSignal is Signal {
  fn wait_for_term(self) -> Signal.wait_for_term {
    _ = tasks.sleep(forever)
    :canceled
  }
}

pub fn environment() -> FakeEnv { FakeEnv { vars: Map.of_pairs([("TOKENS", "olga:{token}")]) } }

// Returns a feed of 1 KB messages, of which the simulated network can hold about 64.
pub fn bulky_feed(count: Size, interval: Duration) -> Text {
  List.filled_by(count, i => "{i * interval.micros() * 1000} A {i} {"x".repeat(1000)}\n").join("")
}

// Clients
// -------

pub fn dial(after_ms: Int) -> Step { Step { after_ms, action: :dial(port.number()) } }

pub fn requesting(name: Str, at_ms: Int, line: Str) -> Client {
  Client { name, steps: [dial(at_ms), send(0, "{line}\n")] }
}

pub fn subscriber(name: Str, at_ms: Int, request: Str) -> Client {
  requesting(name, at_ms, "SUBSCRIBE {request}")
}

// Returns a subscriber that reads nothing for a while.
pub fn stalling_subscriber(name: Str, stall_ms: Int, request: Str = "SUBSCRIBE 1 A") -> Client {
  Client {
    name,
    steps: [
      dial(1),
      Step { action: :limit_reads(0, 1) },
      send(0, "{request}\n"),
      Step { after_ms: stall_ms, action: :limit_reads(1 << 20, 1) },
    ],
  }
}

// Returns an operator that sends each command at its time in milliseconds.
pub fn operator_sending(commands: [(Int, Str)]) -> Client {
  var steps: List<Step> = [dial(1), send(0, "OPERATOR {token}\n")], now = 1
  for (at_ms, command) in commands {
    steps.push(send(at_ms - now, "{command}\n"))
    now = at_ms
  }

  Client { name: "operator", steps }
}

// Running them
// ------------

pub data Heard { client: Text, at_ms: Int, line: Text }

// Runs the server with the clients, which do what `react` returns for each of their events.
pub fn run_reacting(
  feed: Str,
  clients: [Client],
  faults: Faults,
  react: fn(PeerEvent, edit List<u8>) -> List<Step>,
) {
  Network.set_faults(faults)
  tape = Frozen.of(tape_of([feed]))
  tokens = config.tokens_from_env("TOKENS")
  outcome = with_peers(
    30m,
    [],
    clients,
    react,
    () => talk.serve("127.0.0.1", port, tape, limits, tokens, _ => {}),
  )
  expect outcome.unfinished_steps.is_empty()
}

// Runs the server with the clients, and returns each line that they got. The end of a connection
// counts as a line too.
pub fn run(feed: Str, clients: [Client]) -> List<Heard> {
  var heard = List<Heard>()
  run_reacting(feed, clients, fake_net.no_faults, (event, input) => {
    for line in take_lines(event, edit input) {
      heard.push(Heard { client: event.peer, at_ms: event.at_ms, line: without_id(line) })
    }

    []
  })

  heard
}

pub fn take_lines(event: PeerEvent, edit input: List<u8>) -> List<Text> {
  var lines = List<Text>()
  while test_peers.read_line(edit input) is some(line) { lines.push(line.utf8_lossy()) }

  if event.kind is :ended | :reset { lines.push("({event.kind})") }
  lines
}

// Subscribes to a bulky feed, and runs a client that makes its own calls on that socket.
pub fn run_on_socket<R: Owned, E>(
  message_count: Size,
  request: Str,
  client: fn(net.Conn) -> R fails E,
) -> R {
  Network.set_faults(fake_net.no_faults)
  tape = Frozen.of(tape_of([bulky_feed(message_count, 1ms)]))
  tasks.cancel_when(
    () => {
      _ = tasks.sleep(1ms)  // The server has to be listening.
      socket = net.connect("127.0.0.1", port)
      socket.add("{request}\n".bytes)
      client(socket)
    },
    () => {
      _ = talk.serve("127.0.0.1", port, tape, limits, config.tokens_from_env("TOKENS"), _ => {})
    },
  )
}

// What they got
// -------------

// Returns what one client got, as lines that each begin with their time.
pub fn timeline(heard: [Heard], client: Str) -> List<Text> {
  heard.filter(each => each.client == client).map(each => "{each.at_ms} {each.line}")
}

pub fn times_of_messages(heard: [Heard], client: Str) -> List<Int> {
  heard
    .filter(each => each.client == client and each.line.starts_with("MSG"))
    .map(each => each.at_ms)
}

// Returns the lines that a client got. A backlog's size is left out.
pub fn lines_of(heard: [Heard], client: Str) -> List<Text> {
  heard
    .filter(each => each.client == client)
    .map(each => if each.line.starts_with("SLOW ") { "SLOW" } else { each.line })
}

// Returns those of its lines that aren't messages.
pub fn notices(heard: [Heard], client: Str) -> List<Text> {
  lines_of(heard, client).filter(line => not line.starts_with("MSG"))
}

// Checks that a client got the start of a bulky feed, with no gap or repeat, and returns how much.
pub fn count_in_order(heard: [Heard], client: Str) -> Int {
  messages = heard.filter(each => each.client == client and each.line.starts_with("MSG"))
  for i, message in messages {
    words = message.line.words().list()
    expect words[1] == "{i + 1}" and words[5] == "{i}" and words[6].size == 1000
  }

  messages.size
}
