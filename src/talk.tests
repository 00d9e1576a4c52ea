// These tests script clients on a simulated network, and check the millisecond at which each line
// reaches them.
import fake_net { Faults, Network }
import json
import net { Signal }
import runtime
import streams { LineReader }
import system { FakeEnv }
import tasks
import test_peers { Client, PeerEvent, Step, send, with_peers }
import server/config
import ./helpers { small_day_from, tape_of, token, without_id }

// Without this, a test's server is told to stop after 100 seconds.
data NoSignal {}

NoSignal is Signal {
  fn wait_for_term(self) -> Signal.wait_for_term {
    _ = tasks.sleep(forever)
    :canceled
  }
}

with fake_net,
  Signal = NoSignal {},
  Env = FakeEnv { vars: Map.of_pairs([("TOKENS", "olga:{token}")]) }

const port: net.Port = 9000
const limits = BacklogLimits { warn: 100, max: 500 }

// After its first message, this feed has one at each second from 1 to 4, and then one at 10.
const day = "0 A\n1000000000 B\n2000000000 A\n3000000000 B\n4000000000 A\n10000000000 B\n"

data Heard { client: Text, at_ms: Int, line: Text }

// Runs the server with the clients, which do what `react` returns for each of their events.
fn run_reacting(
  feed: Str,
  clients: [Client],
  faults: Faults,
  react: fn(PeerEvent, edit List<u8>) -> List<Step>,
) {
  Network.set_faults(faults)
  tape = Frozen.of(tape_of([feed]))
  tokens = config.tokens_from_env("TOKENS")
  outcome = with_peers(
    30m,
    [],
    clients,
    react,
    () => serve("127.0.0.1", port, tape, limits, tokens, _ => {}),
  )
  expect outcome.unfinished_steps.is_empty()
}

// Runs the server with the clients, and returns each line that they got. The end of a connection
// counts as a line too.
fn run(feed: Str, clients: [Client]) -> List<Heard> {
  var heard = List<Heard>()
  run_reacting(feed, clients, fake_net.no_faults, (event, input) => {
    for line in take_lines(event, edit input) {
      heard.push(Heard { client: event.peer, at_ms: event.at_ms, line: without_id(line) })
    }

    []
  })

  heard
}

fn take_lines(event: PeerEvent, edit input: List<u8>) -> List<Text> {
  var lines = List<Text>()
  while test_peers.read_line(edit input) is some(line) { lines.push(line.utf8_lossy()) }

  if event.kind is :ended | :reset { lines.push("({event.kind})") }
  lines
}

fn dial(after_ms: Int) -> Step { Step { after_ms, action: :dial(port.number()) } }

fn requesting(name: Str, at_ms: Int, line: Str) -> Client {
  Client { name, steps: [dial(at_ms), send(0, "{line}\n")] }
}

fn subscriber(name: Str, at_ms: Int, request: Str) -> Client {
  requesting(name, at_ms, "SUBSCRIBE {request}")
}

// Returns an operator that sends each command at its time in milliseconds.
fn operator_sending(commands: [(Int, Str)]) -> Client {
  var steps: List<Step> = [dial(1), send(0, "OPERATOR {token}\n")], now = 1
  for (at_ms, command) in commands {
    steps.push(send(at_ms - now, "{command}\n"))
    now = at_ms
  }

  Client { name: "operator", steps }
}

// Returns what one client got, as lines that each begin with their time.
fn timeline(heard: [Heard], client: Str) -> List<Text> {
  heard.filter(each => each.client == client).map(each => "{each.at_ms} {each.line}")
}

fn times_of_messages(heard: [Heard], client: Str) -> List<Int> {
  heard
    .filter(each => each.client == client and each.line.starts_with("MSG"))
    .map(each => each.at_ms)
}

test "each subscriber's replay starts when it subscribes, and runs at its own speed" {
  heard = run(day, [
    subscriber("half", 100, "0.5 A"),
    subscriber("real", 200, "1 B"),
    subscriber("twenty", 5000, "20 A"),
  ])
  expect timeline(heard, "half") == [
    "100 OK",
    "100 MSG 1 feed0 0 A",
    "4100 MSG 2 feed0 2000000000 A",
    "8100 MSG 3 feed0 4000000000 A",
    "8100 END 3",
  ]
  expect timeline(heard, "real") == [
    "200 OK",
    "1200 MSG 1 feed0 1000000000 B",
    "3200 MSG 2 feed0 3000000000 B",
    "10200 MSG 3 feed0 10000000000 B",
    "10200 END 3",
  ]
  expect timeline(heard, "twenty") == [
    "5000 OK",
    "5000 MSG 1 feed0 0 A",
    "5100 MSG 2 feed0 2000000000 A",
    "5200 MSG 3 feed0 4000000000 A",
    "5200 END 3",
  ]
}

test "a speed may have an exponent, a plus sign, a bare point or trailing zeros" {
  (speed, delay_ms) = each(("1e1", 100), ("+2", 500), ("2.", 500), ("2.0000", 500), (".5", 2000))
  heard = run("0 A x\n1000000000 A y\n", [subscriber("ann", 1, "{speed} A")])
  expect timeline(heard, "ann") == [
    "1 OK",
    "1 MSG 1 feed0 0 A x",
    "{1 + delay_ms} MSG 2 feed0 1000000000 A y",
    "{1 + delay_ms} END 2",
  ]
}

test "a pause holds every subscriber, even one that joins during it" {
  heard = run(day, [
    subscriber("ann", 100, "1 A"),
    subscriber("bob", 2000, "2 A"),
    operator_sending([(1100, "PAUSE"), (3000, "PAUSE"), (6100, "RESUME"), (6200, "RESUME")]),
  ])
  expect timeline(heard, "ann") == [
    "100 OK",
    "100 MSG 1 feed0 0 A",
    "7100 MSG 2 feed0 2000000000 A",
    "9100 MSG 3 feed0 4000000000 A",
    "9100 END 3",
  ]
  expect timeline(heard, "bob") == [
    "2000 OK",
    "6100 MSG 1 feed0 0 A",
    "7100 MSG 2 feed0 2000000000 A",
    "8100 MSG 3 feed0 4000000000 A",
    "8100 END 3",
  ]
}

test "a pause outlasts a new speed, a seek and the operator's connection" {
  var olga = operator_sending([(100, "PAUSE"), (200, each("SPEED 4", "SEEK 3000000000"))])
  olga.steps.push(Step { after_ms: 100, action: :close })
  heard = run(day, [
    olga,
    subscriber("ann", 1000, "1 A"),
    Client { ..operator_sending([(6000, "RESUME")]), name: "another operator" },
  ])
  expect times_of_messages(heard, "ann") == [6000, 8000, 10_000]
}

test "a new speed or a seek doesn't affect those who subscribe later" {
  heard = run(day, [
    operator_sending([(200, each("SPEED 4", "SEEK 3000000000"))]),
    subscriber("ann", 1000, "1 A"),
  ])
  expect notices(heard, "ann") == ["OK", "END 3"]
  expect times_of_messages(heard, "ann") == [1000, 3000, 5000]
}

test "a new speed applies from where each subscriber has got to" {
  heard = run(day, [
    subscriber("faster", 100, "0.5 B"),
    subscriber("slower", 100, "8 B"),
    subscriber("later", 2000, "1 B"),
    operator_sending([(1100, "SPEED 2")]),
  ])
  expect times_of_messages(heard, "faster") == [1350, 2350, 5850]
  expect times_of_messages(heard, "slower") == [225, 475, 2100]
  expect times_of_messages(heard, "later") == [3000, 5000, 12_000]
}

test "sequence numbers carry on through seeks forward, back and past the end" {
  heard = run(day, [
    subscriber("ann", 100, "1 A"),
    operator_sending([
      (500, "SEEK 3500000000"),
      (5000, "PAUSE"),
      (5500, "SEEK 2000000000"),
      (6000, "RESUME"),
      (7000, "SEEK 99000000000"),
    ]),
  ])
  expect timeline(heard, "ann") == [
    "100 OK",
    "100 MSG 1 feed0 0 A",
    "500 SEEK 3500000000",
    "1000 MSG 2 feed0 4000000000 A",
    "1000 END 2",
    "5500 SEEK 2000000000",
    "6000 MSG 3 feed0 2000000000 A",
    "7000 SEEK 99000000000",
    "7000 END 3",
  ]
}

// Returns a feed of 1 KB messages, of which the simulated network can hold about 64.
fn bulky_feed(count: Size, interval: Duration) -> Text {
  List.filled_by(count, i => "{i * interval.micros() * 1000} A {i} {"x".repeat(1000)}\n").join("")
}

// Returns a subscriber that reads nothing for a while.
fn stalling_subscriber(name: Str, stall_ms: Int, request: Str = "SUBSCRIBE 1 A") -> Client {
  Client {
    name,
    steps: [
      dial(1),
      Step { action: :limit_reads(0, 1) },
      send(0, "{request}\n"),
      Step { after_ms: stall_ms, action: :limit_reads(1 << 20, 1) },
    ],
  }
}

// Checks that a client got the start of a bulky feed, with no gap or repeat, and returns how much.
fn count_in_order(heard: [Heard], client: Str) -> Int {
  messages = heard.filter(each => each.client == client and each.line.starts_with("MSG"))
  for i, message in messages {
    words = message.line.words().list()
    expect words[1] == "{i + 1}" and words[5] == "{i}" and words[6].size == 1000
  }

  messages.size
}

// Returns the lines that a client got. A backlog's size is left out.
fn lines_of(heard: [Heard], client: Str) -> List<Text> {
  heard
    .filter(each => each.client == client)
    .map(each => if each.line.starts_with("SLOW ") { "SLOW" } else { each.line })
}

// Returns those of its lines that aren't messages.
fn notices(heard: [Heard], client: Str) -> List<Text> {
  lines_of(heard, client).filter(line => not line.starts_with("MSG"))
}

test "a subscriber that stops reading is warned and then cut off, and holds up nobody else" {
  heard = run(bulky_feed(1000, 10ms), [
    subscriber("prompt", 1, "1 A"),
    stalling_subscriber("late", 1000),
    stalling_subscriber("slow", 5000),
    stalling_subscriber("stuck", 8000),
  ])
  expect times_of_messages(heard, "prompt") == List.filled_by(1000, i => 1 + 10 * i)
  expect count_in_order(heard, "late") == 1000 and notices(heard, "late") == ["OK", "END 1000"]
  expect count_in_order(heard, "slow") == 1000
  expect notices(heard, "slow") == ["OK", "SLOW", "END 1000"]
  expect notices(heard, "stuck")
    == ["OK", "SLOW", "CUT {count_in_order(heard, "stuck")}", "(ended)"]
}

test "a subscriber that reads steadily but too slowly is cut off" {
  steps: List<Step> = [dial(1), Step { action: :limit_reads(5000, 10) }, send(0, "SUBSCRIBE 1 A\n")]
  heard = run(bulky_feed(2000, 1ms), [Client { name: "ann", steps }])
  expect notices(heard, "ann") == ["OK", "SLOW", "CUT {count_in_order(heard, "ann")}", "(ended)"]
}

test "no stall is too long while the backlog is within the limit" {
  heard = run(bulky_feed(400, 1ms), [stalling_subscriber("ann", 25 * 60_000)])
  expect count_in_order(heard, "ann") == 400 and notices(heard, "ann") == ["OK", "SLOW", "END 400"]
}

test "a subscriber that's cut off and still doesn't read loses its connection" {
  heard = run(bulky_feed(1000, 1ms), [stalling_subscriber("ann", 11 * 60_000)])
  expect timeline(heard, "ann").last()?.ends_with("(reset)") == true
}

test "a subscriber that's cut off has ten minutes to read why" {
  heard = run(bulky_feed(1000, 1ms), [stalling_subscriber("ann", 10 * 60_000)])
  expect notices(heard, "ann") == ["OK", "SLOW", "CUT {count_in_order(heard, "ann")}", "(ended)"]
}

test "a burst that's over the limit isn't held against a subscriber whose socket takes it" {
  heard = run("0 A\n".repeat(3 * limits.max), [subscriber("ann", 1, "1 A")])
  expect notices(heard, "ann") == ["OK", "END {3 * limits.max}"]
}

test "a subscriber that closes its sending side has left, whatever it sent before" {
  var ann = subscriber("ann", 100, "1 A")
  ann.steps += [send(100, each("\n", "half a li")), Step { after_ms: 100, action: :shutdown }]
  expect timeline(run(day, [ann]), "ann") == ["100 OK", "100 MSG 1 feed0 0 A", "300 (ended)"]
}

test "a subscriber that closes its sending side is sent what's due, however long the search for it" {
  var ann = subscriber("ann", 100, "1 A")
  ann.steps.push(Step { action: :shutdown })
  heard = run("0 B\n".repeat(20_000) + "0 A\n1000000000 A\n", [ann])
  expect timeline(heard, "ann") == ["100 OK", "100 MSG 1 feed0 0 A", "100 (ended)"]
}

// A subscriber that checks each message, and reconnects whenever its connection ends.
type Follower {
  wants_b: Bool,  // If so, it asks for B on each new connection until it's answered.
  id: Text = "",
  times: List<Int> = [],  // Of the messages that it has had.
  a_count: Int = 0,
  b_start: Int? = none,
  has_asked_again: Bool = false,
  is_resuming: Bool = false,
  cut_count: Int = 0,
  has_ended: Bool = false,
}

fn Follower.hear(edit self, line: Str) -> List<Step> {
  match line.words().list() {
    ["OK", id] => {
      @id = id
      @is_resuming = false
    }
    ["MSG", sequence, _, time, "A", index, payload] => {
      expect index == "{@a_count}" and payload.size == 1000
      @a_count += 1
      @count_message(sequence, time)
    }
    ["MSG", sequence, _, time, "B"] if @wants_b => @count_message(sequence, time)
    ["ADDED", "B", start] if @wants_b => @b_start = @b_start else start.to_int()
    ["SLOW", _] => {}
    ["LIVE", time] => expect time == "{@times.size * 1_000_000}"
    ["CUT", sequence] => {
      expect sequence == "{@times.size}"
      @cut_count += 1
    }
    ["END", _] => @has_ended = true
    ["(ended)"] => return @reconnect()
    else => panic("the server sent {line}")
  }

  []
}

fn Follower.count_message(edit self, sequence: Str, time: Str) {
  @times.push(time.to_int() else panic("that's a timestamp"))
  expect sequence == "{@times.size}"
}

fn Follower.reconnect(edit self) -> List<Step> {
  @is_resuming = true
  var steps: List<Step> = [dial(0), send(0, "RESUME {@id} {@times.size}\n")]
  if @wants_b and @b_start is none {
    steps.push(send(0, "ADD B\n"))
    @has_asked_again = true
  }

  steps
}

type Gap = Int where 1 <= it <= 200
type Command = pause | resume | half_speed | top_speed

table command_line(command: Command) -> Str {
  :pause      => "PAUSE"
  :resume     => "RESUME"
  :half_speed => "SPEED 0.5"
  :top_speed  => "SPEED 1000000"
}

// Returns an operator that sends each command after its gap in milliseconds, and then resumes.
fn meddling_operator(commands: [(Gap, Command)]) -> Client {
  var script = List<(Int, Str)>(), at_ms = 100
  for (gap, command) in commands {
    at_ms += gap
    script.push((at_ms, command_line(command)))
  }

  operator_sending(script + [(at_ms + 1, "RESUME")])
}

// Runs an operator and followers on a choppy network, and returns the followers by name. Each one
// abandons its connection for a new one at any `:wake` in its steps.
fn run_followers(feed: Str, clients: [Client], wants_b: Bool) -> Map<Text, Follower> {
  var followers = Map<Text, Follower>()
  choppy = Faults { short_io_per_1000: 200, max_delay_ms: 5, hang_ups_per_1000: 0 }
  run_reacting(feed, clients, choppy, (event, input) => {
    var steps = List<Step>()
    if event.peer == "operator" { return steps }
    edit follower = followers.get_or_insert(event.peer, Follower { wants_b })
    for line in take_lines(event, edit input) { steps.append(follower.hear(line)) }

    // It may hold part of a line from the last connection.
    if event.kind is :opened { input.clear() }

    // Two resumes at once may arrive in either order, and the abandoned one could then take over.
    if event.kind is :timer and not follower.is_resuming { steps.append(follower.reconnect()) }
    steps
  })

  followers
}

test "subscribers that stall and lose their connections get everything once, whatever the operator does" (
  commands: [(Gap, Command); 6],
  break_ms: Gap,
) {
  set_time_limit(120s)
  run_unreliable("SUBSCRIBE 1 A", 700, commands, break_ms)
}

test "windows that stall and lose their connections get everything once, and LIVE after the warm-up" (
  commands: [(Gap, Command); 6],
  break_ms: Gap,
) {
  set_time_limit(120s)

  // The network can hold all of this warm-up, so the stuck one's clock starts and it's cut off.
  run_unreliable("WINDOW 0 40000000 700000000 1 A", 750, commands, break_ms)
}

// Expects three subscribers that make this request to get the first 700 messages of a bulky feed.
fn run_unreliable(request: Str, feed_size: Size, commands: [(Gap, Command)], break_ms: Gap) {
  // The flaky one reads slowly, so that it abandons its connection with messages on their way.
  flaky: List<Step> = [
    dial(1),
    Step { action: :limit_reads(5000, 10) },
    send(0, "{request}\n"),
    Step { after_ms: 100 + break_ms, action: :wake },
  ]
  clients: List<Client> = [
    requesting("prompt", 1, request),
    stalling_subscriber("stuck", 5000, request),
    Client { name: "flaky", steps: flaky },
    meddling_operator(commands),
  ]

  followers = run_followers(bulky_feed(feed_size, 1ms), clients, wants_b: false)
  expect followers.size == 3 and followers.all((_, each) => each.a_count == 700 and each.has_ended)
  expect followers.get("stuck")?.cut_count != 0
}

test "a subscriber to a rare instrument gets it on time" {
  heard = run("0 B\n".repeat(20_000) + "1000000000 A\n", [subscriber("ann", 1, "1 A")])
  expect timeline(heard, "ann") == ["1 OK", "1001 MSG 1 feed0 1000000000 A", "1001 END 1"]
}

// Only a public address is throttled.
fn from_afar(take client: Client) -> Client {
  client.steps.insert(0, Step { action: :set_source("1.2.3.4") })
  client
}

test "guessing at short tokens is throttled, and doesn't lock the operator out" {
  guessers = List.filled_by(40, i => from_afar(Client {
    name: "guesser {i}",
    steps: [
      dial(10 + 10 * i),
      send(0, "OPERATOR {i}\nPAUSE\n"),
      Step { after_ms: 5, action: :close },
    ],
  }))

  olga = from_afar(Client { name: "olga", steps: [dial(500), send(0, "OPERATOR {token}\n")] })
  heard = run(day, guessers + [olga, from_afar(subscriber("ann", 600, "1 A"))])
  expect notices(heard, "guesser 0") == ["ERROR wrong token", "(ended)"]
  expect notices(heard, "guesser 39") == ["ERROR try again later", "(ended)"]
  expect notices(heard, "olga") == ["OK"]
  expect times_of_messages(heard, "ann") == [600, 2600, 4600]
}

// These are likely to mean something to the code that reads a first line.
table TokenPart | text: Str {
  word          | "horse"
  space         | " "
  tab           | "\t"
  line_end      | "\r"
  wide_space    | "\u{a0}"
  path          | " /index"
  http_version  | " HTTP/1.1"
  request       | "OPERATOR "
}

fn text_of(parts: [TokenPart]) -> Text { parts.map(part => copy part.text).join("") }

test "any token that the server starts with can sign in, and no other can" (
  parts: List<TokenPart>,
  other_text: Text?,
  guessed_parts: List<TokenPart>,
) {
  secret = "correct" + text_of(parts) + (other_text else "")
  Env.vars["TOKENS"] = "\{{json.encode(secret).replace("}", "\\u007d")}:\"olga\"}"
  _ = config.tokens_from_env("TOKENS") catch _ { return }

  guesses: List<Text> = [
    secret,
    " \t{secret} \r",
    secret + text_of(guessed_parts),
    "correct" + text_of(guessed_parts),
    secret.words().list().join(" "),
    secret.replace(" ", "  "),
  ]
  clients =
    List.filled_by(guesses.size, i => requesting("{i}", 100 * (i + 1), "OPERATOR {guesses[i]}"))
  heard = run(day, clients)
  for i, guess in guesses {
    expect notices(heard, "{i}")
      == if guess.trim() == secret { ["OK"] } else { ["ERROR wrong token", "(ended)"] }
  }
}

test "a full server turns newcomers away, and keeps a quiet operator and its subscribers" {
  crowd = List.filled_by(20, i => subscriber("client {i}", 10_000 * (i + 1), "1 A"))
  heard = run(day, crowd + [operator_sending([(100, "PAUSE"), (300_000, "RESUME")])])
  admitted = crowd.filter(client => notices(heard, client.name).first() == "OK")
  expect 0 < admitted.size < crowd.size
  for client in crowd[..admitted.size] {
    expect times_of_messages(heard, client.name) == [300_000, 302_000, 304_000]
  }

  for client in crowd[admitted.size..] {
    expect notices(heard, client.name) == ["ERROR the server is full", "(ended)"]
  }
}

// Subscribes to a bulky feed, and runs a client that makes its own calls on that socket.
fn run_on_socket<R: Owned, E>(
  message_count: Size,
  request: Str,
  client: fn(net.Conn) -> R fails E,
) -> R {
  Network.set_faults(fake_net.no_faults)
  tape = Frozen.of(tape_of([bulky_feed(message_count, 1ms)]))
  tasks.cancel_when(
    () => {
      _ = tasks.sleep(1ms)  // The server has to be listening.
      socket = net.connect("127.0.0.1", port)
      socket.add("{request}\n".bytes)
      client(socket)
    },
    () => {
      _ = serve("127.0.0.1", port, tape, limits, config.tokens_from_env("TOKENS"), _ => {})
    },
  )
}

// Returns the lines that Ann gets, with their times since `start`. It stops at an END, at the end
// of the connection, or when `after_line` returns false.
fn read_stream(socket: net.Conn, start: MonotonicTime, after_line: fn() -> Bool) -> List<Heard> {
  var heard = List<Heard>(), reader = LineReader.new(2000)
  while socket.next_line(edit reader) {
    line = without_id(reader.line().utf8_lossy())
    heard.push(Heard { client: "ann", at_ms: (Clock.monotonic() - start).ms(), line })
    if line.starts_with("END") or not after_line() { break }
  }

  heard
}

// Sends a reply for each line that it reads, as a program with one thread and blocking calls would,
// and stops if one can't be written.
fn run_replying(message_count: Size, reply: Str, delay: Duration) -> List<Heard> {
  run_on_socket(message_count, "SUBSCRIBE 1000 A", socket => {
    read_stream(socket, Clock.monotonic(), () => {
      _ = tasks.sleep(delay)
      Net.write(socket, reply) is :sent
    })
  })
}

test "a subscriber that sends heartbeats is still told why it's cut off" {
  heard = run_replying(1000, "PING\n", 1s)
  expect notices(heard, "ann") == ["OK", "SLOW", "CUT {count_in_order(heard, "ann")}"]
}

test "a subscriber that echoes each message gets them all" {
  heard = run_replying(400, "{"x".repeat(1000)}\n", 1ms)
  expect count_in_order(heard, "ann") == 400
}

test "however much a subscriber sends, and however slowly it reads, its stream ends as it should" {
  set_time_limit(120s)
  reply = "x".repeat(each(0, 1, 1000, 100_000))
  delay = each(1ms, 100ms, 5s)
  if each(true, false) {
    heard = run_replying(400, reply, delay)
    expect count_in_order(heard, "ann") == 400
    expect notices(heard, "ann") == ["OK", "SLOW", "END 400"]
  } else {
    heard = run_replying(1000, reply, delay)
    expect notices(heard, "ann") == ["OK", "SLOW", "CUT {count_in_order(heard, "ann")}"]
  }
}

test "a subscriber that has read why it's cut off can't keep its connection by talking" {
  run_on_socket(1000, "SUBSCRIBE 1000 A", socket => {
    _ = tasks.sleep(1s)
    var reader = LineReader.new(2000)
    while socket.next_line(edit reader) {}

    start = Clock.monotonic()
    while Clock.monotonic() - start < 1h and Net.write(socket, "PING\n") is :sent {
      _ = tasks.sleep(5s)
    }

    expect 10m <= Clock.monotonic() - start <= 10m + 15s
  })
}

test "several windows warm up during a pause, and start together" {
  heard = run(day, [
    operator_sending([(100, "PAUSE"), (5000, "RESUME")]),
    requesting("ann", 200, "WINDOW 0 2000000000 9000000000 1 A"),
    requesting("bob", 900, "WINDOW 1 2000000000 9000000000 2 B"),
    subscriber("cat", 900, "1 A"),
  ])
  expect timeline(heard, "ann") == [
    "200 OK",
    "200 MSG 1 feed0 0 A",
    "200 LIVE 2000000000",
    "5000 MSG 2 feed0 2000000000 A",
    "7000 MSG 3 feed0 4000000000 A",
    "7000 END 3",
  ]
  expect timeline(heard, "bob") == [
    "900 OK",
    "900 MSG 1 feed0 1000000000 B",
    "900 LIVE 2000000000",
    "5500 MSG 2 feed0 3000000000 B",
    "5500 END 2",
  ]
  expect notices(heard, "cat") == ["OK", "END 3"]
}

fn time_of(heard: [Heard], start: Str) -> Int {
  heard.first_where(each => each.line.starts_with(start))?.at_ms else panic("no {start} came")
}

// Asks for a warm-up of twice the backlog's limit and then 100 ms more, and reads nothing until
// `stall` returns. A scripted client won't do, since it then reads only once a millisecond.
fn run_after_stall<E>(stall: fn() fails E) -> List<Heard> {
  run_on_socket(1101, "WINDOW 0 1000000000 99000000000 1 A", socket => {
    start = Clock.monotonic()
    stall()
    read_stream(socket, start, () => true)
  })
}

test "no stall in a warm-up is held against a subscriber, or uses up its time" {
  stall = each(3s, 25m)
  heard = run_after_stall(() => { _ = tasks.sleep(stall) })
  expect count_in_order(heard, "ann") == 1101
  expect notices(heard, "ann") == ["OK", "LIVE 1000000000", "END 1101"]
  expect time_of(heard, "LIVE") == stall.ms() and time_of(heard, "MSG 1101 ") == stall.ms() + 100
}

test "the operator's speed replaces a window's during its warm-up" {
  heard = run_after_stall(() => {
    _ = tasks.sleep(1s)
    olga = net.connect("127.0.0.1", port)
    olga.add("OPERATOR {token}\nSPEED 4\n".bytes)
    _ = tasks.sleep(1s)
  })

  expect time_of(heard, "LIVE") == 2000 and time_of(heard, "MSG 1101 ") == 2025
}

test "a subscriber that reads too slowly gets all of its warm-up, and is only then cut off" {
  steps: List<Step> = [
    dial(1),
    Step { action: :limit_reads(5000, 10) },
    send(0, "WINDOW 0 1000000000 99000000000 1 A\n"),
  ]
  heard = run(bulky_feed(3000, 1ms), [Client { name: "ann", steps }])
  expect notices(heard, "ann")
    == ["OK", "LIVE 1000000000", "SLOW", "CUT {count_in_order(heard, "ann")}", "(ended)"]
}

test "a backtest of a rare instrument reaches a subscriber that has closed its sending side" {
  var ann = requesting("ann", 1, "WINDOW 0 30000000000 30000000000 1 R")
  ann.steps.push(Step { action: :shutdown })
  heard = run(("5 X\n".repeat(49_999) + "5 R\n").repeat(4), [ann])
  messages = List.filled_by(4, i => "1 MSG {i + 1} feed0 5 R")
  expect timeline(heard, "ann")
    == ["1 OK"] + messages + ["1 LIVE 30000000000", "1 END 4", "1 (ended)"]
}

test "an instrument that's added partway through comes from then on, and on time" {
  var ann = subscriber("ann", 1000, "10 A")
  ann.steps.push(send(1500, "ADD B\n"))
  expect timeline(run(small_day_from(["a", "b"]), [ann]), "ann") == [
    "1000 OK",
    "1000 MSG 1 feed0 10000000000 A a1",
    "2500 ADDED B 25000000001",
    "3000 MSG 2 feed0 30000000000 A a2",
    "3000 MSG 3 feed0 30000000000 A a3",
    "3200 MSG 4 feed0 32000000000 A a4",
    "3400 MSG 5 feed0 34000000000 B b2",
    "4000 MSG 6 feed0 40000000000 A a5",
    "4000 END 6",
  ]
}

test "an ADD after the end is followed by what's left, and by the end again" {
  var ann = subscriber("ann", 1000, "10 B")
  ann.steps += [send(2401, "ADD A\n"), send(999, "ADD Z\n"), send(100, "ADD A\n")]
  expect timeline(run(small_day_from(["a", "b"]), [ann]), "ann") == [
    "1000 OK",
    "2000 MSG 1 feed0 20000000000 B b1",
    "3400 MSG 2 feed0 34000000000 B b2",
    "3400 END 2",
    "3401 ADDED A 34010000001",
    "4000 MSG 3 feed0 40000000000 A a5",
    "4000 END 3",
    "4400 UNKNOWN Z",
    "4500 ADDED A 45000000001",
    "4500 END 3",
  ]
}

test "a subscriber that closes its sending side still gets its answers" {
  var ann = subscriber("ann", 100, "1 A\nADD B\nADD Z")
  ann.steps += [send(0, "ADD A"), Step { action: :shutdown }]
  expect timeline(run(day, [ann]), "ann")
    == ["100 OK", "100 ADDED B 1", "100 UNKNOWN Z", "100 MSG 1 feed0 0 A", "100 (ended)"]
}

// Returns a subscriber to A that sends each text after its delay, and reads only after the last.
fn asking_in_stall(texts: [(Int, Str)]) -> Client {
  var ann = stalling_subscriber("ann", 500)
  for (after_ms, text) in texts { ann.steps.insert(ann.steps.size - 1, send(after_ms, text)) }

  ann
}

// Returns what Ann got, without the messages of A.
fn all_but_a(heard: [Heard]) -> List<Text> {
  lines_of(heard, "ann").filter(line => not line.ends_with("xxx"))
}

// Its first 150 messages fill a socket at once.
fn feed_that_stalls() -> Text {
  bulky_feed(150, 0s) + "500000000 B\n1200000000 B\n9000000000 B\n"
}

test "an ADD is taken during a stall, however its line is split, and answered behind it" {
  ann = asking_in_stall([(900, "ADD Z\n{"x".repeat(200_000)}\nAD"), (100, "D B\nADD Y")])
  ann_later = Client { ..ann, steps: ann.steps + [send(100, "\n")] }
  expect all_but_a(run(feed_that_stalls(), [ann_later])) == [
    "OK",
    "UNKNOWN Z",
    "ADDED B 1000000001",
    "MSG 151 feed0 1200000000 B",
    "UNKNOWN Y",
    "MSG 152 feed0 9000000000 B",
    "END 152",
  ]
}

test "answers and seeks in a stall are announced in the order in which they happened" {
  ann = asking_in_stall([(1000, "ADD B\n"), (2000, "ADD B\n")])
  olga = operator_sending([(501, "SEEK 1000000000"), (2001, "SEEK 2"), (2501, "SEEK 8500000000")])
  lines = all_but_a(run(feed_that_stalls(), [ann, olga]))
  expect lines[..5] == [
    "OK",
    "SEEK 1000000000",
    "ADDED B 1500000001",
    "SEEK 8500000000",
    "ADDED B 9000000001",
  ]
  expect lines.size == 7 and lines[5].ends_with(" 9000000000 B") and lines[6].starts_with("END")
}

test "FULL comes in its turn too, after an earlier seek and before a later one" {
  ann = asking_in_stall([(1000, "ADD B\nADD Z\nADD A\n")])
  olga = operator_sending([(501, "SEEK 1000000000"), (1201, "SEEK 8500000000")])
  (heard, _) = tasks.all(
    () => run(feed_that_stalls(), [ann, olga]),
    () => {
      _ = tasks.sleep(100ms)
      runtime.simulate_memory_shortage(true)
    },
  )

  lines = all_but_a(heard)
  expect lines[..6]
    == ["OK", "SEEK 1000000000", "FULL B", "UNKNOWN Z", "ADDED A 1500000001", "SEEK 8500000000"]
  expect lines[6..] == ["END {count_in_order(heard, "ann")}"]
}

test "a subscriber that's being cut off is answered first" {
  heard = run(bulky_feed(1000, 1ms) + "9000000000 B\n", [asking_in_stall([(2000, "ADD B\n")])])
  expect notices(heard, "ann")
    == ["OK", "ADDED B 2000000001", "SLOW", "CUT {count_in_order(heard, "ann")}", "(ended)"]
}

test "a flood of requests in a stall is answered in order, and changes nothing for others" {
  set_time_limit(120s)
  requests = List.filled_by(10_000, i => "ADD Z{i}\nADD B\n").join("")
  bob = subscriber("bob", 1, "1 B")
  heard = run(feed_that_stalls(), [asking_in_stall([(2000, requests)]), bob])
  answers = notices(heard, "ann").filter(line => line.starts_with("UNK") or line.starts_with("ADD"))
  expect answers.size == 20_000
  for i, pair in answers.chunks(2).list() {
    expect pair[0] == "UNKNOWN Z{i}" and pair[1].starts_with("ADDED B ")
  }

  expect all_but_a(heard).last_items(2) == ["MSG 151 feed0 9000000000 B", "END 151"]
  expect timeline(heard, "bob") == timeline(run(feed_that_stalls(), [bob]), "bob")
}

test "subscribers that add at once, stall and reconnect get all that they were promised, once" (
  commands: [(Gap, Command); 4],
  add_ms: [Gap; 3],
  break_ms: Gap,
) {
  set_time_limit(120s)
  var clients: List<Client> = [meddling_operator(commands)]
  for i, rate in [1 << 20, 5000, 500] {
    clients.push(Client {
      name: "{i}",
      steps: [
        dial(1),
        Step { action: :limit_reads(rate, 10) },
        send(0, "SUBSCRIBE 1 A\n"),
        send(add_ms[i], "ADD B\n"),
        Step { after_ms: 100 + break_ms, action: :wake },
      ],
    })
  }

  // A has a message at each millisecond, and B has one between each two.
  feed = bulky_feed(700, 1ms) + List.filled_by(699, i => "{i * 1_000_000 + 500_000} B\n").join("")
  followers = run_followers(feed, clients, wants_b: true)
  expect followers.size == 3
  for _, follower in followers {
    var start = follower.b_start else panic("it was never answered")

    // If the first answer was lost, B may have begun before the time that the second one gives.
    if follower.has_asked_again
        and follower.times.first_where(time => time % 1_000_000 != 0) is some(first) {
      start = min(start, first)
    }

    all_times = List.filled_by(1399, i => i * 500_000)
    expect follower.times == all_times.filter(time => time % 1_000_000 == 0 or time >= start)
  }
}
