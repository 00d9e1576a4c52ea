// Subscribers that read slowly, or not at all.
import fake_net
import net
import runtime
import streams { LineReader }
import tasks
import test_peers { Client, Step, send }
import ./helpers { token, without_id }
import ./peers {
  Heard, bulky_feed, count_in_order, dial, limits, lines_of, notices, operator_sending, port, run,
  run_on_socket, stalling_subscriber, subscriber, timeline, times_of_messages,
}

with fake_net, net.Signal = peers.NoSignal {}, Env = peers.environment()

// Returns the lines that Ann gets, with their times since `start`. It stops at an END, at the end
// of the connection, or when `after_line` returns false.
fn read_stream(socket: net.Conn, start: MonotonicTime, after_line: fn() -> Bool) -> List<Heard> {
  var heard = List<Heard>(), reader = LineReader.new(2000)
  while socket.next_line(edit reader) {
    line = without_id(reader.line().utf8_lossy())
    heard.push(Heard { client: "ann", at_ms: (Clock.monotonic() - start).ms(), line })
    if line.starts_with("END") or not after_line() { break }
  }

  heard
}

// Sends a reply for each line that it reads, as a program with one thread and blocking calls would,
// and stops if one can't be written.
fn run_replying(message_count: Size, reply: Str, delay: Duration) -> List<Heard> {
  run_on_socket(message_count, "SUBSCRIBE 1000 A", socket => {
    read_stream(socket, Clock.monotonic(), () => {
      _ = tasks.sleep(delay)
      Net.write(socket, reply) is :sent
    })
  })
}

// Asks for a warm-up of twice the backlog's limit and then 100 ms more, and reads nothing until
// `stall` returns. A scripted client won't do, since it then reads only once a millisecond.
fn run_after_stall<E>(stall: fn() fails E) -> List<Heard> {
  run_on_socket(1101, "WINDOW 0 1000000000 99000000000 1 A", socket => {
    start = Clock.monotonic()
    stall()
    read_stream(socket, start, () => true)
  })
}

fn time_of(heard: [Heard], start: Str) -> Int {
  heard.first_where(each => each.line.starts_with(start))?.at_ms else panic("no {start} came")
}

// Its first 150 messages fill a socket at once.
fn feed_that_stalls() -> Text {
  bulky_feed(150, 0s) + "500000000 B\n1200000000 B\n9000000000 B\n"
}

// Returns a subscriber to A that sends each text after its delay, and reads only after the last.
fn asking_in_stall(texts: [(Int, Str)]) -> Client {
  var ann = stalling_subscriber("ann", 500)
  for (after_ms, text) in texts { ann.steps.insert(ann.steps.size - 1, send(after_ms, text)) }

  ann
}

// Returns what Ann got, without the messages of A.
fn all_but_a(heard: [Heard]) -> List<Text> {
  lines_of(heard, "ann").filter(line => not line.ends_with("xxx"))
}

// Warnings and cuts
// -----------------

test "a subscriber that stops reading is warned and then cut off, and holds up nobody else" {
  heard = run(bulky_feed(1000, 10ms), [
    subscriber("prompt", 1, "1 A"),
    stalling_subscriber("late", 1000),
    stalling_subscriber("slow", 5000),
    stalling_subscriber("stuck", 8000),
  ])
  expect times_of_messages(heard, "prompt") == List.filled_by(1000, i => 1 + 10 * i)
  expect count_in_order(heard, "late") == 1000 and notices(heard, "late") == ["OK", "END 1000"]
  expect count_in_order(heard, "slow") == 1000
  expect notices(heard, "slow") == ["OK", "SLOW", "END 1000"]
  expect notices(heard, "stuck")
    == ["OK", "SLOW", "CUT {count_in_order(heard, "stuck")}", "(ended)"]
}

test "a subscriber that reads steadily but too slowly is cut off" {
  steps: List<Step> = [dial(1), Step { action: :limit_reads(5000, 10) }, send(0, "SUBSCRIBE 1 A\n")]
  heard = run(bulky_feed(2000, 1ms), [Client { name: "ann", steps }])
  expect notices(heard, "ann") == ["OK", "SLOW", "CUT {count_in_order(heard, "ann")}", "(ended)"]
}

test "no stall is too long while the backlog is within the limit" {
  heard = run(bulky_feed(400, 1ms), [stalling_subscriber("ann", 25 * 60_000)])
  expect count_in_order(heard, "ann") == 400 and notices(heard, "ann") == ["OK", "SLOW", "END 400"]
}

test "a subscriber that's cut off and still doesn't read loses its connection" {
  heard = run(bulky_feed(1000, 1ms), [stalling_subscriber("ann", 11 * 60_000)])
  expect timeline(heard, "ann").last()?.ends_with("(reset)") == true
}

test "a subscriber that's cut off has ten minutes to read why" {
  heard = run(bulky_feed(1000, 1ms), [stalling_subscriber("ann", 10 * 60_000)])
  expect notices(heard, "ann") == ["OK", "SLOW", "CUT {count_in_order(heard, "ann")}", "(ended)"]
}

test "a burst that's over the limit isn't held against a subscriber whose socket takes it" {
  heard = run("0 A\n".repeat(3 * limits.max), [subscriber("ann", 1, "1 A")])
  expect notices(heard, "ann") == ["OK", "END {3 * limits.max}"]
}

// Subscribers that talk
// ---------------------

test "a subscriber that sends heartbeats is still told why it's cut off" {
  heard = run_replying(1000, "PING\n", 1s)
  expect notices(heard, "ann") == ["OK", "SLOW", "CUT {count_in_order(heard, "ann")}"]
}

test "a subscriber that echoes each message gets them all" {
  heard = run_replying(400, "{"x".repeat(1000)}\n", 1ms)
  expect count_in_order(heard, "ann") == 400
}

test "however much a subscriber sends, and however slowly it reads, its stream ends as it should" {
  set_time_limit(120s)
  reply = "x".repeat(each(0, 1, 1000, 100_000))
  delay = each(1ms, 100ms, 5s)
  if each(true, false) {
    heard = run_replying(400, reply, delay)
    expect count_in_order(heard, "ann") == 400
    expect notices(heard, "ann") == ["OK", "SLOW", "END 400"]
  } else {
    heard = run_replying(1000, reply, delay)
    expect notices(heard, "ann") == ["OK", "SLOW", "CUT {count_in_order(heard, "ann")}"]
  }
}

test "a subscriber that has read why it's cut off can't keep its connection by talking" {
  run_on_socket(1000, "SUBSCRIBE 1000 A", socket => {
    _ = tasks.sleep(1s)
    var reader = LineReader.new(2000)
    while socket.next_line(edit reader) {}

    start = Clock.monotonic()
    while Clock.monotonic() - start < 1h and Net.write(socket, "PING\n") is :sent {
      _ = tasks.sleep(5s)
    }

    expect 10m <= Clock.monotonic() - start <= 10m + 15s
  })
}

// Stalls in a warm-up
// -------------------

test "no stall in a warm-up is held against a subscriber, or uses up its time" {
  stall = each(3s, 25m)
  heard = run_after_stall(() => { _ = tasks.sleep(stall) })
  expect count_in_order(heard, "ann") == 1101
  expect notices(heard, "ann") == ["OK", "LIVE 1000000000", "END 1101"]
  expect time_of(heard, "LIVE") == stall.ms() and time_of(heard, "MSG 1101 ") == stall.ms() + 100
}

test "the operator's speed replaces a window's during its warm-up" {
  heard = run_after_stall(() => {
    _ = tasks.sleep(1s)
    olga = net.connect("127.0.0.1", port)
    olga.add("OPERATOR {token}\nSPEED 4\n".bytes)
    _ = tasks.sleep(1s)
  })

  expect time_of(heard, "LIVE") == 2000 and time_of(heard, "MSG 1101 ") == 2025
}

test "a subscriber that reads too slowly gets all of its warm-up, and is only then cut off" {
  steps: List<Step> = [
    dial(1),
    Step { action: :limit_reads(5000, 10) },
    send(0, "WINDOW 0 1000000000 99000000000 1 A\n"),
  ]
  heard = run(bulky_feed(3000, 1ms), [Client { name: "ann", steps }])
  expect notices(heard, "ann")
    == ["OK", "LIVE 1000000000", "SLOW", "CUT {count_in_order(heard, "ann")}", "(ended)"]
}

// Requests in a stall
// -------------------

test "an ADD is taken during a stall, however its line is split, and answered behind it" {
  ann = asking_in_stall([(900, "ADD Z\n{"x".repeat(200_000)}\nAD"), (100, "D B\nADD Y")])
  ann_later = Client { ..ann, steps: ann.steps + [send(100, "\n")] }
  expect all_but_a(run(feed_that_stalls(), [ann_later])) == [
    "OK",
    "UNKNOWN Z",
    "ADDED B 1000000001",
    "MSG 151 feed0 1200000000 B",
    "UNKNOWN Y",
    "MSG 152 feed0 9000000000 B",
    "END 152",
  ]
}

test "answers and seeks in a stall are announced in the order in which they happened" {
  ann = asking_in_stall([(1000, "ADD B\n"), (2000, "ADD B\n")])
  olga = operator_sending([(501, "SEEK 1000000000"), (2001, "SEEK 2"), (2501, "SEEK 8500000000")])
  lines = all_but_a(run(feed_that_stalls(), [ann, olga]))
  expect lines[..5] == [
    "OK",
    "SEEK 1000000000",
    "ADDED B 1500000001",
    "SEEK 8500000000",
    "ADDED B 9000000001",
  ]
  expect lines.size == 7 and lines[5].ends_with(" 9000000000 B") and lines[6].starts_with("END")
}

test "FULL comes in its turn too, after an earlier seek and before a later one" {
  ann = asking_in_stall([(1000, "ADD B\nADD Z\nADD A\n")])
  olga = operator_sending([(501, "SEEK 1000000000"), (1201, "SEEK 8500000000")])
  (heard, _) = tasks.all(
    () => run(feed_that_stalls(), [ann, olga]),
    () => {
      _ = tasks.sleep(100ms)
      runtime.simulate_memory_shortage(true)
    },
  )

  lines = all_but_a(heard)
  expect lines[..6]
    == ["OK", "SEEK 1000000000", "FULL B", "UNKNOWN Z", "ADDED A 1500000001", "SEEK 8500000000"]
  expect lines[6..] == ["END {count_in_order(heard, "ann")}"]
}

test "a subscriber that's being cut off is answered first" {
  heard = run(bulky_feed(1000, 1ms) + "9000000000 B\n", [asking_in_stall([(2000, "ADD B\n")])])
  expect notices(heard, "ann")
    == ["OK", "ADDED B 2000000001", "SLOW", "CUT {count_in_order(heard, "ann")}", "(ended)"]
}

test "a flood of requests in a stall is answered in order, and changes nothing for others" {
  set_time_limit(120s)
  requests = List.filled_by(10_000, i => "ADD Z{i}\nADD B\n").join("")
  bob = subscriber("bob", 1, "1 B")
  heard = run(feed_that_stalls(), [asking_in_stall([(2000, requests)]), bob])
  answers = notices(heard, "ann").filter(line => line.starts_with("UNK") or line.starts_with("ADD"))
  expect answers.size == 20_000
  for i, pair in answers.chunks(2).list() {
    expect pair[0] == "UNKNOWN Z{i}" and pair[1].starts_with("ADDED B ")
  }

  expect all_but_a(heard).last_items(2) == ["MSG 151 feed0 9000000000 B", "END 151"]
  expect timeline(heard, "bob") == timeline(run(feed_that_stalls(), [bob]), "bob")
}
