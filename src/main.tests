// These tests run the real main on a simulated disk, network and clock. The helpers come first, and
// then the tests by topic.
import runtime
import tasks
import server/scenarios {
  checkpoint, run_command, send_sigterm, wait, write_bytes, write_bytes_until,
}
import ./helpers { in_nanoseconds, small_day, small_day_from, token, without_id }

with scenarios

// Feeds, and servers that replay them
// -----------------------------------

const nyse = "1000000000 IBM a\n3000000000 IBM c\n3000000000 GE d\n"
const arca = "2000000000 GE b\n3000000000 IBM e\n11000000000 IBM f\n"

// Returns a feed whose first message fills a socket. If that isn't read, the backlog grows to each
// of these sizes in turn, every ten seconds.
fn feed_with_backlogs(backlogs: [Size]) -> Text {
  var feed = "0 A {"x".repeat(200_000)}\n", count = 0
  for i, backlog in backlogs {
    feed.add("{(i + 1) * 10_000_000_000} A\n".repeat(backlog - count))
    count = backlog
  }

  feed
}

fn with_tokens(tokens: Str, operands: [Str], files: [(Str, [u8])], scene: fn()) {
  options: List<Str> = ["OPERATOR_TOKENS={tokens}", "--listen", "127.0.0.1:8090"]
  scenarios.run(main, settings: options + operands, files: files, scene)
}

fn with_feeds(operands: [Str], files: [(Str, [u8])], scene: fn()) {
  with_tokens("olga:{token}", operands, files, scene)
}

fn with_server(scene: fn()) {
  with_feeds(["nyse", "arca"], [("nyse", nyse), ("arca", arca)], scene)
}

fn with_small_day(scene: fn()) {
  with_feeds(["a", "b"], [("a", small_day_from(["a"])), ("b", small_day_from(["b"]))], scene)
}

// The scene begins with Olga signed in, and the replay paused.
fn with_small_day_paused(scene: fn()) {
  with_small_day(() => {
    pause()
    scene()
  })
}

// What clients do, and what they expect
// -------------------------------------

// Sends text on the named connection, which stays open, and returns what arrives straight away.
fn exchange(connection: Str, text: Str) -> Text {
  write_bytes(connection, text, 100ms).bytes().utf8_lossy()
}

fn send(connection: Str, text: Str) -> Text { without_id(exchange(connection, text)) }

// Sends text, and returns what arrives up to the end of the next line that contains `awaited`.
fn send_until(connection: Str, text: Str, awaited: Str) -> Text {
  reply = write_bytes_until(connection, text, 60s, so_far => {
    so_far.bytes().contains(awaited) and so_far.bytes().ends_with("\n")
  })

  reply.bytes().utf8_lossy()
}

// Returns the id from a reply that begins with `OK ID`.
fn id_in(reply: Str) -> Text {
  reply.cut('\n').0.strip_prefix("OK ") else panic("{reply} came")
}

// Signs the operator in on the connection "olga", and pauses the replay.
fn pause() { _ = send("olga", "OPERATOR {token}\nPAUSE\n") }

// Subscribes to IBM at real-time speed, reads the first message, and returns the id.
fn subscribe_for_id(connection: Str) -> Text { id_in(exchange(connection, "SUBSCRIBE 1 IBM\n")) }

// Subscribes during a pause, so that the subscriber has stopped reading before its first message.
// Returns its id.
fn start_stalled(connection: Str) -> Text {
  pause()
  id = id_in(exchange(connection, "SUBSCRIBE 1 A\n"))
  _ = send("olga", "RESUME\n")
  id
}

// Returns the texts that someone might try who had nearly worked a secret out.
fn near_misses(secret: Str) -> List<Text> {
  var guesses: List<Text> = ["{secret}0", secret.upper_ascii()]
  for at in 1..secret.size { guesses += [secret[..at], secret[at..]] }

  for at in 0..secret.size {
    guesses.push("{secret[..at]}{if secret[at] == '0' { 1 } else { 0 }}{secret[at + 1..]}")
  }

  guesses
}

// Returns the small day's messages with these payloads, numbered from `first`, and then their END.
fn stream(first: Int, payloads: Str) -> Text {
  var text = "", sequence = first - 1
  for payload in payloads.words() {
    message = small_day.first_where(line => line.ends_with(payload)) else panic("it's in a feed")
    sequence += 1
    text.add(in_nanoseconds(["MSG {sequence} {message}"]))
  }

  "{text}END {sequence}\n"
}

// Expects these lines after a delay, and nothing sooner. An exchange has just taken 100 ms of it.
fn expect_after(connection: Str, delay: Duration, expected: [Str]) {
  expect write_bytes(connection, "", delay - 110ms).bytes().is_empty()
  expect write_bytes(connection, "", 20ms).bytes().utf8_lossy() == in_nanoseconds(expected)
}

fn expect_prompt_shutdown() {
  since = checkpoint()
  send_sigterm()
  expect since.exit_codes() == [0] and checkpoint().at - since.at < 1000
}

// Starting up
// -----------

test "the server doesn't start without good feeds and options" {
  (operands, exit_code, complaint) = each(
    ("bad", 1, "line 2 of"),
    ("empty", 1, "no messages"),
    ("absent", 1, "absent"),
    ("", 2, "FEED"),
    ("--max-backlog -1 bad", 2, "--max-backlog"),
    ("--max-backlog 5 --warn-backlog 6 bad", 2, "--warn-backlog is above"),
  )
  scenarios.run(main, autostart: false, files: [("bad", "1 A\nB\n"), ("empty", "")], () => {
    outcome = run_command("--listen 127.0.0.1:8090 {operands}")
    expect outcome.exit_code == exit_code and outcome.stderr.contains(complaint)
  })
}

test "the server doesn't start if a CR is anywhere but at the end of a line" {
  (feed, line_number) = each(
    ("1 A x\r2 A y\r3 B z\r", 1),
    ("1 A x\n2 A y\rz\n", 2),
    ("1 A x\r\r\n", 1),
    ("1 A x\n\r\r\n", 2),
  )
  scenarios.run(main, autostart: false, files: [("f", feed)], () => {
    outcome = run_command("--listen 127.0.0.1:8090 f")
    expect outcome.exit_code == 1 and outcome.stderr.contains("line {line_number} of f ")
  })
}

test "the server doesn't start if a feed begins with a byte-order mark" {
  scenarios.run(main, autostart: false, files: [("f", "\u{feff}1 A x\n")], () => {
    outcome = run_command("--listen 127.0.0.1:8090 f")
    expect outcome.exit_code == 1 and outcome.stderr.contains("line 1 of f ")
  })
}

test "a server that can't listen says so by its exit code" {
  with_server(() => {
    expect run_command("--listen 127.0.0.1:8090 nyse").exit_code == 1
  })
}

// Merging the feeds
// -----------------

test "a subscriber gets its instruments in order, with ties in the order of the command line" {
  with_server(() => {
    expect send("ann", "SUBSCRIBE 1000 IBM\n") == """
      OK
      MSG 1 nyse 1000000000 IBM a
      MSG 2 nyse 3000000000 IBM c
      MSG 3 arca 3000000000 IBM e
      MSG 4 arca 11000000000 IBM f
      END 4

      """
  })
}

test "a payload is passed on untouched, whatever its bytes other than CR and LF" {
  bytes = List.filled_by(256, i => u8(i)).filter(byte => byte is not '\n' | '\r')
  line = concat(["007 Zürich  ", bytes, " \t "])
  with_feeds(["feed"], [("feed", concat([line, "\r\n"]))], () => {
    reply = write_bytes("ann", "SUBSCRIBE 1 Zürich\r\n", 100ms)
    expect reply.bytes().cut('\n').1 == concat(["MSG 1 feed ", line, "\nEND 1\n"])
  })
}

test "a line may end with one CR, before its LF or the end of the file" {
  with_feeds(["f"], [("f", "1 A x\r\n\r\n2 A y\r")], () => {
    expect send("ann", "SUBSCRIBE 1 A\n") == "OK\nMSG 1 f 1 A x\nMSG 2 f 2 A y\nEND 2\n"
  })
}

test "a folder stands for its own visible files, in order of name" {
  files: List<(Str, [u8])> = [
    ("day/b c", "1 X\n"),
    ("day/a", "1 X\n"),
    ("day/.notes", "not a feed"),
    ("day/old/a", "not a feed"),
    ("more/first", "1 X\n"),
  ]
  with_feeds(["more/first", "day"], files, () => {
    expect send("ann", "SUBSCRIBE 1 *\n")
      == "OK\nMSG 1 first 1 X\nMSG 2 a 1 X\nMSG 3 b%20c 1 X\nEND 3\n"
  })
}

test "every feed that's named is replayed, even twice or beside an editor's copy" {
  files: List<(Str, [u8])> = [("x/f", "1 A x\n"), ("x/f~", "1 A x\n"), ("y/f", "1 A y\n")]
  with_feeds(["y/f", "x", "y/f"], files, () => {
    expect send("ann", "SUBSCRIBE 1 A\n")
      == "OK\nMSG 1 f 1 A y\nMSG 2 f 1 A x\nMSG 3 f~ 1 A x\nMSG 4 f 1 A y\nEND 4\n"
  })
}

test "a stray early timestamp starts the day, and a window or a seek gets past it" {
  feed = "34200000000000 A x\n0 HB\n34200001000000 A TRADE 23"
  rest = "MSG 1 f 34200000000000 A x\nMSG 2 f 34200001000000 A TRADE 23\nEND 2\n"
  with_feeds(["f"], [("f", feed)], () => {
    expect send("ann", "SUBSCRIBE 1 A\n") == "OK\n"
    expect write_bytes("ann", "", 1s).bytes().is_empty()
    expect send("bob", "WINDOW 0 34200000000000 34201000000000 1 A\n")
      == "OK\nLIVE 34200000000000\n{rest}"
    expect send("olga", "OPERATOR {token}\nSEEK 34200000000000\n") == "OK\nOK\n"
    expect send("ann", "") == "SEEK 34200000000000\n{rest}"
  })
}

// First lines, and quiet connections
// ----------------------------------

test "a subscriber may pick thousands of instruments whose names are nearly alike" {
  names = List.filled_by(9000, i => "OPTION.IBM.2027-03-19.CALL.{i}")
  picked = List.filled_by(3000, i => names[3 * i])
  with_feeds(["feed"], [("feed", names.map(name => "5 {name}\n").join(""))], () => {
    expected = List.filled_by(3000, i => "MSG {i + 1} feed 5 {picked[i]}\n").join("")
    reply = send_until("ann", "SUBSCRIBE 1 {picked.reversed().join(" ")}\n", "END")
    expect without_id(reply) == "OK\n{expected}END 3000\n"
  })
}

test "a bad request is refused, and its connection is closed" {
  (request, reason) = each(
    ("HELLO", "bad request"),
    ("", "bad request"),
    ("PAUSE", "bad request"),
    ("POST / HTTP/1.1\r\nHost: x\r\n\r\nSUBSCRIBE 1 IBM", "bad request"),
    ("RESUME 00 -1", "bad request"),
    ("RESUME 00 0", "unknown subscription"),
    ("OPERATOR", "bad request"),
    ("OPERATOR {token[..15]}F\nPAUSE", "wrong token"),
    ("OPERATOR {token} HTTP/1.1", "wrong token"),
    ("SUBSCRIBE 1", "bad request"),
    ("SUBSCRIBE 0 IBM", "bad request"),
    ("SUBSCRIBE 20x A", "bad request"),
    ("SUBSCRIBE 1,5 A", "bad request"),
    ("subscribe 1 A", "bad request"),
    ("SUBSCRIBE 1 IBM IMB", "unknown instrument IMB"),
    ("WINDOW 20000000000 10000000000 40000000000 1 IBM", "bad request"),
    ("WINDOW 0 30000000000 20000000000 1 IBM", "bad request"),
    ("WINDOW 0 0 40000000000 1", "bad request"),
    ("WINDOW 0 0 40000000000 1 Z", "unknown instrument Z"),
    ("WINDOW 2 1 3 1 Z", "bad request"),
    ("WINDOW 1 2 3 0 Z", "bad request"),
    ("WINDOW -1 2 3 1 IBM", "bad request"),
    ("WINDOW 1 2s 3 1 IBM", "bad request"),
    ("WINDOW 1 2 9223372036854775808 1 IBM", "bad request"),
  )
  with_server(() => {
    reply = write_bytes("ann", "{request}\n", 1s)
    expect reply.bytes() == "ERROR {reason}\n" and reply.is_closed()
    expect send("bob", "SUBSCRIBE 1 IBM\n") == "OK\nMSG 1 nyse 1000000000 IBM a\n"
  })
}

test "a first line that isn't UTF-8 is a bad request" {
  with_server(() => {
    reply = write_bytes("ann", concat(["SUBSCRIBE 1 ", [0xff], "\n"]), 1s)
    expect reply.bytes() == "ERROR bad request\n" and reply.is_closed()
  })
}

test "a first line may have up to 1 MiB" {
  with_server(() => {
    request = "SUBSCRIBE 1 GE".pad_end(1 << 20)
    expect send("ann", "{request}\n") == "OK\n"
    expect send("bob", "{request} \n") == "ERROR the line is too long\n"
  })
}

test "a first line has to come within a minute" {
  with_server(() => {
    for name in ["ann", "silent", "dawdler"] { _ = send(name, "") }

    wait(30s)
    _ = send("dawdler", "SUBSCRIBE")
    wait(29s)
    expect send("ann", "SUBSCRIBE 0.001 GE\n") == "OK\n"
    expect not write_bytes("dawdler", " 1", 100ms).is_closed()
    wait(2s)
    for name in ["silent", "dawdler"] {
      reply = write_bytes(name, "", 100ms)
      expect reply.bytes().is_empty() and reply.is_closed()
    }

    expect not write_bytes("ann", "", 100ms).is_closed()
  })
}

test "an operator and a subscriber may both be quiet for a week" {
  with_server(() => {
    // The operator falls silent either between commands or in the middle of one.
    (start, rest) = each(("", "RESUME\n"), ("RES", "UME\n"))
    expect send("olga", "OPERATOR {token}\nPAUSE\n{start}") == "OK\nOK\n"
    expect send("ann", "SUBSCRIBE 1 IBM\n") == "OK\n"
    wait(7 * 24h)
    expect send("olga", rest) == "OK\n"
    expect send("ann", "") == "MSG 1 nyse 1000000000 IBM a\n"
  })
}

// Operators and their tokens
// --------------------------

test "an operator's commands are logged, and a mistyped one changes nothing" {
  with_server(() => {
    since = checkpoint()
    expect send("olga", "OPERATOR {token}\nSPEED 0\nPAUSE now\nSEEK -1\n")
      == "OK\n" + "ERROR bad command\n".repeat(3)
    expect since.log_lines().is_empty()
    expect send("olga", "PAUSE\nSPEED 2.5\nSEEK 7\nRESUME\n") == "OK\n".repeat(4)
    expect since.log_lines() == [
      `info: paused operator="olga"`,
      `info: changed speed operator="olga" speed=2.500`,
      `info: moved the replay operator="olga" to=7`,
      `info: resumed operator="olga"`,
    ]
  })
}

test "an operator's later lines may have up to 256 bytes" {
  with_server(() => {
    command = "PAUSE".pad_end(256)
    expect send("olga", "OPERATOR {token}\n{command}\n") == "OK\nOK\n"
    reply = write_bytes("olga", "{command} \n", 1s)
    expect reply.bytes() == "ERROR the line is too long\n" and reply.is_closed()
  })
}

test "a command that a subscriber sends is ignored" {
  with_server(() => {
    expect send("ann", "SUBSCRIBE 1 GE\nPAUSE\n") == "OK\n"
    expect send_until("ann", "PAUSE\n", "END").ends_with("END 2\n")
  })
}

test "a token is the rest of the line, and the spaces inside it have to match" {
  (request, reply) = each(
    ("OPERATOR correct horse battery staple", "OK\nOK\n"),
    ("OPERATOR correct horse battery staple ", "OK\nOK\n"),
    ("OPERATOR  correct horse battery staple", "OK\nOK\n"),
    ("OPERATOR correct horse", "ERROR wrong token\n"),
    ("OPERATOR correct  horse battery staple", "ERROR wrong token\n"),
    ("OPERATOR", "ERROR bad request\n"),
    ("OPERATOR  ", "ERROR bad request\n"),
  )
  phrase = "correct horse battery staple"
  with_tokens("olga:{phrase}", ["nyse"], [("nyse", nyse)], () => {
    since = checkpoint()
    expect send("olga", "{request}\nPAUSE\n") == reply
    for word in phrase.words() { expect not since.was_logged(word) }
  })
}

test "a token may be as long as the server allows, or look like HTTP" {
  secret = each("a b".pad_end(16_384, 'c'), "/index HTTP/1.1")
  with_tokens("olga:{secret}", ["nyse"], [("nyse", nyse)], () => {
    expect send("olga", "OPERATOR {secret}\n") == "OK\n"
  })
}

test "each of several operators signs in, and is named in the log" {
  with_tokens("olga:first-long-secret,ivan:second-long-secret", ["f"], [("f", "0 A x\n")], () => {
    since = checkpoint()
    expect send("olga", "OPERATOR first-long-secret\n") == "OK\n"
    expect send("ivan", "OPERATOR second-long-secret\n") == "OK\n"
    expect send("olga", "PAUSE\n") == "OK\n"
    expect send("ann", "SUBSCRIBE 1 A\n") == "OK\n"
    expect send("ivan", "resume\n") == "ERROR bad command\n" and send("ann", "") == ""
    expect send("ivan", "RESUME\n") == "OK\n"
    expect send("ann", "") == "MSG 1 f 0 A x\nEND 1\n"
    expect since.was_logged(`paused operator="olga"`)
    expect since.was_logged(`resumed operator="ivan"`)
  })
}

test "without tokens, nobody is an operator" {
  scenarios.run(
    main,
    settings: ["--listen", "127.0.0.1:8090", "nyse"],
    files: [("nyse", nyse)],
    () => {
      expect send("olga", "OPERATOR {token}\n") == "ERROR wrong token\n"
    },
  )
}

test "a near miss at an id or a token is refused like any other guess, and disturbs nobody" {
  with_server(() => {
    pause()
    id = subscribe_for_id("ann")
    since = checkpoint()
    for i, guess in near_misses(id) {
      for sequence in [0, 9] {
        expect exchange("id-{i}-{sequence}", "RESUME {guess} {sequence}\n")
          == "ERROR unknown subscription\n"
      }
    }

    for i, guess in near_misses(token).filter(guess => guess.size >= 16) {
      expect exchange("token-{i}", "OPERATOR {guess}\nRESUME\n") == "ERROR wrong token\n"
    }

    expect not since.was_logged(id[1..31]) and not since.was_logged(token[1..15])
    expect send("ann", "") == ""
    expect send("olga", "RESUME\n") == "OK\n" and send("ann", "") == "MSG 1 nyse 1000000000 IBM a\n"
  })
}

// Subscribers that fall behind
// ----------------------------

test "the limits come from the command line, and a slow subscriber is logged" {
  feed = List.filled_by(40, i => "{i * 1_000_000_000} A {"x".repeat(100_000)}\n").join("")
  with_feeds(["--max-backlog", "20", "feed"], [("feed", feed)], () => {
    _ = send("ann", "SUBSCRIBE 1 A\n")
    since = checkpoint()
    wait(30s)
    expect since.log_lines() == [
      `warn: warned a slow subscriber connection=1 backlog=3`,
      `warn: cut off a slow subscriber connection=1 backlog=21`,
    ]
    expect send("ann", "").ends_with("x\nSLOW 3\nCUT 2\n")
  })
}

test "each time that a subscriber falls behind is logged" {
  feed = List.filled_by(60, i => "{i * 1_000_000_000} A {"x".repeat(100_000)}\n").join("")
  with_feeds(["--max-backlog", "20", "feed"], [("feed", feed)], () => {
    _ = send("ann", "SUBSCRIBE 1 A\n")
    since = checkpoint()
    wait(10s)
    expect send("ann", "").count("SLOW") == 1
    wait(30s)
    expect since.log_lines() == [
      `warn: warned a slow subscriber connection=1 backlog=3`,
      `warn: warned a slow subscriber connection=1 backlog=3`,
      `warn: cut off a slow subscriber connection=1 backlog=21`,
    ]
  })
}

test "a backlog may reach the limits that README.md gives, but not pass them" {
  set_time_limit(120s)
  (options, warn, limit) = each(
    ("", 10_000, 100_000),
    ("--max-backlog 59", 5, 59),
    ("--max-backlog 59 --warn-backlog 40", 40, 59),
  )
  feed = feed_with_backlogs([warn, warn + 1, limit, limit + 1])
  with_feeds(options.words().list() + ["feed"], [("feed", feed)], () => {
    _ = start_stalled("ann")
    since = checkpoint()
    warning = "warn: warned a slow subscriber connection=1 backlog={warn + 1}"
    cut = "warn: cut off a slow subscriber connection=1 backlog={limit + 1}"
    wait(35s)
    expect since.log_lines() == [warning]
    wait(10s)
    expect since.log_lines() == [warning, cut]
    expect send("ann", "").ends_with("x\nSLOW {warn + 1}\nCUT 1\n")
  })
}

test "a stalled subscriber is judged every tenth of a second, however much has become due" {
  set_time_limit(120s)
  with_feeds(["feed"], [("feed", feed_with_backlogs([10_001, 100_001]))], () => {
    _ = start_stalled("ann")  // This returns a tenth of a second into the replay.
    since = checkpoint()
    for event in ["warned", "cut off"] {
      wait(9800ms)
      expect not since.was_logged(event)
      wait(200ms)
      expect since.was_logged(event)
    }
  })
}

test "a subscriber that's within the limit may stop reading for a week" {
  with_feeds(["feed"], [("feed", feed_with_backlogs([1]))], () => {
    _ = start_stalled("ann")
    wait(7 * 24h)
    expect send("ann", "").ends_with("x\nMSG 2 feed 10000000000 A\nEND 2\n")
  })
}

// Resuming
// --------

test "a resume takes over from a connection that's still open, and its id isn't logged" {
  with_server(() => {
    since = checkpoint()
    id = subscribe_for_id("old")
    expect send("ahead", "RESUME {id} 2\n") == "ERROR that sequence number hasn't been sent\n"
    expect exchange("new", "RESUME {id} 0\n") == "OK {id}\nMSG 1 nyse 1000000000 IBM a\n"
    reply = write_bytes("old", "", 100ms)
    expect reply.bytes() == "ERROR resumed on another connection\n" and reply.is_closed()
    expect since.was_logged("a subscriber connected") and not since.was_logged(id)
  })
}

test "a resume takes over from a connection that's stalled, which is closed in the end" {
  with_feeds(["feed"], [("feed", feed_with_backlogs([1]))], () => {
    id = start_stalled("old")
    wait(15s)
    expect exchange("new", "RESUME {id} 1\n") == "OK {id}\nMSG 2 feed 10000000000 A\nEND 2\n"
    wait(11m)
    reply = write_bytes("old", "", 100ms)
    expect reply.is_closed() and not reply.bytes().has('\n')
  })
}

test "a subscriber can resume from far into the day" {
  with_feeds(["feed"], [("feed", "0 IBM\n".repeat(70_000) + "0 IBM last\n")], () => {
    id = id_in(send_until("old", "SUBSCRIBE 1 IBM\n", "END"))
    expect send("new", "RESUME {id} 70000\n") == "OK\nMSG 70001 feed 0 IBM last\nEND 70001\n"
  })
}

test "every digit of an id varies" {
  with_server(() => {
    ids = List.filled_by(40, i => subscribe_for_id("client-{i}"))
    expect Set.of(ids).size == 40 and ids.all(id => id.size == 32)
    for at in 0..32 { expect Set.of(ids.map(id => id[at])).size >= 8 }
  })
}

test "commands reach a subscriber that's away" {
  with_server(() => {
    id = subscribe_for_id("ann")
    scenarios.close("ann")
    _ = send("olga", "OPERATOR {token}\nPAUSE\nSPEED 1000\nSEEK 4000000000\n")
    expect send("ann", "RESUME {id} 1\n") == "OK\nSEEK 4000000000\n"
    _ = send("olga", "RESUME\n")
    expect send("ann", "") == "MSG 2 arca 11000000000 IBM f\nEND 2\n"
  })
}

test "of several clients that resume at once, exactly one gets the rest of the stream" {
  with_server(() => {
    id = subscribe_for_id("ann")
    replies = simulate(only: [], () => {
      tasks.map_index(3, i => without_id(send_until("client-{i}", "RESUME {id} 1\n", "END")))
    })

    expect replies.count(reply => reply == "OK\nERROR resumed on another connection\n") == 2
    expect replies.count(reply => reply.ends_with("MSG 4 arca 11000000000 IBM f\nEND 4\n")) == 1
  })
}

// Windows
// -------

const rehearsal = "WINDOW 0 30s 40s 2 A"
const warm_up: List<Str> = ["MSG 1 a 10s A a1", "LIVE 30s"]
const opening: List<Str> = ["MSG 2 a 30s A a2", "MSG 3 b 30s A a3"]
const ending: List<Str> = ["MSG 4 a 32s A a4", "END 4"]

test "a window's warm-up comes at once, and the rest at its speed" {
  with_small_day(() => {
    expect send("ann", in_nanoseconds([rehearsal])) == "OK\n" + in_nanoseconds(warm_up + opening)
    expect_after("ann", 1s, ending)
    wait(1m)
    expect send("ann", "") == ""
  })
}

test "a window may be all warm-up, have none, or be empty" {
  with_small_day(() => {
    expect send("ann", in_nanoseconds(["WINDOW 20s 40s 40s 0.001 *"])) == in_nanoseconds([
      "OK",
      "MSG 1 a 20s B b1",
      "MSG 2 a 30s A a2",
      "MSG 3 b 30s A a3",
      "MSG 4 a 32s A a4",
      "MSG 5 b 34s B b2",
      "LIVE 40s",
      "END 5",
    ])
    expect send("bob", in_nanoseconds(["WINDOW 40s 40s 41s 1 *"]))
      == in_nanoseconds(["OK", "LIVE 40s", "MSG 1 a 40s A a5", "END 1"])
    expect send("cat", in_nanoseconds(["WINDOW 0 0 10s 1 A"]))
      == in_nanoseconds(["OK", "LIVE 10s", "END 0"])
  })
}

test "a pause holds a window's clock, but not its warm-up or LIVE" {
  with_small_day(() => {
    pause()
    expect send("ann", in_nanoseconds([rehearsal])) == "OK\n" + in_nanoseconds(warm_up)
    expect write_bytes("ann", "", 5s).bytes().is_empty()
    (_, heard) = tasks.all(() => send("olga", "SPEED 1\nRESUME\n"), () => send("ann", ""))
    expect heard == in_nanoseconds(opening)
    expect_after("ann", 2s, ending)
  })
}

test "a seek repeats as much of a window as is left, and never widens it" {
  with_small_day(() => {
    _ = send("olga", "OPERATOR {token}\n")
    for last in [0, 5] {
      heard = if last == 0 {
        send("ann", in_nanoseconds(["WINDOW 20s 32s 40s 1000 *"]))
      } else {
        _ = send("olga", "SEEK 0\n")
        send("ann", "")
      }

      expect heard == in_nanoseconds([
        if last == 0 { "OK" } else { "SEEK 20s" },
        "MSG {last + 1} a 20s B b1",
        "MSG {last + 2} a 30s A a2",
        "MSG {last + 3} b 30s A a3",
        "LIVE 32s",
        "MSG {last + 4} a 32s A a4",
        "MSG {last + 5} b 34s B b2",
        "END {last + 5}",
      ])
    }

    _ = send("olga", in_nanoseconds(["SEEK 33s"]))
    expect send("ann", "")
      == in_nanoseconds(["SEEK 33s", "LIVE 33s", "MSG 11 b 34s B b2", "END 11"])
    _ = send("olga", in_nanoseconds(["SEEK 40s"]))
    expect send("ann", "") == in_nanoseconds(["SEEK 40s", "LIVE 40s", "END 11"])
  })
}

test "a resume keeps its window, and gets LIVE again unless it was past the warm-up" {
  with_small_day(() => {
    id = id_in(send_until("ann", in_nanoseconds([rehearsal]), "END"))
    expect exchange("bob", "RESUME {id} 2\n") == "OK {id}\n" + in_nanoseconds(opening[1..])
    expect_after("bob", 1s, ending)
    expect exchange("cat", "RESUME {id} 1\n")
      == "OK {id}\n" + in_nanoseconds(warm_up[1..] + opening)
    expect_after("cat", 1s, ending)
    expect exchange("dan", "RESUME {id} 0\n") == "OK {id}\n" + in_nanoseconds(warm_up + opening)
    expect_after("dan", 1s, ending)
  })
}

// Adding an instrument
// --------------------

test "an added instrument is numbered with the others, and only for the subscriber that added it" {
  with_small_day_paused(() => {
    expect send("ann", "SUBSCRIBE 1000 A\nADD B\n") == in_nanoseconds(["OK", "ADDED B 10s"])
    expect send("bob", "SUBSCRIBE 1000 A\n") == "OK\n"
    _ = send("olga", "RESUME\n")
    expect send("ann", "") == stream(1, "a1 b1 a2 a3 a4 b2 a5")
    expect send("bob", "") == stream(1, "a1 a2 a3 a4 a5")
  })
}

test "an instrument is added from where a seek landed, and the next seek brings all of it" {
  with_small_day_paused(() => {
    _ = send("ann", "SUBSCRIBE 1000 A\n")
    _ = send("olga", in_nanoseconds(["SEEK 25s"]))
    expect send("ann", "") == in_nanoseconds(["SEEK 25s"])
    expect send("ann", "ADD B\n") == in_nanoseconds(["ADDED B 25s"])
    _ = send("olga", "RESUME\n")
    expect send("ann", "") == stream(1, "a2 a3 a4 b2 a5")
    _ = send("olga", "SEEK 0\n")
    expect send("ann", "") == in_nanoseconds(["SEEK 10s"]) + stream(6, "a1 b1 a2 a3 a4 b2 a5")
  })
}

test "a window's times apply to an added instrument, which has a warm-up only after a seek" {
  with_small_day_paused(() => {
    expect send("ann", in_nanoseconds(["WINDOW 0 30s 40s 1000 B"]))
      == in_nanoseconds(["OK", "MSG 1 a 20s B b1", "LIVE 30s"])
    expect send("ann", "ADD A\n") == in_nanoseconds(["ADDED A 30s"])
    _ = send("olga", "RESUME\n")
    expect send("ann", "") == stream(2, "a2 a3 a4 b2")
    _ = send("olga", "SEEK 0\n")
    expect send("ann", "")
      == in_nanoseconds(["SEEK 10s", "MSG 6 a 10s A a1", "MSG 7 a 20s B b1", "LIVE 30s"])
        + stream(8, "a2 a3 a4 b2")
  })
}

test "each request is answered in turn, and any other line is ignored" {
  with_small_day_paused(() => {
    _ = send("ann", "SUBSCRIBE 1000 A\n")
    expect send("ann", "ADD Z\nADD *\nADD\nADD A B\nHELLO\n{"x".repeat(100_000)}\nADD A\n")
      == in_nanoseconds(["UNKNOWN Z", "UNKNOWN *", "ADDED A 10s"])
    expect write_bytes("ann", concat(["ADD ", [0xff], "\n"]), 100ms).bytes()
      == concat(["UNKNOWN ", [0xff], "\n"])
    _ = send("olga", "RESUME\n")
    expect send("ann", "") == stream(1, "a1 a2 a3 a4 a5")
  })
}

test "a subscriber to everything has whatever it adds, and may take a week over the line" {
  with_small_day_paused(() => {
    expect send("ann", "SUBSCRIBE 1000 *\nAD") == "OK\n"
    wait(7 * 24h)
    expect send("ann", "D B\n") == in_nanoseconds(["ADDED B 10s"])
    _ = send("olga", "RESUME\n")
    expect send("ann", "") == stream(1, "a1 b1 a2 a3 a4 b2 a5")
  })
}

test "an added instrument stays on another connection, which may add one with its first line" {
  with_small_day(() => {
    id = id_in(exchange("ann", "SUBSCRIBE 10 A\n"))
    wait(1400ms)
    answer = send_until("ann", "ADD B\n", "END").lines()[0]
    expect answer.starts_with("ADDED B 25")
    expect without_id(send_until("bob", "RESUME {id} 0\n", "END"))
      == "OK\n" + stream(1, "a1 a2 a3 a4 b2 a5")
    expect without_id(send_until("cat", "RESUME {id} 0\nADD B\n", "END"))
      == "OK\n{answer}\n" + stream(1, "a1 a2 a3 a4 b2 a5")
  })
}

test "a SEEK that a resume repeats doesn't bring all of an added instrument, but a new one does" {
  with_feeds(["f"], [("f", "10 A a1\n20 B b1\n30 A a2\n")], () => {
    pause()
    id = id_in(exchange("ann", "SUBSCRIBE 1 A\n"))
    _ = send("olga", "SEEK 15\nRESUME\n")
    expect send("ann", "") == "SEEK 15\nMSG 1 f 30 A a2\nEND 1\n"
    expect send("ann", "ADD B\n").words().list() is ["ADDED", "B", start, "END", "1"]
      and start.to_int() is some(time)
      and time > 30
    expect exchange("bob", "RESUME {id} 0\n") == "OK {id}\nSEEK 15\nMSG 1 f 30 A a2\nEND 1\n"
    _ = send("olga", "SEEK 15\n")
    expect send("bob", "") == "SEEK 15\nMSG 2 f 20 B b1\nMSG 3 f 30 A a2\nEND 3\n"
  })
}

test "an ADD on a connection that has been taken over changes nothing" {
  with_feeds(["feed"], [("feed", feed_with_backlogs([1]) + "20000000000 B\n")], () => {
    id = start_stalled("old")
    expect send("new", "RESUME {id} 1\n") == "OK\n"
    expect send_until("old", "ADD B\nADD Z\n", "ERROR")
      .ends_with("x\nERROR resumed on another connection\n")
    wait(1m)
    expect send("new", "") == "MSG 2 feed 10000000000 A\nEND 2\n"
  })
}

// When memory is short
// --------------------

type Happening = add_a | add_b | add_z | memory_fills | memory_empties | seek

test "however short memory is, each ADD gets its answer and the stream carries on" (
  happenings: [Happening; 8],
) {
  set_time_limit(120s)
  with_small_day_paused(() => {
    _ = send("ann", "SUBSCRIBE 1000 A\n")
    var is_short = false, has_b = false
    for happening in happenings {
      match happening {
        :add_a => expect send("ann", "ADD A\n") == in_nanoseconds(["ADDED A 10s"])
        :add_b => {
          has_b = has_b or not is_short
          expect send("ann", "ADD B\n")
            == in_nanoseconds([if has_b { "ADDED B 10s" } else { "FULL B" }])
        }
        :add_z => expect send("ann", "ADD Z\n") == "UNKNOWN Z\n"
        :memory_fills | :memory_empties => {
          is_short = happening is :memory_fills
          runtime.simulate_memory_shortage(is_short)
        }
        :seek => {
          _ = send("olga", "SEEK 0\n")
          expect send("ann", "") == in_nanoseconds(["SEEK 10s"])
        }
      }
    }

    _ = send("olga", "RESUME\n")
    expect send("ann", "")
      == stream(1, if has_b { "a1 b1 a2 a3 a4 b2 a5" } else { "a1 a2 a3 a4 a5" })
  })
}

test "FULL isn't followed by another END" {
  with_small_day(() => {
    _ = send_until("ann", "SUBSCRIBE 1000 A\n", "END")
    runtime.simulate_memory_shortage(true)
    expect send("ann", "ADD B\n") == "FULL B\n"
  })
}

test "when memory is short, a new subscription is refused before a resume is" {
  with_server(() => {
    id = subscribe_for_id("ann")
    runtime.simulate_memory_shortage(true)
    reply = write_bytes("bob", "{each("SUBSCRIBE", "WINDOW 0 0 0")} 1 IBM\n", 1s)
    expect reply.bytes() == "ERROR the server is full\n" and reply.is_closed()
    expect send("cat", "RESUME {id} 0\n") == "OK\nMSG 1 nyse 1000000000 IBM a\n"
  })
}

// Shutting down
// -------------

test "a shutdown tells subscribers, and doesn't wait for their replays" {
  with_server(() => {
    expect send("ann", "SUBSCRIBE 0.001 GE\n") == "OK\n"
    expect_prompt_shutdown()
    expect send("ann", "") == "ERROR the server is stopping\n"
  })
}

test "a shutdown doesn't wait for a subscriber that has had its last line" {
  with_server(() => {
    id = subscribe_for_id("old")
    expect send("new", "RESUME {id} 1\n") == "OK\n"
    expect_prompt_shutdown()
    expect send("old", "") == "ERROR resumed on another connection\n"
  })
}

test "a shutdown tells an operator" {
  with_server(() => {
    expect send("olga", "OPERATOR {token}\nPAUSE\n") == "OK\nOK\n"
    send_sigterm()
    expect send("olga", "") == "ERROR the server is stopping\n"
  })
}

test "a shutdown tells a subscriber that's partway through a request" {
  with_small_day_paused(() => {
    _ = send("ann", "SUBSCRIBE 1 A\n")
    expect send("ann", "ADD B\nADD") == in_nanoseconds(["ADDED B 10s"])
    expect_prompt_shutdown()
    expect send("ann", "") == "ERROR the server is stopping\n"
  })
}

test "a shutdown doesn't pass off its goodbye as the rest of a message" {
  with_feeds(["feed"], [("feed", "0 A\n1000000000 A {"x".repeat(200_000)}\n")], () => {
    _ = send("ann", "SUBSCRIBE 1 A\n")
    wait(2s)
    since = checkpoint()
    send_sigterm()
    expect since.exit_codes() == [0]
    expect not send("ann", "").contains("\n")
  })
}

test "a shutdown lets a subscriber finish its message, and doesn't wait for its backlog" {
  with_feeds(["feed"], [("feed", feed_with_backlogs([5000]))], () => {
    _ = start_stalled("ann")
    wait(15s)
    (_, heard) = tasks.all(
      () => send_sigterm(),
      () => {
        _ = tasks.sleep(100ms)
        send("ann", "")
      },
    )

    expect heard.ends_with("x\nERROR the server is stopping\n")
  })
}
