// Several subscribers at once that stall, lose their connections and resume, whatever the operator
// does.
import fake_net { Faults }
import net
import test_peers { Client, Step, send }
import ./peers {
  bulky_feed, dial, operator_sending, requesting, run_reacting, stalling_subscriber, take_lines,
}

with fake_net, net.Signal = peers.NoSignal {}, Env = peers.environment()

// A subscriber that checks each message, and reconnects whenever its connection ends.
type Follower {
  wants_b: Bool,  // If so, it asks for B on each new connection until it's answered.
  id: Text = "",
  times: List<Int> = [],  // Of the messages that it has had.
  a_count: Int = 0,
  b_start: Int? = none,
  has_asked_again: Bool = false,
  is_resuming: Bool = false,
  cut_count: Int = 0,
  has_ended: Bool = false,
}

fn Follower.hear(edit self, line: Str) -> List<Step> {
  match line.words().list() {
    ["OK", id] => {
      @id = id
      @is_resuming = false
    }
    ["MSG", sequence, _, time, "A", index, payload] => {
      expect index == "{@a_count}" and payload.size == 1000
      @a_count += 1
      @count_message(sequence, time)
    }
    ["MSG", sequence, _, time, "B"] if @wants_b => @count_message(sequence, time)
    ["ADDED", "B", start] if @wants_b => @b_start = @b_start else start.to_int()
    ["SLOW", _] => {}
    ["LIVE", time] => expect time == "{@times.size * 1_000_000}"
    ["CUT", sequence] => {
      expect sequence == "{@times.size}"
      @cut_count += 1
    }
    ["END", _] => @has_ended = true
    ["(ended)"] => return @reconnect()
    else => panic("the server sent {line}")
  }

  []
}

fn Follower.count_message(edit self, sequence: Str, time: Str) {
  @times.push(time.to_int() else panic("that's a timestamp"))
  expect sequence == "{@times.size}"
}

fn Follower.reconnect(edit self) -> List<Step> {
  @is_resuming = true
  var steps: List<Step> = [dial(0), send(0, "RESUME {@id} {@times.size}\n")]
  if @wants_b and @b_start is none {
    steps.push(send(0, "ADD B\n"))
    @has_asked_again = true
  }

  steps
}

type Gap = Int where 1 <= it <= 200
type Command = pause | resume | half_speed | top_speed

table command_line(command: Command) -> Str {
  :pause      => "PAUSE"
  :resume     => "RESUME"
  :half_speed => "SPEED 0.5"
  :top_speed  => "SPEED 1000000"
}

// Returns an operator that sends each command after its gap in milliseconds, and then resumes.
fn meddling_operator(commands: [(Gap, Command)]) -> Client {
  var script = List<(Int, Str)>(), at_ms = 100
  for (gap, command) in commands {
    at_ms += gap
    script.push((at_ms, command_line(command)))
  }

  operator_sending(script + [(at_ms + 1, "RESUME")])
}

// Runs an operator and followers on a choppy network, and returns the followers by name. Each one
// abandons its connection for a new one at any `:wake` in its steps.
fn run_followers(feed: Str, clients: [Client], wants_b: Bool) -> Map<Text, Follower> {
  var followers = Map<Text, Follower>()
  choppy = Faults { short_io_per_1000: 200, max_delay_ms: 5, hang_ups_per_1000: 0 }
  run_reacting(feed, clients, choppy, (event, input) => {
    var steps = List<Step>()
    if event.peer == "operator" { return steps }
    edit follower = followers.get_or_insert(event.peer, Follower { wants_b })
    for line in take_lines(event, edit input) { steps.append(follower.hear(line)) }

    // It may hold part of a line from the last connection.
    if event.kind is :opened { input.clear() }

    // Two resumes at once may arrive in either order, and the abandoned one could then take over.
    if event.kind is :timer and not follower.is_resuming { steps.append(follower.reconnect()) }
    steps
  })

  followers
}

// Expects three subscribers that make this request to get the first 700 messages of a bulky feed.
fn run_unreliable(request: Str, feed_size: Size, commands: [(Gap, Command)], break_ms: Gap) {
  // The flaky one reads slowly, so that it abandons its connection with messages on their way.
  flaky: List<Step> = [
    dial(1),
    Step { action: :limit_reads(5000, 10) },
    send(0, "{request}\n"),
    Step { after_ms: 100 + break_ms, action: :wake },
  ]
  clients: List<Client> = [
    requesting("prompt", 1, request),
    stalling_subscriber("stuck", 5000, request),
    Client { name: "flaky", steps: flaky },
    meddling_operator(commands),
  ]

  followers = run_followers(bulky_feed(feed_size, 1ms), clients, wants_b: false)
  expect followers.size == 3 and followers.all((_, each) => each.a_count == 700 and each.has_ended)
  expect followers.get("stuck")?.cut_count != 0
}

test "subscribers that stall and lose their connections get everything once, whatever the operator does" (
  commands: [(Gap, Command); 6],
  break_ms: Gap,
) {
  set_time_limit(120s)
  run_unreliable("SUBSCRIBE 1 A", 700, commands, break_ms)
}

test "windows that stall and lose their connections get everything once, and LIVE after the warm-up" (
  commands: [(Gap, Command); 6],
  break_ms: Gap,
) {
  set_time_limit(120s)

  // The network can hold all of this warm-up, so the stuck one's clock starts and it's cut off.
  run_unreliable("WINDOW 0 40000000 700000000 1 A", 750, commands, break_ms)
}

test "subscribers that add at once, stall and reconnect get all that they were promised, once" (
  commands: [(Gap, Command); 4],
  add_ms: [Gap; 3],
  break_ms: Gap,
) {
  set_time_limit(120s)
  var clients: List<Client> = [meddling_operator(commands)]
  for i, rate in [1 << 20, 5000, 500] {
    clients.push(Client {
      name: "{i}",
      steps: [
        dial(1),
        Step { action: :limit_reads(rate, 10) },
        send(0, "SUBSCRIBE 1 A\n"),
        send(add_ms[i], "ADD B\n"),
        Step { after_ms: 100 + break_ms, action: :wake },
      ],
    })
  }

  // A has a message at each millisecond, and B has one between each two.
  feed = bulky_feed(700, 1ms) + List.filled_by(699, i => "{i * 1_000_000 + 500_000} B\n").join("")
  followers = run_followers(feed, clients, wants_b: true)
  expect followers.size == 3
  for _, follower in followers {
    var start = follower.b_start else panic("it was never answered")

    // If the first answer was lost, B may have begun before the time that the second one gives.
    if follower.has_asked_again
        and follower.times.first_where(time => time % 1_000_000 != 0) is some(first) {
      start = min(start, first)
    }

    all_times = List.filled_by(1399, i => i * 500_000)
    expect follower.times == all_times.filter(time => time % 1_000_000 == 0 or time >= start)
  }
}
