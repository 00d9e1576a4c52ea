import runtime
import ./helpers { tape_of }

// Runs the clock task until the scene is over.
fn with_clock_task(scene: concurrent fn()) {
  tape = Frozen.of(tape_of(["0 A\n"]))
  tasks.cancel_when(scene, () => run(tape, BacklogLimits { warn: 0, max: 0 }))
}

// Subscribes, drops the holder as a connection does when it ends, and returns the id.
fn subscribe_and_leave() -> Text { copy subscribe(:everything, 1.0).seat.id }

test "subscriptions whose connections have ended don't pile up" with Calls = mailbox.new() {
  with_clock_task(() => {
    connected = subscribe(:everything, 1.0)
    ids = List.filled_by(10_001, _ => subscribe_and_leave())
    expect resume(ids[0], 0) fails ResumeError.unknown_subscription
    expect resume(ids[1], 0).seat.id == ids[1]
    expect pull(connected.seat) == :send(1, [0])
  })
}

test "a resume that there's no room for changes nothing, and works once someone has left" {
  now = Clock.monotonic()
  var replay = Replay(Frozen.of(tape_of(["0 A\n"])), BacklogLimits { warn: 0, max: 0 })
  ann = replay.subscribe("ann", :everything, 1.0, now)
  bob = replay.subscribe("bob", :everything, 1.0, now)

  // Bob and a crowd with later numbers take all of the room.
  runtime.simulate_memory_shortage(true)
  var room = Room(), number = bob.number
  while room.resize(number, :large) or room.resize(number, :usual) { number += 100 }

  expect answer(edit replay, edit room, :resume("ann", 0, :usual), now) is :full
  expect replay.pull(ann, now) == :send(1, [0])
  _ = answer(edit replay, edit room, :leave(bob), now)
  expect answer(edit replay, edit room, :resume("ann", 0, :usual), now) is :seated(_)
}

table Doing        | wakes_it: Bool {
  subscribing      | false
  resuming_another | false
  guessing_an_id   | false
  pulling          | false
  stalling         | false
  adding           | false
  commanding       | true
  taking_it_over   | true
}

test "a subscriber is woken by a command or a takeover, and by nothing else that others do"
    with Calls = mailbox.new() {
  doing = each(Doing.all)
  with_clock_task(() => {
    bystander = subscribe(:everything, 1.0)
    other = subscribe(:everything, 1.0)
    was_woken = changes_to(bystander.seat.id).watch(watch => {
      match doing {
        :subscribing => _ = subscribe_and_leave()
        :resuming_another => _ = resume(other.seat.id, 0)
        :guessing_an_id => expect resume("guess", 0) fails ResumeError.unknown_subscription
        :pulling => _ = pull(other.seat)
        :stalling => _ = judge_stall(other.seat)
        :adding => _ = add(other.seat, 0)
        :commanding => control(:pause)
        :taking_it_over => _ = resume(bystander.seat.id, 0)
      }

      watch.was_woken()
    })

    expect was_woken == doing.wakes_it
  })
}
