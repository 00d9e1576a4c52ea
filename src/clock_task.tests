import runtime
import ./helpers { tape_of }
import ./room { Room }

with Calls = mailbox.new(), Shares = Room()

// Runs the clock task until the scene is over.
fn with_clock_task(scene: concurrent fn()) {
  tape = Frozen.of(tape_of(["0 A\n"]))
  tasks.cancel_when(scene, () => run(tape, BacklogLimits { warn: 0, max: 0 }))
}

fn subscribe_to_all() -> Holder { subscribe(:everything, 1.0, none, :usual) }

fn resume_from_start(id: Str) -> Holder { resume(id, 0, :usual) }

// Subscribes, drops the holder as a connection does when it ends, and returns the id.
fn subscribe_and_leave() -> Text { copy subscribe_to_all().seat.id }

test "subscriptions whose connections have ended don't pile up" {
  with_clock_task(() => {
    connected = subscribe_to_all()
    ids = List.filled_by(10_001, _ => subscribe_and_leave())
    expect resume_from_start(ids[0]) fails ResumeError.unknown_subscription
    expect resume_from_start(ids[1]).seat.id == ids[1]
    expect pull(connected.seat) == :send(1, [0])
  })
}

test "a resume that there's no room for changes nothing, and works once someone has left" {
  now = Clock.monotonic()
  var replay = Replay(Frozen.of(tape_of(["0 A\n"])), BacklogLimits { warn: 0, max: 0 })
  ann = replay.subscribe("ann", :everything, 1.0, now)
  bob = replay.subscribe("bob", :everything, 1.0, now)

  // Bob and a crowd with later numbers take all of the room.
  runtime.simulate_memory_shortage(true)
  var number = bob.number
  while Shares.resize(number, :large) or Shares.resize(number, :usual) { number += 100 }

  expect answer(edit replay, :resume("ann", 0, :usual), now) is :full
  expect replay.pull(ann, now) == :send(1, [0])
  _ = answer(edit replay, :leave(bob), now)
  expect answer(edit replay, :resume("ann", 0, :usual), now) is :seated(_)
}

table Doing        | wakes_it: Bool {
  subscribing      | false
  resuming_another | false
  guessing_an_id   | false
  pulling          | false
  stalling         | false
  adding           | false
  commanding       | true
  taking_it_over   | true
}

test "a subscriber is woken by a command or a takeover, and by nothing else that others do" {
  doing = each(Doing.all)
  with_clock_task(() => {
    bystander = subscribe_to_all()
    other = subscribe_to_all()
    was_woken = changes_to(bystander.seat.id).watch(watch => {
      match doing {
        :subscribing => _ = subscribe_and_leave()
        :resuming_another => _ = resume_from_start(other.seat.id)
        :guessing_an_id => expect resume_from_start("guess") fails ResumeError.unknown_subscription
        :pulling => _ = pull(other.seat)
        :stalling => _ = judge_stall(other.seat)
        :adding => _ = add(other.seat, 0)
        :commanding => control(:pause)
        :taking_it_over => _ = resume_from_start(bystander.seat.id)
      }

      watch.was_woken()
    })

    expect was_woken == doing.wakes_it
  })
}
