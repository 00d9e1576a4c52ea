import ./helpers { tape_of }

// Runs the clock task until the scene is over.
fn with_clock_task(scene: concurrent fn()) {
  tape = Frozen.of(tape_of(["0 A\n"]))
  tasks.cancel_when(scene, () => run(tape, BacklogLimits { warn: 0, max: 0 }))
}

// Subscribes, drops the holder as a connection does when it ends, and returns the id.
fn subscribe_and_leave() -> Text { copy subscribe(:everything, 1.0).seat.id }

test "subscriptions whose connections have ended don't pile up" with Calls = mailbox.new() {
  with_clock_task(() => {
    connected = subscribe(:everything, 1.0)
    ids = List.filled_by(10_001, _ => subscribe_and_leave())
    expect resume(ids[0], 0) fails ResumeError.unknown_subscription
    expect resume(ids[1], 0).seat.id == ids[1]
    expect pull(connected.seat) == :send(1, [0])
  })
}

test "a resume doesn't wake other subscribers" with Calls = mailbox.new() {
  with_clock_task(() => {
    id = subscribe_and_leave()
    expect not changed.watch(watch => {
      _ = resume(id, 0)
      watch.was_woken()
    })
  })
}
