// When each line reaches a subscriber that keeps up.
import fake_net
import net
import test_peers { Client, Step, send }
import ./helpers { small_day_from }
import ./peers {
  day, notices, operator_sending, requesting, run, subscriber, timeline, times_of_messages,
}

with fake_net, net.Signal = peers.NoSignal {}, Env = peers.environment()

// Speeds, pauses and seeks
// ------------------------

test "each subscriber's replay starts when it subscribes, and runs at its own speed" {
  heard = run(day, [
    subscriber("half", 100, "0.5 A"),
    subscriber("real", 200, "1 B"),
    subscriber("twenty", 5000, "20 A"),
  ])
  expect timeline(heard, "half") == [
    "100 OK",
    "100 MSG 1 feed0 0 A",
    "4100 MSG 2 feed0 2000000000 A",
    "8100 MSG 3 feed0 4000000000 A",
    "8100 END 3",
  ]
  expect timeline(heard, "real") == [
    "200 OK",
    "1200 MSG 1 feed0 1000000000 B",
    "3200 MSG 2 feed0 3000000000 B",
    "10200 MSG 3 feed0 10000000000 B",
    "10200 END 3",
  ]
  expect timeline(heard, "twenty") == [
    "5000 OK",
    "5000 MSG 1 feed0 0 A",
    "5100 MSG 2 feed0 2000000000 A",
    "5200 MSG 3 feed0 4000000000 A",
    "5200 END 3",
  ]
}

test "a subscriber to a rare instrument gets it on time" {
  heard = run("0 B\n".repeat(20_000) + "1000000000 A\n", [subscriber("ann", 1, "1 A")])
  expect timeline(heard, "ann") == ["1 OK", "1001 MSG 1 feed0 1000000000 A", "1001 END 1"]
}

test "a pause holds every subscriber, even one that joins during it" {
  heard = run(day, [
    subscriber("ann", 100, "1 A"),
    subscriber("bob", 2000, "2 A"),
    operator_sending([(1100, "PAUSE"), (3000, "PAUSE"), (6100, "RESUME"), (6200, "RESUME")]),
  ])
  expect timeline(heard, "ann") == [
    "100 OK",
    "100 MSG 1 feed0 0 A",
    "7100 MSG 2 feed0 2000000000 A",
    "9100 MSG 3 feed0 4000000000 A",
    "9100 END 3",
  ]
  expect timeline(heard, "bob") == [
    "2000 OK",
    "6100 MSG 1 feed0 0 A",
    "7100 MSG 2 feed0 2000000000 A",
    "8100 MSG 3 feed0 4000000000 A",
    "8100 END 3",
  ]
}

test "a pause outlasts a new speed, a seek and the operator's connection" {
  var olga = operator_sending([(100, "PAUSE"), (200, each("SPEED 4", "SEEK 3000000000"))])
  olga.steps.push(Step { after_ms: 100, action: :close })
  heard = run(day, [
    olga,
    subscriber("ann", 1000, "1 A"),
    Client { ..operator_sending([(6000, "RESUME")]), name: "another operator" },
  ])
  expect times_of_messages(heard, "ann") == [6000, 8000, 10_000]
}

test "a new speed or a seek doesn't affect those who subscribe later" {
  heard = run(day, [
    operator_sending([(200, each("SPEED 4", "SEEK 3000000000"))]),
    subscriber("ann", 1000, "1 A"),
  ])
  expect notices(heard, "ann") == ["OK", "END 3"]
  expect times_of_messages(heard, "ann") == [1000, 3000, 5000]
}

test "a new speed applies from where each subscriber has got to" {
  heard = run(day, [
    subscriber("faster", 100, "0.5 B"),
    subscriber("slower", 100, "8 B"),
    subscriber("later", 2000, "1 B"),
    operator_sending([(1100, "SPEED 2")]),
  ])
  expect times_of_messages(heard, "faster") == [1350, 2350, 5850]
  expect times_of_messages(heard, "slower") == [225, 475, 2100]
  expect times_of_messages(heard, "later") == [3000, 5000, 12_000]
}

test "sequence numbers carry on through seeks forward, back and past the end" {
  heard = run(day, [
    subscriber("ann", 100, "1 A"),
    operator_sending([
      (500, "SEEK 3500000000"),
      (5000, "PAUSE"),
      (5500, "SEEK 2000000000"),
      (6000, "RESUME"),
      (7000, "SEEK 99000000000"),
    ]),
  ])
  expect timeline(heard, "ann") == [
    "100 OK",
    "100 MSG 1 feed0 0 A",
    "500 SEEK 3500000000",
    "1000 MSG 2 feed0 4000000000 A",
    "1000 END 2",
    "5500 SEEK 2000000000",
    "6000 MSG 3 feed0 2000000000 A",
    "7000 SEEK 99000000000",
    "7000 END 3",
  ]
}

test "several windows warm up during a pause, and start together" {
  heard = run(day, [
    operator_sending([(100, "PAUSE"), (5000, "RESUME")]),
    requesting("ann", 200, "WINDOW 0 2000000000 9000000000 1 A"),
    requesting("bob", 900, "WINDOW 1 2000000000 9000000000 2 B"),
    subscriber("cat", 900, "1 A"),
  ])
  expect timeline(heard, "ann") == [
    "200 OK",
    "200 MSG 1 feed0 0 A",
    "200 LIVE 2000000000",
    "5000 MSG 2 feed0 2000000000 A",
    "7000 MSG 3 feed0 4000000000 A",
    "7000 END 3",
  ]
  expect timeline(heard, "bob") == [
    "900 OK",
    "900 MSG 1 feed0 1000000000 B",
    "900 LIVE 2000000000",
    "5500 MSG 2 feed0 3000000000 B",
    "5500 END 2",
  ]
  expect notices(heard, "cat") == ["OK", "END 3"]
}

// Adding an instrument
// --------------------

test "an instrument that's added partway through comes from then on, and on time" {
  var ann = subscriber("ann", 1000, "10 A")
  ann.steps.push(send(1500, "ADD B\n"))
  expect timeline(run(small_day_from(["a", "b"]), [ann]), "ann") == [
    "1000 OK",
    "1000 MSG 1 feed0 10000000000 A a1",
    "2500 ADDED B 25000000001",
    "3000 MSG 2 feed0 30000000000 A a2",
    "3000 MSG 3 feed0 30000000000 A a3",
    "3200 MSG 4 feed0 32000000000 A a4",
    "3400 MSG 5 feed0 34000000000 B b2",
    "4000 MSG 6 feed0 40000000000 A a5",
    "4000 END 6",
  ]
}

test "an ADD after the end is followed by what's left, and by the end again" {
  var ann = subscriber("ann", 1000, "10 B")
  ann.steps += [send(2401, "ADD A\n"), send(999, "ADD Z\n"), send(100, "ADD A\n")]
  expect timeline(run(small_day_from(["a", "b"]), [ann]), "ann") == [
    "1000 OK",
    "2000 MSG 1 feed0 20000000000 B b1",
    "3400 MSG 2 feed0 34000000000 B b2",
    "3400 END 2",
    "3401 ADDED A 34010000001",
    "4000 MSG 3 feed0 40000000000 A a5",
    "4000 END 3",
    "4400 UNKNOWN Z",
    "4500 ADDED A 45000000001",
    "4500 END 3",
  ]
}

// Closing the sending side
// ------------------------

test "a subscriber that closes its sending side has left, whatever it sent before" {
  var ann = subscriber("ann", 100, "1 A")
  ann.steps += [send(100, each("\n", "half a li")), Step { after_ms: 100, action: :shutdown }]
  expect timeline(run(day, [ann]), "ann") == ["100 OK", "100 MSG 1 feed0 0 A", "300 (ended)"]
}

test "a subscriber that closes its sending side is sent what's due, however long the search for it" {
  var ann = subscriber("ann", 100, "1 A")
  ann.steps.push(Step { action: :shutdown })
  heard = run("0 B\n".repeat(20_000) + "0 A\n1000000000 A\n", [ann])
  expect timeline(heard, "ann") == ["100 OK", "100 MSG 1 feed0 0 A", "100 (ended)"]
}

test "a backtest of a rare instrument reaches a subscriber that has closed its sending side" {
  var ann = requesting("ann", 1, "WINDOW 0 30000000000 30000000000 1 R")
  ann.steps.push(Step { action: :shutdown })
  heard = run(("5 X\n".repeat(49_999) + "5 R\n").repeat(4), [ann])
  messages = List.filled_by(4, i => "1 MSG {i + 1} feed0 5 R")
  expect timeline(heard, "ann")
    == ["1 OK"] + messages + ["1 LIVE 30000000000", "1 END 4", "1 (ended)"]
}

test "a subscriber that closes its sending side still gets its answers" {
  var ann = subscriber("ann", 100, "1 A\nADD B\nADD Z")
  ann.steps += [send(0, "ADD A"), Step { action: :shutdown }]
  expect timeline(run(day, [ann]), "ann")
    == ["100 OK", "100 ADDED B 1", "100 UNKNOWN Z", "100 MSG 1 feed0 0 A", "100 (ended)"]
}
