// Checks that work for some subscribers doesn't hold up the built server's other clients.
import io
import net
import ./support/harness { Client, connect, sign_in, with_server }

fn read_to_end(edit clients: List<Client>) {
  for edit client in clients {
    while not client.read_line().starts_with("END") {}
  }
}

// Each resume has to search the whole day. An operator that speaks just after them has to be
// answered long before they're done, however fast this machine is.
fn check_resumes(port: net.Port, instrument: Str, last_sequence: Int) {
  var operator = sign_in(port)
  var crowd = List.filled_by(100, _ => connect(port, "SUBSCRIBE 1 {instrument}"))
  var ids = List<Text>()
  for edit client in crowd { ids.push(client.read_id()) }

  read_to_end(edit crowd)

  start = Clock.monotonic()
  crowd = ids.map(id => connect(port, "RESUME {id} {last_sequence}"))
  for _ in 0..10 { operator.command("RESUME") }

  answered_after = Clock.monotonic() - start
  read_to_end(edit crowd)
  done_after = Clock.monotonic() - start
  if answered_after > done_after / 4 {
    panic("the operator waited for {answered_after} of the {done_after} that the resumes took")
  }
}

// Each warm-up has to search the whole day too. The operator and a new subscriber have to be
// served long before they're done.
fn check_warm_ups(port: net.Port) {
  var operator = sign_in(port)

  start = Clock.monotonic()
  var crowd = List.filled_by(100, _ => connect(port, "WINDOW 0 1 1 1 LAST"))
  for _ in 0..10 { operator.command("RESUME") }

  var newcomer = connect(port, "SUBSCRIBE 1 RARE")
  _ = newcomer.read_id()
  newcomer.expect_line("MSG 1 feed 0 RARE")

  served_after = Clock.monotonic() - start
  read_to_end(edit crowd)
  done_after = Clock.monotonic() - start
  if served_after > done_after / 4 {
    panic("others waited for {served_after} of the {done_after} that the warm-ups took")
  }
}

fn main() {
  io.save("feed", "0 RARE\n".repeat(2) + "0 A\n".repeat(2_000_000) + "0 RARE\n0 LAST\n")
  with_server("feed", memory: "1G", port => {
    check_resumes(port, "RARE", 1)  // This searches backward, and the next one forward.
    check_resumes(port, "LAST", 0)
    check_warm_ups(port)
  })
}
