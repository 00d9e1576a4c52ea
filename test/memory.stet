// Checks that clients can't use up the built server's memory, and so shut others out.
import io
import net
import ./support/feeds { instrument_count, many_instruments, symbol }
import ./support/harness { Client, connect, pause, token, with_server }
import ./support/subscribers { fill_memory, if_admitted, subscribe }

const max_line_size = 1 << 20

// Together their first lines are larger than the server's memory, so it can't keep them.
const client_count = 150

table FirstLine | start: Str       | filler: Str {
  long_list     | "SUBSCRIBE 1"    | " A"
  ignored_names | "SUBSCRIBE 1 *"  | " OPTION.IBM.2027-03-19.CALL.230"
  subscribe     | "SUBSCRIBE 1 A"  | " "
  window        | "WINDOW 0 0 1 1" | " A"
  resume        | "RESUME ID 0"    | " "
  operator      | "OPERATOR TOKEN" | " "
}

fn longest_line(kind: FirstLine, id: Str) -> Text {
  start = kind.start.replace("ID", id).replace("TOKEN", token)
  start + kind.filler.repeat((max_line_size - start.size) / kind.filler.size)
}

fn new_id(port: net.Port) -> Text { copy subscribe(port, "SUBSCRIBE 1 A").id }

// However a client began, it holds little memory once it has been accepted.
fn check_first_lines(port: net.Port, kind: FirstLine) {
  var clients = List<Client>()
  for _ in 0..client_count {
    var client = connect(port, longest_line(kind, new_id(port)))
    reply = client.read_line()
    if not reply.starts_with("OK") { panic("{kind} was answered with {reply}") }
    clients.push(client)
  }
}

// A selection takes a bit for each instrument up to the last one that it has, and is kept for a
// resume. When those fill the memory, newcomers are told so, and nobody else is affected.
fn check_full_memory(port: net.Port) {
  first_id = new_id(port)
  for _ in 0..10_000 {
    if if_admitted(connect(port, "SUBSCRIBE 1 {symbol(instrument_count - 1)}")) is not none {
      continue
    }

    var first = subscribe(port, "RESUME {first_id} 0")
    if first.id != first_id { panic("a resume was given another id") }
    first.client.expect_line("MSG 1 options 0 A")
    return
  }

  panic("the memory never filled")
}

// Added instruments are kept too. When they fill the memory, nobody loses a stream.
fn check_additions(port: net.Port) {
  var operator = pause(port)
  var bystander = subscribe(port, "SUBSCRIBE 1 A").client
  var crowd = List.filled_by(20, _ => subscribe(port, "SUBSCRIBE 1 A"))
  refused = fill_memory(edit crowd)
  if refused == 0 {
    panic("there was no room for even one subscriber to add everything")
  }

  crowd[refused].client.send("ADD A\n")
  crowd[refused].client.expect_line("ADDED A 0")
  bystander.send("ADD A\nADD I000007\nADD Z\n")
  for line in ["ADDED A 0", "FULL I000007", "UNKNOWN Z"] { bystander.expect_line(line) }

  operator.command("RESUME")
  for line in ["MSG 1 many 400000 A x", "END 1"] { bystander.expect_line(line) }

  // A seek frees what the additions took.
  operator.command("PAUSE")
  operator.command("SEEK 0")
  bystander.expect_line("SEEK 0")
  bystander.send("ADD I000007\n")
  bystander.expect_line("ADDED I000007 0")
}

fn main() {
  io.save("feed", "0 A\n")
  with_server("feed", memory: "128M", port => {
    for kind in FirstLine.all { check_first_lines(port, kind) }
  })

  io.save("options", "0 A\n" + many_instruments(_ => 0))
  with_server("options", memory: "128M", port => check_full_memory(port))

  io.save("many", many_instruments(number => number) + "400000 A x\n")
  with_server("many", memory: "128M", port => check_additions(port))
}
