// Checks that clients can't use up the built server's memory, and so shut others out.
import io
import net
import ./support/harness { Client, connect, token, with_server }

const max_line_size = 1 << 20

// Together their first lines are larger than the server's memory, so it can't keep them.
const client_count = 150

table FirstLine | start: Str       | filler: Str {
  long_list     | "SUBSCRIBE 1"    | " A"
  ignored_names | "SUBSCRIBE 1 *"  | " OPTION.IBM.2027-03-19.CALL.230"
  subscribe     | "SUBSCRIBE 1 A"  | " "
  window        | "WINDOW 0 0 1 1" | " A"
  resume        | "RESUME ID 0"    | " "
  operator      | "OPERATOR TOKEN" | " "
}

fn longest_line(kind: FirstLine, id: Str) -> Text {
  start = kind.start.replace("ID", id).replace("TOKEN", token)
  start + kind.filler.repeat((max_line_size - start.size) / kind.filler.size)
}

fn new_id(port: net.Port) -> Text {
  var client = connect(port, "SUBSCRIBE 1 A")
  client.read_id()
}

// However a client began, it holds little memory once it has been accepted.
fn check_first_lines(port: net.Port, kind: FirstLine) {
  var clients = List<Client>()
  for _ in 0..client_count {
    var client = connect(port, longest_line(kind, new_id(port)))
    reply = client.read_line()
    if not reply.starts_with("OK") { panic("{kind} was answered with {reply}") }
    clients.push(client)
  }
}

const instrument_count = 400_000

// A selection takes a bit for each instrument up to the last one that it has, and is kept for a
// resume. When those fill the memory, newcomers are told so, and nobody else is affected.
fn check_full_memory(port: net.Port) {
  first_id = new_id(port)
  for _ in 0..10_000 {
    var client = connect(port, "SUBSCRIBE 1 S{instrument_count - 1}")
    reply = client.read_line()
    if reply.starts_with("OK ") { continue }
    if reply != "ERROR the server is full" { panic("a subscriber was answered with {reply}") }

    var first = connect(port, "RESUME {first_id} 0")
    if first.read_id() != first_id or first.read_line() != "MSG 1 options 0 A" {
      panic("the first subscriber couldn't resume")
    }

    return
  }

  panic("the memory never filled")
}

// Adds every instrument, and returns false if the server says that it's full.
fn add_all(edit client: Client) -> Bool {
  for first in 0..instrument_count by 1000 {
    client.send(List.filled_by(1000, i => "ADD S{first + i}\n").join(""))
    var next = first
    while next < first + 1000 {
      line = client.read_line()
      if line == "ERROR the server is full" { return false }
      if line.starts_with("ADDED S{next} ") {
        next += 1
      } else if line != "END 1" {
        panic("the request for S{next} was answered with {line}")
      }
    }
  }

  true
}

fn subscribe_to_end(port: net.Port) -> Client {
  var client = connect(port, "SUBSCRIBE 1 A")
  _ = client.read_id()
  for line in ["MSG 1 options 0 A", "END 1"] { client.expect_line(line) }

  client
}

// Added instruments are kept too. When they fill the memory, only the one that asks is affected.
fn check_additions(port: net.Port) {
  var operator = connect(port, "OPERATOR {token}")
  operator.expect_line("OK")
  var bystander = subscribe_to_end(port)
  var crowd = List.filled_by(20, _ => subscribe_to_end(port))
  for i, edit client in crowd {
    if add_all(edit client) { continue }
    if i == 0 {
      panic("there was no room for even one subscriber to add everything")
    }

    client.expect_close()
    operator.command("SEEK 0")
    for line in ["SEEK 0", "MSG 2 options 0 A", "END 2"] { bystander.expect_line(line) }

    return
  }

  panic("the memory never filled")
}

fn main() {
  io.save("feed", "0 A\n")
  with_server("feed", memory: "128M", port => {
    for kind in FirstLine.all { check_first_lines(port, kind) }
  })

  io.save("options", "0 A\n" + List.filled_by(instrument_count, i => "0 S{i}\n").join(""))
  with_server("options", memory: "128M", port => check_full_memory(port))
  with_server("options", memory: "128M", port => check_additions(port))
}
