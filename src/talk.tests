// First lines, tokens, and who is let in.
import fake_net
import json
import test_peers { Client, Step, send }
import server/config
import ./helpers { token }
import ./peers {
  day, dial, notices, operator_sending, requesting, run, subscriber, timeline, times_of_messages,
}

with fake_net, net.Signal = peers.NoSignal {}, Env = peers.environment()

test "a speed may have an exponent, a plus sign, a bare point or trailing zeros" {
  (speed, delay_ms) = each(("1e1", 100), ("+2", 500), ("2.", 500), ("2.0000", 500), (".5", 2000))
  heard = run("0 A x\n1000000000 A y\n", [subscriber("ann", 1, "{speed} A")])
  expect timeline(heard, "ann") == [
    "1 OK",
    "1 MSG 1 feed0 0 A x",
    "{1 + delay_ms} MSG 2 feed0 1000000000 A y",
    "{1 + delay_ms} END 2",
  ]
}

// Only a public address is throttled.
fn from_afar(take client: Client) -> Client {
  client.steps.insert(0, Step { action: :set_source("1.2.3.4") })
  client
}

test "guessing at short tokens is throttled, and doesn't lock the operator out" {
  guessers = List.filled_by(40, i => from_afar(Client {
    name: "guesser {i}",
    steps: [
      dial(10 + 10 * i),
      send(0, "OPERATOR {i}\nPAUSE\n"),
      Step { after_ms: 5, action: :close },
    ],
  }))

  olga = from_afar(Client { name: "olga", steps: [dial(500), send(0, "OPERATOR {token}\n")] })
  heard = run(day, guessers + [olga, from_afar(subscriber("ann", 600, "1 A"))])
  expect notices(heard, "guesser 0") == ["ERROR wrong token", "(ended)"]
  expect notices(heard, "guesser 39") == ["ERROR try again later", "(ended)"]
  expect notices(heard, "olga") == ["OK"]
  expect times_of_messages(heard, "ann") == [600, 2600, 4600]
}

// These are likely to mean something to the code that reads a first line.
table TokenPart | text: Str {
  word          | "horse"
  space         | " "
  tab           | "\t"
  line_end      | "\r"
  wide_space    | "\u{a0}"
  path          | " /index"
  http_version  | " HTTP/1.1"
  request       | "OPERATOR "
}

fn text_of(parts: [TokenPart]) -> Text { parts.map(part => copy part.text).join("") }

test "any token that the server starts with can sign in, and no other can" (
  parts: List<TokenPart>,
  other_text: Text?,
  guessed_parts: List<TokenPart>,
) {
  secret = "correct" + text_of(parts) + (other_text else "")
  Env.vars["TOKENS"] = "\{{json.encode(secret).replace("}", "\\u007d")}:\"olga\"}"
  _ = config.tokens_from_env("TOKENS") catch _ { return }

  guesses: List<Text> = [
    secret,
    " \t{secret} \r",
    secret + text_of(guessed_parts),
    "correct" + text_of(guessed_parts),
    secret.words().list().join(" "),
    secret.replace(" ", "  "),
  ]
  clients =
    List.filled_by(guesses.size, i => requesting("{i}", 100 * (i + 1), "OPERATOR {guesses[i]}"))
  heard = run(day, clients)
  for i, guess in guesses {
    expect notices(heard, "{i}")
      == if guess.trim() == secret { ["OK"] } else { ["ERROR wrong token", "(ended)"] }
  }
}

test "a full server turns newcomers away, and keeps a quiet operator and its subscribers" {
  crowd = List.filled_by(20, i => subscriber("client {i}", 10_000 * (i + 1), "1 A"))
  heard = run(day, crowd + [operator_sending([(100, "PAUSE"), (300_000, "RESUME")])])
  admitted = crowd.filter(client => notices(heard, client.name).first() == "OK")
  expect 0 < admitted.size < crowd.size
  for client in crowd[..admitted.size] {
    expect times_of_messages(heard, client.name) == [300_000, 302_000, 304_000]
  }

  for client in crowd[admitted.size..] {
    expect notices(heard, client.name) == ["ERROR the server is full", "(ended)"]
  }
}
