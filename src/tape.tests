import ./helpers { tape_of }

fn lines_of(tape: Tape) -> List<Text> {
  tape.messages.map(message => tape.line(message).utf8_lossy())
}

test "equal timestamps keep the order of their files, and then of their lines" {
  tape = tape_of(["5 Z first\n5 A second\n9 A last\n", "1 M earliest\n5 B third\n"])
  expect lines_of(tape) == ["1 M earliest", "5 Z first", "5 A second", "5 B third", "9 A last"]
}

expect lines_of(tape_of(["7 A\n3 A\n7 B\n"])) == ["3 A", "7 A", "7 B"]
expect lines_of(tape_of(["", "\n1 A  x \r\n \r\n2 A y"])) == ["1 A  x ", "2 A y"]
expect lines_of(tape_of(["9223372036854775807 A\n0 A\n"])) == ["0 A", "9223372036854775807 A"]
expect tape_of(["", "\n"]) fails :no_messages

test "a bad line is reported by its file and number" {
  bad = each("7", "7 ", "7  A", " 7 A", "-7 A", "7.5 A", "7\tA", "7 A\tx", "9223372036854775808 A")
  expect tape_of(["1 A\n", "1 A\n\n{bad}\n"]) fails :bad_line("feed1", 3)
}

test "any bytes are either merged or refused" (rest: List<u8>) {
  tape = merge([Feed { name: "feed", contents: concat(["1 A ", rest]) }]) catch _ { return }
  for message in tape.messages { expect not tape.line(message).has('\n') }
}

type FewTimes = Int where 0 <= it <= 5

test "the merge agrees with a scan of every file for each time" (files: List<List<FewTimes>>) {
  var texts = List<Text>(), expected = List<Text>()
  for file, times in files {
    texts.push(List.filled_by(times.size, line => "{times[line]} A {file}.{line}\n").join(""))
  }

  for now in 0..=5 {
    for file, times in files {
      for line, time in times {
        if time == now { expected.push("{time} A {file}.{line}") }
      }
    }
  }

  if expected.is_empty() {
    expect tape_of(texts) fails :no_messages
  } else {
    expect lines_of(tape_of(texts)) == expected
  }
}

test "instruments are selected by their exact names" {
  tape = tape_of(["1 A\n2 B\n3 C\n4 A\n"])
  picked = tape.select(["C", "A", "C"])
  expect tape.messages.map(message => picked.has(message)) == [true, false, true, true]
  expect tape.select(["*"]) is :everything and tape.select(["A", "b", "*"]) is :everything
  expect tape.select(["A", "b"]) fails UnknownInstrument { name: "b" }
}

test "an instrument that's added is selected from its first start, until starts are forgotten" {
  tape = tape_of(["1 A\n1 B\n2 B\n2 C\n3 B\n"])
  var picked = tape.select(["A"])
  for (instrument, start) in [(1, 2), (1, 1), (1, 3), (0, 3)] {
    picked.add(Size(instrument), Start(start))
  }

  expect tape.messages.map(message => picked.has(message)) == [true, false, true, false, true]
  expect picked.start_of(0) == 0 and picked.start_of(1) == 2 and picked.start_of(2) is none

  picked.forget_starts()
  expect tape.messages.map(message => picked.has(message)) == [true, true, true, false, true]
}

test "only an exact name stands for one instrument, and `*` doesn't even if a feed has it" {
  tape = tape_of(["1 A\n2 *\n3 B\n"])
  expect tape.instrument_named("A") == 0 and tape.instrument_named("B") == 2
  expect tape.instrument_named(each("*", "b", "AB", "")) is none
  expect tape.instrument_named([0xff]) is none
}
