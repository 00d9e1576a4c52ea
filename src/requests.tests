// Reads input that arrives in pieces of a given size.
fn names_in(input: [u8], piece_size: Size = 1000) -> List<Text> {
  var reader = RequestReader(), names = List<Text>()
  for piece in input.chunks(piece_size) {
    for name in reader.read(piece) { names.push(name.utf8_lossy()) }
  }

  names
}

expect names_in("ADD A\nADD *\r\n  ADD \t Zürich \nADD B") == ["A", "*", "Zürich"]
expect names_in("ADD\nADD A B\nadd A\nADDA\nX ADD A\n\nPAUSE\n").is_empty()

test "a request may have 256 bytes, however it's split and however its line ends" {
  piece_size = each(1, 7, 256, 257, 258, 1000)
  ending = each("\n", "\r\n")
  longest = "ADD A".pad_end(256)
  expect names_in(longest + ending, piece_size) == ["A"]

  // No part of a longer line passes for a request.
  extra = each(" ", "\r\r", "\rx", "ADD B", "  ADD B", " ".repeat(5000) + "ADD B")
  expect names_in("{longest}{extra}{ending}ADD C{ending}", piece_size) == ["C"]
}

test "no bytes hide the request on the next line" (junk: List<u8>, piece_size: u8) {
  expect names_in(concat([junk, "\nADD A\n"]), Size(piece_size) + 1).last() == "A"
}
