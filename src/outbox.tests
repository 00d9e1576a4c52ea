import ./helpers { tape_of }

type PieceSize = Int where 0 <= it <= 100

test "however it's cut into pieces, an outbox has its notices and then each message's line" (
  has_notices: Bool,
  picks: [Bool; 4],
  sizes: List<PieceSize>,
) {
  recorded: List<Str> = ["1 A", "2 B {"x".repeat(50)}", "3 A y", "4 A"]
  tape = tape_of([recorded.join("\n")])
  positions = List.filled_by(4, at => Size(at)).filter(at => picks[at])
  notices: Text = if has_notices { "UNKNOWN Z\nADDED B 1\n" } else { "" }
  batch = if positions.is_empty() { Batch.empty() } else { Batch(9, positions) }

  var outbox = Outbox(tape, copy notices.bytes, batch), written = List<u8>()
  for size in sizes + [100, 100] {
    piece = outbox.peek(size)
    outbox.skip(piece)
    expect piece.bytes.size == size or (piece.bytes.size < size and outbox.is_empty())
    written.extend(piece.bytes)
  }

  messages = List.filled_by(positions.size, i => "MSG {9 + i} feed0 {recorded[positions[i]]}\n")
  expect written.utf8_lossy() == notices + messages.join("") and outbox.is_empty()
}
