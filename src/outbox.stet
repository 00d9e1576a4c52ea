// The lines that a connection is writing. Its messages stay in the tape, and are only copied a
// piece at a time, so a stall holds little memory however long they are.
import net
import server/listener { Connection, EndReason }
import ./lines { add_message_header, max_framing_size }
import ./tape { Tape }

const piece_size = 60 << 10             // This much is offered to a socket at once, and isn't kept.
pub const waiting_piece_size = 1 << 10  // This much is kept in a stall. See room.stet.

// Messages with consecutive numbers, each with its distance along the tape from the first.
pub type Batch { first_sequence: Int = 0, first_position: Size = 0, distances: List<u16> = [] }

pub fn Batch.empty() -> Batch { Batch {} }

// Takes the positions from one step, which are never more than a few thousand apart.
pub fn Batch.new(first_sequence: Int, take positions: List<Size>) -> Batch {
  first_position = positions[0]
  distances = positions.map(position => u16(position - first_position))
  Batch { first_sequence, first_position, distances }
}

// Its first part is the notices, which are whole lines, and each message is another part.
pub type Outbox { tape: read Tape, notices: List<u8>, batch: Batch, written: Place = Place {} }

// A number of whole parts, and then some bytes of the next.
data Place { parts: Size = 0, bytes: Size = 0 }

// Some of the bytes that are next to be written, and where they end.
type Piece { bytes: List<u8>, end: Place }

pub fn Outbox.new(tape: Tape, take notices: List<u8>, take batch: Batch) -> Outbox {
  Outbox { tape, notices, batch }
}

pub fn Outbox.is_empty(self) -> Bool { @written.parts > @batch.distances.size }

// Writes as much as the socket takes without waiting.
pub fn Outbox.write_what_fits(edit self, socket: net.ConnId) fails EndReason {
  while not @is_empty() {
    piece = @peek(piece_size)
    :sent(count) = Net.write_some(socket, piece.bytes) else fail :aborted
    if count < piece.bytes.size { return @skip(@peek(count)) }
    @skip(piece)
  }
}

// Writes all that's left, and holds only a small piece whenever it has to wait for the socket.
pub fn Outbox.write_all(edit self, edit connection: Connection) fails EndReason {
  while not @is_empty() {
    piece = @peek(waiting_piece_size)
    connection.send(piece.bytes)
    connection.flush()
    @skip(piece)
    @write_what_fits(connection.socket)
  }
}

fn Outbox.peek(self, max_size: Size) -> Piece {
  var piece = Piece { bytes: [], end: @written }
  if piece.end.parts == 0 { piece.add_part([@notices], max_size) }
  while piece.bytes.size < max_size and piece.end.parts <= @batch.distances.size {
    index = piece.end.parts - 1
    message = @tape.messages[@batch.first_position + @batch.distances[index]]
    piece.add_message(
      @batch.first_sequence + index,
      @tape.feed_name(message),
      @tape.line(message),
      max_size,
    )
  }

  piece
}

// Counts the piece that was last peeked at as written.
fn Outbox.skip(edit self, piece: Piece) { @written = piece.end }

fn Piece.add_message(edit self, sequence: Int, feed: Str, line: [u8], max_size: Size) {
  if @end.bytes > 0 or feed.size + line.size + max_framing_size > max_size - @bytes.size {
    var header = List<u8>()
    add_message_header(edit header, sequence, feed)
    return @add_part([header, line, "\n"], max_size)
  }

  // Most messages fit whole, and this is quicker.
  add_message_header(edit @bytes, sequence, feed)
  @bytes.extend(line)
  @bytes.push('\n')
  @end.parts += 1
}

// Adds what's left of the part that's made of these fragments, or as much of it as fits.
fn Piece.add_part(edit self, fragments: [[u8]], max_size: Size) {
  var start = 0
  for fragment in fragments {
    rest = fragment[min(@end.bytes - start, fragment.size)..]
    taken = rest.first_items(max_size - @bytes.size)
    @bytes.extend(taken)
    @end.bytes += taken.size
    if taken.size < rest.size { return }
    start += fragment.size
  }

  @end = Place { parts: @end.parts + 1 }
}
