// Reads one subscriber's input, carries out its requests, and keeps their answers until they can be
// written.
import net
import tasks
import server/listener { Connection, EndReason }
import ./clock_task
import ./lines
import ./replay { Seat }
import ./requests { RequestReader }
import ./room { Share, Shares }
import ./tape { Tape, Timestamp }

const poll_interval = 1ms  // Looking before every step would slow a long search by a fifth.

// Without these, subscribers that asked and never read could fill the server's memory. The shares
// in room.stet have to cover them.
pub const chunk_size = 4 << 10          // This much is read at once.
pub const usual_answers_size = 2 << 10  // More than this takes a large share.
pub const max_answers_size = 32 << 10

// This much input is answered at once, which can take five times as much.
pub const slice_size = 256

pub type Inbox {
  pub readonly seat: Seat,
  tape: read Tape,
  polled_at: MonotonicTime,
  unread: List<u8> = [],  // Input that's waiting until there's room for its answers.
  reader: RequestReader = RequestReader(),
  answers: List<u8> = [],
  is_open: Bool = true,
}

pub fn Inbox.new(take seat: Seat, tape: Tape) -> Inbox {
  Inbox { seat, tape, polled_at: Clock.monotonic() }
}

// A long first line is read in large pieces, so a lot of requests may have been read with it.
pub fn first_share(connection: Connection) -> Share {
  if connection.buffered_size() > chunk_size { :large } else { :usual }
}

pub fn Inbox.has_answers(self) -> Bool { not @answers.is_empty() }

// While this is so, it mustn't be given more input.
fn Inbox.has_unread(self) -> Bool { not @unread.is_empty() }

// These have to be written before any step that's pulled from now on.
pub fn Inbox.take_answers(edit self) -> List<u8> { replace(edit @answers, []) }

// Gives back a large share that's no longer needed. Answers that were taken must have been written.
pub fn Inbox.shrink_share(self) {
  if not @has_answers() and not @has_unread() { _ = Shares.resize(@seat.number, :usual) }
}

// Ignores all later requests.
pub fn Inbox.close(edit self) { @is_open = false }

// Takes in input if there's known to be some, and otherwise looks for it now and then, since a
// subscriber that's behind may never be told to wait.
pub fn Inbox.poll(edit self, edit connection: Connection) fails EndReason {
  has_input = connection.buffered_size() > 0 or @has_unread()
  if has_input or Clock.monotonic() - @polled_at >= poll_interval {
    @take_input(edit connection)
    @polled_at = Clock.monotonic()
  }
}

// Takes in some of the input that has arrived, without waiting for any.
pub fn Inbox.take_input(edit self, edit connection: Connection) fails EndReason {
  var input = copy connection.buffered()
  connection.skip(input.size)

  // The end of the input is left for the next wait to notice, once what's due has been sent.
  if input.is_empty() and not @has_unread() {
    _ = Net.read_some(connection.socket, edit input, chunk_size)
  }

  @receive(input)
}

// Takes in input during a stall, and returns the inbox once it's canceled. A subscriber may be
// stuck in a write of its own, and not read again until that's done.
pub fn Inbox.listen(take self, socket: net.ConnId) -> Inbox {
  var input = List<u8>()
  loop {
    // The end of the stall mustn't lose a request that has been read, or its answer.
    tasks.uncanceled(forever, () => @receive(input)) catch _ { @close() }
    input.clear()
    if @has_unread() or Net.read(socket, edit input, chunk_size) is not :ok(_) { break }
  }

  _ = tasks.sleep(forever)
  self
}

// Carries out as many requests as there's room to answer, beginning with any that were left unread.
fn Inbox.receive(edit self, input: [u8]) fails EndReason {
  all_input = replace(edit @unread, []) + input
  var rest = all_input[..]
  while @is_open and not rest.is_empty() {
    if not @make_room() {
      @unread = copy rest
      return
    }

    slice = rest.first_items(slice_size)
    rest = rest[slice.size..]
    for name in @reader.read(slice) {
      if @is_open { @add(name) }
    }
  }
}

// Returns whether there's room for more answers, which may take a large share.
fn Inbox.make_room(self) -> Bool {
  @answers.size < usual_answers_size
    or (@answers.size < max_answers_size and Shares.resize(@seat.number, :large))
}

fn Inbox.add(edit self, name: [u8]) fails EndReason {
  instrument = @tape.instrument_named(name) else return @answers.append(lines.unknown(name))
  loop {
    match clock_task.add(@seat, instrument) {
      :added(addition) => return @answer(addition.seek, lines.added(name, addition.start))
      :no_room(seek) => return @answer(seek, lines.full(name))
      :still_resuming => {}
      :lapsed => return @close()
    }
  }
}

fn Inbox.answer(edit self, earlier_seek: Timestamp?, line: [u8]) {
  if earlier_seek is some(time) { @answers.extend(lines.seek(time)) }
  @answers.extend(line)
}
