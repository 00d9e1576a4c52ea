// Carries out one connection's requests, and keeps their answers until they can be written.
import server/listener { EndReason }
import ./clock_task
import ./replay { Seat }
import ./requests { RequestReader }
import ./room { Shares }
import ./tape { Tape, Timestamp }

// Without these, subscribers that asked and never read could fill the server's memory.
const usual_answers_size = 2 << 10  // More than this takes a large share.
const max_answers_size = 32 << 10
const slice_size = 256  // This much input is answered at once, which can take five times as much.

pub type Inbox {
  pub readonly seat: Seat,
  unread: List<u8> = [],  // Input that's waiting until there's room for its answers.
  reader: RequestReader = RequestReader(),
  answers: List<u8> = [],
  is_open: Bool = true,
}

pub fn Inbox.new(take seat: Seat) -> Inbox { Inbox { seat } }

pub fn Inbox.has_answers(self) -> Bool { not @answers.is_empty() }

// While this is so, it mustn't be given more input.
pub fn Inbox.has_unread(self) -> Bool { not @unread.is_empty() }

// These have to be written before any step that's pulled from now on.
pub fn Inbox.take_answers(edit self) -> List<u8> { replace(edit @answers, []) }

// Gives back a large share that's no longer needed. Answers that were taken must have been written.
pub fn Inbox.shrink_share(self) {
  if not @has_answers() and not @has_unread() { _ = Shares.resize(@seat.number, :usual) }
}

// Ignores all later requests.
pub fn Inbox.close(edit self) { @is_open = false }

// Carries out as many requests as there's room to answer, beginning with any that were left unread.
pub fn Inbox.receive(edit self, tape: Tape, input: [u8]) fails EndReason {
  all_input = replace(edit @unread, []) + input
  var rest = all_input[..]
  while @is_open and not rest.is_empty() {
    if not @make_room() {
      @unread = copy rest
      return
    }

    slice = rest.first_items(slice_size)
    rest = rest[slice.size..]
    for name in @reader.read(slice) {
      if @is_open { @add(tape, name) }
    }
  }
}

// Returns whether there's room for more answers, which may take a large share.
fn Inbox.make_room(self) -> Bool {
  @answers.size < usual_answers_size
    or (@answers.size < max_answers_size and Shares.resize(@seat.number, :large))
}

fn Inbox.add(edit self, tape: Tape, name: [u8]) fails EndReason {
  instrument =
    tape.instrument_named(name) else return @answers.append(concat(["UNKNOWN ", name, "\n"]))
  loop {
    match clock_task.add(@seat, instrument) {
      :added(addition) =>
        return @answer(addition.seek, concat(["ADDED ", name, " {addition.start}\n"]))
      :no_room(seek) => return @answer(seek, concat(["FULL ", name, "\n"]))
      :still_resuming => {}
      :lapsed => return @close()
    }
  }
}

fn Inbox.answer(edit self, earlier_seek: Timestamp?, line: [u8]) {
  if earlier_seek is some(time) { @answers.extend("SEEK {time}\n") }
  @answers.extend(line)
}
