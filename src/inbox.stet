// Carries out one connection's requests, and keeps their answers until they can be written.
import server/listener { EndReason }
import ./clock_task
import ./replay { Seat }
import ./requests { RequestReader }
import ./tape { Tape, Timestamp }

const max_answers_size = 32 << 10

pub type Inbox {
  pub readonly seat: Seat,
  reader: RequestReader = RequestReader(),
  answers: List<u8> = [],
  is_open: Bool = true,
}

pub fn Inbox.new(take seat: Seat) -> Inbox { Inbox { seat } }

pub fn Inbox.has_answers(self) -> Bool { not @answers.is_empty() }

// Without this, a subscriber that asked and never read could fill the server's memory.
pub fn Inbox.has_room(self) -> Bool { @answers.size < max_answers_size }

// These have to be written before any step that's pulled from now on.
pub fn Inbox.take_answers(edit self) -> List<u8> { replace(edit @answers, []) }

// Ignores all later requests.
pub fn Inbox.close(edit self) { @is_open = false }

pub fn Inbox.receive(edit self, tape: Tape, input: [u8]) fails EndReason {
  for name in @reader.read(input) {
    if @is_open { @add(tape, name) }
  }
}

fn Inbox.add(edit self, tape: Tape, name: [u8]) fails EndReason {
  instrument =
    tape.instrument_named(name) else return @answers.append(concat(["UNKNOWN ", name, "\n"]))
  loop {
    match clock_task.add(@seat, instrument) {
      :added(addition) =>
        return @answer(addition.seek, concat(["ADDED ", name, " {addition.start}\n"]))
      :no_room(seek) => return @answer(seek, concat(["FULL ", name, "\n"]))
      :still_resuming => {}
      :lapsed => return @close()
    }
  }
}

fn Inbox.answer(edit self, earlier_seek: Timestamp?, line: [u8]) {
  if earlier_seek is some(time) { @answers.extend("SEEK {time}\n") }
  @answers.extend(line)
}
