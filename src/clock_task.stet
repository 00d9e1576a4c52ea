// The task that owns the Replay, and the calls that connections make to it. It handles one call at
// a time and never waits for a socket, so no subscriber can hold up another.
import codec
import tasks
import server/listener { EndReason }
import server/mailbox { Mailbox }
import ./pace { Speed }
import ./replay { AddOutcome, Replay, ResumeError, Seat }
import ./room { Share, Shares }
import ./subscription { BacklogLimits, Control, Step, Verdict }
import ./tape { Selection, Tape }
import ./window { Window }

pub shared port Calls = Mailbox<Request, Reply>

const changed = tasks.Notify.new()

// This is woken when a subscription's next step may have changed for a reason other than time.
pub fn changes_to(id: Str) -> tasks.Notify { changed.derive_from_text(id) }

pub type Request =
  | subscribe(Selection, Speed, Window?, Share)
  | resume(id: Text, last_sequence: Size, share: Share)
  | pull(Seat)
  | judge_stall(Seat)
  | add(Seat, instrument: Size)
  | leave(Seat)
  | control(Control)

pub type Reply =
  | seated(Seat)
  | refused(ResumeError)
  | full
  | step(Step?)
  | verdict(Verdict)
  | add_outcome(AddOutcome)
  | done

// Answers calls until it's canceled.
pub fn run(tape: Frozen<Tape>, limits: BacklogLimits) {
  var replay = Replay(tape, limits)
  mailbox.serve(Calls, request => answer(edit replay, request, Clock.monotonic()))
}

fn answer(edit replay: Replay, take request: Request, now: MonotonicTime) -> Reply {
  // Nobody can guess an id, since it's 16 random bytes that were drawn for it.
  claim before Replay.subscribe(_, id, _, _, _, _) {
    any Random.bytes(_) returned bytes { bytes.size >= 16 and id == codec.hex(bytes) }
  }

  // Each command is obeyed, and no other request passes for one.
  claim before Replay.obey(_, control, at) { old request == :control(control) and at == now }
  claim if old request is :control(_) { Replay.obey called }

  // Nobody is given a seat unless there's room for its connection.
  claim if result is :seated(seat) {
    old request is :subscribe(_, _, _, share) | :resume(_, _, share)
      and Shares.has_spare(share.size) returned true
      and Shares.set_share(seat.number, share) called
  }

  // If connections checked for room themselves, many could pass at once.
  match take request {
    :subscribe(selection, speed, window, share) => {
      if not room.allows_growth(share.size) { return :full }
      seat = replay.subscribe(codec.hex(Random.bytes(16)), selection, speed, now, window)
      Shares.set_share(seat.number, share)
      :seated(seat)
    }
    :resume(id, last_sequence, share) => {
      if not Shares.has_spare(share.size) { return :full }
      seat = replay.resume(id, last_sequence, now) catch e { return :refused(e) }
      Shares.set_share(seat.number, share)
      changes_to(id).wake_all()  // The connection that had it may still be open.
      :seated(seat)
    }
    :pull(seat) => :step(replay.pull(seat, now))
    :judge_stall(seat) => :verdict(replay.judge_stall(seat, now))
    :add(seat, instrument) => :add_outcome(replay.add(seat, instrument, room.allows_growth(), now))
    :leave(seat) => {
      Shares.release(seat.number)
      replay.leave(seat)
      :done
    }
    :control(command) => {
      replay.obey(command, now)
      for id in replay.ids() { changes_to(id).wake_all() }

      :done
    }
  }
}

// The task outlives every connection, so a call only fails if its own connection is being ended.
fn call(take request: Request) -> Reply fails EndReason {
  mailbox.call(Calls, request) catch _ {
    fail if listener.is_draining() { :draining } else { :aborted }
  }
}

// However a connection ends, even in a panic, its Holder is dropped and its seat is left.
pub unique type Holder { pub readonly seat: Seat } cleanup leave(seat)

// A cleanup isn't canceled, so this only fails if the task has ended, and its seats with it.
fn leave(seat: Seat) {
  _ = call(:leave(seat)) catch _ {}
}

pub fn subscribe(take selection: Selection, speed: Speed, window: Window?, share: Share) -> Holder
    fails EndReason {
  match call(:subscribe(selection, speed, window, share)) {
    :seated(seat) => Holder { seat }
    :full => fail EndReason.full
    else => panic("that's not how a subscribe is answered")
  }
}

pub fn resume(id: Str, last_sequence: Size, share: Share) -> Holder fails EndReason | ResumeError {
  match call(:resume(id, last_sequence, share)) {
    :seated(seat) => Holder { seat }
    :refused(reason) => fail reason
    :full => fail EndReason.full
    else => panic("that's not how a resume is answered")
  }
}

// Returns none if another connection has resumed the subscription.
pub fn pull(seat: Seat) -> Step? fails EndReason {
  :step(step) = call(:pull(seat)) else panic("that's how a pull is answered")
  step
}

pub fn judge_stall(seat: Seat) -> Verdict fails EndReason {
  :verdict(verdict) = call(:judge_stall(seat)) else panic("that's how a stall is answered")
  verdict
}

pub fn add(seat: Seat, instrument: Size) -> AddOutcome fails EndReason {
  :add_outcome(outcome) = call(:add(seat, instrument)) else panic("that's how an add is answered")
  outcome
}

pub fn control(command: Control) fails EndReason { _ = call(:control(command)) }
