// The memory that's set aside for subscribers' connections, so that all of them can stall at once.
// Near its limit the runtime stops whichever task next needs memory, however well that one behaves.
import serving
import server/config
import ./inbox
import ./outbox
import ./subscription

// The runtime begins to stop tasks at 87.5%. The rest is for connections that have no share, and
// for what one step uses and gives back.
const max_percent = 85
const page_size = 4 << 10

// The memory that's set aside for a connection, beyond what it holds while it's idle.
pub table Share | size: Size {
  usual         | 64 << 10
  large         | 320 << 10  // For one that has many requests or answers waiting.
}

// If one of these fails, a constant in the sum below has grown, and the share has to grow with it.
// They come to 59 KB and 299 KB. README.md gives the shares, and how many subscribers they admit.
claim stall_size(inbox.chunk_size, inbox.usual_answers_size) <= Share.usual.size
claim stall_size(first_line_read_size, inbox.max_answers_size) <= Share.large.size

const stall_tasks_size = 24 << 10      // An allowance for its two tasks, which take about 20 KB.
const first_line_read_size = 64 << 10  // The most that the listener reads of a long line at once.

// An estimate of the most that a stalled connection holds, given how much input and how many
// answers its inbox may keep. Only the scripts in test/ show that it's enough.
spec fn stall_size(unread_size: Int, answers_size: Int) -> Int {
  batch = 2 * subscription.max_scan       // A u16 for each message of one step.
  pieces = 2 * outbox.waiting_piece_size  // The outbox's, and the connection's copy.

  // `listen` reads into a chunk of its own, and has a copy of the inbox.
  input = inbox.chunk_size + 2 * unread_size

  // The last slice of input can take the answers past their limit, since an answer can be
  // five times as long as its request. They count once in the outbox, once in the inbox, and twice
  // in its copy, whose list doubles as it grows.
  answers = 4 * (answers_size + 5 * inbox.slice_size)

  stall_tasks_size + batch + pieces + input + answers
}

// This is the only record of each connection's share. The clock task gives one with each seat, and
// the connection resizes it as its requests pile up and are answered.
pub shared port Shares = Room { has_spare, set_share, resize, release }

// Connections are known by their seats' numbers.
pub type Room { sizes: Map<Int, Size> = Map(), total: Size = 0 }
  claim @total == @sizes.values().sum()

pub fn Room.new() -> Room { Room {} }

// Whether this much more could be set aside.
pub fn Room.has_spare(self, size: Size) -> Bool {
  not serving.lasts_past(max_percent, (@total + size).ceil_div(page_size))
}

// Returns false, and changes nothing, if the share is larger and there's no room for it.
pub fn Room.resize(edit self, connection: Int, share: Share) -> Bool {
  growth = share.size - (@sizes.get(connection) else 0)
  if growth > 0 and not @has_spare(growth) { return false }
  if growth != 0 { @set_share(connection, share) }
  true
}

pub fn Room.set_share(edit self, connection: Int, share: Share) {
  @total += share.size - (@sizes.get(connection) else 0)
  @sizes[connection] = share.size
}

// Gives back all of a connection's share. It's safe to repeat.
pub fn Room.release(edit self, connection: Int) { @total -= @sizes.swap_remove(connection) else 0 }

// Whether a subscription may be made or added to, with this much more set aside. That stops sooner,
// since it outlasts the connection, and those that were left need room to come back.
pub fn allows_growth(size: Size = 0) -> Bool {
  config.has_memory_for_growth() and Shares.has_spare(size)
}
