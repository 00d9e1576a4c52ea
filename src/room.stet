// The memory that's set aside for subscribers' connections, so that all of them can stall at once.
// Near its limit the runtime stops whichever task next needs memory, however well that one behaves.
import serving
import server/config

// The runtime begins to stop tasks at 87.5%. The rest is for connections that have no share, and
// for what one step uses and gives back.
const max_percent = 85
const page_size = 4 << 10

// The most that a connection can come to hold, beyond what it does while it's idle. The usual share
// is for a stall's tasks, its batch, and a few KB of requests and answers. The large one is for as
// many as an Inbox ever keeps.
pub table Share | size: Size {
  usual         | 64 << 10
  large         | 320 << 10
}

// This is the only record of each connection's share. The clock task gives one with each seat, and
// the connection resizes it as its requests pile up and are answered.
pub shared port Shares = Room { has_spare, set_share, resize, release }

// Connections are known by their seats' numbers.
pub type Room { sizes: Map<Int, Size> = Map(), total: Size = 0 }
  claim @total == @sizes.values().sum()

pub fn Room.new() -> Room { Room {} }

// Whether this much more could be set aside.
pub fn Room.has_spare(self, size: Size) -> Bool {
  not serving.lasts_past(max_percent, (@total + size).ceil_div(page_size))
}

// Returns false, and changes nothing, if the share is larger and there's no room for it.
pub fn Room.resize(edit self, connection: Int, share: Share) -> Bool {
  growth = share.size - (@sizes.get(connection) else 0)
  if growth > 0 and not @has_spare(growth) { return false }
  if growth != 0 { @set_share(connection, share) }
  true
}

pub fn Room.set_share(edit self, connection: Int, share: Share) {
  @total += share.size - (@sizes.get(connection) else 0)
  @sizes[connection] = share.size
}

// Gives back all of a connection's share. It's safe to repeat.
pub fn Room.release(edit self, connection: Int) { @total -= @sizes.swap_remove(connection) else 0 }

// Whether a subscription may be made or added to, with this much more set aside. That stops sooner,
// since it outlasts the connection, and those that were left need room to come back.
pub fn allows_growth(size: Size = 0) -> Bool {
  config.has_memory_for_growth() and Shares.has_spare(size)
}
