// Feeds that the scripts in test/ give to the server.
import io

// What a subscriber should be sent.
pub trait Recording { message(self, sequence: Int) -> Text }

// A feed of evenly spaced messages, which differ only in their timestamps.
pub data Feed {
  name: Text,
  size: Size,
  first_time: Int = 0,
  interval: Int,
  body: Text = "A",  // The instrument, and any payload.
}

fn Feed.time_of(self, index: Int) -> Int { @first_time + index * @interval }

pub fn Feed.path(self) -> Path { "feeds/{@name}" }

pub fn Feed.save(self, followed_by: Str = "") {
  io.make_folders("feeds")
  io.save(@path(), List.filled_by(@size, i => "{@time_of(i)} {@body}\n").join("") + followed_by)
}

pub Feed is Recording {
  fn message(self, sequence: Int) -> Text {
    "MSG {sequence} {@name} {@time_of(sequence - 1)} {@body}"
  }
}

// With this many, a few subscribers that add them all can fill the server's memory.
pub const instrument_count = 400_000

pub fn symbol(number: Int) -> Text { "I{number.zero_pad(6)}" }

// Returns the lines of a feed that has one message of each of those instruments.
pub fn many_instruments(time_of: fn(Int) -> Int) -> Text {
  List.filled_by(instrument_count, i => "{time_of(i)} {symbol(i)}\n").join("")
}
